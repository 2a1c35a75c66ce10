// These tests run the real main on a simulated machine. So do those in end_to_end/, which has a
// file for each topic, and shares the helpers here.
import server/scenarios {
  HostProcess, becomes_true, read_file, run_command, start_command, write_file,
}
import ./lexicon { Image }
import ./notes_model { quoted_in }

pub fn with_tool(scene: fn()) { scenarios.run(main, autostart: false, scene) }

// For a test that provides main's ports itself.
pub fn run_main() -> u8 { main() }

// What a game prints while it's played, and what follows the finished chain's heading.
pub data Transcript { during: Text, chain: Text }

pub fn play(arguments: Str, input: [u8], seed: Int = 1) -> Transcript {
  result = run_command("--seed {seed} {arguments}", input: input)
  expect result.exit_code == 0 and result.stderr == ""
  (during, chain) = result.stdout.cut_text("~ The finished chain ~")
  Transcript { during, chain: chain else "" }
}

pub fn wait_for_text(process: HostProcess, text: Str) {
  expect becomes_true(1s, () => process.stdout().contains(text))
}

pub fn shows_line(printed: Str, line: Str) -> Bool {
  printed.lines().any(each => each.trim() == line)
}

pub fn link_notes(chain: Str) -> List<Text> {
  chain.lines().map(line => "{line.trim()}").filter(line => line.starts_with("Link: "))
}

// The game ends in this round, on a reply that quotes the word. The note on the link names that
// word, both under the reply and in the chain.
pub fn check_quotation(game: Transcript, word: Str, round: Int = 1) {
  note = "Link: “{word}” is caught and carried on."
  lines = game.during.lines()
  [opening, closing, "", aside, ""] = lines.last_items(5) else panic("no reply ends {game.during}")
  expect quoted_in(opening) == word and aside == "     ({note})"
  expect game.chain.contains("\n{opening}\n{closing}\n\n~ Links")
  expect link_notes(game.chain).size == 2 * round - 1 and link_notes(game.chain).last() == note
}

pub const old_pond = "an old pond\na frog jumps in\nthe sound of water\n\n"

// Something that a player might enter, for generated games.
pub table Entry | text: Str {
  image         | "rain\n"
  resting       | "the moon\n"
  unknown       | "zeppelin\n"
  wordless      | "...\n"
  empty         | "\n"
  stanza        | "a frog\n\n"
  command       | "/hint\n"
  request       | "/ask moon\n"
}

test "it answers each stanza as it arrives, and ends after the last round" with scenarios {
  with_tool(() => {
    process = start_command("--rounds 2")
    process.type_text("an old pond\na frog jumps in\n\n")
    expect becomes_true(1s, () => process.stdout().contains("Stanza 3 is yours, and your last."))
    expect process.stdout().contains("(spring · the waterside · pond, frog)")
    expect process.stdout().contains("frog (back in stanza 5)")

    process.type_text("a train\n\n")
    expect process.wait_for_exit(1s) == 0
    expect process.stdout().contains("  4  Mine: ")
  })
}

test "the seed decides the replies" with scenarios {
  with_tool(() => {
    input = "rain\n\na road\n\nbread\n"
    expect run_command("--seed 1", input: input) == run_command("--seed 1", input: input)
    expect run_command("--seed 1", input: input) != run_command("--seed 2", input: input)
  })
}

test "README.md's example has the replies that it shows" with scenarios {
  with_tool(() => {
    station = "alone at the station\nthe vending machine hums\nto the winter moon\n"
    chain = play("--rounds 2", old_pond + station, seed: 2).chain
    expect chain.contains("a heron up to its knees —\n         the seeds keep their own counsel\n")
    expect chain.contains("the horse's trough —\n         the cold comes up through the floor\n")
  })
}

test "a game has at least one round" with scenarios {
  with_tool(() => { expect run_command("--rounds 0").exit_code == 2 })
}

test "a stanza that's handed back doesn't use up a round" with scenarios {
  with_tool(() => {
    chain = play("--rounds 2", "moon\n\nmoon\n\n☀️moon\n\n❤️\n\nrain\n\nbread\n").chain
    expect chain.contains("  3  rain\n\n  4  ") and not chain.contains("  5  ")
  })
}

// Whether the finished chain's note on the partner's stanza with this number lists the image.
fn reply_has(chain: Str, number: Int, image: Str) -> Bool {
  note = chain.cut_text(" {number}  Mine: ").1 else panic("there's no stanza {number}")
  mentions = note.cut('\n').0.split_text(" · ").last() else panic("a note has images")
  mentions.split_text(", ").any(mention => {
    if mention.has('(') { mention.ends_with("({image})") } else { mention.starts_with(image) }
  })
}

test "the reply has the image that was asked for, which then rests" (seed: u32) with scenarios {
  set_time_limit(120s)
  with_tool(() => {
    Transcript { during, chain } = play("", "/ask Moon\nan old road\nnobody on it\n\n", seed)
    expect during.contains("Stanza 1 is yours.\nAsked for: moon.\n") and reply_has(chain, 2, "moon")
    after = during.cut_text("Stanza 3 is yours.\n").1 else panic("the game goes on")
    expect after.starts_with("Resting: ") and after.contains("moon (back in stanza 10)")
    expect not after.contains("Asked for") and not after.contains("Never used")
  })
}

test "a request can be made in the middle of a stanza, and outweighs its season" (seed: u32)
    with scenarios {
  set_time_limit(120s)
  with_tool(() => {
    chain = play("", "first snow\n/ask blossom\n\n", seed).chain
    expect chain.contains("  1  first snow\n\n  2  ") and reply_has(chain, 2, "blossom")
  })
}

test "a reply that quotes a word has the image too" with scenarios {
  with_tool(() => {
    chain = play("", "/ask moon\na zeppelin\n\n").chain
    expect quoted_in(chain) == "zeppelin" and reply_has(chain, 2, "moon")
    expect link_notes(chain) == ["Link: “zeppelin” is caught and carried on."]
    expect play("", "/forget peach\n/ask melon\na zeppelin\n\n").chain
      .contains("the melon is still here")
  })
}

test "a request is met by the thing itself, and not by a word that only looks like it"
    with scenarios {
  set_time_limit(120s)
  road = "an old road\nnobody on it"
  (image, stanza, true_lines) = each(
    ("leaf", road, "one leaf circling/a leaf takes the long way/one leaf aboard"),
    ("wind", road, "the wind trying/cracking in the breeze/the wind reads/the wind tries on"),
    ("sea", road, "the tide a long way/the sea keeps changing"),
    ("house", "a zeppelin", "room by room/the old house/the spare room"),
  )
  with_tool(() => {
    for seed in 1..=40 {
      chain = play("", "/ask {image}\n{stanza}\n", seed).chain
      expect true_lines.split('/').any(line => chain.contains(line))
    }
  })
}

test "a request outlasts a stanza that's handed back" with scenarios {
  with_tool(() => {
    Transcript { during, chain } =
      play("", "{old_pond}/ask moon\na frog again\n\nthe last train\n\n", seed: 2)
    expect chain.contains("  2      a heron up to its knees") and reply_has(chain, 4, "moon")
    expect during.contains("""
      Take the stanza back, and toss me another.

      Stanza 3 is yours.
      Resting: frog (back in stanza 5).
      Asked for: moon.

      """)
  })
}

test "a new request replaces the old, and one that's refused doesn't" with scenarios {
  with_tool(() => {
    refused = ["zeppelin", "geese", "moon snow", "moons", "moon.", "nothing"]
    typed = refused.map(rest => "/ask {rest}\n").join("")
    Transcript { during, chain } = play("", "/ask moon\n /ASK\theron\n{typed}an old road\n\n/end\n")
    answers = (during.cut_text("Asked for: heron.\n").1 else "").lines()
    expect answers[..refused.size].all(line => line.starts_with("No change: "))
    expect answers[refused.size] == "     (no season · the road · road)"
    expect reply_has(chain, 2, "heron") and not during.contains("Never used")
  })
}

test "/ask alone withdraws a request, even if none is open" with scenarios {
  with_tool(() => {
    Transcript { during, chain } = play("", each("/ask moon\n", "") + "/ask\n{old_pond}", seed: 2)
    expect shows_line(during, "Asked for: nothing.") and not during.contains("Never used")
    expect chain.contains("a heron up to its knees —\n         the seeds keep their own counsel\n")
    expect chain == play("", old_pond, seed: 2).chain
  })
}

test "a request is reported if there's no poem, and isn't saved" with scenarios {
  with_tool(() => {
    expect play("--words mine.txt", "/ask moon\n/end\n").during
      .ends_with("\nNever used: moon.\nNo verse today. The page will keep.\n")
    expect read_file("mine.txt") is none

    write_file("mine.txt", "/ask moon\n")
    expect run_command("--words mine.txt").exit_code == 1
  })
}

test "a request that's still open is reported between the last reply and the chain" with scenarios {
  (arguments, ending) = each(("--rounds 1", "\n"), ("", "/end\n"), ("", ""))
  with_tool(() => {
    Transcript { during, chain } = play(arguments, "/ask moon\nthe moon\n{ending}")
    expect during.ends_with("({link_notes(chain)[0]})\nNever used: moon.\n\n")
    expect chain == play("", "the moon\n").chain
  })
}

test "a request waits until its image has rested, or has been left behind" with scenarios {
  with_tool(() => {
    Transcript { during, chain } = play("", "/ask moon\nthe moon\n\n" + "rain\n\n".repeat(4))
    expect during.count("Asked for: moon.") == 5 and reply_has(chain, 10, "moon")

    shifted = play("", "{old_pond}/ask heron\nrain\n\nbread\n", seed: 2).chain
    expect not reply_has(shifted, 4, "heron") and reply_has(shifted, 6, "heron")
  })
}

test "every image can be asked for" with scenarios {
  set_time_limit(120s)
  with_tool(() => {
    expect Image.all.size == 125
    for image in Image.all {
      expect reply_has(play("", "/ask {image.name}\nan old road\n\n").chain, 2, image.name)
    }
  })
}
