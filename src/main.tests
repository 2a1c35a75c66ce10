// These tests run the real main on a simulated machine. So do those in end_to_end/, which has a
// file for each topic, and shares the helpers here.
import server/scenarios { HostProcess, becomes_true, run_command, start_command }
import ./model { quoted_in }

pub fn with_tool(scene: fn()) { scenarios.run(main, autostart: false, scene) }

// For a test that provides main's ports itself.
pub fn run_main() -> u8 { main() }

// What a game prints while it's played, and what follows the finished chain's heading.
pub data Transcript { during: Text, chain: Text }

pub fn play(arguments: Str, input: [u8], seed: Int = 1) -> Transcript {
  result = run_command("--seed {seed} {arguments}", input: input)
  expect result.exit_code == 0 and result.stderr == ""
  (during, chain) = result.stdout.cut_text("~ The finished chain ~")
  Transcript { during, chain: chain else "" }
}

pub fn wait_for_text(process: HostProcess, text: Str) {
  expect becomes_true(1s, () => process.stdout().contains(text))
}

pub fn shows_line(printed: Str, line: Str) -> Bool {
  printed.lines().any(each => each.trim() == line)
}

pub fn link_notes(chain: Str) -> List<Text> {
  chain.lines().map(line => "{line.trim()}").filter(line => line.starts_with("Link: "))
}

// The game ends in this round, on a reply that quotes the word. The note on the link names that
// word, both under the reply and in the chain.
pub fn check_quotation(game: Transcript, word: Str, round: Int = 1) {
  note = "Link: “{word}” is caught and carried on."
  lines = game.during.lines()
  [opening, closing, "", aside, ""] = lines.last_items(5) else panic("no reply ends {game.during}")
  expect quoted_in(opening) == word and aside == "     ({note})"
  expect game.chain.contains("\n{opening}\n{closing}\n\n~ Links")
  expect link_notes(game.chain).size == 2 * round - 1 and link_notes(game.chain).last() == note
}

pub const old_pond = "an old pond\na frog jumps in\nthe sound of water\n\n"

// Something that a player might enter, for generated games.
pub table Entry | text: Str {
  image         | "rain\n"
  resting       | "the moon\n"
  unknown       | "zeppelin\n"
  wordless      | "...\n"
  empty         | "\n"
  stanza        | "a frog\n\n"
  command       | "/hint\n"
  request       | "/ask moon\n"
}

test "it answers each stanza as it arrives, and ends after the last round" with scenarios {
  with_tool(() => {
    process = start_command("--rounds 2")
    process.type_text("an old pond\na frog jumps in\n\n")
    expect becomes_true(1s, () => process.stdout().contains("Stanza 3 is yours, and your last."))
    expect process.stdout().contains("(spring · the waterside · pond, frog)")
    expect process.stdout().contains("frog (back in stanza 5)")

    process.type_text("a train\n\n")
    expect process.wait_for_exit(1s) == 0
    expect process.stdout().contains("  4  Mine: ")
  })
}

test "the seed decides the replies" with scenarios {
  with_tool(() => {
    input = "rain\n\na road\n\nbread\n"
    expect run_command("--seed 1", input: input) == run_command("--seed 1", input: input)
    expect run_command("--seed 1", input: input) != run_command("--seed 2", input: input)
  })
}

test "README.md's example has the replies that it shows" with scenarios {
  with_tool(() => {
    station = "alone at the station\nthe vending machine hums\nto the winter moon\n"
    chain = play("--rounds 2", old_pond + station, seed: 2).chain
    expect chain.contains("a heron up to its knees —\n         the seeds keep their own counsel\n")
    expect chain.contains("the horse's trough —\n         the cold comes up through the floor\n")
  })
}

test "a game has at least one round" with scenarios {
  with_tool(() => { expect run_command("--rounds 0").exit_code == 2 })
}

test "a stanza that's handed back doesn't use up a round" with scenarios {
  with_tool(() => {
    chain = play("--rounds 2", "moon\n\nmoon\n\n☀️moon\n\n❤️\n\nrain\n\nbread\n").chain
    expect chain.contains("  3  rain\n\n  4  ") and not chain.contains("  5  ")
  })
}
