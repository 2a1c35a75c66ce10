// Asking the partner for an image, with /ask.
import server/scenarios { read_file, run_command, write_file }
import ../lexicon { Image }
import ../main { Transcript, link_notes, old_pond, play, shows_line, with_tool }
import ../model { quoted_in }

// Whether the finished chain's note on the partner's stanza with this number lists the image.
fn reply_has(chain: Str, number: Int, image: Str) -> Bool {
  note = chain.cut_text(" {number}  Mine: ").1 else panic("there's no stanza {number}")
  mentions = note.cut('\n').0.split_text(" · ").last() else panic("a note has images")
  mentions.split_text(", ").any(mention => {
    if mention.has('(') { mention.ends_with("({image})") } else { mention.starts_with(image) }
  })
}

test "the reply has the image that was asked for, which then rests" (seed: u32) with scenarios {
  set_time_limit(120s)
  with_tool(() => {
    Transcript { during, chain } = play("", "/ask Moon\nan old road\nnobody on it\n\n", seed)
    expect during.contains("Stanza 1 is yours.\nAsked for: moon.\n") and reply_has(chain, 2, "moon")
    after = during.cut_text("Stanza 3 is yours.\n").1 else panic("the game goes on")
    expect after.starts_with("Resting: ") and after.contains("moon (back in stanza 10)")
    expect not after.contains("Asked for") and not after.contains("Never used")
  })
}

test "every image can be asked for" with scenarios {
  set_time_limit(120s)
  with_tool(() => {
    expect Image.all.size == 125
    for image in Image.all {
      expect reply_has(play("", "/ask {image.name}\nan old road\n\n").chain, 2, image.name)
    }
  })
}

test "a request can be made in the middle of a stanza, and outweighs its season" (seed: u32)
    with scenarios {
  set_time_limit(120s)
  with_tool(() => {
    chain = play("", "first snow\n/ask blossom\n\n", seed).chain
    expect chain.contains("  1  first snow\n\n  2  ") and reply_has(chain, 2, "blossom")
  })
}

test "a reply that quotes a word has the image too" with scenarios {
  with_tool(() => {
    chain = play("", "/ask moon\na zeppelin\n\n").chain
    expect quoted_in(chain) == "zeppelin" and reply_has(chain, 2, "moon")
    expect link_notes(chain) == ["Link: “zeppelin” is caught and carried on."]
    expect play("", "/forget peach\n/ask melon\na zeppelin\n\n").chain
      .contains("the melon is still here")
  })
}

test "a request is met by the thing itself, and not by a word that only looks like it"
    with scenarios {
  set_time_limit(120s)
  road = "an old road\nnobody on it"
  (image, stanza, true_lines) = each(
    ("leaf", road, "one leaf circling/a leaf takes the long way/one leaf aboard"),
    ("wind", road, "the wind trying/cracking in the breeze/the wind reads/the wind tries on"),
    ("sea", road, "the tide a long way/the sea keeps changing"),
    ("house", "a zeppelin", "room by room/the old house/the spare room"),
  )
  with_tool(() => {
    for seed in 1..=40 {
      chain = play("", "/ask {image}\n{stanza}\n", seed).chain
      expect true_lines.split('/').any(line => chain.contains(line))
    }
  })
}

test "a request waits until its image has rested, or has been left behind" with scenarios {
  with_tool(() => {
    Transcript { during, chain } = play("", "/ask moon\nthe moon\n\n" + "rain\n\n".repeat(4))
    expect during.count("Asked for: moon.") == 5 and reply_has(chain, 10, "moon")

    shifted = play("", "{old_pond}/ask heron\nrain\n\nbread\n", seed: 2).chain
    expect not reply_has(shifted, 4, "heron") and reply_has(shifted, 6, "heron")
  })
}

test "a request outlasts a stanza that's handed back" with scenarios {
  with_tool(() => {
    Transcript { during, chain } =
      play("", "{old_pond}/ask moon\na frog again\n\nthe last train\n\n", seed: 2)
    expect chain.contains("  2      a heron up to its knees") and reply_has(chain, 4, "moon")
    expect during.contains("""
      Take the stanza back, and toss me another.

      Stanza 3 is yours.
      Resting: frog (back in stanza 5).
      Asked for: moon.

      """)
  })
}

test "a new request replaces the old, and one that's refused doesn't" with scenarios {
  with_tool(() => {
    refused = ["zeppelin", "geese", "moon snow", "moons", "moon.", "nothing"]
    typed = refused.map(rest => "/ask {rest}\n").join("")
    Transcript { during, chain } = play("", "/ask moon\n /ASK\theron\n{typed}an old road\n\n/end\n")
    answers = (during.cut_text("Asked for: heron.\n").1 else "").lines()
    expect answers[..refused.size].all(line => line.starts_with("No change: "))
    expect answers[refused.size] == "     (no season · the road · road)"
    expect reply_has(chain, 2, "heron") and not during.contains("Never used")
  })
}

test "/ask alone withdraws a request, even if none is open" with scenarios {
  with_tool(() => {
    Transcript { during, chain } = play("", each("/ask moon\n", "") + "/ask\n{old_pond}", seed: 2)
    expect shows_line(during, "Asked for: nothing.") and not during.contains("Never used")
    expect chain.contains("a heron up to its knees —\n         the seeds keep their own counsel\n")
    expect chain == play("", old_pond, seed: 2).chain
  })
}

test "a request is reported if there's no poem, and isn't saved" with scenarios {
  with_tool(() => {
    expect play("--words mine.txt", "/ask moon\n/end\n").during
      .ends_with("\nNever used: moon.\nNo verse today. The page will keep.\n")
    expect read_file("mine.txt") is none

    write_file("mine.txt", "/ask moon\n")
    expect run_command("--words mine.txt").exit_code == 1
  })
}

test "a request that's still open is reported between the last reply and the chain" with scenarios {
  (arguments, ending) = each(("--rounds 1", "\n"), ("", "/end\n"), ("", ""))
  with_tool(() => {
    Transcript { during, chain } = play(arguments, "/ask moon\nthe moon\n{ending}")
    expect during.ends_with("({link_notes(chain)[0]})\nNever used: moon.\n\n")
    expect chain == play("", "the moon\n").chain
  })
}
