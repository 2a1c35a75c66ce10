// The commands that only show something, and those that it doesn't have.
import server/scenarios
import ../lexicon { Image }
import ../main { Transcript, play, with_tool }

test "asking for help leaves the stanza that's being typed alone" with scenarios {
  with_tool(() => {
    Transcript { during, chain } = play("", "rain\n/hint\n/WORDS\n/help\non the roof\n")
    expect during.contains("Begin anywhere") and during.contains("goose, geese")
    expect chain.contains("  1  rain\n     on the roof\n")
  })
}

test "/read shows the reading and the rests, and plays nothing" with scenarios {
  with_tool(() => {
    Transcript { during, chain } =
      play("", "snow\n\nmy daughter\n/read\nin the snow\n/READ\n\nrain\n/read\n")
    expect during.contains("""
           (no season · daughter (child))
           (winter · daughter (child), snow)
      Not yet: snow is resting, and comes back in stanza 7.
      Not yet: snow is resting, and comes back in stanza 7.
      Take the stanza back
      """)
    expect chain == play("", "snow\n\nrain\n").chain
  })
}

test "/read says so when there's nothing to read" with scenarios {
  with_tool(() => {
    expect play("", "rain\n\n/read\n").during.contains("\nNothing is typed yet")
    expect play("", "...\n/read\nrain\n").during.contains("\nI need a word")
  })
}

test "a hint says so when it has no image to offer" with scenarios {
  with_tool(() => {
    everything = Image.all.map(image => image.name).join(" ")
    during = play("", "{everything}\n\n/hint\n").during
    expect during.contains("I have no image to suggest") and not during.contains("You might answer")
  })
}

test "a stanza with no word, and a command with too many, are refused and the game goes on" (
  seed: u32,
) with scenarios {
  set_time_limit(120s)
  with_tool(() => {
    Transcript { during, chain } = play("", "...\n\nrain\n/end now\n/hint moon\n\n", seed)
    expect during.contains("""
      Stanza 1 is yours.
      I need a word to catch. Any word will do.

      Stanza 1 is yours.
      I don't have that command. /help lists the ones that I do.
      I don't have that command. /help lists the ones that I do.
           (no season · rain)
      """)
    expect during.contains("Stanza 3 is yours.") and chain.contains("  1  rain\n\n  2  ")
  })
}
