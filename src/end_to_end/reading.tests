// Which words are read as images, and so are handed back during a rest.
import server/scenarios
import ../main { Transcript, check_quotation, link_notes, play, shows_line, with_tool }

test "a resting image is handed back, and the unknown words beside it aren't blamed"
    with scenarios {
  with_tool(() => {
    Transcript { during, chain } =
      play("", "moon and geese\n\nzeppelin, moonlit goose\n\nzeppelin\n")
    expect during.lines().filter(line => line.starts_with("Not yet")) == [
      "Not yet: moonlit is resting, and comes back in stanza 9.",
      "Not yet: goose is resting, and comes back in stanza 7.",
    ]
    expect chain.contains("  3  zeppelin\n") and not chain.contains("moonlit goose")
  })
}

test "a word names an image just when the list says so, whatever it means" with scenarios {
  with_tool(() => {
    opening = "deer, bell, frost, snow, moon\n\n"
    for text in ["John Doe", "bell-bottoms", "Frosties"] {
      expect play("", opening + text).during.contains("Not yet: ")
    }

    for text in ["snowman", "honeymoon"] {
      expect play("", opening + text).during.contains("(words beyond my list, and welcome)")
    }
  })
}

test "a resting image doesn't get in by a plain form of its name" with scenarios {
  with_tool(() => {
    Transcript { during, chain } = play("", "first snow\n\nit snowed all day\n\na snowman\n")
    expect during.contains("\nNot yet: snowed is resting, and comes back in stanza 7.\n")
    expect chain.contains("  3  a snowman\n")

    moonlit = play("", "two moonbeams\n\nthe moon\n").during
    expect moonlit.contains("(autumn · moonbeams)")
    expect moonlit.contains("\nNot yet: moon is resting, and comes back in stanza 9.\n")
  })
}

test "a resting image doesn't get in by a contraction, or in other lettering" with scenarios {
  with_tool(() => {
    for text in ["the moon'll rise", "I dream’d", "the moonʼs edge", "a ﬁreﬂy", "ＭＯＯＮ"] {
      Transcript { during, chain } = play("", "moon, dream, firefly\n\n{text}\n")
      expect during.contains("Not yet: ") and not chain.contains("  3  ")
    }
  })
}

test "a character that can't be seen doesn't split a word" with scenarios {
  with_tool(() => {
    expect play("", "moon\n\nhoney\u{ad}moon\n").chain.contains("  3  honey\u{ad}moon\n")
    expect play("", "firefly\n\nfire\u{ad}fly\n").during.contains("Not yet: firefly is resting")
    expect link_notes(play("", "daf\u{ad}fo\u{ad}dils\n").chain)
      == ["Link: “daffodils” is caught and carried on."]
  })
}

test "a letter that can't be seen isn't a word, and doesn't hide one" with scenarios {
  with_tool(() => {
    expect play("", "\u{3164}\n").during.contains("I need a word")
    expect play("", "moon\n\nmoon\u{3164}\n").during.contains("Not yet: moon is resting")
  })
}

test "a resting image doesn't get in by an emoji that's made from a letter or a digit"
    with scenarios {
  (first, text, refusal) = each(
    ("the moon", "the moonℹ\u{fe0f}", "moon is resting, and comes back in stanza 9."),
    ("the moon", "the moon\u{fe0f}", "moon is resting, and comes back in stanza 9."),
    ("snow", "snow1\u{fe0f}\u{20e3}", "snow is resting, and comes back in stanza 7."),
    ("snow", "snow1\u{20e3}", "snow is resting, and comes back in stanza 7."),
  )
  with_tool(() => {
    Transcript { during, chain } = play("", "{first}\n\n{text}\n{each("\n", "")}")
    expect shows_line(during, "Not yet: {refusal}") and not chain.contains("  3  ")
  })
}

test "an emoji that's made from a letter or a digit is in no word, and is whole in the chain"
    with scenarios {
  with_tool(() => {
    keycap = "1\u{fe0f}\u{20e3}"
    expect shows_line(
      play("", "{keycap} ℹ\u{fe0f}\n\n").during,
      "I need a word to catch. Any word will do.",
    )
    check_quotation(play("", "zeppelin{keycap}"), "zeppelin")
    expect play("", "zeppelin{keycap}").chain.contains("  1  zeppelin{keycap}\n")
    check_quotation(play("", "zeppelin1"), "zeppelin1")
  })
}

test "ℹ without U+FE0F is a letter" (seed: u32) with scenarios {
  set_time_limit(120s)
  with_tool(() => {
    check_quotation(play("", "the moon\n\nmoonℹ\n", seed), "moonℹ", round: 2)
  })
}

test "an unknown word links only if it's repeated, and its plural is another word" (seed: u32)
    with scenarios {
  set_time_limit(120s)
  with_tool(() => {
    expect link_notes(play("", "a zeppelin\n\nzeppelins\n", seed).chain)[1]
      == "Link: a leap, by a thread that my word list doesn't have."
    expect link_notes(play("", "a zeppelin\n\nzeppelin\n", seed).chain)[1]
      == "Link: “zeppelin” is caught and carried on."
  })
}
