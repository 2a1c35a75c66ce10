// A stanza with no image is answered by quoting one of its words.
import server/scenarios
import ../main { check_quotation, link_notes, old_pond, play, with_tool }

const daffodils = "the daffodils\nnodding in a row\nby the garage\n\n"

const pond_and_funeral = old_pond + "after the funeral\nwe divide up\nthe good spoons\n\n"

test "the note on a reply that quotes a word names that word" with scenarios {
  chemo = "chemo day\nshe ties the headscarf\nlike a pirate\n"
  (typed, rounds, seed, word, opening, closing) = each(
    (daffodils, 1, 1, "daffodils", "“*,” you say, and I look up", "blossoms settle in the soup"),
    (
      chemo,
      1,
      23,
      "headscarf",
      "all day long, that one word, “*”",
      "even the mule smells the spring",
    ),
    (
      "the one between us\n",
      1,
      1,
      "between",
      "“*,” you say, and I look up",
      "blossoms settle in the soup",
    ),
    (pond_and_funeral, 2, 2, "funeral", "“*,” in faded pencil", "the woods close up behind us"),
  )
  with_tool(() => {
    game = play("--rounds {rounds}", typed, seed)
    check_quotation(game, word, rounds)
    expect game.chain.contains("{opening.replace("*", word)} —\n         {closing}\n\n~ Links")
  })
}

test "a word is quoted as it was first typed" with scenarios {
  with_tool(() => {
    check_quotation(play("", "I"), "I")
    check_quotation(play("", "let's go"), "let's")
    check_quotation(play("", "(McDonald’s) again"), "McDonald’s")
    check_quotation(play("", "Zeppelin, zeppelin"), "Zeppelin")
    check_quotation(play("", "‘Daf\u{ad}fodils’"), "Daffodils")

    // An ending 's doesn't count towards which word is the longest.
    check_quotation(play("", "Bob's Anna"), "Anna")
  })
}

test "a number is quoted whole" with scenarios {
  with_tool(() => {
    check_quotation(play("", "1,000 to go"), "1,000")
    check_quotation(play("", "at 3:15."), "3:15")
    check_quotation(play("", "2.5"), "2.5")
    check_quotation(play("", "1, 2, 3"), "1")
  })
}

test "only the note on a quotation keeps its capitals" with scenarios {
  with_tool(() => {
    game = play("--rounds 2", "Margaret\nare you grieving\n\nMARGARET again\n")
    expect game.chain.contains(
      "  2      “Margaret,” you say, and I look up —\n         blossoms settle in the soup\n"
    )
    expect game.chain.contains(
      "  4      I turn “MARGARET” over and over —\n         the lake takes it all in stride\n"
    )
    check_quotation(game, "MARGARET", round: 2)
    expect link_notes(game.chain) == [
      "Link: “Margaret” is caught and carried on.",
      "Link: “margaret” is caught and carried on.",
      "Link: “MARGARET” is caught and carried on.",
    ]
  })
}

test "a quotation makes no difference to the notes on other links" with scenarios {
  with_tool(() => {
    expect link_notes(play("--rounds 2", pond_and_funeral, seed: 2).chain)[..2] == [
      "Link: “heron” answers “pond” through stillness.",
      "Link: a leap, by a thread that my word list doesn't have.",
    ]
    expect link_notes(play("--rounds 2", daffodils + "the soup again\n").chain)[1..] == [
      "Link: “soup” is caught and carried on.",
      "Link: “apples” answers “soup” through food and drink.",
    ]

    // Of the words that the human repeats, the note names the reply's first, and not its longest.
    expect link_notes(play("--rounds 2", daffodils + "settle down, I say\n").chain)[1]
      == "Link: “say” is caught and carried on."
  })
}
