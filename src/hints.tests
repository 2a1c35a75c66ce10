import ./helpers { poem_of }

test "a hint leaves out what's resting, what's to be left behind and what was just said" {
  expect suggestions(poem_of(["a frog, thunder and a shell", "a bell"])) == [
    "You might answer me through",
    "  prayer: lotus, temple, grave",
    "  a sound that carries: cicada, voice, owl, wind, gull, clock",
  ]
}

test "the word list shows every tag" {
  expect listing(WordList()).size == Image.all.size
  expect listing(WordList()).has(
    "frog, tadpole, toad, bullfrog: spring · the waterside · a sound that carries, play, song · rests for 3 stanzas"
  )
}
