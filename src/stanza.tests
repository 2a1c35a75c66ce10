import ./helpers { verse }

test "reads the season, place and images" {
  stanza = verse("An old pond/a frog jumps in—/the sound of water")
  expect stanza.images == [:pond, :frog, :water]
  expect stanza.season() == :spring
  expect stanza.place() == :shore
}

test "capitals, punctuation and possessives don't hide an image" {
  text = each("MOON!", "the moon's edge", "the moon’s edge", "'moon'", "half-moon", "“moons”")
  expect verse(text).images == [:moon]
}

test "an image is listed once, under the first word that was used for it" {
  stanza = verse("drizzle/more rain")
  expect stanza.images == [:rain]
  expect stanza.word_for(:rain) == "drizzle"
}

test "unknown words are kept, and have no tags" {
  stanza = verse("Don't moo, café 42/古池")
  expect stanza.words == ["don't", "moo", "café", "42", "古池"]
  expect stanza.images.is_empty() and stanza.season() is none and stanza.place() is none
}

test "a named season wins, then the commonest, then the first" {
  expect verse("snow and ice in spring").season() == :spring
  expect verse("a lark over snow and ice").season() == :winter
  expect verse("a lark over snow").season() == :spring
  expect verse("from the city, a boat to the sea").place() == :shore
}

// The partner relies on this when it quotes a word.
test "a word reads back as itself" (text: Text) {
  for word in verse("{text} moon's's İ ΟΔΟΣ.α it''s").words { expect verse(word).words == [word] }
}
