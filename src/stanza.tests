import ./helpers { taught, verse }

test "reads the season, place and images" {
  stanza = verse("An old pond/a frog jumps in—/the sound of water")
  expect stanza.images == [:pond, :frog, :water]
  expect stanza.season() == :spring
  expect stanza.place() == :shore
}

test "an image is listed once, under the first word that was used for it" {
  stanza = verse("drizzle/more rain")
  expect stanza.images == [:rain]
  expect stanza.word_for(:rain) == "drizzle"
}

test "unknown words are kept, and have no tags" {
  stanza = verse("Don't moo, café 42/古池")
  expect stanza.words == ["don't", "moo", "café", "42", "古池"]
  expect stanza.images.is_empty() and stanza.season() is none and stanza.place() is none
}

test "a named season wins, then the commonest, then the first" {
  expect verse("snow and ice in spring").season() == :spring
  expect verse("a lark over snow and ice").season() == :winter
  expect verse("a lark over snow").season() == :spring
  expect verse("from the city, a boat to the sea").place() == :shore
}

test "a season that's named outright wins over a month before it" {
  expect verse("February, the first day of spring").season() == :spring
  expect verse("October, and already winter").season() == :winter
}

fn season_after_lessons(text: Str) -> Season? {
  verse(text, taught("/teach daffodil flower spring; /teach fall autumn")).season()
}

test season_after_lessons {
  "snow and ice on a daffodil"       => :spring
  "a rose and a daffodil"            => :spring
  "a daffodil in winter"             => :winter
  "fall daffodils"                   => :autumn
  "daffodils in the fall"            => :spring
  "daffodils in January"             => :spring
  "January daffodils"                => :winter
  "fall, daffodils, and then autumn" => :autumn
  "fall, and then spring"            => :spring
}
