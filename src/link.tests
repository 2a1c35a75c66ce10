import ./helpers { taught, verse }

test "two images that share an association are a link" {
  expect find_link(verse("a frog"), verse("the bell"))
    == :paired(Pairing { earlier: :frog, later: :bell, association: :sound })
}

test "the closest pair of different images is the one pointed out" {
  expect find_link(verse("rain on the train"), verse("rain, a road, a boat"))
    == :paired(Pairing { earlier: :train, later: :boat, association: :journey })
}

test "a link by what the images first call to mind is preferred" {
  expect find_link(verse("a frog"), verse("a cat under the bell"))
    is :paired(Pairing { later: :bell, .. })
}

test "a repeated image is a link if there's no other" {
  expect find_link(verse("rain"), verse("drizzle")) is :paired(Pairing { later: :rain, .. })
}

test "a repeated unknown word is a link" {
  expect find_link(verse("a Zeppelin in the rain"), verse("the zeppelin")) == :repeated("zeppelin")
}

test "a small word links only to a stanza without images" {
  expect find_link(verse("the frog"), verse("the quilt")) is none
  expect find_link(verse("and so it is"), verse("so much snow")) == :repeated("so")
}

test "nothing links to a stanza without words" { expect find_link(verse("…"), verse("…")) is none }

test "a repeated word is a link just if it was unknown in the earlier stanza" {
  list = taught("/teach snowman snow; /forget doe")
  word = each("snowman", "snowman'll", "ｓｎｏｗｍａｎ")
  expect find_link(verse("rain on a {word}"), verse(word, taught("/teach snowman cat")))
    == :repeated(word)
  expect find_link(verse("a snowman", list), verse("a snowman")) is none
  expect find_link(verse("a doe"), verse("a doe", list)) is none
}
