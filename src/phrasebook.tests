test "every line has a few images, and at most one season" {
  book = Phrasebook()
  for line in book.openings + book.closings {
    expect 1 <= line.images.size <= max_images_in_line
    expect line.images.all(image => image.season is none or image.season == line.season())
  }
}

test "every image has an opening and a closing" {
  book = Phrasebook()
  for image in Image.all {
    expect book.openings.any(line => line.images.has(image))
    expect book.closings.any(line => line.images.has(image))
  }
}

test "an echo has its word, and no image" {
  for line in Phrasebook().echoes("zeppelin") {
    expect line.words.has("zeppelin") and line.images.is_empty()
  }
}

fn lines_of(text: Str) -> List<Stanza> { read_lines(text, WordList()) }

test "the real phrasebook passes its check" {
  expect Phrasebook.of(read_openings(opening_text, WordList()), lines_of(closing_text)) is not none
}

test "a phrasebook that could run out is refused" {
  book = Phrasebook()
  six = lines_of("rain\nroad\ncat\ndog\ntea\nsea")
  expect Phrasebook.of(book.openings, six + lines_of("bread")) is not none
  expect Phrasebook.of(book.openings, six + lines_of(each("moon", "bread and tea"))) is none

  without_cold = book.openings.filter(line => closest_pairing([:winter], line.images) is none)
  expect Phrasebook.of(without_cold, book.closings) is none

  crowded = lines_of("rain road cat dog")
  expect Phrasebook.of(book.openings + crowded, book.closings) is none
  expect Phrasebook.of(book.openings, book.closings + crowded) is none
}

test "a closing with no image is refused" {
  book = Phrasebook()
  expect Phrasebook.of(book.openings, book.closings + lines_of("and so it is")) is none
}
