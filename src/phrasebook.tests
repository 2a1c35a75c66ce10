test "every line has a few images, and at most one season" {
  book = Phrasebook()
  for line in book.openings + book.closings {
    expect 1 <= line.images.size <= max_images_in_line
    expect line.images.all(image => image.season is none or image.season == line.season())
  }
}

test "every image has an opening and a closing" {
  book = Phrasebook()
  for image in Image.all {
    expect book.openings.any(line => line.images.has(image))
    expect book.closings.any(line => line.images.has(image))
  }
}

test "an echo has its word, and no image" {
  for line in Phrasebook().echoes("zeppelin") {
    expect line.words.has("zeppelin") and line.images.is_empty()
  }
}

// So a game without lessons never needs the reserve.
test "the written lines are all usable, and never run out" {
  book = Phrasebook()
  expect book.openings.size == opening_text.lines().size and answers_every_image(book.openings)
  expect book.closings.size == closing_text.lines().size and has_spares(book.closings)
}

fn lines_of(text: Str) -> List<Stanza> { text.lines().map(line => closing_of(line, WordList())) }

test "a reserve that could run out is refused" {
  reserve = Phrasebook().reserve
  six = lines_of("rain\nroad\ncat\ndog\ntea\nsea")
  too_few = six + lines_of(each("moon", "bread and tea"))
  expect has_spares(six + lines_of("bread")) and not has_spares(too_few)
  expect Reserve.of(reserve.openings, reserve.closings) is not none
  expect Reserve.of(reserve.openings, too_few) is none

  without_cold = reserve.openings.filter(line => closest_pairing([:winter], line.images) is none)
  expect Reserve.of(without_cold, reserve.closings) is none

  crowded = lines_of("rain road cat dog")
  expect Reserve.of(reserve.openings + crowded, reserve.closings) is none
  expect Reserve.of(reserve.openings, reserve.closings + crowded) is none
}

test "a reserve is refused unless each image has a closing to itself" {
  reserve = Phrasebook().reserve
  others = reserve.closings.filter(line => not line.images.has(:moon))
  expect Reserve.of(reserve.openings, others + lines_of("the moon")) is not none
  expect Reserve.of(reserve.openings, others + lines_of(each("", "the moon and the cat"))) is none
}

test "a closing with no image is refused" {
  reserve = Phrasebook().reserve
  expect Reserve.of(reserve.openings, reserve.closings + lines_of("and so it is")) is none
}

test "a reserve that a lesson could change is refused" {
  reserve = Phrasebook().reserve
  line = lines_of(each("the drizzle", "rain falls"))
  expect Reserve.of(reserve.openings + line, reserve.closings) is none
  expect Reserve.of(reserve.openings, reserve.closings + line) is none
}

fn has_line(lines: [Stanza], start: Str) -> Bool {
  lines.any(line => line.lines[0].starts_with(start))
}

test "a line is set aside while lessons give it too many images, or leave a closing with none" {
  var book = Phrasebook()
  for line in ["/teach blue sky", "/teach three star", "/forget morning"] {
    book.learn(Lesson.parse(line))
  }

  expect not has_line(book.openings, "three blue eggs") and not has_line(book.closings, "morning")
  for line in ["/forget three", "/teach talking voice"] { book.learn(Lesson.parse(line)) }
  expect has_line(book.openings, "three blue eggs") and has_line(book.closings, "morning")
}
