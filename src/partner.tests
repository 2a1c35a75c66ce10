import ./helpers { poem_of, verse }
import ./link { find_link }
import ./splitting { word_of }

test "every image gets a reply that links by a different image, in a season that agrees" {
  book = Phrasebook()
  for image in Image.all {
    var poem = poem_of([image.name]), partner = Partner(Int(image))
    reply = partner.reply(book, poem)
    expect not reply.images.has(image) and not differ(reply.season(), image.season)
    expect find_link(poem.stanzas[0], reply) is :paired(_)
    poem.add(reply)
  }
}

test "a stanza of unknown words has its most telling word quoted" {
  (text, word) =
    each(("the Zeppelin, everything", "Zeppelin"), ("and so it is", "and"), ("古池", "古池"))
  var poem = poem_of([text]), partner = Partner(1)
  reply = partner.reply(Phrasebook(), poem)
  expect reply.lines[0].contains("“{word}")
  poem.add(reply)
}

test "any text with a word in it gets a reply" (text: Text, seed: Int) {
  if verse(text).words.is_empty() { return }
  var poem = poem_of([text]), partner = Partner(seed)
  expect poem.fault(partner.reply(Phrasebook(), poem)) is none
}

test "there's a reply while every image that can rest is resting" {
  book = Phrasebook()
  all_resting = Image.all.filter(image => image.rest > 0).map(image => image.name).join(" ")
  for image in Image.all.filter(image => image.rest == 0) {
    var poem = poem_of([all_resting]), partner = Partner(Int(image))
    poem.add(partner.reply(book, poem))
    poem.add(verse(image.name))
    expect poem.fault(partner.reply(book, poem)) is none
  }
}

test "a stanza that has every image gets a reply" {
  var poem = poem_of([Image.all.map(image => image.name).join(" ")]), partner = Partner(1)
  expect poem.fault(partner.reply(Phrasebook(), poem)) is none
}

test "a season is let go after three stanzas" (seed: Int) {
  var partner = Partner(seed)
  expect partner.reply(Phrasebook(), poem_of(["ice", "winter", "a scarf"])).season() is none
}

test "a human who keeps saying the same thing hears no line twice" (seed: u8) {
  book = Phrasebook()
  var poem = Poem(), partner = Partner(seed), lines = Set<Text>()
  for _ in 0..6 {
    poem.add(verse("rain"))
    reply = partner.reply(book, poem)
    lines.extend(reply.lines)
    poem.add(reply)
  }

  expect lines.size == 12
}

test "an echo that loses its word or its spelling, or gains an image isn't used" {
  before = verse("zeppelin")
  good = verse("“zeppelin,” you say")
  bad = [verse("zeppelins"), verse("Zeppelin"), verse("zeppelin moon")]
  expect checked_echoes(before, "zeppelin", bad + [good]) == [good]
  expect checked_echoes(before, "zeppelin", bad) == [before]
}

test "every echo of any word passes the check" (text: Text) {
  book = Phrasebook()
  for spelling in verse(text).spellings.filter(spelling => verse(spelling).images.is_empty()) {
    echoes = book.echoes(spelling)
    expect checked_echoes(verse(spelling), word_of(spelling), echoes) == echoes
  }
}
