import ./command { parse_lesson }
import ./helpers { poem_of, taught, verse }
import ./lexicon { is_fixed }
import ./splitting { word_of }
import ./word_list { WordList }

// A stanza that sets every image resting that can rest.
const all_resting: Text =
  Image.all.filter(image => image.rest > 0).map(image => image.name).join(" ")

test "a stanza of unknown words has its most telling word quoted" {
  (text, word) =
    each(("the Zeppelin, everything", "Zeppelin"), ("and so it is", "and"), ("古池", "古池"))
  var poem = poem_of([text]), partner = Partner(1)
  reply = partner.reply(Phrasebook(), poem)
  expect reply.lines[0].contains("“{word}")
  poem.add(reply)
}

test "any text with a word in it gets a reply" (text: Text, seed: Int) {
  if verse(text).words.is_empty() { return }
  var poem = poem_of([text]), partner = Partner(seed)
  expect poem.fault(partner.reply(Phrasebook(), poem)) is none
}

test "there's a reply while every image that can rest is resting" {
  book = Phrasebook()
  for image in Image.all.filter(image => image.rest == 0) {
    var poem = poem_of([all_resting]), partner = Partner(Int(image))
    poem.add(partner.reply(book, poem))
    poem.add(verse(image.name))
    expect poem.fault(partner.reply(book, poem)) is none
  }
}

test "a stanza that has every image gets a reply" {
  var poem = poem_of([Image.all.map(image => image.name).join(" ")]), partner = Partner(1)
  expect poem.fault(partner.reply(Phrasebook(), poem)) is none
}

test "a quotation that loses its word or its spelling, or gains an image isn't used" {
  before = verse("zeppelin")
  good = verse("“zeppelin,” you say")
  bad = [verse("zeppelins"), verse("Zeppelin"), verse("zeppelin moon")]
  expect checked_quotations(before, "zeppelin", bad + [good], bad[0]) == [good]
  expect checked_quotations(before, "zeppelin", bad, good) == [good]
  expect checked_quotations(before, "zeppelin", bad, each(bad)) == [before]
}

test "every quotation of any word passes the check" (text: Text) {
  book = Phrasebook()
  for spelling in verse(text).spellings.filter(spelling => verse(spelling).images.is_empty()) {
    quotations = book.quotations(spelling)
    plain = book.plain_quotation(spelling)
    expect checked_quotations(verse(spelling), word_of(spelling), quotations, plain) == quotations
    expect checked_quotations(verse(spelling), word_of(spelling), [], plain) == [plain]
  }
}

// The same lesson, with * for its word, is given on each of the partner's words that can take one.
fn book_after_every(command: Str) -> Phrasebook {
  book = Phrasebook()
  var list = WordList()
  for word in (book.openings + book.closings + book.quotations("the")).flat_map(
    line => copy line.words
  ) {
    if not is_fixed(word) { list.learn(parse_lesson(command.replace("*", word))) }
  }

  Phrasebook(list)
}

test "there's a reply to every image, whatever has become of the partner's own words" {
  set_time_limit(120s)
  book = book_after_every(each("/forget *", "/teach * moon", "/teach * rain"))
  for image in Image.all.filter(image => image.rest == 0) {
    var poem = poem_of(["rain {all_resting}"]), partner = Partner(Int(image))
    poem.add(partner.reply(book, poem))
    poem.add(verse(image.name))
    reply = partner.reply(book, poem)
    expect reply == verse(reply.lines.join("/"), book.word_list)
    poem.add(reply)
  }
}

test "the partner falls back on plain lines, and still quotes" {
  book = book_after_every("/teach * moon")
  var partner = Partner(1), poem = poem_of(["the moon", "a lamp", "Zeppelin"])
  expect partner.reply(book, poem).lines[0] == "“Zeppelin,” once again —"

  reply = partner.reply(book, poem_of(["the moon", "a lamp", "a cat"]))
  expect reply.lines[0].starts_with("nothing but the ")
  expect reply.lines[1].ends_with(" is still here")
}

fn reply_with(image: Image, texts: [Str], list: WordList = WordList(), seed: Int = 1) -> Stanza {
  var poem = poem_of(texts), partner = Partner(seed)
  partner.ask(image)
  reply = partner.reply(Phrasebook(list), poem)
  expect reply.images.has(image) and poem.fault(reply) is none and partner.request is none
  reply
}

test "an image that's asked for comes in by an opening that links, or else by a closing" {
  expect reply_with(:heron, ["a pond"]).lines[0] == "a heron up to its knees —"
  expect reply_with(:heron, each(["a road"], ["a zeppelin"])).lines[1]
    == "the heron outwaits us all"
}

test "an image that's asked for can come in by a taught word" {
  expect reply_with(:melon, ["a zeppelin"], taught("/forget peach;/teach mule melon")).lines[1]
    == "even the mule smells the spring"
}

// The one closing with a swallow has a street too, and the city has to be left behind.
test "the closing makes the link, if only an opening that doesn't link has the image" (seed: Int) {
  reply = reply_with(:swallow, ["a market", "the city", "a bell"], seed: seed)
  expect reply.lines[0] == "swallows back above the shop —"
}

test "a plain line brings the image in, if no written one can" {
  expect reply_with(:melon, ["a zeppelin"], taught("/forget peach")).lines[1]
    == "the melon is still here"
  expect reply_with(:swallow, ["a lamp", "a city market", "a bell"]).lines[1]
    == "the swallow is still here"
}

test "a request changes nothing while its image is resting, or is to be left behind" (seed: Int) {
  book = Phrasebook()
  poem = poem_of(["the moon", "a lamp", "a window"])
  var partner = Partner(seed), unasked = Partner(seed)
  image = each(Image.moon, :lamp)
  partner.ask(image)
  expect partner.reply(book, poem) == unasked.reply(book, poem) and partner.request == image
}

test "any image can be asked for, whatever has become of the partner's own words" {
  set_time_limit(120s)
  book = book_after_every(each("/forget *", "/teach * moon", "/teach * rain"))
  for text in ["a cat", "a zeppelin"] {
    poem = poem_of(["rain {all_resting}", "a river", text])
    for image in Image.all {
      var partner = Partner(Int(image))
      partner.ask(image)
      reply = partner.reply(book, poem)
      expect reply.images.has(image) == (image.rest == 0 and image != :river)
      expect poem.fault(reply) is none and reply == verse(reply.lines.join("/"), book.word_list)
    }
  }
}
