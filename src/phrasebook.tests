import ./command { parse_lesson }
import ./helpers { split_words }
import ./lexicon { image_named, plural }

test "every line has a few images, and at most one season" {
  book = Phrasebook()
  for line in book.openings + book.closings {
    expect 1 <= line.images.size <= max_images_in_line
    expect line.images.all(image => image.season is none or image.season == line.season())
  }
}

test "every image has an opening and a closing" {
  book = Phrasebook()
  for image in Image.all {
    expect book.openings.any(line => line.images.has(image))
    expect book.closings.any(line => line.images.has(image))
  }
}

test "a quotation has its word, and no image" {
  for line in Phrasebook().quotations("zeppelin") {
    expect line.words.has("zeppelin") and line.images.is_empty()
  }
}

// The built-in words that also have an everyday sense with nothing to do with their image, by
// themselves or as plurals. No program can tell senses apart, so these were picked out by hand.
const ambiguous_words = """
  ash august bed blanket book boot bowl branch bridge brook bud carp chestnut coat coin corn cow
  crane cricket crow doe dog duck egg elder evening fan fence fiddle field fire fox grave gull hail
  hand harbor hedge iris key lark leaf leaves letter light loaf mail mushroom nap page palm pen pine
  platform plum pool rock rook room root rose school screen seed shade shell shore spring stall star
  station stream stubble swallow tear temple thrush toast trail train wave web wind wing yard
  """

// Each of these has been read, and has its ambiguous words in their images' senses, or in a figure
// of speech. A new line that has such a word needs a phrase here, long enough to show the sense.
const true_uses = """
  mild evening of spring / spring mud on the temple / a lark, too high / three blue eggs
  scent of plum / swallows back above / the empty school / a cricket behind / mushrooms where
  the old fence / more stars than / the wind trying / a pine bent / gulls above / small shells
  a long way from shore / corner of the field / an old carp / cooling in the stream / the key still
  market stalls / the rope bridge / new boots / the slow train / marking the page / one crow on
  a coat still shaped / a dog tied / the gray ash / a grave with the name / passed hand to hand
  one leaf circling / a letter, stamped / a web mended / the unused room / a line of light
  hands that know / a fox, gone / under the bridge
  spring comes in / smells the spring / a lark climbs / dog hair / the old plum / the seeds keep
  swallows stitch / the fan turns its head / across the page / room by room / one cricket keeps
  the whole yard / a chestnut splits its green coat / evening takes / the stars come out
  the wind reads / the pines pass / a gull stands / the hedge has grown / your side of the bed
  one bowl too many / a coin rolls under the stall / where the bridge begins / the crows adjourn
  the dog still waits / feed the fire / weeded the grave / one candle lights / a leaf takes
  the light stays / your hand finds / onions for her tears / the wind tries on / the spare room
  one leaf aboard
  """

fn is_ambiguous(word: Str) -> Bool {
  image_named(word) is not none
    and ambiguous_words.words().any(each => word == each or word == plural(each))
}

test "the written lines use each listed word in its image's sense" {
  phrases = true_uses.replace("\n", " / ").split_text(" / ").map(phrase => "{phrase}")
  var doubtful = List<Text>()
  for line in opening_text.lines() + closing_text.lines() + quotation_text.lines() {
    vouched_for =
      phrases.filter(phrase => line.contains(phrase)).flat_map(each => split_words(each))
    if split_words(line).any(word => is_ambiguous(word) and not vouched_for.has(word)) {
      doubtful.push(line)
    }
  }

  expect doubtful == []
}

// So a game without lessons never needs the plain lines.
test "the written lines are all usable, and never run out" {
  book = Phrasebook()
  expect book.openings.size == opening_text.lines().size and answers_every_image(book.openings)
  expect book.closings.size == closing_text.lines().size and has_spares(book.closings)
}

fn lines_of(text: Str) -> List<Stanza> { text.lines().map(line => closing_of(line, WordList())) }

test "plain lines that could run out are refused" {
  plain = Phrasebook().plain
  six = lines_of("rain\nroad\ncat\ndog\ntea\nsea")
  too_few = six + lines_of(each("moon", "bread and tea"))
  expect has_spares(six + lines_of("bread")) and not has_spares(too_few)
  expect PlainLines.of(plain.openings, plain.closings) is not none
  expect PlainLines.of(plain.openings, too_few) is none

  without_cold = plain.openings.filter(line => closest_pairing([:winter], line.images) is none)
  expect PlainLines.of(without_cold, plain.closings) is none

  crowded = lines_of("rain road cat dog")
  expect PlainLines.of(plain.openings + crowded, plain.closings) is none
  expect PlainLines.of(plain.openings, plain.closings + crowded) is none
}

test "plain lines are refused unless each image has a closing to itself" {
  plain = Phrasebook().plain
  others = plain.closings.filter(line => not line.images.has(:moon))
  expect PlainLines.of(plain.openings, others + lines_of("the moon")) is not none
  expect PlainLines.of(plain.openings, others + lines_of(each("", "the moon and the cat"))) is none
}

test "a closing with no image is refused" {
  plain = Phrasebook().plain
  expect PlainLines.of(plain.openings, plain.closings + lines_of("and so it is")) is none
}

test "plain lines that a lesson could change are refused" {
  plain = Phrasebook().plain
  line = lines_of(each("the drizzle", "rain falls"))
  expect PlainLines.of(plain.openings + line, plain.closings) is none
  expect PlainLines.of(plain.openings, plain.closings + line) is none
}

fn has_line_starting(lines: [Stanza], start: Str) -> Bool {
  lines.any(line => line.lines[0].starts_with(start))
}

test "a line is set aside while lessons give it too many images, or leave a closing with none" {
  var book = Phrasebook()
  for line in ["/teach blue sky", "/teach three star", "/forget morning"] {
    book.learn(parse_lesson(line))
  }

  expect not has_line_starting(book.openings, "three blue eggs")
    and not has_line_starting(book.closings, "morning")
  for line in ["/forget three", "/teach talking voice"] { book.learn(parse_lesson(line)) }
  expect has_line_starting(book.openings, "three blue eggs")
    and has_line_starting(book.closings, "morning")
}
