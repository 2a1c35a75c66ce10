// The lines that the partner composes from. Any opening can be followed by any closing. They carry
// no tags of their own: the partner reads them by the word list, just as it reads the human's. So a
// line may use a listed word only in its image's sense, and a bus never "leaves".
import ./lesson { Lesson }
import ./lexicon { Image, every_image_is_listed, is_fixed }
import ./link { closest_pairing, share_association }
import ./splitting { stem_of }
import ./stanza { Stanza }
import ./word_list { WordList, built_in_meaning }

const opening_text: Str = embed "phrases/openings.txt"
const closing_text: Str = embed "phrases/closings.txt"
const quotation_text: Str = embed "phrases/quotations.txt"

pub const max_images_in_line = 3
pub const max_images_in_reply = 2 * max_images_in_line

// A line that lessons have given too many images is left out, as is a closing that has none left.
pub type Phrasebook {
  pub readonly word_list: WordList,     // Both poets are read by this.
  pub readonly openings: List<Stanza>,  // Each of these sets a scene, and has no main verb.
  pub readonly closings: List<Stanza>,  // Each of these is a whole sentence.
  pub readonly plain: PlainLines,
}
  claim every line in @openings { line.images.size <= max_images_in_line }
  claim every line in @closings { 1 <= line.images.size <= max_images_in_line }
  // No line has a reading from before the latest lesson.
  claim every line in @openings { line.is_read_by(@word_list) }
  claim every line in @closings { line.is_read_by(@word_list) }

// Lines for when the partner has no other. They have only words that no lesson changes.
pub type PlainLines { pub readonly openings: List<Stanza>, pub readonly closings: List<Stanza> }
  claim every line in @openings { line.images.size <= max_images_in_line }
  claim every line in @closings { 1 <= line.images.size <= max_images_in_line }
  // This is why the partner is never stuck. At worst, every image that can rest is resting, and the
  // stanza to be left behind is one of its own replies.
  claim never_runs_out(@closings)
  claim every image: Image { never_runs_out(linking_to([image], @openings)) }
  // An image that's asked for can always come in by itself, so no other image can keep it out.
  claim every image: Image { @closings.any(line => line.images == [image]) }
  claim every line in @openings { is_beyond_lessons(line) }
  claim every line in @closings { is_beyond_lessons(line) }

spec fn is_beyond_lessons(line: Stanza) -> Bool {
  every list: WordList { line.is_read_by(list) }
}

// This checks the plain lines before the game begins, while there's no poem to lose.
pub fn Phrasebook.new(take word_list: WordList = WordList()) -> Phrasebook {
  plain = PlainLines.of(
    Image.all.map(image => opening_of("nothing but the {image.name}", word_list)),
    Image.all.map(image => closing_of("the {image.name} is still here", word_list)),
  ) else panic("the phrasebook could run out of lines")
  openings = read_openings(word_list)
  closings = read_closings(word_list)
  Phrasebook { word_list, openings, closings, plain }
}

pub fn Phrasebook.learn(edit self, take lesson: Lesson) {
  claim @word_list.lessons == old @word_list.lessons + [old lesson]

  @word_list.learn(lesson)
  @openings = read_openings(@word_list)
  @closings = read_closings(@word_list)
}

fn PlainLines.of(take openings: List<Stanza>, take closings: List<Stanza>) -> PlainLines? {
  if not openings.all(line => is_usable_opening(line) and has_fixed_words(line)) { return none }
  if not closings.all(line => is_usable_closing(line) and has_fixed_words(line)) { return none }
  if not has_spares(closings) { return none }
  if not answers_every_image(openings) { return none }
  if not has_every_image_alone(closings) { return none }
  PlainLines { openings, closings }
}

fn is_usable_opening(line: Stanza) -> Bool { line.images.size <= max_images_in_line }

fn is_usable_closing(line: Stanza) -> Bool { 1 <= line.images.size <= max_images_in_line }

fn has_fixed_words(line: Stanza) -> Bool {
  claim if result { is_beyond_lessons(line) }

  line.words.all(word => is_fixed(stem_of(word)))
    and line.meanings == line.words.map(word => built_in_meaning(stem_of(word)))
}

fn answers_every_image(openings: [Stanza]) -> Bool {
  claim if result {
    every image: Image { never_runs_out(linking_to([image], openings)) }
  }

  proof every_image_is_listed()
  Image.all.all(image => has_spares(linking_to([image], openings)))
}

fn has_every_image_alone(lines: [Stanza]) -> Bool {
  claim if result {
    every image: Image { lines.any(line => line.images == [image]) }
  }

  proof every_image_is_listed()
  Image.all.all(image => lines.any(line => line.images == [image]))
}

// Openings that quote a word. It's only ever quoted, since its part of speech isn't known.
pub fn Phrasebook.quotations(self, word: Str) -> List<Stanza> {
  quotation_text.replace("*", word).lines().map(line => opening_of(line, @word_list))
}

// Its other words are small ones, so no lesson can give it an image.
pub fn Phrasebook.plain_quotation(self, word: Str) -> Stanza {
  opening_of("“{word},” once again", @word_list)
}

fn read_openings(list: WordList) -> List<Stanza> {
  opening_text.lines().map(line => opening_of(line, list)).filter(line => is_usable_opening(line))
}

fn read_closings(list: WordList) -> List<Stanza> {
  closing_text.lines().map(line => closing_of(line, list)).filter(line => is_usable_closing(line))
}

fn opening_of(line: Str, list: WordList) -> Stanza { Stanza(["{line} —"], list) }

fn closing_of(line: Str, list: WordList) -> Stanza { Stanza(["{line}"], list) }

pub fn linking_to(images: [Image], lines: [Stanza]) -> List<Stanza> {
  claim every line in result { lines.has(line) and share_association(images, line.images) }

  lines.filter(line => closest_pairing(images, line.images) is not none)
}

// Whether the line has none of these images, and none that could be resting.
pub spec fn is_spare(line: Stanza, avoided: [Image]) -> Bool {
  every image in line.images { image.rest == 0 and not avoided.has(image) }
}

pub spec fn never_runs_out(lines: [Stanza]) -> Bool {
  every avoided: List<Image> {
    if avoided.size <= max_images_in_reply {
      any line in lines { is_spare(line, avoided) }
    }
  }
}

// Counts lines that have no image that rests, and no image in common with each other. An image
// that has to be avoided rules out at most one of those.
fn has_spares(lines: [Stanza]) -> Bool {
  claim if result { never_runs_out(lines) }

  var seen = List<Image>(), count = 0
  for line in lines.sorted_by(line => line.images.size) {
    invariant every avoided: List<Image> {
      avoided.count(image => seen.has(image)) >= count
        or any each in lines { is_spare(each, avoided) }
    }

    if line.images.any(image => image.rest > 0 or seen.has(image)) { continue }

    seen.extend(line.images)
    count += 1
  }

  count > max_images_in_reply
}
