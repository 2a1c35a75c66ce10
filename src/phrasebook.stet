// The lines that the partner composes from. Any opening can be followed by any closing. They carry
// no tags of their own: the partner reads them by the word list, just as it reads the human's.
import ./lexicon { Image, every_image_is_listed }
import ./link { closest_pairing, share_association }
import ./stanza { Stanza }
import ./word_list { WordList }

const opening_text: Str = embed "phrases/openings.txt"
const closing_text: Str = embed "phrases/closings.txt"
const echo_text: Str = embed "phrases/echoes.txt"

pub const max_images_in_line = 3
pub const max_images_in_reply = 2 * max_images_in_line

pub type Phrasebook {
  pub readonly word_list: WordList,     // Both poets are read by this.
  pub readonly openings: List<Stanza>,  // Each of these sets a scene, and has no main verb.
  pub readonly closings: List<Stanza>,  // Each of these is a whole sentence.
}
  claim every line in @openings { line.images.size <= max_images_in_line }
  claim every line in @closings { 1 <= line.images.size <= max_images_in_line }
  // This is why the partner is never stuck. At worst, every image that can rest is resting, and the
  // stanza to be left behind is one of its own replies.
  claim never_runs_out(@closings)
  claim every image: Image { never_runs_out(linking_to(image, @openings)) }

// This checks the lines before the game begins, while there's no poem to lose.
pub fn Phrasebook.new() -> Phrasebook {
  list = WordList()
  Phrasebook.of(read_openings(opening_text, list), read_lines(closing_text, list))
    else panic("the phrasebook could run out of lines")
}

fn Phrasebook.of(take openings: List<Stanza>, take closings: List<Stanza>) -> Phrasebook? {
  if openings.any(line => line.images.size > max_images_in_line) { return none }
  if closings.any(line => line.images.size > max_images_in_line) { return none }
  if closings.any(line => line.images.is_empty()) { return none }
  if not has_spares(closings) { return none }
  if not answers_every_image(openings) { return none }
  Phrasebook { word_list: WordList(), openings, closings }
}

fn answers_every_image(openings: [Stanza]) -> Bool {
  claim if result {
    every image: Image { never_runs_out(linking_to(image, openings)) }
  }

  proof every_image_is_listed()
  Image.all.all(image => has_spares(linking_to(image, openings)))
}

// Openings that quote a word. It's only ever quoted, since its part of speech isn't known.
pub fn Phrasebook.echoes(self, word: Str) -> List<Stanza> {
  read_openings(echo_text.replace("*", word), @word_list)
}

fn read_lines(text: Str, list: WordList) -> List<Stanza> {
  text.lines().map(line => Stanza(["{line}"], list))
}

fn read_openings(text: Str, list: WordList) -> List<Stanza> {
  text.lines().map(line => Stanza(["{line} —"], list))
}

pub fn linking_to(image: Image, lines: [Stanza]) -> List<Stanza> {
  claim every line in result { lines.has(line) and share_association([image], line.images) }

  lines.filter(line => closest_pairing([image], line.images) is not none)
}

// Whether the line has none of these images, and none that could be resting.
pub spec fn is_spare(line: Stanza, avoided: [Image]) -> Bool {
  every image in line.images { image.rest == 0 and not avoided.has(image) }
}

pub spec fn never_runs_out(lines: [Stanza]) -> Bool {
  every avoided: List<Image> {
    if avoided.size <= max_images_in_reply {
      any line in lines { is_spare(line, avoided) }
    }
  }
}

// Counts lines that have no image that rests, and no image in common with each other. An image
// that has to be avoided rules out at most one of those.
fn has_spares(lines: [Stanza]) -> Bool {
  claim if result { never_runs_out(lines) }

  var seen = List<Image>(), count = 0
  for line in lines.sorted_by(line => line.images.size) {
    invariant every avoided: List<Image> {
      avoided.count(image => seen.has(image)) >= count
        or any each in lines { is_spare(each, avoided) }
    }

    if line.images.any(image => image.rest > 0 or seen.has(image)) { continue }

    seen.extend(line.images)
    count += 1
  }

  count > max_images_in_reply
}
