// Composes the partner's stanzas: an opening that links to the human's stanza, and a closing that
// carries the poem on. The rules decide which lines can be used, a request narrows those, and taste
// chooses among the rest.
import random
import ./lexicon { Image, every_image_is_listed }
import ./link { closeness, closest_pairing, is_catchword, is_linked, link_is_kept, word_to_quote }
import ./phrasebook {
  Phrasebook, linking_to, max_images_in_line, max_images_in_reply, never_runs_out,
}
import ./poem { Poem, poet_of }
import ./stanza { Stanza }

pub type Partner {
  pub readonly request: Image? = none,  // What the human has asked for, until a reply has it.
  rng: random.Rng,
  line_uses: Map<List<Text>, Int>,  // By words, so that new capitals don't make a new line.
  image_uses: Map<Image, Int>,
}

pub fn Partner.new(seed: Int) -> Partner {
  Partner { rng: random.new(seed), line_uses: Map(), image_uses: Map() }
}

// This replaces any earlier request.
pub fn Partner.ask(edit self, request: Image?) { @request = request }

// It's the partner's turn, there's a word to catch, and what's to be left behind is no more than
// one of its own replies could hold.
pub spec fn can_be_answered(poem: Poem) -> Bool {
  poem.stanzas.size % 2 == 1
    and poem.last().words.size > 0
    and poem.left_behind().size <= max_images_in_reply
}

// If the stanza before has no image to answer, the line quotes its word, as that was typed.
spec fn quotes_if_needed(before: Stanza, line: Stanza) -> Bool {
  word = word_to_quote(before) else return true
  line.words.has(word) and line.spellings.has(before.spelling_of(word))
}

pub fn Partner.reply(edit self, book: Phrasebook, poem: Poem) -> Stanza {
  require poet_of(poem.stanzas.size) == :partner
  proved require can_be_answered(poem)
  claim poem.fault(result) is none
  claim 1 <= result.images.size <= max_images_in_reply
  claim quotes_if_needed(poem.last(), result)

  // The image that's asked for is there, unless it's resting or has to be left behind.
  claim if (old @request) is some(image) {
    result.images.has(image) == (not poem.is_resting(image) and not poem.left_behind().has(image))
  }

  // No chance is passed up: if this reply doesn't have the image, no reply at all could have.
  claim if (old @request) is some(image) and not result.images.has(image) {
    every other: Stanza {
      if other.images.has(image) { poem.fault(other) is not none }
    }
  }

  // A request stays open until a reply has its image.
  claim @request
    == if (old @request) is some(image) and result.images.has(image) { none } else { old @request }

  // The partner reads its own lines by the list that it read the human's by.
  claim if poem.last().is_read_by(book.word_list) { result.is_read_by(book.word_list) }

  (opening, closing) = match @request {
    some(image) if poem.is_fresh(image) => @choose_pair_with(image, book, poem)
    else => @choose_pair(poem, linking_openings(book, poem), usual_closings(book, poem))
  }

  reply = opening.followed_by(closing)
  prove reply.images.has(closing.images[0])
  proof link_is_kept(poem.last(), opening, reply)
  proof link_is_kept(poem.last(), closing, reply)
  prove is_linked(poem.last(), reply)
  prove poem.has_room_for(reply)
  if @request is some(image) and reply.images.has(image) { @request = none }
  reply
}

// Brings the image in by a written line if that can be done, and otherwise by a plain one.
fn Partner.choose_pair_with(
  edit self,
  image: Image,
  book: Phrasebook,
  poem: Poem,
) -> (Stanza, Stanza) {
  proved require can_be_answered(poem) and poem.is_fresh(image)
  spec last = poem.last()
  claim result.0.images.has(image) or result.1.images.has(image)
  claim is_linked(last, result.0) or is_linked(last, result.1)
  claim poem.has_room_for(result.0) and result.0.images.size <= max_images_in_line
  claim poem.has_room_for(result.1) and 1 <= result.1.images.size <= max_images_in_line
  claim if last.is_read_by(book.word_list) { result.0.is_read_by(book.word_list) }
  claim result.1.is_read_by(book.word_list)
  claim quotes_if_needed(last, result.0)

  to_answer = poem.last().images
  openings = having(image, book.openings)
  if has_fresh_line(linking_to(to_answer, openings), poem) {
    return @choose_pair(poem, linking_to(to_answer, openings), usual_closings(book, poem))
  }

  closings = having(image, book.closings)
  if has_fresh_line(closings, poem) {
    return @choose_pair(poem, linking_openings(book, poem), closings)
  }

  // An opening that doesn't link will still do, if the closing makes the link for it.
  if has_fresh_line(openings, poem) and has_fresh_line(linking_to(to_answer, book.closings), poem) {
    return @choose_pair(poem, openings, linking_to(to_answer, book.closings))
  }

  @choose_pair(poem, linking_openings(book, poem), having(image, book.plain.closings))
}

fn Partner.choose_pair(
  edit self,
  poem: Poem,
  openings: [Stanza],
  closings: [Stanza],
) -> (Stanza, Stanza) {
  proved require can_be_answered(poem)
  proved require any line in openings { poem.has_room_for(line) }
  proved require any line in closings { poem.has_room_for(line) }
  claim openings.has(result.0) and poem.has_room_for(result.0)
  claim closings.has(result.1) and poem.has_room_for(result.1)

  before = poem.last()
  opening = @choose(openings, poem, line => 3 * affinity(before, line))
  closing = @choose(closings, poem, line => affinity(before, line) + fit(opening, line))
  (opening, closing)
}

fn linking_openings(book: Phrasebook, poem: Poem) -> List<Stanza> {
  proved require can_be_answered(poem)
  claim any line in result { poem.has_room_for(line) }
  claim every line in result { line.images.size <= max_images_in_line }
  claim every line in result { is_linked(poem.last(), line) }
  claim every line in result { quotes_if_needed(poem.last(), line) }
  claim if poem.last().is_read_by(book.word_list) {
    every line in result { line.is_read_by(book.word_list) }
  }

  last = poem.last()
  if word_to_quote(last) is some(word) {
    spelling = last.spelling_of(word)
    return checked_quotations(last, word, book.quotations(spelling), book.plain_quotation(spelling))
  }

  var lines = linking_to(last.images, book.openings)
  if not has_fresh_line(lines, poem) {
    lines = linking_to(last.images, book.plain.openings)

    // There are plain lines to spare for any one image, and these include those for the first.
    prove never_runs_out(linking_to([last.images[0]], book.plain.openings))
    prove never_runs_out(lines)
  }

  lines
}

fn usual_closings(book: Phrasebook, poem: Poem) -> [Stanza] {
  proved require can_be_answered(poem)
  claim any line in result { poem.has_room_for(line) }
  claim every line in result {
    1 <= line.images.size <= max_images_in_line and line.is_read_by(book.word_list)
  }

  if has_fresh_line(book.closings, poem) { book.closings } else { book.plain.closings }
}

fn having(image: Image, lines: [Stanza]) -> List<Stanza> {
  lines.filter(line => line.images.has(image))
}

fn has_fresh_line(lines: [Stanza], poem: Poem) -> Bool {
  claim result == any line in lines { poem.has_room_for(line) }

  lines.any(line => line.images.all(image => poem.is_fresh(image)))
}

// Lessons may have given every written quotation an image. And that a quoted word reads back as
// itself is only tested. If it ever didn't, repeating the whole stanza would still be a link.
fn checked_quotations(before: Stanza, word: Text, lines: [Stanza], plain: Stanza) -> List<Stanza> {
  require before.words.has(word)
  claim result.size > 0
  claim every line in result { lines.has(line) or line == plain or line == before }
  claim every line in result { line.spellings.has(before.spelling_of(word)) }
  claim if before.images.is_empty() {
    every line in result {
      line.words.has(word) and is_linked(before, line) and line.images.is_empty()
    }
  }

  spelling = before.spelling_of(word)
  quoting = lines.filter(line => is_quotation_of(spelling, line))
  if not quoting.is_empty() { return quoting }
  if is_quotation_of(spelling, plain) { [plain] } else { [before] }
}

fn is_quotation_of(spelling: Text, line: Stanza) -> Bool {
  line.spellings.has(spelling) and line.images.is_empty()
}

// Merit is counted in points, and chance adds fewer than this many to each line.
const whim = 9

// What a line loses for a plain blunder, such as snow in a summer stanza. It outweighs any link.
const blunder = 40

fn Partner.choose(edit self, lines: [Stanza], poem: Poem, merit: fn(Stanza) -> Int) -> Stanza {
  proved require can_be_answered(poem) and any line in lines { poem.has_room_for(line) }
  claim lines.has(result) and poem.has_room_for(result)

  ruled_out = Set.of(Image.all.filter(image => not poem.is_fresh(image)))
  proof every_image_is_listed()

  var scored = List<(Int, i128)>()
  for at, line in lines {
    invariant every entry in scored {
      0 <= entry.0 < lines.size and poem.has_room_for(lines[entry.0])
    }

    invariant scored.size > 0 or every i in 0..at { not poem.has_room_for(lines[i]) }

    if line.images.any(image => ruled_out.has(image)) { continue }
    score = merit(line) + movement(poem, line) - @staleness(line) + @rng.below(whim)
    scored.push((at, score))
  }

  (best, _) =
    scored.max_by(((_, score)) => score) else panic("the phrasebook always has a line left")
  @line_uses.increment(lines[best].words)
  for image in lines[best].images { @image_uses.increment(image) }
  lines[best]
}

// An i128 has room for this, however often the line has been used.
fn Partner.staleness(self, line: Stanza) -> i128 {
  blunder * i128(@line_uses.get(line.words) else 0)
    + 8 * line.images.count(image => @image_uses.has(image))
}

// How close a line's main image, its first, is to a stanza. Parroting the stanza counts against it.
fn affinity(stanza: Stanza, line: Stanza) -> Int {
  claim -10 <= result <= 101

  if line.images.any(image => stanza.images.has(image)) { return -10 }
  main_image = line.images.first() else return 0

  // One close tie is worth more than several loose ones.
  ties = stanza.images.map(image => closeness(image, main_image))
  (ties.max() else 0) + if ties.count(tie => tie > 0) > 1 { 1 } else { 0 }
}

// How well two lines make one scene.
fn fit(opening: Stanza, closing: Stanza) -> Int {
  claim -1000 <= result <= 1000

  clashes = [
    differ(opening.season(), closing.season()),
    differ(opening.place(), closing.place()),
    differ(hour(opening), hour(closing)),
    opening.words.any(word => closing.words.find(word) is some(at) and is_catchword(closing, at)),
  ]
  2 * affinity(opening, closing) - blunder * clashes.count(clash => clash)
}

// A season holds for this many stanzas, and then the partner lets it go.
const season_run = 3

// How well a line keeps the season of the last stanza, while it turns from the one before.
fn movement(poem: Poem, line: Stanza) -> Int {
  require poem.stanzas.size > 0
  claim -1000 <= result <= 1000

  before = poem.last()
  var points = 0
  if differ(before.season(), line.season()) { points -= blunder }
  if differ(hour(before), hour(line)) { points -= 10 }
  if agree(before.place(), line.place()) { points += 2 }
  if agree(before.season(), line.season()) {
    run = poem.stanzas.last_items(season_run).count(stanza => stanza.season() == line.season())
    points += if run < season_run { 4 } else { -blunder }
  }

  left_behind = poem.last_but_one() else return points
  if agree(left_behind.place(), line.place()) { points -= 8 }
  if before.season() is none and agree(left_behind.season(), line.season()) { points -= 8 }
  if closest_pairing(left_behind.images, line.images) is not none { points -= 5 }
  points
}

fn agree<T: Equal>(a: T?, b: T?) -> Bool { a is not none and a == b }

fn differ<T: Equal>(a: T?, b: T?) -> Bool { a is not none and b is not none and a != b }

type Hour = day | night

fn hour(stanza: Stanza) -> Hour? { stanza.images.filter_map(image => hour_of(image)).first() }

table hour_of(image: Image) -> Hour? {
  :moon or :star or :night or :dusk or :firefly or :owl or :moth or :lamp => :night
  :sun or :dawn or :rainbow or :lark or :butterfly or :bee or :kite => :day
  else => none
}
