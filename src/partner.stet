// Composes the partner's stanzas: an opening that links to the human's stanza, and a closing that
// carries the poem on. The rules decide which lines can be used, a request narrows those, and
// taste.stet chooses among the rest.
import ./lexicon { Image, every_image_is_listed }
import ./link { is_linked, link_is_kept, word_to_quote }
import ./phrasebook {
  Phrasebook, linking_to, max_images_in_line, max_images_in_reply, never_runs_out,
}
import ./poem { Poem, poet_of }
import ./stanza { Stanza }
import ./taste { Taste, closing_merit, opening_merit }

pub type Partner {
  pub readonly request: Image? = none,  // What the human has asked for, until a reply has it.
  taste: Taste,
}

pub fn Partner.new(seed: Int) -> Partner { Partner { taste: Taste(seed) } }

// This replaces any earlier request.
pub fn Partner.ask(edit self, request: Image?) { @request = request }

// It's the partner's turn, there's a word to catch, and what's to be left behind is no more than
// one of its own replies could hold.
pub spec fn can_be_answered(poem: Poem) -> Bool {
  poem.stanzas.size % 2 == 1
    and poem.last().words.size > 0
    and poem.left_behind().size <= max_images_in_reply
}

// If the stanza before has no image to answer, the line quotes its word, as that was typed.
spec fn quotes_if_needed(before: Stanza, line: Stanza) -> Bool {
  word = word_to_quote(before) else return true
  line.words.has(word) and line.spellings.has(before.spelling_of(word))
}

pub fn Partner.reply(edit self, book: Phrasebook, poem: Poem) -> Stanza {
  require poet_of(poem.stanzas.size) == :partner
  proved require can_be_answered(poem)
  claim poem.fault(result) is none
  claim 1 <= result.images.size <= max_images_in_reply
  claim quotes_if_needed(poem.last(), result)

  // The image that's asked for is there, unless it's resting or has to be left behind.
  claim if (old @request) is some(image) {
    result.images.has(image) == (not poem.is_resting(image) and not poem.left_behind().has(image))
  }

  // No chance is passed up: if this reply doesn't have the image, no reply at all could have.
  claim if (old @request) is some(image) and not result.images.has(image) {
    every other: Stanza {
      if other.images.has(image) { poem.fault(other) is not none }
    }
  }

  // A request stays open until a reply has its image.
  claim @request
    == if (old @request) is some(image) and result.images.has(image) { none } else { old @request }

  // The partner reads its own lines by the list that it read the human's by.
  claim if poem.last().is_read_by(book.word_list) { result.is_read_by(book.word_list) }

  (opening, closing) = match @request {
    some(image) if poem.is_fresh(image) => @choose_pair_with(image, book, poem)
    else => @choose_pair(poem, linking_openings(book, poem), usual_closings(book, poem))
  }

  reply = opening.followed_by(closing)
  prove reply.images.has(closing.images[0])
  proof link_is_kept(poem.last(), opening, reply)
  proof link_is_kept(poem.last(), closing, reply)
  prove poem.has_room_for(reply)
  if @request is some(image) and reply.images.has(image) { @request = none }
  reply
}

// Brings the image in by a written line if that can be done, and otherwise by a plain one.
fn Partner.choose_pair_with(
  edit self,
  image: Image,
  book: Phrasebook,
  poem: Poem,
) -> (Stanza, Stanza) {
  proved require can_be_answered(poem) and poem.is_fresh(image)
  spec last = poem.last()
  claim result.0.images.has(image) or result.1.images.has(image)
  claim is_linked(last, result.0) or is_linked(last, result.1)
  claim poem.has_room_for(result.0) and result.0.images.size <= max_images_in_line
  claim poem.has_room_for(result.1) and 1 <= result.1.images.size <= max_images_in_line
  claim if last.is_read_by(book.word_list) { result.0.is_read_by(book.word_list) }
  claim result.1.is_read_by(book.word_list)
  claim quotes_if_needed(last, result.0)

  to_answer = poem.last().images
  openings = having(image, book.openings)
  if has_fresh_line(linking_to(to_answer, openings), poem) {
    return @choose_pair(poem, linking_to(to_answer, openings), usual_closings(book, poem))
  }

  closings = having(image, book.closings)
  if has_fresh_line(closings, poem) {
    return @choose_pair(poem, linking_openings(book, poem), closings)
  }

  // An opening that doesn't link will still do, if the closing makes the link for it.
  if has_fresh_line(openings, poem) and has_fresh_line(linking_to(to_answer, book.closings), poem) {
    return @choose_pair(poem, openings, linking_to(to_answer, book.closings))
  }

  @choose_pair(poem, linking_openings(book, poem), having(image, book.plain.closings))
}

fn Partner.choose_pair(
  edit self,
  poem: Poem,
  openings: [Stanza],
  closings: [Stanza],
) -> (Stanza, Stanza) {
  proved require can_be_answered(poem)
  proved require any line in openings { poem.has_room_for(line) }
  proved require any line in closings { poem.has_room_for(line) }
  claim openings.has(result.0) and poem.has_room_for(result.0)
  claim closings.has(result.1) and poem.has_room_for(result.1)

  last = poem.last()
  opening = @choose(openings, poem, line => opening_merit(last, line))
  closing = @choose(closings, poem, line => closing_merit(last, opening, line))
  (opening, closing)
}

// Of the lines that keep the rests and the shift, returns the one that scores highest.
fn Partner.choose(edit self, lines: [Stanza], poem: Poem, merit: fn(Stanza) -> Int) -> Stanza {
  proved require can_be_answered(poem) and any line in lines { poem.has_room_for(line) }
  claim lines.has(result) and poem.has_room_for(result)

  ruled_out = Set.of(Image.all.filter(image => not poem.is_fresh(image)))
  proof every_image_is_listed()

  var scored = List<(Int, i128)>()
  for at, line in lines {
    invariant every entry in scored {
      0 <= entry.0 < lines.size and poem.has_room_for(lines[entry.0])
    }

    invariant scored.size > 0 or every i in 0..at { not poem.has_room_for(lines[i]) }

    if line.images.any(image => ruled_out.has(image)) { continue }
    scored.push((at, @taste.score(poem, line, merit(line))))
  }

  (best, _) =
    scored.max_by(((_, score)) => score) else panic("the phrasebook always has a line left")
  @taste.record_use(lines[best])
  lines[best]
}

fn linking_openings(book: Phrasebook, poem: Poem) -> List<Stanza> {
  proved require can_be_answered(poem)
  claim any line in result { poem.has_room_for(line) }
  claim every line in result { line.images.size <= max_images_in_line }
  claim every line in result { is_linked(poem.last(), line) }
  claim every line in result { quotes_if_needed(poem.last(), line) }
  claim if poem.last().is_read_by(book.word_list) {
    every line in result { line.is_read_by(book.word_list) }
  }

  last = poem.last()
  if word_to_quote(last) is some(word) {
    spelling = last.spelling_of(word)
    return checked_quotations(last, word, book.quotations(spelling), book.plain_quotation(spelling))
  }

  var lines = linking_to(last.images, book.openings)
  if not has_fresh_line(lines, poem) {
    lines = linking_to(last.images, book.plain.openings)

    // There are plain lines to spare for any one image, and these include those for the first.
    prove never_runs_out(linking_to([last.images[0]], book.plain.openings))
    prove never_runs_out(lines)
  }

  lines
}

fn usual_closings(book: Phrasebook, poem: Poem) -> [Stanza] {
  proved require can_be_answered(poem)
  claim any line in result { poem.has_room_for(line) }
  claim every line in result {
    1 <= line.images.size <= max_images_in_line and line.is_read_by(book.word_list)
  }

  if has_fresh_line(book.closings, poem) { book.closings } else { book.plain.closings }
}

fn having(image: Image, lines: [Stanza]) -> List<Stanza> {
  lines.filter(line => line.images.has(image))
}

fn has_fresh_line(lines: [Stanza], poem: Poem) -> Bool {
  claim result == any line in lines { poem.has_room_for(line) }

  lines.any(line => line.images.all(image => poem.is_fresh(image)))
}

// Lessons may have given every written quotation an image. And that a quoted word reads back as
// itself is only tested. If it ever didn't, repeating the whole stanza would still be a link.
fn checked_quotations(before: Stanza, word: Text, lines: [Stanza], plain: Stanza) -> List<Stanza> {
  require before.words.has(word)
  claim result.size > 0
  claim every line in result { lines.has(line) or line == plain or line == before }
  claim every line in result { line.spellings.has(before.spelling_of(word)) }
  claim if before.images.is_empty() {
    every line in result {
      line.words.has(word) and is_linked(before, line) and line.images.is_empty()
    }
  }

  spelling = before.spelling_of(word)
  quoting = lines.filter(line => is_quotation_of(spelling, line))
  if not quoting.is_empty() { return quoting }
  if is_quotation_of(spelling, plain) { [plain] } else { [before] }
}

fn is_quotation_of(spelling: Text, line: Stanza) -> Bool {
  line.spellings.has(spelling) and line.images.is_empty()
}
