// Puts into words what a stanza holds, how it links and how it shifts. Readers count from 1.
import ./lexicon { Image }
import ./link { find_link, is_linked, word_to_quote }
import ./poem { Poem, poet_of }
import ./stanza { Stanza }

// The whole poem by itself, and then a note on each stanza.
pub fn finished_chain(poem: Poem) -> List<Text> {
  // Under the heading come all the stanzas, in order, with nothing but blank lines between them.
  claim result.size >= 2 and printed_stanzas(poem, poem.stanzas.size).is_prefix_of(result[2..])

  // It ends with the notes.
  claim result.last_items(all_notes(poem).size) == all_notes(poem)

  var lines: List<Text> = ["", "~ The finished chain ~"]
  for at, stanza in poem.stanzas {
    invariant lines.size >= 2 and lines[2..] == printed_stanzas(poem, at)

    lines.push("")
    lines.append(labeled(at, poet_of(at) == :partner, stanza.lines))
  }

  lines + ["", "~ Links and shifts ~"] + all_notes(poem)
}

spec fn printed_stanzas(poem: Poem, count: Int) -> [Text] {
  if count <= 0 or count > poem.stanzas.size { return [] }
  at = count - 1
  printed_stanzas(poem, at) + [""] + labeled(at, at % 2 == 1, poem.stanzas[at].lines)
}

fn all_notes(poem: Poem) -> List<Text> {
  // Every stanza has its own note, under its own number, and in order.
  claim result == printed_notes(poem, poem.stanzas.size)

  var lines = List<Text>()
  for at in 0..poem.stanzas.size {
    lines.push("")
    lines.append(labeled(at, false, note_on(poem, at)))
  }

  lines
}

spec fn printed_notes(poem: Poem, count: Int) -> [Text] {
  if count <= 0 or count > poem.stanzas.size { return [] }
  at = count - 1
  printed_notes(poem, at) + [""] + labeled(at, false, note_on(poem, at))
}

// What's shown when the partner has just replied.
pub fn latest_reply(poem: Poem) -> List<Text> {
  require poem.stanzas.size >= 2

  // After the reading come the reply that's in the poem, and the note on its link.
  spec last = poem.stanzas.size - 1
  claim result.size >= 2 and labeled(last, true, poem.stanzas[last].lines).is_prefix_of(result[2..])
  claim result.last() == aside(link_note(poem.stanzas[last - 1], poem.stanzas[last]))

  at = poem.stanzas.size - 1
  before = poem.stanzas[at - 1]
  reply = poem.stanzas[at]
  [aside(reading(before)), ""]
    + labeled(at, true, reply.lines)
    + ["", aside(link_note(before, reply))]
}

pub fn aside(text: Str) -> Text { "     ({text})" }

fn owner(at: Int) -> Str {
  if poet_of(at) == :human { "Yours" } else { "Mine" }
}

// Puts the stanza's number in the margin, and makes the human's text safe for a terminal.
pub fn labeled(at: Int, is_indented: Bool, lines: [Text]) -> List<Text> {
  claim result.size == lines.size
  claim every i, line in lines { result[i].ends_with(printable(line)) }

  number = "{at + 1}".pad_start(3)
  indent = if is_indented { "      " } else { "  " }
  var shown = List<Text>()
  for line in lines {
    margin = if shown.is_empty() { number } else { " ".repeat(number.size) }
    shown.push("{margin}{indent}{printable(line)}")
  }

  shown
}

// A tab is a poet's pause, and does a terminal no harm.
pub fn printable(line: Str) -> Text {
  claim result.char_list() == line.char_list()
    .map(c => if c == '\t' or not c.is_unsafe_to_print() { c } else { '\u{fffd}' })

  var shown = ""
  for c in line.chars {
    shown.push_char(if c.is_unsafe_to_print() and c != '\t' { '\u{fffd}' } else { c })
  }

  shown
}

// The stanza's season, place and images.
pub fn reading(stanza: Stanza) -> Text {
  if stanza.images.is_empty() { return "words beyond my list, and welcome" }

  var parts: List<Text> = [stanza.season()?.name else "no season"]
  if stanza.place() is some(place) { parts.push(place.phrase) }
  parts.push(stanza.images.map(image => mention(stanza, image)).join(", "))
  parts.join(" · ")
}

// The stanza's own word, with the image's name if that's hard to guess from it.
pub fn mention(stanza: Stanza, image: Image) -> Text {
  word = stanza.word_for(image)
  if word.starts_with(image.name) { word } else { "{word} ({image.name})" }
}

fn note_on(poem: Poem, at: Size) -> List<Text> {
  require at < poem.stanzas.size

  // The link is to the stanza just before, and the shift is from the one before that.
  claim if at >= 1 {
    result.size >= 3 and result[1] == link_note(poem.stanzas[at - 1], poem.stanzas[at])
  }

  claim if at >= 2 {
    result.size >= 3
      and result[2].starts_with(shift_summary(poem.stanzas[at - 2], at - 1, poem.stanzas[at]))
  }

  heading = "{owner(at)}: {reading(poem.stanzas[at])}"
  if at == 0 { return [heading, "It sets the verse aloft."] }

  link = link_note(poem.stanzas[at - 1], poem.stanzas[at])
  if at == 1 {
    return [heading, link, "Shift: there's nothing to leave behind yet."]
  }

  [heading, link] + shift_note(poem.stanzas[at - 2], at - 1, poem.stanzas[at])
}

pub fn link_note(before: Stanza, after: Stanza) -> Text {
  claim result.starts_with("Link: a leap") == not is_linked(before, after)

  // A reply that quotes a word is credited with that word, as it was typed, whatever else the
  // stanzas share.
  claim if word_to_quote(before) is some(word) and after.words.has(word) {
    result == "Link: “{before.spelling_of(word)}” is caught and carried on."
  }

  match find_link(before, after) {
    some(:paired(pairing)) => {
      earlier = before.word_for(pairing.earlier)
      later = after.word_for(pairing.later)
      if earlier == later { return "Link: “{later}” is caught and carried on." }
      "Link: “{later}” answers “{earlier}” through {pairing.association.phrase}."
    }
    some(:repeated(word)) => {
      shown = if word_to_quote(before) == word { before.spelling_of(word) } else { word }
      "Link: “{shown}” is caught and carried on."
    }
    none => "Link: a leap, by a thread that my word list doesn't have."
  }
}

// How `after` turns from the stanza two before it, which has this number.
fn shift_note(earlier: Stanza, number: Int, after: Stanza) -> List<Text> {
  summary = shift_summary(earlier, number, after)
  moves = [season_move(earlier, after), place_move(earlier, after)].filter_map(move => move)
  if moves.is_empty() { return ["{summary}."] }
  ["{summary},", "       moving {moves.join(", and ")}."]
}

fn shift_summary(earlier: Stanza, number: Int, after: Stanza) -> Text {
  spec shares_image = any image in earlier.images { after.images.has(image) }
  claim result.starts_with("Shift: circles") == shares_image
  claim result.starts_with("Shift: leaves") == (not shares_image and earlier.images.size > 0)

  kept = earlier.images.filter(image => after.images.has(image))
  if earlier.images.is_empty() {
    "Shift: stanza {number} has no tagged image to leave behind"
  } else if kept.is_empty() {
    "Shift: leaves behind {quoted_words(earlier, earlier.images)} in stanza {number}"
  } else {
    "Shift: circles back to {quoted_words(earlier, kept)} in stanza {number}"
  }
}

fn season_move(earlier: Stanza, after: Stanza) -> Text? {
  match (earlier.season(), after.season()) {
    (some(from), some(to)) => if from == to { none } else { "from {from.name} to {to.name}" }
    (some(from), none) => "out of {from.name}"
    (none, some(to)) => "into {to.name}"
    (none, none) => none
  }
}

fn place_move(earlier: Stanza, after: Stanza) -> Text? {
  from = try earlier.place()
  to = try after.place()
  if from == to { none } else { "from {from.phrase} to {to.phrase}" }
}

fn quoted_words(stanza: Stanza, images: [Image]) -> Text {
  words = images.map(image => "“{stanza.word_for(image)}”")
  if words.size < 2 { return words.join("") }
  "{words[..words.size - 1].join(", ")} and {words[words.size - 1]}"
}
