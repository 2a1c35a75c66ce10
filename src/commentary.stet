// Puts into words what a stanza holds, how it links and how it shifts. Readers count from 1.
import printf
import ./lexicon { Image }
import ./link { find_link, is_linked, word_to_quote }
import ./poem { Poem, poet_of }
import ./stanza { Stanza }

// The whole poem by itself, and then a note on each stanza.
pub fn finished_chain(poem: Poem) -> List<Text> {
  // Under the heading come all the stanzas, in order, with nothing but blank lines between them.
  claim result.size >= 2 and printed_stanzas(poem, poem.stanzas.size).is_prefix_of(result[2..])

  var lines: List<Text> = ["", "~ The finished chain ~"]
  for at, stanza in poem.stanzas {
    invariant lines.size >= 2 and lines[2..] == printed_stanzas(poem, at)

    lines.push("")
    lines.append(labeled(at, poet_of(at) == :partner, stanza.lines))
  }

  lines.append(["", "~ Links and shifts ~"])
  for at, stanza in poem.stanzas {
    lines.push("")
    lines.append(labeled(at, false, ["{owner(at)}: {reading(stanza)}"] + notes(poem, at)))
  }

  lines
}

spec fn printed_stanzas(poem: Poem, count: Int) -> [Text] {
  if count <= 0 or count > poem.stanzas.size { return [] }
  at = count - 1
  printed_stanzas(poem, at) + [""] + labeled(at, at % 2 == 1, poem.stanzas[at].lines)
}

fn owner(at: Int) -> Str {
  if poet_of(at) == :human { "Yours" } else { "Mine" }
}

// Puts the stanza's number in the margin, and makes the human's text safe for a terminal.
pub fn labeled(at: Int, is_indented: Bool, lines: [Text]) -> List<Text> {
  claim result.size == lines.size
  claim every i, line in lines { result[i].ends_with(printf.replace_control_chars(line)) }

  number = "{at + 1}".pad_start(3)
  indent = if is_indented { "      " } else { "  " }
  var shown = List<Text>()
  for line in lines {
    margin = if shown.is_empty() { number } else { " ".repeat(number.size) }
    shown.push("{margin}{indent}{printf.replace_control_chars(line)}")
  }

  shown
}

// The stanza's season, place and images.
pub fn reading(stanza: Stanza) -> Text {
  if stanza.images.is_empty() { return "words beyond my list, and welcome" }

  var parts: List<Text> = [stanza.season()?.name else "no season"]
  if stanza.place() is some(place) { parts.push(place.phrase) }
  parts.push(stanza.images.map(image => mention(stanza, image)).join(", "))
  parts.join(" · ")
}

// The stanza's own word, with the image's name if that's hard to guess from it.
pub fn mention(stanza: Stanza, image: Image) -> Text {
  word = stanza.word_for(image)
  if word.starts_with(image.name) { word } else { "{word} ({image.name})" }
}

fn notes(poem: Poem, at: Size) -> List<Text> {
  if at == 0 { return ["It sets the verse aloft."] }

  link = link_note(poem.stanzas[at - 1], poem.stanzas[at])
  if at == 1 { return [link, "Shift: there's nothing to leave behind yet."] }
  [link] + shift_note(poem.stanzas[at - 2], at - 1, poem.stanzas[at])
}

pub fn link_note(before: Stanza, after: Stanza) -> Text {
  claim result.starts_with("Link: a leap") == not is_linked(before, after)

  // A reply that quotes a word is credited with that word, whatever else the stanzas share.
  claim if word_to_quote(before) is some(word) and after.words.has(word) {
    result == "Link: “{word}” is caught and carried on."
  }

  match find_link(before, after) {
    some(:paired(pairing)) => {
      earlier = before.word_for(pairing.earlier)
      later = after.word_for(pairing.later)
      if earlier == later { return "Link: “{later}” is caught and carried on." }
      "Link: “{later}” answers “{earlier}” through {pairing.association.phrase}."
    }
    some(:echoed(word)) => "Link: “{word}” is caught and carried on."
    none => "Link: a leap, by a thread that my word list doesn't have."
  }
}

// How `after` turns from the stanza two before it, which has this number.
fn shift_note(earlier: Stanza, number: Int, after: Stanza) -> List<Text> {
  summary = shift_summary(earlier, number, after)
  moves = [season_move(earlier, after), place_move(earlier, after)].filter_map(move => move)
  if moves.is_empty() { return ["{summary}."] }
  ["{summary},", "       moving {moves.join(", and ")}."]
}

fn shift_summary(earlier: Stanza, number: Int, after: Stanza) -> Text {
  spec shares_image = any image in earlier.images { after.images.has(image) }
  claim result.starts_with("Shift: circles") == shares_image
  claim result.starts_with("Shift: leaves") == (not shares_image and earlier.images.size > 0)

  kept = earlier.images.filter(image => after.images.has(image))
  if earlier.images.is_empty() {
    "Shift: stanza {number} has no tagged image to leave behind"
  } else if kept.is_empty() {
    "Shift: leaves behind {quoted_words(earlier, earlier.images)} in stanza {number}"
  } else {
    "Shift: circles back to {quoted_words(earlier, kept)} in stanza {number}"
  }
}

fn season_move(earlier: Stanza, after: Stanza) -> Text? {
  match (earlier.season(), after.season()) {
    (some(from), some(to)) => if from == to { none } else { "from {from.name} to {to.name}" }
    (some(from), none) => "out of {from.name}"
    (none, some(to)) => "into {to.name}"
    (none, none) => none
  }
}

fn place_move(earlier: Stanza, after: Stanza) -> Text? {
  from = try earlier.place()
  to = try after.place()
  if from == to { none } else { "from {from.phrase} to {to.phrase}" }
}

fn quoted_words(stanza: Stanza, images: [Image]) -> Text {
  words = images.map(image => "“{stanza.word_for(image)}”")
  if words.size < 2 { return words.join("") }
  "{words[..words.size - 1].join(", ")} and {words[words.size - 1]}"
}
