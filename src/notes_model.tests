// A plain model of what the notes may say about ASCII stanzas. It works from their text, and shares
// only the word list with the program.
import ./lexicon { Image, image_named }

pub fn plain_words(text: Str) -> List<Text> {
  letters = text.lower_ascii().replace("'s", "").bytes.map(b => if b.is_letter() { b } else { ' ' })
  letters.utf8_lossy().words().map(word => "{word}")
}

pub fn images_in(text: Str) -> List<Image> {
  plain_words(text).filter_map(word => image_named(word))
}

// For each image, the first word that names it.
fn first_words(text: Str) -> Map<Image, Text> {
  var words = Map<Image, Text>()
  for word in plain_words(text) {
    if image_named(word) is some(image) and not words.has(image) { words[image] = word }
  }

  words
}

fn most_often(tags: [Text]) -> Text? {
  var best: Text? = none, most = 0
  for tag in tags {
    count = tags.count(each => each == tag)
    if count > most {
      best = tag
      most = count
    }
  }

  best
}

const seasons = ["spring", "summer", "autumn", "winter"]

fn season_of(text: Str) -> Text? {
  for word in plain_words(text).filter(word => image_named(word) is not none) {
    if seasons.first_where(season => word.contains(season)) is some(season) { return "{season}" }
  }

  // A month is listed as one of its season's words.
  images = first_words(text).keys()
  for image in images {
    if seasons.has(image.name) { return "{image.name}" }
  }

  most_often(images.filter_map(image => image.season.map(season => "{season.name}")))
}

fn place_of(text: Str) -> Text? {
  images = first_words(text).keys()
  most_often(images.filter_map(image => image.place.map(place => "{place.phrase}")))
}

pub fn reading_of(text: Str) -> Text {
  if images_in(text).is_empty() { return "words beyond my list, and welcome" }
  mentions = first_words(text)
    .map((image, word) => if word.starts_with(image.name) { word } else { "{word} ({image.name})" })
  place = if place_of(text) is some(phrase) { " · {phrase}" } else { "" }
  "{season_of(text) else "no season"}{place} · {mentions.join(", ")}"
}

// The word that a reply puts in quotation marks, if it has one.
pub fn quoted_in(reply: Str) -> Text? {
  quotation = (try reply.cut_text("“").1).cut_text("”").0
  "{quotation.trim_suffix(",")}"
}

// The note on a reply that quotes a word has to name that word. Any other note may point out any
// link that's there, and may call it a leap only if there's none.
pub fn check_link(before: Str, after: Str, note: Str) {
  if quoted_in(after) is some(word) {
    expect plain_words(before).has(word) and note == "Link: “{word}” is caught and carried on."
    return
  }

  var truths = List<Text>()
  for earlier, earlier_word in first_words(before) {
    for later, later_word in first_words(after) {
      for shared in earlier.associations.filter(each => later.associations.has(each)) {
        truths.push(
          if earlier_word == later_word {
            "Link: “{later_word}” is caught and carried on."
          } else {
            "Link: “{later_word}” answers “{earlier_word}” through {shared.phrase}."
          }
        )
      }
    }
  }

  for word in plain_words(before) {
    is_small = small_words.words().has(word)
    if image_named(word) is not none or is_small and not images_in(before).is_empty() { continue }
    if plain_words(after).has(word) { truths.push("Link: “{word}” is caught and carried on.") }
  }

  if truths.is_empty() {
    truths.push("Link: a leap, by a thread that my word list doesn't have.")
  }

  expect truths.has(note)
}

const small_words: Str = embed "small_words.txt"

fn listed(words: [Text]) -> Text {
  var text = ""
  for at, word in words {
    if at > 0 {
      text.add(if at == words.size - 1 { " and " } else { ", " })
    }

    text.add("“{word}”")
  }

  text
}

// The note on how the stanza at this position, which isn't the first, turns from the one two back.
pub fn shift_of(chain: [Text], at: Int) -> List<Text> {
  earlier = chain.get(at - 2) else return ["Shift: there's nothing to leave behind yet."]
  later = chain[at]
  words = first_words(earlier)
  repeated: List<Text> =
    words.filter_map((image, word) => if images_in(later).has(image) { word } else { none })
  summary = match (words.size, repeated.size) {
    (0, _) => "Shift: stanza {at - 1} has no tagged image to leave behind"
    (_, 0) => "Shift: leaves behind {listed(words.values())} in stanza {at - 1}"
    else => "Shift: circles back to {listed(repeated)} in stanza {at - 1}"
  }

  var moves = List<Text>()
  (was, now) = (season_of(earlier) else "", season_of(later) else "")
  if was == "" and now != "" { moves.push("into {now}") }
  if was != "" and now == "" { moves.push("out of {was}") }
  if was != "" and now != "" and was != now { moves.push("from {was} to {now}") }
  if place_of(earlier) is some(from) and place_of(later) is some(to) and from != to {
    moves.push("from {from} to {to}")
  }

  if moves.is_empty() {
    ["{summary}."]
  } else {
    ["{summary},", "       moving {moves.join(", and ")}."]
  }
}
