// A plain model of a game with ASCII stanzas: how they're read, what the notes may say, and what
// the rules allow next. It works from their text, and shares only the built-in word list with the
// program.
import ./helpers { promised_rest, small_words }
import ./lexicon { Image, Season, image_named }

// Words to give lessons on, with the plural that a lesson covers. Some are the partner's own.
pub table Subject | plural: Str {
  zeppelin        | "zeppelins"
  moonlight       | "moonlights"
  icicle          | "icicles"
  icicles         | "icicleses"
  april           | "aprils"
  midwinter       | "midwinters"
  drizzle         | "drizzles"
  hi              | ""
  knee            | "knees"
  morning         | "mornings"
  old             | "olds"
  long            | "longs"
  say             | "says"
}

// A lesson with no image forgets its word.
pub data Given { subject: Subject, image: Image?, season: Season? }

// A stanza, and the lessons that had been given when it was played.
pub data Played { text: Text, lessons: List<Given> = [] }

fn Played.lesson_on(self, word: Str) -> Given? {
  @lessons.last_where(given => word == given.subject.name or word == given.subject.plural)
}

fn Played.image_of(self, word: Str) -> Image? {
  if @lesson_on(word) is some(given) { given.image } else { image_named(word) }
}

// Another text, read by the same lessons.
pub fn Played.with_text(self, text: Str) -> Played { Played { text, lessons: @lessons } }

fn plain_words(text: Str) -> List<Text> {
  letters = text.lower_ascii().replace("'s", "").bytes.map(b => if b.is_letter() { b } else { ' ' })
  letters.utf8_lossy().words().map(word => "{word}")
}

pub fn images_in(stanza: Played) -> List<Image> {
  plain_words(stanza.text).filter_map(word => stanza.image_of(word))
}

// For each image, the first word that names it.
fn first_words(stanza: Played) -> Map<Image, Text> {
  var words = Map<Image, Text>()
  for word in plain_words(stanza.text) {
    if stanza.image_of(word) is some(image) and not words.has(image) { words[image] = word }
  }

  words
}

fn most_often(tags: [Text]) -> Text? {
  var best: Text? = none, most = 0
  for tag in tags {
    count = tags.count(each => each == tag)
    if count > most {
      best = tag
      most = count
    }
  }

  best
}

const seasons = ["spring", "summer", "autumn", "winter"]

fn season_of(stanza: Played) -> Text? {
  known = plain_words(stanza.text).filter(word => stanza.image_of(word) is not none)
  for word in known.filter(word => stanza.lesson_on(word) is none) {
    if seasons.first_where(season => word.contains(season)) is some(season) { return "{season}" }
  }

  // A month is listed as one of its season's words, and so is a word that's taught as a season.
  for word in known {
    if stanza.lesson_on(word)?.season is some(season) { return "{season.name}" }
    if stanza.image_of(word) is some(image) and seasons.has(image.name) { return "{image.name}" }
  }

  images = first_words(stanza).keys()
  most_often(images.filter_map(image => image.season.map(season => "{season.name}")))
}

fn place_of(stanza: Played) -> Text? {
  images = first_words(stanza).keys()
  most_often(images.filter_map(image => image.place.map(place => "{place.phrase}")))
}

pub fn reading_of(stanza: Played) -> Text {
  if images_in(stanza).is_empty() { return "words beyond my list, and welcome" }
  mentions = first_words(stanza)
    .map((image, word) => if word.starts_with(image.name) { word } else { "{word} ({image.name})" })
  place = if place_of(stanza) is some(phrase) { " · {phrase}" } else { "" }
  "{season_of(stanza) else "no season"}{place} · {mentions.join(", ")}"
}

// The word that a reply puts in quotation marks, if it has one.
pub fn quoted_in(reply: Str) -> Text? {
  quotation = (try reply.cut_text("“").1).cut_text("”").0
  "{quotation.trim_suffix(",")}"
}

// The note on a reply that quotes a word has to name that word. Any other note may point out any
// link that's there, and may call it a leap only if there's none.
pub fn check_link(before: Played, after: Played, note: Str) {
  if quoted_in(after.text) is some(word) {
    expect before.text.contains(word) and plain_words(before.text).has(word.lower_ascii())
    expect note == "Link: “{word}” is caught and carried on."
    return
  }

  var truths = List<Text>()
  for earlier, earlier_word in first_words(before) {
    for later, later_word in first_words(after) {
      for shared in earlier.associations.filter(each => later.associations.has(each)) {
        truths.push(
          if earlier_word == later_word {
            "Link: “{later_word}” is caught and carried on."
          } else {
            "Link: “{later_word}” answers “{earlier_word}” through {shared.phrase}."
          }
        )
      }
    }
  }

  for word in plain_words(before.text) {
    is_small = small_words.words().has(word)
    if before.image_of(word) is not none or is_small and not images_in(before).is_empty() {
      continue
    }

    if plain_words(after.text).has(word) { truths.push("Link: “{word}” is caught and carried on.") }
  }

  if truths.is_empty() {
    truths.push("Link: a leap, by a thread that my word list doesn't have.")
  }

  expect truths.has(note)
}

fn listed(words: [Text]) -> Text {
  var text = ""
  for at, word in words {
    if at > 0 {
      text.add(if at == words.size - 1 { " and " } else { ", " })
    }

    text.add("“{word}”")
  }

  text
}

// The note on how the stanza at this position, which isn't the first, turns from the one two back.
pub fn shift_of(chain: [Played], at: Int) -> List<Text> {
  earlier = chain.get(at - 2) else return ["Shift: there's nothing to leave behind yet."]
  later = chain[at]
  words = first_words(earlier)
  repeated: List<Text> =
    words.filter_map((image, word) => if images_in(later).has(image) { word } else { none })
  summary = match (words.size, repeated.size) {
    (0, _) => "Shift: stanza {at - 1} has no tagged image to leave behind"
    (_, 0) => "Shift: leaves behind {listed(words.values())} in stanza {at - 1}"
    else => "Shift: circles back to {listed(repeated)} in stanza {at - 1}"
  }

  var moves = List<Text>()
  (was, now) = (season_of(earlier) else "", season_of(later) else "")
  if was == "" and now != "" { moves.push("into {now}") }
  if was != "" and now == "" { moves.push("out of {was}") }
  if was != "" and now != "" and was != now { moves.push("from {was} to {now}") }
  if place_of(earlier) is some(from) and place_of(later) is some(to) and from != to {
    moves.push("from {from} to {to}")
  }

  if moves.is_empty() {
    ["{summary}."]
  } else {
    ["{summary},", "       moving {moves.join(", and ")}."]
  }
}

// The words that /words lists for an image.
pub fn listed_words(image: Image, lessons: [Given]) -> List<Text> {
  var words = image.words()
  for given in lessons {
    words.retain(shown => {
      word = shown.cut(' ').0
      word != given.subject.name and word != given.subject.plural
    })

    if given.image != image { continue }
    words.push(given.subject.name + (given.season.map(season => " ({season.name})") else ""))
  }

  words
}

fn is_resting(chain: [Played], image: Image) -> Bool {
  chain.last_items(promised_rest(image.name)).any(past => images_in(past).has(image))
}

pub fn breaks_a_rest(chain: [Played], stanza: Played) -> Bool {
  images_in(stanza).any(image => is_resting(chain, image))
}

// Finds when an image may come back by trying it, after more and more blank stanzas.
fn first_allowed(chain: [Played], image: Image) -> Int {
  var longer = copy chain
  while is_resting(longer, image) { longer.push(Played { text: "" }) }
  longer.size + 1
}

// What's said after a stanza has been answered or handed back.
pub fn invitation_after(chain: [Played], request: Image?) -> List<Text> {
  turn = "Stanza {chain.size + 1} is yours."
  rests = Image.all
    .filter(image => is_resting(chain, image))
    .map(image => "{image.name} (back in stanza {first_allowed(chain, image)})")
  if rests.is_empty() { return ["", turn] + mention_of("Asked for", request) }
  ["", turn, "Resting: {rests.join(", ")}."] + mention_of("Asked for", request)
}

pub fn mention_of(label: Str, request: Image?) -> List<Text> {
  if request is some(image) { ["{label}: {image.name}."] } else { [] }
}

// Whether any reply at all could have the image.
pub fn has_a_chance(chain: [Played], image: Image) -> Bool {
  looks_back = chain.size >= 2 and images_in(chain[chain.size - 2]).has(image)
  not is_resting(chain, image) and not looks_back
}

// Each resting image is named once, and nothing else is.
pub fn rests_broken_by(chain: [Played], stanza: Played) -> List<Text> {
  var lines = List<Text>(), named = List<Image>()
  for word in plain_words(stanza.text) {
    [image] = images_in(stanza.with_text(word)) else continue
    if named.has(image) or not is_resting(chain, image) { continue }
    named.push(image)
    shown = if word.starts_with(image.name) { word } else { "{word} ({image.name})" }
    lines.push(
      "Not yet: {shown} is resting, and comes back in stanza {first_allowed(chain, image)}."
    )
  }

  lines
}

pub fn refusal_of(chain: [Played], stanza: Played) -> List<Text> {
  rests_broken_by(chain, stanza) + ["Take the stanza back, and toss me another."]
}

pub fn touches(before: Played, after: Played) -> Bool {
  if images_in(before).is_empty() {
    return plain_words(before.text).any(word => after.text.lower_ascii().contains("“{word}"))
  }

  called_up = images_in(before).flat_map(image => copy image.associations)
  images_in(after).any(image => image.associations.any(each => called_up.has(each)))
}

pub fn check_hint(chain: [Played], hint: [Text]) {
  for line in hint[1..] {
    (phrase, some(names)) = line.trim().cut_text(": ") else panic("not a hint: {line}")
    expect calls_up(chain[chain.size - 1], phrase)
    for name in names.split_text(", ") {
      offer = Played { text: name }
      expect calls_up(offer, phrase) and not breaks_a_rest(chain, offer)
      expect not chain.last_items(2).any(past => images_in(past).has(images_in(offer)[0]))
    }
  }
}

fn calls_up(stanza: Played, phrase: Str) -> Bool {
  images_in(stanza).any(image => image.associations.any(each => each.phrase == phrase))
}

// The lines of a stanza or a note, under its number.
pub fn numbered(number: Int, lines: [Text]) -> List<Text> {
  ["", "{"{number}".pad_start(3)}  {lines[0]}"] + lines[1..].map(line => "     {line}")
}

// `printed` is all that follows the notes' heading.
pub fn check_notes(chain: [Played], printed: [Text]) {
  var expected = List<Text>()
  for at, stanza in chain {
    var note: List<Text> = ["{if at % 2 == 0 { "Yours" } else { "Mine" }}: {reading_of(stanza)}"]
    if at == 0 {
      note.push("It sets the verse aloft.")
    } else {
      link = printed[expected.size + 2].trim()
      check_link(chain[at - 1], stanza, link)
      note.push(link)
      note.append(shift_of(chain, at))
    }

    expected.append(numbered(at + 1, note))
  }

  expect printed == expected
}
