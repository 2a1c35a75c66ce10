// What the game says to the human, apart from its commentary on the poem.
import ./commentary { aside, mention, printable, reading }
import ./lexicon { Image }
import ./poem { Poem }
import ./refusal { Refusal }
import ./stanza { Stanza }

pub const title = "~ Keep the Verse Aloft ~"
pub const help: Str = embed "help.txt"
pub const not_taken = "Not taken: I can't follow arrow keys or Esc. Please type that line again."
pub const no_such_command = "I don't have that command. /help lists the ones that I do."
pub const needs_a_word = "I need a word to catch. Any word will do."
pub const take_it_back = "Take the stanza back, and toss me another."
pub const no_verse = "No verse today. The page will keep."

pub fn no_change(refusal: Refusal) -> Text { "No change: {refusal.reason}" }

pub fn asked_for(request: Image?) -> Text { "Asked for: {request?.name else "nothing"}." }

pub fn never_used(image: Image) -> Text { "Never used: {image.name}." }

// This begins each of the human's turns.
pub fn invitation(poem: Poem, is_last: Bool, request: Image?) -> List<Text> {
  turn = "Stanza {poem.stanzas.size + 1} is yours{if is_last { ", and your last" } else { "" }}."
  rests = Image.all
    .filter(image => poem.rest_left(image) > 0)
    .map(image => "{image.name} (back in stanza {poem.back_at(image)})")
  var lines: List<Text> = [turn]
  if not rests.is_empty() { lines.push("Resting: {rests.join(", ")}.") }
  if request is not none { lines.push(asked_for(request)) }
  lines
}

// How the stanza that's being typed would be read, if it were played now.
pub fn preview(poem: Poem, draft: Stanza) -> List<Text> {
  if draft.lines.is_empty() { return ["Nothing is typed yet, so there's nothing to read."] }
  if draft.words.is_empty() { return [needs_a_word] }
  [aside(reading(draft))] + not_yet(poem, draft)
}

// For a stanza that can't be played, while the game goes on.
pub fn handed_back(poem: Poem, stanza: Stanza) -> List<Text> {
  if stanza.words.is_empty() { [needs_a_word] } else { not_yet(poem, stanza) + [take_it_back] }
}

// Whether a draft is said to be left out, and every line of it is shown.
pub spec fn says_left_out(printed: [Text], draft: [Text]) -> Bool {
  printed.has("Left out of the chain:")
    and every line in draft { printed.has("     {printable(line)}") }
}

// For a stanza that can't be played at the game's end, when there's no other try to offer.
pub fn left_out(poem: Poem, stanza: Stanza) -> List<Text> {
  claim says_left_out(result, stanza.lines)

  reasons: List<Text> = if stanza.words.is_empty() { [needs_a_word] } else { not_yet(poem, stanza) }
  reasons + ["Left out of the chain:"] + stanza.lines.map(line => "     {printable(line)}")
}

// Names every resting image at once, so that one more try is enough.
fn not_yet(poem: Poem, stanza: Stanza) -> List<Text> {
  stanza.images.filter(image => poem.rest_left(image) > 0).map(image => {
    "Not yet: {mention(stanza, image)} is resting, and comes back in stanza {poem.back_at(image)}."
  })
}
