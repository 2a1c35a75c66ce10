// What joins a stanza to the one before it.
import ./lexicon { Association, Image, is_small }
import ./stanza { Stanza }

// An image in the earlier stanza and one in the later, which both call the same thing to mind.
pub data Pairing { earlier: Image, later: Image, association: Association }

pub type Link =
  | paired(Pairing)
  | repeated(Text)  // Both stanzas have this word, which was unknown in the earlier one.

// The rule for a link, as the claims use it.
pub spec fn is_linked(before: Stanza, after: Stanza) -> Bool {
  share_association(before.images, after.images)
    or any at, word in before.words { is_catchword(before, at) and after.words.has(word) }
}

pub spec fn share_association(before: [Image], after: [Image]) -> Bool {
  any earlier in before {
    any later in after {
      any association in earlier.associations { later.associations.has(association) }
    }
  }
}

// A line that links still does as part of a longer stanza.
pub proof fn link_is_kept(before: Stanza, line: Stanza, whole: Stanza) {
  require every image in line.images { whole.images.has(image) }
  require every word in line.words { whole.words.has(word) }
  claim if is_linked(before, line) { is_linked(before, whole) }
}

spec fn is_pairing_of(pairing: Pairing, before: [Image], after: [Image]) -> Bool {
  before.has(pairing.earlier)
    and pairing.earlier.associations.has(pairing.association)
    and after.has(pairing.later)
    and pairing.later.associations.has(pairing.association)
}

// Returns the link that's most worth pointing out.
pub fn find_link(before: Stanza, after: Stanza) -> Link? {
  claim (result is not none) == is_linked(before, after)
  claim if result is some(:paired(pairing)) { is_pairing_of(pairing, before.images, after.images) }
  claim if result is some(:repeated(word)) { before.words.has(word) and after.words.has(word) }

  // The earlier stanza didn't know the word, and if it has an image, it's never said to be linked
  // by a word such as "the".
  claim if result is some(:repeated(word)) {
    (any at, each in before.words { each == word and before.meanings[at] is none })
      and (before.images.is_empty() or not is_small(word))
  }

  if word_to_quote(before) is some(word) and after.words.has(word) { return :repeated(word) }
  if closest_pairing(before.images, after.images) is some(pairing) { return :paired(pairing) }

  later_words = Set.of(after.words)
  for at, word in before.words {
    if later_words.has(word) and is_catchword(before, at) { return :repeated(word) }
  }

  none
}

pub fn closest_pairing(before: [Image], after: [Image]) -> Pairing? {
  claim (result is not none) == share_association(before, after)
  claim if result is some(pairing) { is_pairing_of(pairing, before, after) }

  earlier = try before.max_by(image => best_closeness(image, after))
  later = try after.max_by(image => closeness(earlier, image))
  association = try earlier.associations.first_where(each => later.associations.has(each))
  Pairing { earlier, later, association }
}

fn best_closeness(earlier: Image, after: [Image]) -> Int {
  claim (result > 0) == any later in after { closeness(earlier, later) > 0 }

  after.map(later => closeness(earlier, later)).max() else 0
}

// Two images are closer the more they have in common. Merely repeating one is the weakest link.
pub fn closeness(earlier: Image, later: Image) -> Int {
  claim (result > 0) == any each in earlier.associations { later.associations.has(each) }
  claim 0 <= result <= 100

  in_common = earlier.associations.filter(each => later.associations.has(each))
  if in_common.is_empty() { return 0 }
  if earlier == later { return 1 }
  2 * in_common.size + foremost_bonus(in_common, earlier) + foremost_bonus(in_common, later)
}

// A link is easier to feel if it goes by the first thing that an image calls to mind.
fn foremost_bonus(in_common: [Association], image: Image) -> Int {
  if image.associations.first() is some(foremost) and in_common.has(foremost) { 1 } else { 0 }
}

// Whether repeating the stanza's word at this position makes a link to it. A small word counts only
// if the stanza has no image, so that even "and so it is" can be answered.
pub fn is_catchword(stanza: Stanza, at: Size) -> Bool {
  require at < stanza.words.size
  claim if result { stanza.meanings[at] is none }

  stanza.meanings[at] is none and (stanza.images.is_empty() or not is_small(stanza.words[at]))
}

// The word that the partner quotes, if the stanza has no image to answer. The longest is the
// likeliest to be what the stanza is about.
pub fn word_to_quote(stanza: Stanza) -> Text? {
  claim (result is not none) == (stanza.images.is_empty() and stanza.words.size > 0)
  claim if result is some(word) { stanza.words.has(word) }

  if not stanza.images.is_empty() { return none }
  stanza.words.max_by(word => (not is_small(word), word.char_count()))
}
