// Help for a human who is looking for the next stanza.
import ./lexicon { Association, Image, every_image_is_listed }
import ./poem { Poem }
import ./stanza { Stanza }
import ./word_list { WordList }

const images_per_hint = 6
const lead_in = "You might answer me through"

// For each thing that the last stanza calls to mind, some images that would link to it and shift.
pub fn suggestions(poem: Poem) -> List<Text> {
  // A hint always says something, and doesn't break off after its first words.
  claim result.last() is some(line) and line != lead_in

  if poem.stanzas.is_empty() {
    return ["Begin anywhere: the season outside, or a thing nearby."]
  }

  var lines: List<Text> = [lead_in]
  for association in Association.all {
    names = offers(poem, association).map(image => image.name)
    if not names.is_empty() { lines.push("  {association.phrase}: {names.join(", ")}") }
  }

  if lines.size == 1 { return ["I have no image to suggest. Take a leap."] }
  lines
}

// Whether the image would link to the last stanza through the association without repeating it,
// turn away from the stanza before that, and keep the rests.
spec fn is_good_hint(poem: Poem, association: Association, image: Image) -> Bool {
  last = poem.stanzas.last() else return false
  last.images.any(earlier => earlier.associations.has(association))
    and image.associations.has(association)
    and not last.images.has(image)
    and not poem.left_behind().has(image)
    and not poem.is_resting(image)
}

// Those that are closest to the association come first.
fn offers(poem: Poem, association: Association) -> List<Image> {
  claim every image in result { is_good_hint(poem, association, image) }
  claim result.is_empty() == not any image: Image { is_good_hint(poem, association, image) }

  // Whoever takes up the hint won't have their stanza handed back for it.
  claim every stanza: Stanza {
    if stanza.images.all(image => result.has(image)) { poem.fault(stanza) is not some(:resting(_)) }
  }

  last = poem.stanzas.last() else return []
  if not last.images.any(image => image.associations.has(association)) { return [] }
  good = Image.all.filter(image => {
    image.associations.has(association) and not last.images.has(image) and poem.is_fresh(image)
  })

  proof every_image_is_listed()
  prove every image: Image { good.has(image) == is_good_hint(poem, association, image) }
  spec example = good.first()
  best = good.sorted_by(image => image.associations[0] != association).first_items(images_per_hint)

  // Taking the two cases apart makes the proof much quicker.
  prove match example {
    some(image) => best.size > 0 and is_good_hint(poem, association, image)
    none => best.size == 0 and every image: Image { not is_good_hint(poem, association, image) }
  }

  best
}

pub fn listing(list: WordList) -> List<Text> {
  Image.all.sorted_by(image => image.name).map(image => entry(list, image))
}

fn entry(list: WordList, image: Image) -> Text {
  var tags = List<Text>()
  if image.season is some(season) { tags.push(season.name) }
  if image.place is some(place) { tags.push(place.phrase) }
  tags.push(image.associations.map(association => association.phrase).join(", "))
  if image.rest > 0 {
    tags.push("rests for {image.rest.with_noun("stanza", "stanzas")}")
  }

  "{list.words_for(image).join(", ")}: {tags.join(" · ")}"
}
