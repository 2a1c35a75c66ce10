// Help for a human who is looking for the next stanza.
import ./lexicon { Association, Image }
import ./poem { Poem }

const images_per_hint = 6

// For each thing that the last stanza calls to mind, some images that would link to it and shift.
pub fn suggestions(poem: Poem) -> List<Text> {
  last = poem.stanzas.last() else return ["Begin anywhere: the season outside, or a thing nearby."]
  var lines: List<Text> = ["You might answer me through"]
  for association in Association.all {
    if not last.images.any(image => image.associations.has(association)) { continue }
    names = answers(poem, association)
      .filter(image => not last.images.has(image))
      .first_items(images_per_hint)
      .map(image => image.name)
    if not names.is_empty() { lines.push("  {association.phrase}: {names.join(", ")}") }
  }

  lines
}

// Those that are closest to the association come first.
fn answers(poem: Poem, association: Association) -> List<Image> {
  Image.all
    .filter(image => image.associations.has(association) and poem.is_fresh(image))
    .sorted_by(image => image.associations[0] != association)
}

pub fn word_list() -> List<Text> {
  Image.all.sorted_by(image => image.name).map(image => entry(image))
}

fn entry(image: Image) -> Text {
  var tags = List<Text>()
  if image.season is some(season) { tags.push(season.name) }
  if image.place is some(place) { tags.push(place.phrase) }
  tags.push(image.associations.map(association => association.phrase).join(", "))
  if image.rest > 0 {
    tags.push("rests for {image.rest.with_noun("stanza", "stanzas")}")
  }

  "{image.words().join(", ")}: {tags.join(" · ")}"
}
