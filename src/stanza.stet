// Reads a stanza's words, and from those its images, season and place.
import ./lexicon { Image, Place, Season, image_named, season_named }
import ./splitting { split_spellings, word_of }

pub type Stanza {
  pub readonly lines: List<Text>,
  pub readonly spellings: List<Text>,  // Its words, as they were typed.
  pub readonly words: List<Text>,      // The same words, as they're compared and looked up.
  pub readonly images: List<Image>,    // Each comes once, in the order of its first mention.
  named_season: Season?,               // The first that it names outright.
}
  // What's printed is `lines`, so every one of them counts, and nothing else does.
  claim @spellings == @lines.flat_map(line => split_spellings(line))
  claim @words == @spellings.map(spelling => word_of(spelling))
  // The rules of the game look at `images`, so it has to be just what the words name.
  claim every word in @words {
    if image_named(word) is some(image) { @images.has(image) }
  }
  claim every image in @images {
    any word in @words { image_named(word) == image }
  }
  claim @images.all_distinct(image => image)
  claim if @named_season is not none { @images.any(image => image.season == @named_season) }

pub fn Stanza.new(lines: [Text]) -> Stanza {
  claim result.lines == lines

  spellings = lines.flat_map(line => split_spellings(line))
  words = spellings.map(spelling => word_of(spelling))
  var images = List<Image>()
  for word in words {
    if image_named(word) is some(image) { images.push_unique(image) }
  }

  named_season = words.filter_map(word => season_named(word)).first()
  Stanza { lines, spellings, words, images, named_season }
}

// This stanza's lines, and then the other's.
pub fn Stanza.followed_by(self, other: Stanza) -> Stanza {
  claim result.lines == @lines + other.lines and result.words == @words + other.words
  claim result.spellings == @spellings + other.spellings
  claim every image: Image {
    result.images.has(image) == (@images + other.images).has(image)
  }

  claim result.images.size <= @images.size + other.images.size

  both = Stanza(@lines + other.lines)
  proof pigeonhole(both.images, image => image, @images + other.images)
  both
}

// How one of the stanza's words was first typed.
pub fn Stanza.spelling_of(self, word: Text) -> Text {
  require @words.has(word)
  claim result == @spellings.first_where(spelling => word_of(spelling) == word)

  @spellings[@words.find(word) else panic("the stanza has the word")]
}

// The first word that the stanza uses for one of its images.
pub fn Stanza.word_for(self, image: Image) -> Text {
  require @images.has(image)
  claim @words.has(result) and image_named(result) == image

  @words.first_where(word => image_named(word) == image) else panic("every image has a word")
}

// A season that's named outright wins, so that "snow in spring" is a spring stanza. A month comes
// next.
pub fn Stanza.season(self) -> Season? {
  claim (result is none) == @images.all(image => image.season is none)
  claim if result is not none { @images.any(image => image.season == result) }

  if @named_season is not none { return @named_season }
  if @images.first_where(image => image.names_season()) is some(month) { return month.season }
  commonest(@images.filter_map(image => image.season))
}

pub fn Stanza.place(self) -> Place? {
  claim (result is none) == @images.all(image => image.place is none)
  claim if result is not none { @images.any(image => image.place == result) }

  commonest(@images.filter_map(image => image.place))
}

// A tie goes to the one that comes first.
fn commonest<T: Equal + Copy>(tags: [T]) -> T? {
  tags.max_by(tag => tags.count(each => each == tag))
}
