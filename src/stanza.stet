// Reads a stanza's words, and from those its images, season and place. A stanza keeps that reading,
// whatever becomes of the word list.
import ./lexicon { Image, Place, Season }
import ./splitting { split_spellings, stem_of, word_of }
import ./word_list { Meaning, WordList }

pub type Stanza {
  pub readonly lines: List<Text>,
  pub readonly spellings: List<Text>,     // Its words, as they were typed.
  pub readonly words: List<Text>,         // The same words, as they're compared and looked up.
  pub readonly meanings: List<Meaning?>,  // What the list made of each, when the stanza was read.
  pub readonly images: List<Image>,       // Each comes once, in the order of its first mention.
  set_season: Season?,                    // The one that a word sets, whatever the images say.
}
  // What's printed is `lines`, so every one of them counts, and nothing else does.
  claim @spellings == @lines.flat_map(line => split_spellings(line))
  claim @words == @spellings.map(spelling => word_of(spelling))
  // The rules of the game look at `images`, so it has to be just what the words name.
  claim @meanings.size == @words.size
  claim every meaning in @meanings {
    if meaning is some(known) { @images.has(known.image) }
  }
  claim every image in @images {
    any meaning in @meanings { meaning?.image == image }
  }
  claim @images.all_distinct(image => image)
  claim (@set_season is none) == @meanings.all(meaning => meaning?.season is none)
  claim if @set_season is not none { @meanings.any(meaning => meaning?.season == @set_season) }

pub spec fn Stanza.is_read_by(self, list: WordList) -> Bool {
  @meanings == @words.map(word => list.meaning_of(word))
}

pub fn Stanza.new(lines: [Text], list: WordList) -> Stanza {
  claim result.lines == lines and result.is_read_by(list)

  stanza = Stanza.unread(lines)
  meanings = stanza.words.map(word => list.meaning_of(word))
  stanza.read_as(meanings)
}

// A stanza with every word unknown.
fn Stanza.unread(lines: [Text]) -> Stanza {
  claim result.lines == lines

  spellings = lines.flat_map(line => split_spellings(line))
  words = spellings.map(spelling => word_of(spelling))
  meanings = List<Meaning?>.filled(words.size, none)
  Stanza { lines, spellings, words, meanings, images: [], set_season: none }
}

fn Stanza.read_as(take self, take meanings: List<Meaning?>) -> Stanza {
  proved require meanings.size == @words.size

  var images = List<Image>()
  for meaning in meanings {
    if meaning is some(known) { images.push_unique(known.image) }
  }

  set_season = season_set_by(meanings)
  Stanza { ..self, meanings, images, set_season }
}

// This stanza's lines, and then the other's.
pub fn Stanza.followed_by(self, other: Stanza) -> Stanza {
  claim result.lines == @lines + other.lines and result.words == @words + other.words
  claim result.spellings == @spellings + other.spellings
  claim result.meanings == @meanings + other.meanings
  claim every image: Image {
    result.images.has(image) == (@images + other.images).has(image)
  }

  claim result.images.size <= @images.size + other.images.size

  both = Stanza.unread(@lines + other.lines).read_as(@meanings + other.meanings)
  prove every image: Image {
    both.images.has(image) == (@images.has(image) or other.images.has(image))
  }

  proof pigeonhole(both.images, image => image, @images + other.images)
  both
}

// A season that's named outright wins, so that "February, and spring" is a spring stanza. The first
// month, or word that was taught to count as one, comes next.
fn season_set_by(meanings: [Meaning?]) -> Season? {
  setters = meanings.filter_map(meaning => if meaning?.season is none { none } else { meaning })
  if setters.first_where(meaning => meaning.is_outright) is some(named) { return named.season }
  setters.first()?.season
}

// How one of the stanza's words was first typed.
pub fn Stanza.spelling_of(self, word: Text) -> Text {
  require @words.has(word)
  claim result == @spellings.first_where(spelling => word_of(spelling) == word)

  @spellings[@words.find(word) else panic("the stanza has the word")]
}

// The first word that the stanza uses for one of its images, as the list spells it.
pub fn Stanza.word_for(self, image: Image) -> Text {
  require @images.has(image)
  claim any at, word in @words { stem_of(word) == result and @meanings[at]?.image == image }

  at = @meanings.find_where(meaning => meaning?.image == image) else panic("every image has a word")
  stem_of(@words[at])
}

// A season that a word sets wins, so that "snow in spring" is a spring stanza.
pub fn Stanza.season(self) -> Season? {
  spec seasons = @meanings.map(meaning => meaning?.season) + @images.map(image => image.season)
  claim (result is none) == seasons.all(season => season is none)
  claim if result is not none { seasons.has(result) }

  @set_season else commonest(@images.filter_map(image => image.season))
}

pub fn Stanza.place(self) -> Place? {
  claim (result is none) == @images.all(image => image.place is none)
  claim if result is not none { @images.any(image => image.place == result) }

  commonest(@images.filter_map(image => image.place))
}

// A tie goes to the one that comes first.
fn commonest<T: Equal + Copy>(tags: [T]) -> T? {
  tags.max_by(tag => tags.count(each => each == tag))
}
