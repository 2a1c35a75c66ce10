// The word list as it now stands: the built-in words, as the human's lessons have changed them.
import ./lesson { Lesson, Teaching }
import ./lexicon { Image, Season, image_named, is_fixed, season_named }
import ./splitting { stem_of }

// What a word on the list tells of a stanza.
pub data Meaning {
  image: Image,
  season: Season?,    // The season that the word sets, as a month does.
  is_outright: Bool,  // It names that season, and so wins over a month.
}

pub type WordList {
  pub readonly lessons: List<Lesson>,  // In the order that they were given.
  latest: Map<Text, Size>,             // For each word that a lesson covers, the last that does.
}
  claim every _, at in @latest { at < @lessons.size }
  claim every form: Text {
    @latest.get(form) == @lessons.find_last_where(lesson => lesson.covers(form))
  }

pub fn WordList.new() -> WordList { WordList { lessons: [], latest: Map() } }

pub fn WordList.learn(edit self, take lesson: Lesson) {
  claim @lessons == old @lessons + [old lesson]

  @latest[lesson.stem] = @lessons.size
  if lesson.covered_plural() is some(several) { @latest[several] = @lessons.size }
  @lessons.push(lesson)
}

// The word has to be in lower case.
pub fn WordList.meaning_of(self, word: Str) -> Meaning? {
  // The last lesson that covers the word decides. Without one, the built-in list does.
  claim match @lessons.last_where(lesson => lesson.covers(stem_of(word))) {
    some(lesson) => result?.image == lesson.teaching?.image
    none => result?.image == image_named(stem_of(word))
  }

  // No lessons, of any kind or number, change an image's name, its plural or a small word.
  claim if is_fixed(stem_of(word)) { result == built_in_meaning(stem_of(word)) }

  stem = stem_of(word)
  at = @latest.get(stem) else return built_in_meaning(stem)
  taught_meaning(try @lessons[at].teaching)
}

pub fn built_in_meaning(stem: Str) -> Meaning? {
  // A built-in word can set no season but its image's.
  claim if result is some(meaning) and meaning.season is not none {
    meaning.season == meaning.image.season
  }

  image = try image_named(stem)
  Meaning { image, season: image.as_season(), is_outright: season_named(stem) is not none }
}

fn taught_meaning(teaching: Teaching) -> Meaning {
  season = teaching.season else teaching.image.as_season()
  Meaning { image: teaching.image, season, is_outright: false }
}

// The image's built-in words that no lesson has changed, and then its taught ones, each with any
// season that it was given.
pub fn WordList.words_for(self, image: Image) -> List<Text> {
  var words = image.words().filter(word => not @latest.has(word))
  for at, lesson in @lessons {
    teaching = lesson.teaching else continue
    if teaching.image != image or @latest.get(lesson.stem) != at { continue }
    words.push(
      if teaching.season is some(season) { "{lesson.stem} ({season.name})" } else { lesson.stem }
    )
  }

  words
}
