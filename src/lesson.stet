// A /teach or /forget command. Whether one is accepted depends on its text alone, so lessons can be
// kept in a file and edited in any order.
import ./lexicon { Image, Season, is_fixed, is_small, plural }
import ./refusal { Refusal }
import ./splitting { sole_word, stem_of }

pub data Teaching { image: Image, season: Season? }

pub type Lesson {
  word: Text,                        // Unlike its stem, this always reads back as the same word.
  pub readonly stem: Text,           // The word as the list spells it.
  pub readonly teaching: Teaching?,  // This is none if the word is to be forgotten.
}
  claim not is_fixed(@stem)

pub fn Lesson.on(typed: Str, teaching: Teaching?) -> Lesson {
  word = sole_word(typed) else fail Refusal.not_one_word
  stem = stem_of(word)
  if stem.is_empty() { fail Refusal.not_one_word }
  if is_fixed(stem) {
    fail if is_small(stem) { Refusal.small_word } else { Refusal.own_name }
  }

  Lesson { word, stem, teaching }
}

// A plural may be beyond its reach, as "his" is for a lesson on "hi".
pub spec fn Lesson.covers(self, form: Text) -> Bool {
  (form == @stem or form == plural(@stem)) and not is_fixed(form)
}

pub fn Lesson.covered_plural(self) -> Text? {
  claim every form: Text { @covers(form) == (form == @stem or result == form) }

  several = plural(@stem)
  if is_fixed(several) { none } else { several }
}

// A line that parses as this lesson.
pub fn Lesson.command(self) -> Text {
  teaching = @teaching else return "/forget {@word}"
  "/teach {@word} {teaching.names().join(" ")}"
}

pub fn Lesson.confirmation(self) -> Text {
  teaching = @teaching else return "Forgotten: {@stem}."
  "Learned: {@stem} ({teaching.names().join(", ")})."
}

fn Teaching.names(self) -> List<Str> {
  if @season is some(season) { [@image.name, season.name] } else { [@image.name] }
}
