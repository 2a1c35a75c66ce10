// A /teach or /forget command. Whether one is accepted depends on its text alone, so lessons can be
// kept in a file and edited in any order.
import ./lexicon { Image, Season, is_fixed, is_small, plural }
import ./splitting { sole_word, split_command, stem_of }

pub data Teaching { image: Image, season: Season? }

pub type Lesson {
  word: Text,                        // Unlike its stem, this always reads back as the same word.
  pub readonly stem: Text,           // The word as the list spells it.
  pub readonly teaching: Teaching?,  // This is none if the word is to be forgotten.
}
  claim not is_fixed(@stem)

pub table Refusal | reason: Str {
  not_a_lesson    | "a lesson begins with /teach or /forget."
  bad_teach       | "write /teach WORD IMAGE, or /teach WORD IMAGE SEASON."
  bad_forget      | "write /forget WORD."
  not_one_word    | "WORD has to be one word, with no hyphen or other punctuation."
  own_name        | "an image's own name, and that name's plural, always name it."
  small_word      | "a small word, such as “the”, stays as it is."
  no_such_image   | "IMAGE has to be the first word of a line of /words."
  no_such_season  | "SEASON has to be spring, summer, autumn or winter."
}

pub fn Lesson.parse(line: Str) -> Lesson {
  parts = split_command(line)
  command = parts.first() else fail Refusal.not_a_lesson
  match command.lower_ascii() {
    "/teach" => {
      if not (3 <= parts.size <= 4) { fail Refusal.bad_teach }
      Lesson.on(parts[1], parse_teaching(parts[2], parts.get(3)))
    }
    "/forget" => {
      if parts.size != 2 { fail Refusal.bad_forget }
      Lesson.on(parts[1], none)
    }
    else => fail Refusal.not_a_lesson
  }
}

fn parse_teaching(image_name: Str, season_name: Str?) -> Teaching {
  image = Image.from_name(image_name.lower_ascii()) else fail Refusal.no_such_image
  name = season_name else return Teaching { image, season: none }
  season = Season.from_name(name.lower_ascii()) else fail Refusal.no_such_season
  Teaching { image, season }
}

fn Lesson.on(typed: Str, teaching: Teaching?) -> Lesson {
  word = sole_word(typed) else fail Refusal.not_one_word
  stem = stem_of(word)
  if stem.is_empty() { fail Refusal.not_one_word }
  if is_fixed(stem) {
    fail if is_small(stem) { Refusal.small_word } else { Refusal.own_name }
  }

  Lesson { word, stem, teaching }
}

// A plural may be beyond its reach, as "his" is for a lesson on "hi".
pub spec fn Lesson.covers(self, form: Text) -> Bool {
  (form == @stem or form == plural(@stem)) and not is_fixed(form)
}

pub fn Lesson.covered_plural(self) -> Text? {
  claim every form: Text { @covers(form) == (form == @stem or result == form) }

  several = plural(@stem)
  if is_fixed(several) { none } else { several }
}

// A line that parses as this lesson.
pub fn Lesson.command(self) -> Text {
  teaching = @teaching else return "/forget {@word}"
  "/teach {@word} {teaching.names().join(" ")}"
}

pub fn Lesson.confirmation(self) -> Text {
  teaching = @teaching else return "Forgotten: {@stem}."
  "Learned: {@stem} ({teaching.names().join(", ")})."
}

fn Teaching.names(self) -> List<Str> {
  if @season is some(season) { [@image.name, season.name] } else { [@image.name] }
}
