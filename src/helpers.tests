import unicode
import ./command { parse_lesson }
import ./poem { Poem }
import ./splitting { split_spellings, word_of }
import ./stanza { Stanza }
import ./word_list { WordList }

// Semicolons separate the lessons.
pub fn taught(lessons: Str) -> WordList {
  var list = WordList()
  for line in lessons.split(';') { list.learn(parse_lesson(line)) }
  list
}

// Slashes separate the lines.
pub fn verse(text: Str, list: WordList = WordList()) -> Stanza {
  Stanza(text.split('/').map(line => "{line}"), list)
}

pub fn split_words(line: Str) -> List<Text> {
  split_spellings(line).map(spelling => word_of(spelling))
}

pub fn poem_of(texts: [Str]) -> Poem {
  var poem = Poem()
  for text in texts { poem.add(verse(text)) }
  poem
}

// Every word that rests, and for how long. These are written out, and not read from the word list,
// so that a slip there is noticed.
pub const resting_words: [(Int, Str)] = [
  (7, "blossom blossoming blossomed sakura dream dreaming dreamed dreamt"),
  (7, "moon moonlight moonlit moonrise moonbeam moonset"),
  (5, "butterfly firefly goose geese rainbow willow"),
  (5, "snow snowy snowing snowfall snowflake snowed snowdrift snowstorm"),
  (
    3,
    "bell cicada deer stag doe dew dewdrop dewy frog tadpole toad bullfrog frost frosty hoarfrost",
  ),
  (3, "thunder lightning thunderstorm thundered thundering thunderclap"),
]

pub fn promised_rest(word: Str) -> Size {
  (rest, _) = resting_words.first_where(((_, words)) => words.words().has(word)) else return 0
  rest
}

pub const small_words: Str = embed "small_words.txt"

pub fn assigned_chars() -> List<Char> {
  var chars = List<Char>()
  for code in 0..=0xe01ef {
    c = Char.of(u32(code)) else continue
    if unicode.category(c) is :unassigned | :private_use { continue }
    chars.push(c)
  }

  chars
}
