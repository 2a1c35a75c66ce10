import ./helpers { assigned_chars, split_words, verse }
import ./lexicon { Image }

fn three_forms(typed: Str) -> Text {
  split_spellings(typed)
    .map(spelling => "{spelling} {word_of(spelling)} {stem_of(word_of(spelling))}")
    .join(" / ")
}

// Extra apostrophes are dropped only with an 's that has no contraction after it.
test three_forms {
  "“Moon’s,”"   => "Moon’s moon moon"
  "Ｍoon’ll"    => "Ｍoon’ll ｍoon'll moon"
  "moonʼs"      => "moonʼs moonʼs moon"
  "moon's'd've" => "moon's'd've moon's'd've moon"
  "moon'll'S"   => "moon'll'S moon'll moon"
  "moon''s"     => "moon''s moon moon"
  "moonʼʼs"     => "moonʼʼs moonʼʼs moon"
  "moon''ll"    => "moon''ll moon''ll moon'"
  "moon''s'll"  => "moon''s'll moon''s'll moon'"
  "o'clock"     => "o'clock o'clock o'clock"
}

test "capitals, punctuation and possessives don't hide an image" {
  text = each("MOON!", "the moon's edge", "the moon’s edge", "'moon'", "half-moon", "“moons”")
  expect verse(text).images == [:moon]
}

// The partner relies on this when it quotes a word.
test "a word reads back as itself" (text: Text) {
  stanza = verse("{text} moon's's İ ΟΔΟΣ.α it''s")
  for word in stanza.words { expect verse(word).words == [word] }
  for spelling in stanza.spellings { expect verse(spelling).spellings == [spelling] }
}

test "an emoji isn't a word, and doesn't hide the word beside it" {
  expect verse("❤️").words.is_empty()
  expect verse("☀️moon snow\u{fe0f}").images == [:moon, :snow]
}

test "accents and vowel signs stay in their word" {
  expect verse("cafe\u{301} चाँद").words == ["cafe\u{301}", "चाँद"]
}

test "only a visible letter or digit can begin a word" {
  for c in assigned_chars() {
    if (unicode.is_letter(c) or unicode.is_digit(c)) and not unicode.is_default_ignorable(c) {
      expect split_words("{c}").size == 1
    } else {
      expect split_words("{c} {c}moon") == ["moon"]
    }
  }
}

test "a quoted word reads back as itself, whatever character is in it" {
  set_time_limit(120s)
  for c in assigned_chars() {
    for word in split_words("{c}q{c}") { expect split_words("“{word},”") == [word] }
    for spelling in split_spellings("{c}q{c}") {
      expect split_spellings("“{spelling},”") == [spelling]
    }
  }
}

test "no invisible character changes a line's words, wherever it is" {
  line = "Honeymoon, the firefly’s 42 don't"
  for c in assigned_chars().filter(c => unicode.is_default_ignorable(c) and c != '\u{fe0f}') {
    for (at, _) in unicode.char_indices(line) {
      expect split_words("{line[..at]}{c}{line[at..]}{c}")
        == ["honeymoon", "the", "firefly", "42", "don't"]
    }
  }
}

// This is why the test above leaves out U+FE0F.
test "an emoji that's made from a letter or a digit doesn't hide the word after it" {
  expect verse(each("ℹ\u{fe0f}moon", "1\u{fe0f}\u{20e3}moon")).images == [:moon]
}

// Every character that Unicode calls an emoji.
fn emoji_chars() -> List<Char> {
  bounds = unicode.property_ranges("Emoji") else panic("Unicode has that property")
  assigned_chars().filter(c => bounds.chunks(2).any(range => range[0] <= Int(c) <= range[1]))
}

test "every emoji separates words as a space does, whatever it touches" {
  set_time_limit(120s)
  keycaps = "0123456789#*".chars.map(key => ["{key}\u{20e3}", "{key}\u{fe0f}\u{20e3}"])
  emojis = emoji_chars().map(c => "{c}\u{fe0f}") + keycaps.flat_map(forms => copy forms)
  expect emojis.has("ℹ\u{fe0f}") and emojis.has("🌙\u{fe0f}")
  sides = ["", "moon", "moon's", "12", "3:", ",5", "é"]
  for emoji in emojis {
    for left in sides {
      for right in sides {
        apart = split_spellings("{left} {right}")
        expect split_spellings("{left}{emoji}{right}") == apart
        expect split_spellings("{left}{emoji}{emoji}{right}") == apart
      }
    }
  }
}

test "the marks that make an emoji take no other character from its word" {
  set_time_limit(120s)
  emojis = Set.of(emoji_chars())
  for c in assigned_chars().filter(c => not emojis.has(c)) {
    for mark in ["\u{fe0f}", "\u{20e3}"] {
      expect split_spellings("q{c}{mark}q") == split_spellings("q{c} q")
    }
  }
}

table Written | text: Str    | word: Str {
  plain       | "moon"       | "moon"
  capitals    | "ÉTÉ"        | "été"
  possessive  | "Frog’s"     | "frog"
  plural      | "crows'"     | "crows"
  quoted      | "'snow'"     | "snow"
  contraction | "don’t"      | "don't"
  number      | "42"         | "42"
  grouped     | "1,000.5's"  | "1,000.5"
  long        | "honeymoons" | "honeymoons"
}

table Gap  | text: Str {
  space    | " "
  tab      | "\t"
  comma    | ", "
  hyphen   | "-"
  dash     | "—"
  quotes   | "” ‘"
  emoji    | "❄️"
  new_line | "/"
}

test "a stanza's words are those that were written, in order" (parts: List<(Written, Gap)>) {
  text = parts.map(((written, gap)) => "{written.text}{gap.text}").join("")
  expect verse(text).words == parts.map(((written, _)) => "{written.word}")
}

test "a character joins two words just if it's one comma, full stop or colon between digits" {
  sides = [("1", true), ("v20", true), ("٣", true), ("７", true), ("q", false), ("½", false)]
  (left, is_left_digit) = each(sides)
  (right, is_right_digit) = each(sides.filter(((side, _)) => side != "v20") + [("000s", true)])
  apart = split_words(left) + split_words(right)
  for code in ' '..='~' {
    mark = Char(code)
    if is_letter_or_digit(mark) or mark == '\'' { continue }

    joins = is_left_digit and is_right_digit and mark is ',' | '.' | ':'
    expected = if joins { ["{left}{mark}{right}"] } else { apart }
    expect split_words("{left}{mark}{right}") == expected
    expect split_words("{mark}{left}\u{200b}{mark}\u{ad}{right}{mark}") == expected
    for gap in ["{mark}{mark}", "{mark} ", " {mark}", "{mark}.", ":{mark}"] {
      expect split_words("{left}{gap}{right}") == apart
    }
  }
}

type Lettering = plain | capitals | ligatures | wide | wide_capitals | bold | bold_capitals

// The word in an alphabet whose A has this code.
fn in_alphabet(word: Str, code_of_a: Int) -> Text {
  var text = ""
  for letter in word.bytes {
    text.push_char(Char.of(u32(code_of_a + (letter - 'a'))) else panic("not an alphabet"))
  }

  text
}

fn lettered(word: Str, lettering: Lettering) -> Text {
  match lettering {
    :plain => word
    :capitals => word.upper_ascii()
    :ligatures => word.replace("fi", "ﬁ").replace("fl", "ﬂ").replace("st", "ﬆ")
    :wide => in_alphabet(word, 0xff41)
    :wide_capitals => in_alphabet(word, 0xff21)
    :bold => in_alphabet(word, 0x1d41a)
    :bold_capitals => in_alphabet(word, 0x1d400)
  }
}

test "every listed word is read in any lettering and with any ending, but only when it's whole" {
  lettering = each(Lettering.all)
  ending = each("", "'", "'s", "'d", "'ll", "'re", "'ve", "'d've").replace("'", each("'", "’", "ʼ"))
  for word in Image.all.flat_map(image => image.words()) {
    stanza = verse(lettered(word, lettering) + ending)
    expect stanza.words.size == 1 and stanza.images.map(image => stanza.word_for(image)) == [word]
    expect verse(lettered("{word}q", lettering) + ending).images.is_empty()
  }
}

test "a word that isn't on the list keeps its lettering and its contraction" {
  word = each("we'll", "i'd", "o'clock", "doesn't", "ﬁg", "ｚｅｎ", "пʼять")
  expect split_words(word) == [word]
}
