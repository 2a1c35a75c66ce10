import ./helpers { verse }

test "reads the season, place and images" {
  stanza = verse("An old pond/a frog jumps in—/the sound of water")
  expect stanza.images == [:pond, :frog, :water]
  expect stanza.season() == :spring
  expect stanza.place() == :shore
}

test "capitals, punctuation and possessives don't hide an image" {
  text = each("MOON!", "the moon's edge", "the moon’s edge", "'moon'", "half-moon", "“moons”")
  expect verse(text).images == [:moon]
}

test "an image is listed once, under the first word that was used for it" {
  stanza = verse("drizzle/more rain")
  expect stanza.images == [:rain]
  expect stanza.word_for(:rain) == "drizzle"
}

test "unknown words are kept, and have no tags" {
  stanza = verse("Don't moo, café 42/古池")
  expect stanza.words == ["don't", "moo", "café", "42", "古池"]
  expect stanza.images.is_empty() and stanza.season() is none and stanza.place() is none
}

test "a named season wins, then the commonest, then the first" {
  expect verse("snow and ice in spring").season() == :spring
  expect verse("a lark over snow and ice").season() == :winter
  expect verse("a lark over snow").season() == :spring
  expect verse("from the city, a boat to the sea").place() == :shore
}

// The partner relies on this when it quotes a word.
test "a word reads back as itself" (text: Text) {
  for word in verse("{text} moon's's İ ΟΔΟΣ.α it''s").words { expect verse(word).words == [word] }
}

test "an emoji isn't a word, and doesn't hide the word beside it" {
  expect verse("❤️").words.is_empty()
  expect verse("☀️moon snow\u{fe0f}").images == [:moon, :snow]
}

test "accents and vowel signs stay in their word" {
  expect verse("cafe\u{301} चाँद").words == ["cafe\u{301}", "चाँद"]
}

fn assigned_chars() -> List<Char> {
  var chars = List<Char>()
  for code in 0..=0xe01ef {
    c = Char.of(u32(code)) else continue
    if unicode.category(c) is :unassigned | :private_use { continue }
    chars.push(c)
  }

  chars
}

test "only a visible letter or digit can begin a word" {
  for c in assigned_chars() {
    if (unicode.is_letter(c) or unicode.is_digit(c)) and not unicode.is_default_ignorable(c) {
      expect split_words("{c}").size == 1
    } else {
      expect split_words("{c} {c}moon") == ["moon"]
    }
  }
}

test "no invisible character changes a line's words, wherever it is" {
  line = "Honeymoon, the firefly’s 42 don't"
  for c in assigned_chars().filter(c => unicode.is_default_ignorable(c) and c != '\u{fe0f}') {
    for (at, _) in unicode.char_indices(line) {
      expect split_words("{line[..at]}{c}{line[at..]}{c}")
        == ["honeymoon", "the", "firefly", "42", "don't"]
    }
  }
}

// This is why the test above leaves out U+FE0F.
test "an emoji that's made from a letter or a digit doesn't hide the word after it" {
  expect verse(each("ℹ\u{fe0f}moon", "1\u{fe0f}\u{20e3}moon")).images == [:moon]
}

table Written | text: Str    | word: Str {
  plain       | "moon"       | "moon"
  capitals    | "ÉTÉ"        | "été"
  possessive  | "Frog’s"     | "frog"
  plural      | "crows'"     | "crows"
  quoted      | "'snow'"     | "snow"
  contraction | "don’t"      | "don't"
  number      | "42"         | "42"
  long        | "honeymoons" | "honeymoons"
}

table Gap  | text: Str {
  space    | " "
  tab      | "\t"
  comma    | ", "
  hyphen   | "-"
  dash     | "—"
  quotes   | "” ‘"
  emoji    | "❄️"
  new_line | "/"
}

test "a stanza's words are those that were written, in order" (parts: List<(Written, Gap)>) {
  text = parts.map(((written, gap)) => "{written.text}{gap.text}").join("")
  expect verse(text).words == parts.map(((written, _)) => "{written.word}")
}
