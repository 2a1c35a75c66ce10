// Splits a line into words, and says which spellings are the same word.
import unicode

fn is_letter_or_digit(c: Char) -> Bool { unicode.is_letter(c) or unicode.is_digit(c) }

// An accent or a vowel sign.
fn is_mark(c: Char) -> Bool { unicode.category(c) is :nonspacing_mark | :spacing_mark }

fn is_apostrophe(c: Char) -> Bool { c is '\'' | '’' }

fn is_word_char(c: Char) -> Bool { is_letter_or_digit(c) or is_mark(c) or is_apostrophe(c) }

// A word begins at a letter or a digit. Quotation marks aren't part of it, but the apostrophe in
// "don't" is.
fn unquoted(token: Str) -> Str {
  unicode.trim_where(from_first_letter(token), c => is_apostrophe(c))
}

// The word's apostrophes have to be straight.
fn without_possessive(whole: Str) -> Str {
  var word = whole
  while (word.strip_suffix("'s") else word.strip_suffix("'S")) is some(owner) {
    word = owner.trim_chars("'")
  }

  word
}

fn from_first_letter(token: Str) -> Str {
  for (at, c) in unicode.char_indices(token) {
    if is_letter_or_digit(c) { return token[at..] }
  }

  ""
}

// Each of these ends an emoji, and so separates words.
const emoji_mark: Char = '\u{fe0f}'
const keycap_mark: Char = '\u{20e3}'

// Whether the mark makes an emoji of a letter or a digit, as in "ℹ️" and "1️⃣". No other emoji is
// made from something that could be part of a word.
fn makes_emoji(base: Char, mark: Char) -> Bool {
  base is '0'..='9' or base == 'ℹ' and mark == emoji_mark
}

// What can't be seen, such as a soft hyphen, is neither part of a word nor a gap between two. An
// emoji that's made from a letter or a digit becomes a gap.
fn as_seen(line: Str) -> Text {
  var seen = ""
  for c in line.chars {
    if c == emoji_mark or c == keycap_mark {
      if seen.pop() is some(base) and not makes_emoji(base, c) { seen.push_char(base) }
      seen.push(' ')
    } else if not unicode.is_default_ignorable(c) {
      seen.push_char(c)
    }
  }

  seen
}

// What can follow an apostrophe, as in "moon'll" or "dream'd", and leave the word what it was.
const endings = ["s", "d", "ll", "re", "ve"]

// How the list would spell a word: in plain lettering, which "ﬁreﬂy" isn't, and without those
// endings.
pub fn stem_of(word: Str) -> Text {
  if is_simple(word) { return word }

  plain = unicode.lower(unicode.nfkc(word)).replace("ʼ", "'")
  var stem = without_possessive(unquoted(plain))
  while stem.cut_last('\'') is (before, some(ending)) and endings.has(ending) { stem = before }
  stem
}

// Most words are, and they need much less work.
fn is_simple(word: Str) -> Bool { word.is_ascii() and not word.has('\'') }

// Whether the character holds a number together, as in "1,000", "2.5" and "3:15".
fn is_inside_number(previous: Char, c: Char, rest: Str) -> Bool {
  c is ',' | '.' | ':'
    and unicode.is_digit(previous)
    and rest.chars.first() is some(next)
    and unicode.is_digit(next)
}

// What lies between the characters that separate words. Some of the pieces may be empty.
fn tokens(line: Str) -> List<Str> {
  var pieces = List<Str>(), start = 0, previous: Char = ' '
  for (at, c) in unicode.char_indices(line) {
    end = at + c.utf8_size()
    if not is_word_char(c) and not is_inside_number(previous, c, line[end..]) {
      pieces.push(line[start..at])
      start = end
    }

    previous = c
  }

  pieces.push(line[start..])
  pieces
}

pub fn split_spellings(line: Str) -> List<Text> {
  seen = as_seen(line)
  var spellings = List<Text>()
  for token in tokens(seen) {
    spelling = unquoted(token)
    if not spelling.is_empty() { spellings.push(spelling) }
  }

  spellings
}

// Capitals, the kind of apostrophe and an ending 's make no difference to which word it is.
pub fn word_of(spelling: Str) -> Text {
  if is_simple(spelling) { return spelling.lower_ascii() }

  unicode.lower(without_possessive(spelling.replace("’", "'")))
}

// The word that the text is, unless it has anything else in it.
pub fn sole_word(text: Str) -> Text? {
  if tokens(as_seen(text)).size > 1 { return none }
  word_of(try split_spellings(text).first())
}
