// Splits a line into words. Each has three forms:
// - Its spelling is as it was typed, without the punctuation around it or any invisible characters.
//   The partner quotes this. See split_spellings.
// - The word itself is that in lower case, with straight apostrophes and no ending 's. Stanzas are
//   compared by this, to see whether one repeats a word of the other. See word_of.
// - Its stem is the word in plain lettering, and without a contraction. The word list and lessons
//   go by this, and so do the notes on images. See stem_of.
//
// So “Ｍoon’ll,” has the spelling Ｍoon’ll, the word ｍoon'll and the stem moon.
import unicode

pub fn split_spellings(line: Str) -> List<Text> {
  seen = as_seen(line)
  var spellings = List<Text>()
  for token in tokens(seen) {
    spelling = unquoted(token)
    if not spelling.is_empty() { spellings.push(spelling) }
  }

  spellings
}

pub fn word_of(spelling: Str) -> Text {
  if is_bare_ascii(spelling) { return spelling.lower_ascii() }

  unicode.lower(without_possessives(spelling.replace("’", "'")))
}

pub fn stem_of(word: Str) -> Text {
  if is_bare_ascii(word) { return word }

  // Plain lettering can bring out an 's that word_of didn't see, as in "moonʼs". So can taking off
  // a contraction, as in "moon's'll".
  plain = unicode.lower(unicode.nfkc(word)).replace("ʼ", "'")
  var stem = without_possessives(unquoted(plain))
  while (before_contraction(stem) else before_possessive(stem)) is some(rest) { stem = rest }
  stem
}

// The word that the text is, unless it has anything else in it.
pub fn sole_word(text: Str) -> Text? {
  if tokens(as_seen(text)).size > 1 { return none }
  word_of(try split_spellings(text).first())
}

// Whether the text is ASCII with no apostrophe, and so has no lettering or ending to deal with.
// Nearly every word is, which saves most of the work.
fn is_bare_ascii(text: Str) -> Bool { text.is_ascii() and not text.has('\'') }

// Takes every 's off the end, along with any extra apostrophes before it, so "Bob's''s" gives
// "Bob". This and the next two functions only know straight apostrophes.
fn without_possessives(whole: Str) -> Str {
  var word = whole
  while before_possessive(word) is some(owner) { word = owner.trim_chars("'") }
  word
}

fn before_possessive(word: Str) -> Str? { word.strip_suffix("'s") else word.strip_suffix("'S") }

fn before_contraction(word: Str) -> Str? {
  (before, ending) = word.cut_last('\'')
  if ending is some("d" | "ll" | "re" | "ve") { before } else { none }
}

// Each of these ends an emoji, and so separates words.
const emoji_mark: Char = '\u{fe0f}'
const keycap_mark: Char = '\u{20e3}'

// What can't be seen, such as a soft hyphen, is neither part of a word nor a gap between two. An
// emoji that's made from a letter or a digit becomes a gap.
fn as_seen(line: Str) -> Text {
  var seen = ""
  for c in line.chars {
    if c == emoji_mark or c == keycap_mark {
      if ends_with_emoji_base(seen, mark: c) { _ = seen.pop() }
      seen.push(' ')
    } else if not unicode.is_default_ignorable(c) {
      seen.push_char(c)
    }
  }

  seen
}

// Whether the mark makes an emoji of the text's last letter or digit, as in "ℹ️" and "1️⃣". No other
// emoji is made from something that could be part of a word.
fn ends_with_emoji_base(text: Str, mark: Char) -> Bool {
  text.bytes.last() is some('0'..='9') or mark == emoji_mark and text.ends_with("ℹ")
}

// What lies between the characters that separate words. Some of the pieces may be empty.
fn tokens(line: Str) -> List<Str> {
  var pieces = List<Str>(), start = 0, previous: Char = ' '
  for (at, c) in unicode.char_indices(line) {
    end = at + c.utf8_size()
    if not is_word_char(c) and not is_inside_number(previous, c, line[end..]) {
      pieces.push(line[start..at])
      start = end
    }

    previous = c
  }

  pieces.push(line[start..])
  pieces
}

// Whether the character holds a number together, as in "1,000", "2.5" and "3:15".
fn is_inside_number(previous: Char, c: Char, rest: Str) -> Bool {
  c is ',' | '.' | ':'
    and unicode.is_digit(previous)
    and rest.chars.first() is some(next)
    and unicode.is_digit(next)
}

// A word begins at a letter or a digit. Quotation marks aren't part of it, but the apostrophe in
// "don't" is.
fn unquoted(token: Str) -> Str {
  unicode.trim_where(from_first_letter(token), c => is_apostrophe(c))
}

fn from_first_letter(token: Str) -> Str {
  for (at, c) in unicode.char_indices(token) {
    if is_letter_or_digit(c) { return token[at..] }
  }

  ""
}

fn is_word_char(c: Char) -> Bool { is_letter_or_digit(c) or is_mark(c) or is_apostrophe(c) }

fn is_letter_or_digit(c: Char) -> Bool { unicode.is_letter(c) or unicode.is_digit(c) }

// An accent or a vowel sign.
fn is_mark(c: Char) -> Bool { unicode.category(c) is :nonspacing_mark | :spacing_mark }

fn is_apostrophe(c: Char) -> Bool { c is '\'' | '’' }
