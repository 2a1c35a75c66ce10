import ./helpers { poem_of, verse }
import ./model { Played, check_link, reading_of, shift_of }

test "the finished chain has every stanza, and a note on every link and shift" {
  poem = poem_of([
    "an old pond/a frog jumps in",
    "a bell from across the lake",
    "geese over the rainy street",
    "a letter in the drizzle",
    "zeppelin traffic",
  ])
  expect finished_chain(poem).join("\n") == """

    ~ The finished chain ~

      1  an old pond
         a frog jumps in

      2      a bell from across the lake

      3  geese over the rainy street

      4      a letter in the drizzle

      5  zeppelin traffic

    ~ Links and shifts ~

      1  Yours: spring · the waterside · pond, frog
         It sets the verse aloft.

      2  Mine: no season · the waterside · bell, lake (pond)
         Link: “bell” answers “frog” through a sound that carries.
         Shift: there's nothing to leave behind yet.

      3  Yours: autumn · the town · geese (goose), rainy, street (city)
         Link: a leap, by a thread that my word list doesn't have.
         Shift: leaves behind “pond” and “frog” in stanza 1,
                moving from spring to autumn, and from the waterside to the town.

      4  Mine: no season · letter, drizzle (rain)
         Link: “letter” answers “geese” through word from afar.
         Shift: leaves behind “bell” and “lake” in stanza 2.

      5  Yours: no season · the town · traffic (city)
         Link: a leap, by a thread that my word list doesn't have.
         Shift: circles back to “street” in stanza 3,
                moving out of autumn.
    """
}

test "a shift says which way the season moves" {
  expect shift_note(verse("rain"), 1, verse("a lark"))[1].trim() == "moving into spring."
  expect shift_note(verse("a lark"), 1, verse("rain"))[1].trim() == "moving out of spring."
  expect shift_note(verse("ice"), 1, verse("a lark"))[1].trim() == "moving from winter to spring."
  expect shift_note(verse("a nest"), 1, verse("a lark")).size == 1
}

type Images = List<Image> where it.size <= 6

test "the notes are true of any images at all" (first: Images, second: Images, both: Images) {
  before = (first + both).map(image => image.words().last() else "").join(" ")
  after = (both + second).map(image => image.name).join(" ")
  (earlier, later) = (Played { text: before }, Played { text: after })
  expect reading(verse(before)) == reading_of(earlier)
  check_link(earlier, later, link_note(verse(before), verse(after)))
  expect shift_note(verse(before), 1, verse(after))
    == shift_of([earlier, Played { text: "" }, later], 2)
}

test "the season is right for any mix of seasons, months and their images" (picks: List<u8>) {
  seasons = Image.all.filter(image => image.season?.name == image.name)
  words =
    seasons.flat_map(image => image.words()) + ["winters", "lark", "bee", "moon", "ice", "owl"]
  text = picks.first_items(5).map(pick => words[pick % words.size]).join(" ")
  expect reading(verse(text)) == reading_of(Played { text })
}

test "a repeated word is explained as one, on the list or not" {
  word = each("rain", "zeppelin")
  expect link_note(verse(word), verse(word)) == "Link: “{word}” is caught and carried on."
}

test "unknown words are described without blame" {
  expect reading(verse("zeppelin")) == "words beyond my list, and welcome"
  expect shift_note(verse("zeppelin"), 1, verse("zeppelin"))
    == ["Shift: stanza 1 has no tagged image to leave behind."]
}

test "a stanza can't send commands to the terminal" {
  expect labeled(0, false, ["a\u{1b}[2Jb"]) == ["  1  a\u{fffd}[2Jb"]
}

// These are written out, so that they don't depend on the library's idea of what's unsafe.
fn is_replaced(code: Int) -> Bool {
  is_control = code is 0..=8 | 10..=0x1f | 0x7f..=0x9f
  is_separator = code is 0x2028 | 0x2029
  is_direction_mark = code is 0x61c | 0x200e | 0x200f | 0x202a..=0x202e | 0x2066..=0x2069
  is_stray_byte = code is 0x10fe80..=0x10feff
  is_control or is_separator or is_direction_mark or is_stray_byte
}

test "every character is printed as it was typed, unless it could disturb the terminal" {
  set_time_limit(120s)
  for code in 0..=0x10ffff {
    c = Char.of(u32(code)) else continue
    shown = if is_replaced(code) { '\u{fffd}' } else { c }
    expect labeled(0, false, ["a{c}b"]) == ["  1  a{shown}b"]
  }
}
