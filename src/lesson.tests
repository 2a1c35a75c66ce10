import ./command { parse_lesson }
import ./helpers { assigned_chars, small_words }

fn confirmation_of(line: Str) -> Text { parse_lesson(line).confirmation() }

test confirmation_of {
  "/teach Daffodil flower spring"      => "Learned: daffodil (flower, spring)."
  "/TEACH\tfuneral\u{a0} Grave"        => "Learned: funeral (grave)."
  "/teach ＴＵＬＩＰ’ll flower SPRING" => "Learned: tulip (flower, spring)."
  "/teach O’Clock's clock"             => "Learned: o'clock (clock)."
  "/teach 3:15 clock"                  => "Learned: 3:15 (clock)."
  "/Forget lea\u{ad}ves"               => "Forgotten: leaves."
  "/forget zeppelin"                   => "Forgotten: zeppelin."
}

test "an image's name, its plural and a small word are refused, however they're spelled" {
  command = each("/forget *", "/teach * lamp")
  ending = each("", "'", "’s", "'ll", "ʼd")
  for image in Image.all {
    for word in ["{image.name}", plural(image.name), image.name.upper_ascii()] {
      expect parse_lesson(command.replace("*", word + ending)) fails :own_name
    }
  }

  for word in small_words.words().list() + ["ＴＨＥ", "can’t"] {
    expect parse_lesson(command.replace("*", word + ending)) fails :small_word
  }
}

fn plural_of(word: Str) -> Text? { parse_lesson("/forget {word}").covered_plural() }

test plural_of {
  "tulip"     => "tulips"
  "finch"     => "finches"
  "waltz"     => "waltzes"
  "peony"     => "peonies"
  "guy"       => "guys"
  "soliloquy" => "soliloquies"
  "hi"        => none
  "doe"       => none
  "lotu"      => none
  "skie"      => none
}

fn check_round_trip(line: Str) {
  lesson = parse_lesson(line) catch _ { return }
  expect lesson.command().lines().size == 1 and parse_lesson(lesson.command()) == lesson
  expect not lesson.confirmation().chars.any(c => c.is_unsafe_to_print())
}

test "a lesson reads back from its command" (word: Text, image: Image, season: Season?) {
  check_round_trip("/teach {word} {image.name} {season?.name else ""}")
  check_round_trip("/forget {word}")
}

test "a lesson reads back from its command, whatever character is in its word" {
  set_time_limit(120s)
  for c in assigned_chars() { check_round_trip("/forget {c}q{c}") }
}
