test "a command is known in any capitals, and with any blank space between its parts" {
  expect Command.parse("/END") == :end and Command.parse("/Hint") == :hint
  expect Command.parse("/ask") == :ask(none) and Command.parse("/ASK\u{a0} Moon") == :ask(:moon)
  lesson = each("/Teach\tTulip flower", "/FORGET rose")
  expect Command.parse(lesson) == :learn(parse_lesson(lesson))
}

test "a command that takes no arguments is unknown if it's given one" {
  expect Command.parse(each("/end", "/hint", "/read", "/words", "/help", "/") + " now") == :unknown
}

test "a malformed request is refused, with its reason" {
  expect Command.parse("/ask moon snow") fails :bad_ask
  expect Command.parse("/ask moons") fails :no_such_image
  expect parse_lesson(each("/ask moon snow", "/ask moons")) fails :not_a_lesson
}

test "a malformed lesson is refused, with its reason" {
  expect parse_lesson(each("", "tulip", "/teacher tulip flower", "/words")) fails :not_a_lesson
  expect parse_lesson(each("/teach", "/teach tulip", "/teach a b c d")) fails :bad_teach
  expect parse_lesson(each("/forget", "/forget tulip flower")) fails :bad_forget
  expect parse_lesson("/teach tulip {each("rose", "flowers", "flour")}") fails :no_such_image
  expect parse_lesson("/teach tulip flower {each("monsoon", "april")}") fails :no_such_season
  word = each("ice-cream", "...", "c++", "caf\u{fffd}", "'", "ʼ", "\u{3164}", "a\u{1b}")
  expect parse_lesson("/teach {word} melon") fails :not_one_word
}
