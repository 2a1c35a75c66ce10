import ./helpers { taught }

fn image_in(list: WordList, word: Str) -> Image? { list.meaning_of(word)?.image }

test "a lesson covers its word and the plural, in any lettering and with any ending" {
  word = each("tulip", "tulips", "tulip'll", "tulipʼs", "ｔｕｌｉｐｓ", "glove", "gloves'd")
  expect image_in(taught("/teach tulip hand; /teach glove hand"), word) == :hand
  expect image_in(taught("/teach tulip hand; /forget tulip; /forget glove"), word) is none
}

test "a lesson on a plural leaves the singular alone" {
  list = taught("/forget leaves; /teach roses love")
  expect image_in(list, "leaves") is none and image_in(list, "leaf") == :leaf
  expect image_in(list, "roses") == :love and image_in(list, "rose") == :flower
}

test "a fixed word isn't changed as another word's plural" {
  list = taught("/teach hi sun; /teach doe deer; /forget lotu; /teach foxe dog")
  expect image_in(list, each("his", "does")) is none
  expect image_in(list, "lotus") == :lotus and image_in(list, "foxes") == :fox
}

fn season_of_falls(lessons: Str) -> Season? { taught(lessons).meaning_of("falls")?.season }

test season_of_falls {
  "/teach fall autumn"                          => :autumn
  "/teach fall river spring"                    => :spring
  "/teach fall autumn spring"                   => :spring
  "/teach fall snow"                            => none
  "/teach fall river spring; /teach fall river" => none
}

test "a taught word never names a season outright" {
  word = each("wintertime", "midwinter")
  expect taught("/teach {word} winter").meaning_of(word)?.is_outright == false
}

fn flowers(lessons: Str) -> Text { taught(lessons).words_for(:flower)[3..].join(" ") }

test flowers {
  "/teach tulip flower; /teach aster flower autumn"                      => "rose daisy poppy tulip aster (autumn)"
  "/teach tulip flower; /teach rose flower; /teach tulip flower"         => "daisy poppy rose tulip"
  "/forget rose; /teach daisy horse; /teach tulip flower; /forget tulip" => "poppy"
  "/teach tulips flower; /teach tulip seed; /forget roses"               => "rose daisy poppy"
  "/teach tulip flower; /teach tulips flower"                            => "rose daisy poppy tulip tulips"
}
