// Plays generated games, and judges what's printed by a plain model of the rules.
import ./helpers { promised_rest }
import ./lexicon { image_named }

// A small vocabulary, so that images often come back while they're still resting.
table Word  | text: Str {
  moon      | "Moonlight"
  snow      | "snow,"
  frog      | "frogs"
  dream     | "dreaming"
  rain      | "rain"
  road      | "road's"
  unknown   | "zeppelin"
  near_miss | "honeymoon"
  small     | "the"
}

type Few = List<Word> where 1 <= it.size <= 3
type Turns = List<Few> where it.size <= 16

fn plain_words(text: Str) -> List<Text> {
  letters = text.lower_ascii().replace("'s", "").bytes.map(b => if b.is_letter() { b } else { ' ' })
  letters.utf8_lossy().words().map(word => "{word}")
}

fn images_in(text: Str) -> List<Image> { plain_words(text).filter_map(word => image_named(word)) }

fn breaks_a_rest(chain: [Text], text: Str) -> Bool {
  images_in(text).any(
    image => chain.last_items(promised_rest(image.name)).any(past => images_in(past).has(image))
  )
}

// Finds when a word may come back by trying it, after more and more blank stanzas.
fn first_allowed(chain: [Text], word: Str) -> Int {
  var longer = copy chain
  while breaks_a_rest(longer, word) { longer.push("") }
  longer.size + 1
}

// What's said after a stanza has been answered or handed back.
fn invitation_after(chain: [Text]) -> List<Text> {
  turn = "Stanza {chain.size + 1} is yours."
  rests = Image.all
    .filter(image => breaks_a_rest(chain, image.name))
    .map(image => "{image.name} (back in stanza {first_allowed(chain, image.name)})")
  if rests.is_empty() { ["", turn] } else { ["", turn, "Resting: {rests.join(", ")}."] }
}

// Each resting image is named once, and nothing else is.
fn refusal_of(chain: [Text], text: Str) -> List<Text> {
  var lines = List<Text>()
  for word in plain_words(text).filter(word => breaks_a_rest(chain, word)) {
    lines.push_unique(
      "Not yet: {word} is resting, and comes back in stanza {first_allowed(chain, word)}."
    )
  }

  lines + ["Take the stanza back, and toss me another."]
}

fn touches(before: Str, after: Str) -> Bool {
  if images_in(before).is_empty() {
    return plain_words(before).any(word => after.contains("“{word}"))
  }

  called_up = images_in(before).flat_map(image => copy image.associations)
  images_in(after).any(image => image.associations.any(each => called_up.has(each)))
}

fn check_hint(chain: [Text], hint: [Text]) {
  for line in hint[1..] {
    (phrase, some(names)) = line.trim().cut_text(": ") else panic("not a hint: {line}")
    expect calls_up(chain[chain.size - 1], phrase)
    for name in names.split_text(", ") {
      expect calls_up(name, phrase) and not breaks_a_rest(chain, name)
      expect not chain.last_items(2).any(past => images_in(past).has(images_in(name)[0]))
    }
  }
}

fn calls_up(text: Str, phrase: Str) -> Bool {
  images_in(text).any(image => image.associations.any(each => each.phrase == phrase))
}

test "whole games keep the rules, and the chain is what was played" (turns: Turns, seed: Int) {
  var game = Game(100, seed), chain = List<Text>(), shown = List<Text>()
  for words in turns {
    typed = words.map(word => word.text).join(" ")
    expect game.hear(typed).is_empty()
    response = game.hear("")
    expect response[0].starts_with("Not yet") == breaks_a_rest(chain, typed)
    expect not response.any(line => line.starts_with("Not yet: zeppelin"))
    if breaks_a_rest(chain, typed) {
      expect response == refusal_of(chain, typed) + invitation_after(chain)
      continue
    }

    chain.push(typed)
    reply = "{response[2][9..]} {response[3][9..]}"
    expect touches(typed, reply) and not breaks_a_rest(chain, reply)
    if chain.get(chain.size - 2) is some(left_behind) {
      expect not images_in(reply).any(image => images_in(left_behind).has(image))
    }

    shown.append(["", "{"{chain.size}".pad_start(3)}  {typed}", "", response[2], response[3]])
    chain.push(reply)
    expect response[6..] == invitation_after(chain)
    check_hint(chain, game.hear("/hint"))
  }

  if chain.is_empty() { return }
  printed = game.finish()
  expect printed[2..2 + shown.size] == shown
  expect printed.count(line => line.starts_with("     Link: ")) == chain.size - 1
  expect printed.count(line => line.starts_with("     Shift: ")) == chain.size - 1
}
