// Plays generated games, and judges what's printed by the plain model in model.tests.
import ./helpers { resting_words, split_words }
import ./lesson_file
import ./lexicon { Season, image_named }
import ./messages { needs_a_word, not_taken, take_it_back }
import ./model {
  Given, Played, Subject, breaks_a_rest, check_hint, check_link, check_notes, has_a_chance,
  images_in, invitation_after, listed_words, mention_of, numbered, quoted_in, reading_of,
  refusal_of, rests_broken_by, touches,
}

// A small vocabulary, so that images often come back while they're still resting.
table Word  | text: Str {
  moon      | "Moonlight"
  snow      | "snow,"
  frog      | "frogs"
  dream     | "dreaming"
  rain      | "rain"
  road      | "road's"
  spring    | "April"
  ice       | "icicles"
  pond      | "lake"
  drizzle   | "drizzle"
  unknown   | "zeppelin"
  near_miss | "honeymoon"
  small     | "the"
  winter    | "midwinter"
  owned     | "his"
  knees     | "knees"
  old       | "old"
}

type Few = List<Word> where 1 <= it.size <= 5

// With few images to teach, a taught word often rests, or is a season.
table Aim | image: Image? {
  forget  | none
  moon    | :moon
  frog    | :frog
  rain    | :rain
  autumn  | :autumn
  lamp    | :lamp
}

type Lessons = List<(Subject, Aim, Season?)> where it.size <= 4

// An image that's in the stanza being typed may have to wait, and one from the last reply has to.
type Wish = mistaken | withdrawn | for_any(u8) | for_typed | for_last_reply

// A turn's lessons and its wish are given while its stanza is being typed.
data Turn { words: Few, lessons: Lessons = [], wish: Wish? = none }

type PlainTurns = List<Few> where it.size <= 16
type TaughtTurns = List<(Few, Lessons)> where it.size <= 16
type WishfulTurns = List<Turn> where it.size <= 16

table Layout    | separator: Str {
  one_line      | " "
  word_per_line | "\n"
}

// What's printed when a stanza is answered, taken apart.
data Answer {
  reading: Text,  // Of the human's stanza.
  opening: Text,
  closing: Text,
  as_in_chain: List<Text>,  // A blank line, and then those two with their margin.
  note: Text,
  rest: List<Text>,  // Whatever is printed after the note.
}

fn Answer.new(printed: [Text]) -> Answer {
  [reading, "", first, second, "", note, ..] = printed else panic("not an answer: {printed}")
  Answer {
    reading: inside_aside(reading),
    opening: without_margin(first),
    closing: without_margin(second),
    as_in_chain: ["", first, second],
    note: inside_aside(note),
    rest: printed[6..],
  }
}

fn inside_aside(line: Str) -> Str {
  line.strip_prefix("     (")?.strip_suffix(")") else panic("not an aside: {line}")
}

// The partner's lines are set in this far, which leaves room for the stanza's number.
const reply_margin = 9

fn without_margin(line: Str) -> Str { line[reply_margin..] }

// Returns what's printed.
fn Game.enter(edit self, line: Str) -> List<Text> { @hear(line).lines }

fn play_stanza(edit game: Game, text: Str) -> List<Text> {
  for line in text.lines() { expect game.enter(line).is_empty() }
  game.enter("")
}

// Returns the request that's open afterwards.
fn ask(edit game: Game, wish: Wish, open: Image?, chain: [Played], typed: Played) -> Image? {
  wanted: Image? = match wish {
    :mistaken => {
      expect game.enter("/ask moonlight") is [line] and line.starts_with("No change: ")
      return open
    }
    :withdrawn => none
    :for_any(pick) => Image.all[pick % Image.all.size]
    :for_typed => images_in(typed).first()
    :for_last_reply => images_in(chain.last() else typed).first()
  }

  expect game.enter("/ask {wanted?.name else ""}") == ["Asked for: {wanted?.name else "nothing"}."]
  wanted
}

// What the finished chain says of each of the partner's links.
fn notes_on_replies(printed: [Text]) -> List<Text> {
  var notes = List<Text>()
  for at, line in printed {
    if line.contains("  Mine: ") { notes.push(printed[at + 1].trim()) }
  }

  notes
}

fn give(edit game: Game, subject: Subject, aim: Aim, season: Season?) -> Given {
  word = subject.name
  image = aim.image else {
    expect game.enter("/forget {word}") == ["Forgotten: {word}."]
    return Given { subject, image: none, season: none }
  }

  tags = "{image.name} {season?.name else ""}".words().list()
  expect game.enter("/teach {word} {tags.join(" ")}") == ["Learned: {word} ({tags.join(", ")})."]
  Given { subject, image, season }
}

// /words is as the lessons have left it, and a game that began with them would read every word
// alike.
fn check_word_list(edit game: Game, lessons: [Given]) {
  expect game.enter("/words").map(line => "{line.cut(':').0}")
    == Image.all
      .sorted_by(image => image.name)
      .map(image => listed_words(image, lessons).join(", "))
  saved = game.book.word_list.lessons.map(lesson => "{lesson.command()}\n").join("")
  expect lesson_file.parse(saved) == game.book.word_list
}

fn check_game(turns: [Turn], layout: Layout, seed: Int) {
  var game = Game(100, seed), chain = List<Played>(), shown = List<Text>(), notes = List<Text>()
  var lessons = List<Given>(), request: Image? = none
  for turn in turns {
    text = turn.words.map(word => word.text).join(layout.separator)
    lines = text.lines().map(line => "{line}")
    for line in lines { expect game.enter(line).is_empty() }
    for (subject, aim, season) in turn.lessons {
      lessons.push(give(edit game, subject, aim, season))
    }

    typed = Played { text, lessons }
    if turn.wish is some(wish) { request = ask(edit game, wish, request, chain, typed) }

    expect game.enter("/read") == ["     ({reading_of(typed)})"] + rests_broken_by(chain, typed)
    response = game.enter("")
    if breaks_a_rest(chain, typed) {
      expect response == refusal_of(chain, typed) + invitation_after(chain, request)
      continue
    }

    chain.push(typed)
    answer = Answer(response)
    reply = typed.with_text("{answer.opening} {answer.closing}")
    expect touches(typed, reply) and not breaks_a_rest(chain, reply)
    if chain.get(chain.size - 2) is some(left_behind) {
      expect not images_in(reply).any(image => images_in(left_behind).has(image))
    }

    if request is some(image) and has_a_chance(chain, image) {
      expect images_in(reply).has(image)
      request = none
    }

    expect answer.reading == reading_of(typed)
    check_link(typed, reply, answer.note)
    notes.push(answer.note)
    shown.append(numbered(chain.size, lines) + answer.as_in_chain)
    chain.push(reply)
    expect answer.rest == invitation_after(chain, request)
    check_hint(chain, game.enter("/hint"))
  }

  check_word_list(edit game, lessons)
  if chain.is_empty() { return }
  printed = game.finish()
  top = mention_of("Never used", request)
    + ["", "~ The finished chain ~"]
    + shown
    + ["", "~ Links and shifts ~"]
  expect printed[..top.size] == top
  check_notes(chain, printed[top.size..])
  expect notes_on_replies(printed) == notes
}

test "whole games keep the rules, and the chain and its notes are true" (
  turns: PlainTurns,
  layout: Layout,
  seed: Int,
) {
  check_game(turns.map(words => Turn { words }), layout, seed)
}

test "games with lessons keep the rules, and each stanza keeps the reading that it was played with" (
  turns: TaughtTurns,
  layout: Layout,
  seed: Int,
) {
  set_time_limit(120s)
  check_game(turns.map(((words, lessons)) => Turn { words, lessons }), layout, seed)
}

test "games with requests keep the rules, and each request is met at its first chance" (
  turns: WishfulTurns,
  seed: Int,
) {
  set_time_limit(120s)
  check_game(turns, :one_line, seed)
}

// Drawn games seldom have a word by itself, just before and after a lesson on it.
test "a word is played alone before and after each pair of lessons on it" {
  set_time_limit(120s)
  word = each(Word.all)
  for subject in Subject.all.filter(subject => word.text.lower_ascii().starts_with(subject.name)) {
    for first in Aim.all {
      for second in [Aim.forget, :moon] {
        turns = [
          Turn { words: [word] },
          Turn { words: [word], lessons: [(subject, first, :summer)] },
          Turn { words: [word, :snow] },
          Turn { words: [word], lessons: [(subject, second, none)] },
        ]
        check_game(turns, :one_line, seed: Int(first))
      }
    }
  }
}

// Stanzas with no image, made of the partner's own words, so that a reply shares more with them
// than the word that it quotes. Any text at all may come after those.
test "a reply's note names the word that it quotes, whatever else the stanzas share" (
  stanzas: List<(List<u16>, Text)>,
  seed: Int,
) {
  var game = Game(100, seed), notes = List<Text>()
  own_words =
    (game.book.quotations("zeppelin") + game.book.closings).flat_map(line => copy line.words)
  for (picks, extra) in stanzas.first_items(4) {
    words = picks.map(pick => own_words[pick % own_words.size]) + split_words(extra)
    unknown = words.filter(word => image_named(word) is none)
    if unknown.is_empty() { continue }

    answer = Answer(play_stanza(edit game, unknown.join(" ")))
    word = quoted_in(answer.opening) else panic("nothing is quoted in {answer.opening}")
    note = "Link: “{word}” is caught and carried on."
    expect unknown.has(word) and answer.note == note
    notes.push(note)
  }

  expect notes_on_replies(game.finish()) == notes
}

// Ways to type a word that isn't on the list, with how it's quoted and how it's compared.
table Typed | text: Str              | quoted: Str | word: Str {
  lower     | "let"                  | "let"       | "let"
  capital   | "Let"                  | "Let"       | "let"
  straight  | "let's"                | "let's"     | "let"
  curled    | "LET’S"                | "LET’S"     | "let"
  twice     | "'Bob's's'"            | "Bob's's"   | "bob"
  plural    | "Joneses’"             | "Joneses"   | "joneses"
  inner     | "O’Hara"               | "O’Hara"    | "o'hara"
  invisible | "o'Ha\u{ad}ra\u{200e}" | "o'Hara"    | "o'hara"
  small     | "I"                    | "I"         | "i"
  dotted    | "İZ"                   | "İZ"        | "i\u{307}z"
  sigma     | "ΟΔΟΣ's"               | "ΟΔΟΣ's"    | "οδος"
  number    | "1,000.5"              | "1,000.5"   | "1,000.5"
  time      | "3:15PM's."            | "3:15PM's"  | "3:15pm"
  wide      | "Ｚｅｎ"               | "Ｚｅｎ"    | "ｚｅｎ"
}

table Between | text: Str {
  space       | " "
  comma       | ", "
  brackets    | ") ("
  quotes      | "’ ‘"
  new_line    | "\n"
}

type TypedStanza = List<(Typed, Between)> where 1 <= it.size <= 4
type TypedStanzas = List<TypedStanza> where it.size <= 6

test "a quotation and its note spell the word as it was first typed, and nothing else changes" (
  stanzas: TypedStanzas,
  seed: Int,
) {
  var game = Game(100, seed), plain_game = Game(100, seed), notes = List<Text>()
  for parts in stanzas {
    picked = parts.map(((typed, _)) => typed).max_by(typed => typed.word.char_count())
      else panic("a stanza has a word")
    text = parts.map(((typed, between)) => "{typed.text}{between.text}").join("")
    response = play_stanza(edit game, text)
    note = "Link: “{picked.quoted}” is caught and carried on."
    answer = Answer(response)
    expect quoted_in(answer.opening) == picked.quoted and answer.note == note
    notes.push(note)

    plain = play_stanza(edit plain_game, parts.map(((typed, _)) => typed.word).join(" "))
    expect response == plain.map(line => line.replace("“{picked.word}", "“{picked.quoted}"))
  }

  expect notes_on_replies(game.finish()) == notes
}

test "whatever is typed, a quotation is a piece of it" (text: Text, seed: Int) {
  var game = Game(100, seed)
  line = "Q{text.replace("\n", " ")}"
  spoiled = if line.has(escape) { line } else { "{line}\u{1b}" }
  expect game.enter(spoiled) == [not_taken] and game.enter("").is_empty()

  if line.has(escape) or not Stanza([line], WordList()).images.is_empty() { return }
  word = quoted_in(Answer(play_stanza(edit game, line)).opening) else panic("nothing is quoted")
  visible = unicode.split_where(line, c => unicode.is_default_ignorable(c)).join("")
  expect visible.contains(word)
}

// Blank space, and how it's printed.
table Blank | text: Str  | shown: Str {
  nothing   | ""         | ""
  space     | " "        | " "
  spaces    | "   "      | "   "
  tab       | "\t"       | "\t"
  no_break  | "\u{a0}"   | "\u{a0}"
  wide      | "\u{3000}" | "\u{3000}"
  control   | "\r"       | "\u{fffd}"
  separator | "\u{2028}" | "\u{fffd}"
}

// A line of verse, which may have no word in it, and the blank space around it.
data SpacedLine { indent: (Blank, Blank), word: Word?, tail: Blank }

fn SpacedLine.flush(self) -> Str { @word?.text else "..." }

fn SpacedLine.typed(self) -> Text { "{@indent.0.text}{@indent.1.text}{@flush()}{@tail.text}" }

fn SpacedLine.shown(self) -> Text { "{@indent.0.shown}{@indent.1.shown}{@flush()}" }

type SpacedStanza = List<SpacedLine> where 1 <= it.size <= 3
type SpacedStanzas = List<SpacedStanza> where it.size <= 6

fn type_both(edit game: Game, edit flush_game: Game, lines: [SpacedLine]) {
  for line in lines {
    expect game.enter(line.typed()).is_empty() and flush_game.enter(line.flush()).is_empty()
  }
}

fn without_blanks(lines: [Text]) -> List<Text> {
  lines.map(line => unicode.split_where(line, c => c.is_space() or c == '\u{fffd}').join(""))
}

test "every line is in the chain with its indent, or the player is told that it isn't" (
  stanzas: SpacedStanzas,
  last: SpacedStanza,
  blank: Blank,
  seed: Int,
) {
  var game = Game(100, seed), flush_game = Game(100, seed), chain = List<Text>(), number = 1
  for lines in stanzas {
    type_both(edit game, edit flush_game, lines)
    expect game.enter("{blank.text}/read") == flush_game.enter("/read")
    response = game.enter(blank.text)
    expect response == flush_game.enter("")
    if response.has(needs_a_word) or response.has(take_it_back) { continue }
    chain.append(numbered(number, lines.map(line => line.shown())) + Answer(response).as_in_chain)
    number += 2
  }

  type_both(edit game, edit flush_game, last)
  reasons = game.enter("/read").filter(line => line == needs_a_word or line.starts_with("Not yet"))
  printed = game.finish()
  expect without_blanks(printed) == without_blanks(flush_game.finish())

  var top = reasons + ["Left out of the chain:"] + last.map(line => "     {line.shown()}")
  if reasons.is_empty() {
    answer = Answer(printed)
    top = copy printed[..printed.size - answer.rest.size]
    chain.append(numbered(number, last.map(line => line.shown())) + answer.as_in_chain)
  }

  if chain.is_empty() {
    expect printed == top + ["No verse today. The page will keep."]
  } else {
    top.append(["", "~ The finished chain ~"] + chain + ["", "~ Links and shifts ~"])
    expect printed.first_items(top.size) == top
  }
}

test "a resting image is handed back under each of its words, until its rest is over" {
  set_time_limit(120s)
  new_game = Game(100, 1)
  for (rest, words) in resting_words {
    for word in words.words() {
      image = image_named(word) else panic("{word} isn't on the list")
      expect word.contains(image.name) or other_names.has((word, image))
      var game = copy new_game
      _ = play_stanza(edit game, image.name)
      while game.poem.stanzas.size <= rest {
        expect play_stanza(edit game, word)[0].ends_with("comes back in stanza {rest + 2}.")
        _ = play_stanza(edit game, "hmm")
      }

      expect Answer(play_stanza(edit game, word)).reading == reading_of(Played { text: word })
    }
  }
}

// The resting words that don't have their image's name in them.
const other_names: [(Str, Image)] = [
  ("sakura", :blossom),
  ("geese", :goose),
  ("stag", :deer),
  ("doe", :deer),
  ("tadpole", :frog),
  ("toad", :frog),
  ("lightning", :thunder),
]
