// The conversation: it takes the human's lines one at a time, and returns the lines to print.
import unicode
import ./command { Command }
import ./commentary { printable }
import ./hints
import ./lesson { Lesson }
import ./lexicon { Image }
import ./messages { asked_for, needs_a_word, not_taken, take_it_back }
import ./partner { Partner }
import ./phrasebook { Phrasebook, max_images_in_reply }
import ./poem { Poem }
import ./splitting { split_spellings, word_of }
import ./stanza { Stanza }
import ./word_list { WordList }

// In a round, each poet writes one stanza.
pub type Rounds = Int where it >= 1, "has to be at least 1"

pub type Game {
  poem: Poem,
  partner: Partner,
  book: Phrasebook,
  rounds: Rounds,
  draft: List<Text> = [],  // The lines of the stanza that's being typed.
  was_ended: Bool = false,
}
  // Every stanza that the human has played has been answered.
  claim @poem.stanzas.size % 2 == 0
  // Every reply has an image, so the human is never credited with a link by a small word.
  claim every at, stanza in @poem.stanzas {
    if at % 2 == 1 { 1 <= stanza.images.size <= max_images_in_reply }
  }

pub fn Game.new(rounds: Rounds, seed: Int, take word_list: WordList = WordList()) -> Game {
  Game { poem: Poem(), partner: Partner(seed), book: Phrasebook(word_list), rounds }
}

pub data Response {
  lines: List<Text> = [],  // These are to be printed.
  lesson: Lesson? = none,  // The one that the game has just accepted, which the caller may save.
}

pub fn Game.greeting(self) -> List<Text> { [messages.title, "", messages.help] + @invitation() }

pub fn Game.is_over(self) -> Bool { @was_ended or @poem.stanzas.size / 2 >= @rounds }

// A draft is played as it stands, and answered, exactly when it has a word and no resting image.
// Its other words make no difference. Both new stanzas are read by the list as it now stands.
// Either way, the stanzas before them stay as they were.
spec fn is_outcome(before: Poem, draft: [Text], list: WordList, after: Poem) -> Bool {
  words = draft.flat_map(line => split_spellings(line)).map(spelling => word_of(spelling))
  breaks_a_rest = any word in words {
    list.meaning_of(word) is some(meaning) and before.is_resting(meaning.image)
  }

  if words.size == 0 or breaks_a_rest { return after == before }

  after.stanzas.size == before.stanzas.size + 2
    and before.stanzas.is_prefix_of(after.stanzas)
    and after.stanzas[before.stanzas.size].lines == draft
    and after.stanzas[before.stanzas.size].is_read_by(list)
    and after.stanzas[before.stanzas.size + 1].is_read_by(list)
}

// A request is closed exactly when a new reply has its image, and one does whenever the rests and
// the shift allow.
spec fn is_request_outcome(request: Image?, before: Poem, after: Poem, left_open: Image?) -> Bool {
  image = request else return left_open is none
  at = before.stanzas.size + 1
  if after.stanzas.size <= at { return left_open == request }

  is_ruled_out = any earlier in 0..at {
    after.stanzas[earlier].images.has(image) and (at - earlier <= image.rest or at - earlier == 2)
  }

  after.stanzas[at].images.has(image) == not is_ruled_out
    and if is_ruled_out { left_open == request } else { left_open is none }
}

// Arrow keys send this, and so do Home, Delete and the like. What follows it isn't what was meant.
const escape: u8 = 0x1b

pub fn Game.hear(edit self, typed: Str) -> Response {
  claim never panics

  // A line with an escape in it changes nothing at all, and the human is told so.
  claim if typed.has(escape) { identical(self, old self) and result.lines == [not_taken] }

  // Of other lines, an empty one plays the draft, a command leaves it alone, and verse joins it.
  spec text = unicode.trim(typed)
  claim if not typed.has(escape) {
    if text.is_empty() {
      @draft.is_empty() and is_outcome(old @poem, old @draft, @book.word_list, @poem)
    } else if text.starts_with("/") {
      @poem == old @poem and @draft == old @draft
    } else {
      @poem == old @poem and @draft == old @draft + ["{without_blank_end(typed)}"]
    }
  }

  // A line of verse is kept as it was typed, from its very start.
  claim if @draft.size > (old @draft).size { typed.starts_with(@draft[@draft.size - 1]) }

  // Only a command can add a lesson, the response has the one that it adds, and none is ever lost.
  claim match result.lesson {
    some(lesson) =>
      text.starts_with("/") and @book.word_list.lessons == old @book.word_list.lessons + [lesson]
    none => @book.word_list.lessons == old @book.word_list.lessons
  }

  // A request is met by a reply, or stays open, unless a command says what has taken its place.
  claim if text.starts_with("/") {
    @partner.request == old @partner.request or result.lines == [asked_for(@partner.request)]
  } else {
    is_request_outcome(old @partner.request, old @poem, @poem, @partner.request)
  }

  // A draft is never dropped without a word.
  claim if @draft.size < (old @draft).size and @poem == old @poem {
    result.lines.has(needs_a_word) or result.lines.has(take_it_back)
  }

  // A reply is shown as soon as it's made.
  claim if @poem.stanzas.size > (old @poem).stanzas.size {
    commentary.latest_reply(@poem).is_prefix_of(result.lines)
  }

  if typed.has(escape) { return Response { lines: [not_taken] } }
  line = unicode.trim(typed)
  if line.starts_with("/") { return @obey(line) }
  if not line.is_empty() {
    @draft.push(without_blank_end(typed))
    return Response {}
  }

  if @draft.is_empty() { return Response {} }
  lines = match @play_draft() {
    :answered => commentary.latest_reply(@poem)
    :refused(stanza) => messages.handed_back(@poem, stanza)
  }

  Response { lines: if @is_over() { lines } else { lines + [""] + @invitation() } }
}

// The blank space that begins a line is the poet's indent, so that stays.
fn without_blank_end(line: Str) -> Str {
  claim line.starts_with(result)
  claim every c in line[result.size..].char_list() { c.is_space() }

  unicode.split_suffix_where(line, c => c.is_space()).0
}

// A stanza that's still being typed is played as it stands, if it can be.
pub fn Game.finish(edit self) -> List<Text> {
  claim never panics
  claim is_outcome(old @poem, old @draft, @book.word_list, @poem)
  claim if @poem.stanzas.size > 0 {
    result.last_items(commentary.finished_chain(@poem).size) == commentary.finished_chain(@poem)
  }

  claim if @poem.stanzas.size > (old @poem).stanzas.size {
    commentary.latest_reply(@poem).is_prefix_of(result)
  }

  // A draft that isn't played is said to be left out, and every line of it is shown.
  claim if not (old @draft).is_empty() and @poem == old @poem {
    result.has("Left out of the chain:")
      and every line in old @draft { result.has("     {printable(line)}") }
  }

  // A request that the last reply doesn't meet is reported.
  claim is_request_outcome(old @partner.request, old @poem, @poem, @partner.request)
  claim if @partner.request is some(image) { result.has("Never used: {image.name}.") }

  var response = List<Text>()
  if not @draft.is_empty() {
    response = match @play_draft() {
      :answered => commentary.latest_reply(@poem)
      :refused(stanza) => messages.left_out(@poem, stanza)
    }
  }

  if @partner.request is some(image) { response.push(messages.never_used(image)) }
  if @poem.stanzas.is_empty() { return response + [messages.no_verse] }
  response + commentary.finished_chain(@poem)
}

fn Game.obey(edit self, line: Str) -> Response {
  command = Command.parse(line) catch refusal {
    return Response { lines: [messages.no_change(refusal)] }
  }

  match command {
    :end => {
      @was_ended = true
      Response {}
    }
    :hint => Response { lines: hints.suggestions(@poem) }
    :read => Response { lines: messages.preview(@poem, Stanza(@draft, @book.word_list)) }
    :words => Response { lines: hints.listing(@book.word_list) }
    :help => Response { lines: [messages.help] }
    :ask(request) => {
      @partner.ask(request)
      Response { lines: [asked_for(request)] }
    }
    :learn(lesson) => {
      @book.learn(lesson)
      Response { lines: [lesson.confirmation()], lesson }
    }
    :unknown => Response { lines: [messages.no_such_command] }
  }
}

fn Game.invitation(self) -> List<Text> {
  messages.invitation(
    @poem,
    is_last: @poem.stanzas.size / 2 + 1 == @rounds,
    request: @partner.request,
  )
}

type Outcome = answered | refused(Stanza)

fn Game.play_draft(edit self) -> Outcome {
  claim never panics
  claim @draft.is_empty() and is_outcome(old @poem, old @draft, @book.word_list, @poem)
  claim is_request_outcome(old @partner.request, old @poem, @poem, @partner.request)
  claim match result {
    :answered => @poem.stanzas.size > (old @poem).stanzas.size
    :refused(stanza) => @poem == old @poem and stanza.lines == old @draft
  }

  stanza = Stanza(replace(edit @draft, []), @book.word_list)
  if stanza.words.is_empty() { return :refused(stanza) }
  @poem.add(stanza) catch fault {
    if fault is not :resting(_) { panic("only rests bind the human") }
    return :refused(stanza)
  }

  reply = @partner.reply(@book, @poem)
  @poem.add(reply) catch fault { panic("the partner's reply broke a rule: {fault}") }
  :answered
}
