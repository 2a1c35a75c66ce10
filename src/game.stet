// The conversation: it takes the human's lines one at a time, and returns the lines to print. The
// terms that its claims use are defined in game_promises.stet.
part game_promises

import unicode
import ./command { Command }
import ./commentary
import ./hints
import ./lesson { Lesson }
import ./lexicon { Image }
import ./messages
import ./partner { Partner }
import ./phrasebook { Phrasebook, max_images_in_reply }
import ./poem { Poem }
import ./splitting { split_spellings, word_of }
import ./stanza { Stanza }
import ./word_list { WordList }

// In a round, each poet writes one stanza.
pub type Rounds = Int where it >= 1, "has to be at least 1"

pub type Game {
  poem: Poem,
  partner: Partner,
  book: Phrasebook,
  rounds: Rounds,
  draft: List<Text> = [],  // The lines of the stanza that's being typed.
  was_ended: Bool = false,
}
  // Every stanza that the human has played has been answered.
  claim @poem.stanzas.size % 2 == 0
  // Every reply has an image, so the human is never credited with a link by a small word.
  claim every at, stanza in @poem.stanzas {
    if at % 2 == 1 { 1 <= stanza.images.size <= max_images_in_reply }
  }

pub fn Game.new(rounds: Rounds, seed: Int, take word_list: WordList = WordList()) -> Game {
  Game { poem: Poem(), partner: Partner(seed), book: Phrasebook(word_list), rounds }
}

pub fn Game.greeting(self) -> List<Text> { [messages.title, "", messages.help] + @invitation() }

pub fn Game.is_over(self) -> Bool { @was_ended or @poem.stanzas.size / 2 >= @rounds }

// Arrow keys send this, and so do Home, Delete and the like. What follows it isn't what was meant.
const escape: u8 = 0x1b

type LineKind = spoiled | command | verse | empty

fn kind_of(typed: Str) -> LineKind {
  claim (result == :spoiled) == typed.has(escape)
  claim if result != :spoiled { (result == :command) == unicode.trim(typed).starts_with("/") }
  claim if result != :spoiled { (result == :empty) == unicode.trim(typed).is_empty() }

  if typed.has(escape) { return :spoiled }
  line = unicode.trim(typed)
  if line.starts_with("/") { :command } else if line.is_empty() { :empty } else { :verse }
}

pub data Response {
  lines: List<Text> = [],  // These are to be printed.
  lesson: Lesson? = none,  // The one that the game has just accepted, which the caller may save.
}

pub fn Game.hear(edit self, typed: Str) -> Response {
  claim never panics
  claim has_learned(old self, self, result.lesson)
  claim if result.lesson is not none { kind_of(typed) == :command }
  claim match kind_of(typed) {
    :spoiled => identical(self, old self) and result.lines == [messages.not_taken]
    :command => has_obeyed(old self, self, result.lines)
    :verse => has_drafted(old self, self, without_blank_end(typed))
    :empty => has_ended_stanza(old self, self, result.lines)
  }

  match kind_of(typed) {
    :spoiled => Response { lines: [messages.not_taken] }
    :command => @obey(typed)
    :verse => {
      @draft.push(without_blank_end(typed))
      Response {}
    }
    :empty if @draft.is_empty() => Response {}
    :empty => Response { lines: @end_stanza() }
  }
}

// The blank space that begins a line is the poet's indent, so that stays.
fn without_blank_end(line: Str) -> Str {
  claim line.starts_with(result)
  claim every c in line[result.size..].char_list() { c.is_space() }

  unicode.split_suffix_where(line, c => c.is_space()).0
}

fn Game.obey(edit self, line: Str) -> Response {
  command = Command.parse(line) catch refusal {
    return Response { lines: [messages.no_change(refusal)] }
  }

  match command {
    :end => {
      @was_ended = true
      Response {}
    }
    :hint => Response { lines: hints.suggestions(@poem) }
    :read => Response { lines: messages.preview(@poem, Stanza(@draft, @book.word_list)) }
    :words => Response { lines: hints.listing(@book.word_list) }
    :help => Response { lines: [messages.help] }
    :ask(request) => {
      @partner.ask(request)
      Response { lines: [messages.asked_for(request)] }
    }
    :learn(lesson) => {
      @book.learn(lesson)
      Response { lines: [lesson.confirmation()], lesson }
    }
    :unknown => Response { lines: [messages.no_such_command] }
  }
}

fn Game.end_stanza(edit self) -> List<Text> {
  lines = match @play_draft() {
    :answered => commentary.latest_reply(@poem)
    :refused(stanza) => messages.handed_back(@poem, stanza)
  }

  if @is_over() { lines } else { lines + [""] + @invitation() }
}

fn Game.invitation(self) -> List<Text> {
  is_last = @poem.stanzas.size / 2 + 1 == @rounds
  messages.invitation(@poem, is_last, @partner.request)
}

// A stanza that's still being typed is played as it stands, if it can be.
pub fn Game.finish(edit self) -> List<Text> {
  claim never panics
  claim has_played(old self, self)
  claim shows_any_reply(old self, self, result)
  claim if was_refused(old self, self) { messages.says_left_out(result, old @draft) }

  // It ends with the whole chain.
  claim if @poem.stanzas.size > 0 {
    result.last_items(commentary.finished_chain(@poem).size) == commentary.finished_chain(@poem)
  }

  // A request that the last reply doesn't meet is reported.
  claim if @partner.request is some(image) { result.has("Never used: {image.name}.") }

  var lines = List<Text>()
  if not @draft.is_empty() {
    lines = match @play_draft() {
      :answered => commentary.latest_reply(@poem)
      :refused(stanza) => messages.left_out(@poem, stanza)
    }
  }

  if @partner.request is some(image) { lines.push(messages.never_used(image)) }
  if @poem.stanzas.is_empty() { return lines + [messages.no_verse] }
  lines + commentary.finished_chain(@poem)
}

type Outcome = answered | refused(Stanza)

fn Game.play_draft(edit self) -> Outcome {
  claim never panics
  claim has_played(old self, self)
  claim match result {
    :answered => @poem.stanzas.size > (old @poem).stanzas.size
    :refused(stanza) => @poem == old @poem and stanza.lines == old @draft
  }

  stanza = Stanza(replace(edit @draft, []), @book.word_list)
  if stanza.words.is_empty() { return :refused(stanza) }
  @poem.add(stanza) catch fault {
    if fault is not :resting(_) { panic("only rests bind the human") }
    return :refused(stanza)
  }

  reply = @partner.reply(@book, @poem)
  @poem.add(reply) catch fault { panic("the partner's reply broke a rule: {fault}") }
  :answered
}
