import cli
import io
import sockets
import tasks
import ./game { Game, Rounds }
import ./lesson_file { BadLines }
import ./phrasebook { Phrasebook }
import ./word_list { WordList }

// Plays a game of linked verse: you type a stanza, and it answers.
data Options {
  rounds: Rounds = 6,  // how many stanzas each of us writes
  seed: Int?,          // the same seed and stanzas give the same replies
  words: cli.File?,    // apply the lessons in this file, and add new ones to it
}

Options is cli.Cli {
  rounds as "--rounds N", seed as "--seed N", words as "--words FILE"
}

fn say(lines: [Text]) {
  for line in lines { Console.print(line) }
}

// A lesson is saved before it's confirmed.
fn respond(edit game: Game, line: Str, words: Path?) -> List<Text> {
  response = game.hear(line)
  if words is some(path) and response.lesson is some(lesson) {
    lesson_file.add(path, lesson) catch e {
      return response.lines + ["That lesson wasn't saved, so it holds for this game only: {e}."]
    }
  }

  response.lines
}

// After Ctrl-C, this hears the whole lines that the reader already has, and then returns.
fn listen(edit game: Game, edit input: io.Reader, words: Path?) {
  while not game.is_over() {
    next = input.read_line() catch io.Error { reason: :canceled, .. } { return }
    line = next else return
    say(respond(edit game, line.utf8_lossy(), words))
  }
}

const pipe_capacity = 64 * 1024

// Ctrl-C can overtake lines that were entered before it, so this takes in what's still waiting.
// Both limits are needed, since the input may be silent, or endless.
fn catch_up(edit input: io.Reader) {
  wanted = input.buffered().size + pipe_capacity
  _ = tasks.uncanceled(50ms, () => input.fill(wanted)) catch e {
    if e.reason is not :busy | :canceled { fail e }
  }
}

fn converse(edit game: Game, words: Path?) {
  var input = io.stdin()
  listen(edit game, edit input, words)
  if tasks.is_canceled() and not game.is_over() {
    catch_up(edit input)
    listen(edit game, edit input, words)
  }
}

fn run_game(options: Options, word_list: WordList) -> u8 {
  // However the conversation ends, the game is finished, and just once.
  claim Game.finish.calls.size == 1

  var game = Game(options.rounds, options.seed else Random.below(Int.max_value()), word_list)
  var exit_code: u8 = 0
  say(game.greeting())

  // If the input can't be read, the stanzas so far are still worth printing.
  converse(edit game, options.words?.path()) catch e { exit_code = io.report(1, "aloft: {e}") }
  say(game.finish())
  exit_code
}

fn report_bad_lines(file: cli.File, bad: BadLines) -> u8 {
  for line in bad.lines {
    io.print_error("aloft: {file.text()}, line {line.number}: {line.refusal.reason}")
  }

  1
}

fn main() -> u8 {
  // The phrasebook is checked before the greeting, and nothing that's typed can stop the program.
  claim never panics except [Phrasebook.new]

  options = cli.read<Options>("aloft") catch e { return cli.report(e) }
  var word_list = WordList()
  if options.words is some(file) {
    word_list = lesson_file.load(file.path()) catch e {
      return match e {
        io.Error(reason) => io.report(1, "aloft: {reason}")
        BadLines(bad) => report_bad_lines(file, bad)
      }
    }
  }

  // The chain may take as long as its reader does. Only a second Ctrl-C cuts it short.
  (exit_code, received) = sockets.until_signal([:int], forever, () => run_game(options, word_list))
  if received is some(signal) { Signals.exit_with_signal(signal) }
  exit_code
}
