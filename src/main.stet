import cli
import io
import sockets
import tasks
import ./game { Game, Rounds }
import ./phrasebook { Phrasebook }

// Plays a game of linked verse: you type a stanza, and it answers.
data Options {
  rounds: Rounds = 6,  // how many stanzas each of us writes
  seed: Int?,          // the same seed and stanzas give the same replies
}

Options is cli.Cli { rounds as "--rounds N", seed as "--seed N" }

fn say(lines: [Text]) {
  for line in lines { Console.print(line) }
}

// After Ctrl-C, this hears the whole lines that the reader already has, and then returns.
fn listen(edit game: Game, edit input: io.Reader) {
  while not game.is_over() {
    next = input.read_line() catch io.Error { reason: :canceled, .. } { return }
    line = next else return
    say(game.hear(line.utf8_lossy()))
  }
}

const pipe_capacity = 64 * 1024

// Ctrl-C can overtake lines that were entered before it, so this takes in what's still waiting.
// Both limits are needed, since the input may be silent, or endless.
fn catch_up(edit input: io.Reader) {
  wanted = input.buffered().size + pipe_capacity
  _ = tasks.uncanceled(50ms, () => input.fill(wanted)) catch e {
    if e.reason is not :busy | :canceled { fail e }
  }
}

fn converse(edit game: Game) {
  var input = io.stdin()
  listen(edit game, edit input)
  if tasks.is_canceled() and not game.is_over() {
    catch_up(edit input)
    listen(edit game, edit input)
  }
}

fn run_game(options: Options) -> u8 {
  // However the conversation ends, the game is finished, and just once.
  claim Game.finish.calls.size == 1

  var game = Game(options.rounds, options.seed else Random.below(Int.max_value()))
  var exit_code: u8 = 0
  say(game.greeting())

  // If the input can't be read, the stanzas so far are still worth printing.
  converse(edit game) catch e { exit_code = io.report(1, "aloft: {e}") }
  say(game.finish())
  exit_code
}

fn main() -> u8 {
  // The phrasebook is checked before the greeting, and nothing that's typed can stop the program.
  claim never panics except [Phrasebook.new]

  options = cli.read<Options>("aloft") catch e { return cli.report(e) }

  // The chain may take as long as its reader does. Only a second Ctrl-C cuts it short.
  (exit_code, received) = sockets.until_signal([:int], forever, () => run_game(options))
  if received is some(signal) { Signals.exit_with_signal(signal) }
  exit_code
}
