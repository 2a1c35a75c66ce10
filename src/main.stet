import cli
import io
import ./game { Game, Rounds }
import ./phrasebook { Phrasebook }

// Plays a game of linked verse: you type a stanza, and it answers.
data Options {
  rounds: Rounds = 6,  // how many stanzas each of us writes
  seed: Int?,          // the same seed and stanzas give the same replies
}

Options is cli.Cli { rounds as "--rounds N", seed as "--seed N" }

fn say(lines: [Text]) {
  for line in lines { Console.print(line) }
}

fn main() -> u8 {
  // The phrasebook is checked before the greeting, and nothing that's typed can stop the program.
  claim never panics except [Phrasebook.new]

  options = cli.read<Options>("aloft") catch e { return cli.report(e) }
  var game = Game(options.rounds, options.seed else Random.below(Int.max_value()))
  var input = io.stdin(), exit_code: u8 = 0
  say(game.greeting())
  while not game.is_over() {
    next = input.read_line() catch e {
      // The stanzas so far are still worth printing.
      exit_code = io.report(1, "aloft: {e}")
      break
    }

    line = next else break
    say(game.hear(line.utf8_lossy()))
  }

  say(game.finish())
  exit_code
}
