// How a game ends, and what becomes of the stanza that's being typed.
import sockets { FakeSignals }
import system { FakeEnv }
import tasks
import unix { SignalKind }
import server/scenarios { HostProcess, read_file, run_command, start_command }
import ../main { Entry, Transcript, play, run_main, wait_for_text, with_tool }

test "ending early plays the stanza that's being typed" with scenarios {
  with_tool(() => {
    for input in ["rain", "\n\nrain\r\n", "rain\n/end\nsnow\n\n"] {
      chain = play("", input).chain
      expect chain.contains("  1  rain\n\n  2  ") and not chain.contains("  3  ")
    }
  })
}

test "no words make no poem" with scenarios {
  with_tool(() => {
    expect play("", "").during.ends_with("No verse today. The page will keep.\n")
    Transcript { during, chain } = play("", "...\n\n/dance\n")
    expect during.contains("I need a word") and during.contains("I don't have that command")
    expect chain == ""
  })
}

test "Ctrl-C plays the lines that were entered, and prints what /end would" with scenarios {
  with_tool(() => {
    input = "an old pond\na frog jumps in\n\nhalf a thought\n"
    process = start_command("--seed 2")
    process.type_text(input)
    wait_for_text(process, "Stanza 3 is yours.")
    process.signal(:int)
    expect process.wait_for_exit(1s) == 130 and process.stderr() == ""
    expect process.stdout() == run_command("--seed 2", input: "{input}/end\n").stdout
    expect process.stdout().contains(
      "  4      I turn “thought” over and over —\n         the clouds go on without us\n\n~ Links"
    )
  })
}

test "Ctrl-C straight after the greeting, which mentions it, makes no poem" with scenarios {
  with_tool(() => {
    process = start_command("")
    wait_for_text(process, "Stanza 1 is yours.")
    process.signal(:int)
    expect process.wait_for_exit(1s) == 130
    expect process.stdout().contains("Ctrl-C")
    expect process.stdout().ends_with("is yours.\nNo verse today. The page will keep.\n")
  })
}

type Entries = List<Entry> where it.size <= 10
type Stop = end_command | ctrl_d | ctrl_c

// The last `hurried` entries are made along with the stop, before the game has had time to read.
fn stopped_game(entries: Entries, hurried: Size, stop: Stop) -> Text {
  process = start_command("--seed 1 --rounds 20")
  wait_for_text(process, "Stanza 1 is yours.")
  for at, entry in entries {
    process.type_text(entry.text)
    if at < entries.size - hurried { _ = tasks.sleep(1s) }
  }

  stop_game(process, stop)
}

// Returns all that the game has printed.
fn stop_game(process: HostProcess, stop: Stop) -> Text {
  match stop {
    :end_command => process.type_text("/end\n")
    :ctrl_d => process.close_input()
    :ctrl_c => process.signal(:int)
  }

  expect process.wait_for_exit(1s) == if stop == :ctrl_c { 130 } else { 0 }
  expect process.stderr() == ""
  process.stdout()
}

test "/end, Ctrl-D and Ctrl-C print the same, wherever a game is stopped" (
  entries: Entries,
  hurried: Size,
) with scenarios {
  set_time_limit(120s)
  with_tool(() => {
    ended = stopped_game(entries, hurried, :end_command)
    expect ended.count("~ The finished chain ~") + ended.count("No verse today") == 1
    expect stopped_game(entries, hurried, :ctrl_d) == ended
    expect stopped_game(entries, hurried, :ctrl_c) == ended
  })
}

test "SIGHUP and SIGTERM stop the program with no chain" with scenarios {
  (signal, status) = each((SignalKind.hup, 129), (SignalKind.term, 143))
  with_tool(() => {
    process = start_command("--seed 1")
    process.type_text("rain\n\n")
    wait_for_text(process, "Stanza 3 is yours.")
    process.signal(signal)
    expect process.wait_for_exit(1s) == status
    expect not process.stdout().contains("~ The finished chain ~")
  })
}

test "input after the last round isn't read" (seed: u32) with scenarios {
  set_time_limit(120s)
  with_tool(() => {
    Transcript { during, chain } =
      play("--rounds 1 --words new.txt", "rain\n\n/teach tulip flower\nbread\n\n", seed)
    expect chain.contains("  2  Mine: ") and not chain.contains("  3  ")
    expect not (during + chain).contains("Learned") and not (during + chain).contains("Left out")
    expect read_file("new.txt") is none
  })
}

test "a last stanza that has a resting image is shown, and said to be left out" with scenarios {
  stop = each(Stop.all)
  with_tool(() => {
    typed = "the moon\n\n/ask moon\nmy last lines\nunder the moon\n"
    process = start_command("--seed 1")
    process.type_text(typed)
    wait_for_text(process, "Asked for: moon.")
    expect stop_game(process, stop).cut_text("Asked for: moon.\n").1 == """
      Not yet: moon is resting, and comes back in stanza 9.
      Left out of the chain:
           my last lines
           under the moon
      Never used: moon.

      ~ The finished chain ~{play("", "the moon\n").chain}
      """

    during = play("", "{typed}\n/end\n").during
    expect during.contains("\nTake the stanza back, and toss me another.\n")
    expect not during.contains("Left out")
  })
}

test "every rest that a last stanza breaks is named, as /read names them" (seed: u32)
    with scenarios {
  set_time_limit(120s)
  with_tool(() => {
    during = play("", "the moon and snow\n\nmoonlight on snowdrifts\n/read\n/end\n", seed).during
    expect during.ends_with("""
           (autumn · moonlight, snowdrifts)
      Not yet: moonlight is resting, and comes back in stanza 9.
      Not yet: snowdrifts is resting, and comes back in stanza 7.
      Not yet: moonlight is resting, and comes back in stanza 9.
      Not yet: snowdrifts is resting, and comes back in stanza 7.
      Left out of the chain:
           moonlight on snowdrifts


      """)
  })
}

test "a last stanza is played if a lesson has forgotten its resting word" (seed: u32)
    with scenarios {
  set_time_limit(120s)
  with_tool(() => {
    Transcript { during, chain } = play("", "a deer\n\n  John Doe\n/forget doe\n/end\n", seed)
    expect not during.contains("Left out") and chain.contains("\n  3    John Doe\n")
    expect chain.contains("  4  Mine: ") and not chain.contains("  5  ")
  })
}

test "a last stanza that has no word is shown, and said to be left out" with scenarios {
  with_tool(() => {
    expect play("", "...\n/end\n").during.lines().last_items(4) == [
      "I need a word to catch. Any word will do.",
      "Left out of the chain:",
      "     ...",
      "No verse today. The page will keep.",
    ]
  })
}

// It gives its text, and then fails.
type BrokenInput { text: Text }

BrokenInput is Stdin {
  fn read(edit self, _max_bytes: Int) -> Stdin.read {
    if @text.is_empty() { :failed(:denied) } else { :ok(replace(edit @text, "").into_bytes()) }
  }

  fn read_into(edit self, edit into: [u8]) -> Stdin.read_into {
    text = replace(edit @text, "")
    if text.is_empty() { return :failed(:denied) }
    for at, byte in text.bytes { into[at] = byte }
    :ok(text.size)
  }

  fn open_file(edit self) -> Stdin.open_file { :stream }
  fn stat_file(self) -> Stdin.stat_file { :stream }
}

test "the chain is still printed if the input can't be read"
    with Stdin = BrokenInput { text: "rain\n\nbread\n" },
      Env = FakeEnv {},
      Signals = FakeSignals {} {
  expect run_main() == 1
  printed = Console.print.calls.map(call => "{call.args.t}")
  expect printed.has("  1  rain") and printed.has("  3  bread")
}

test "a last stanza is said to be left out if the input can't be read"
    with Stdin = BrokenInput { text: "moon\n\nmoon\u{7}\n" },
      Env = FakeEnv {},
      Signals = FakeSignals {} {
  expect run_main() == 1
  printed = Console.print.calls.map(call => "{call.args.t}").join("\n")
  expect printed.contains("stanza 9.\nLeft out of the chain:\n     moon\u{fffd}\n\n~ The finished")
}
