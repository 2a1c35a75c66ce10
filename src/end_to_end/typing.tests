// What becomes of the characters in a line: escapes, controls, tabs and indents.
import server/scenarios { becomes_true, start_command }
import ../main { Entry, Transcript, old_pond, play, wait_for_text, with_tool }

test "any bytes at all can be typed" (input: List<u8>) with scenarios {
  with_tool(() => {
    expect play("", concat(["rain\n\n", input])).chain.contains("  2  Mine: ")
  })
}

const not_taken = "Not taken: I can't follow arrow keys or Esc. Please type that line again."

test "a line with an arrow key in it is refused at once, and the earlier lines stay"
    with scenarios {
  with_tool(() => {
    process = start_command("--seed 1")
    wait_for_text(process, "Stanza 1 is yours.\n")
    greeting = process.stdout()
    process.type_text("an old pond\nthe mon\u{1b}[Don\n")
    expect becomes_true(1s, () => process.stdout() == "{greeting}{not_taken}\n")

    process.type_text("the moon\n\n/end\n")
    expect process.wait_for_exit(1s) == 0
    expect process.stdout().contains("  1  an old pond\n     the moon\n\n")
    expect not process.stdout().chars.any(c => c is '\u{1b}' | '\u{fffd}')
  })
}

test "an arrow key by itself doesn't end a stanza, and a command with one isn't obeyed"
    with scenarios {
  with_tool(() => {
    Transcript { during, chain } = play("", "rain\n\u{1b}[A\n/end\u{1b}[D\non the roof\n\n")
    expect during.count(not_taken) == 2 and chain.contains("  1  rain\n     on the roof\n\n")
    expect play("", "rain\u{7}x\n").chain.contains("  1  rain\u{fffd}x\n")
  })
}

// The bytes may be anything but the end of a line.
fn spoiled(entry: Entry, before: [u8], after: [u8]) -> List<u8> {
  line = concat([entry.text, before, "\u{1b}", after]).filter(byte => byte != '\n')
  concat([line, "\n"])
}

type Slips = List<(Entry, List<u8>, List<u8>, Entry)> where it.size <= 6

test "a line with an escape anywhere in it is refused, and makes no other difference" (slips: Slips)
    with scenarios {
  set_time_limit(120s)
  with_tool(() => {
    var clean = "", typed = List<u8>()
    for (slip, before, after, entry) in slips {
      typed.extend(concat([spoiled(slip, before, after), entry.text]))
      clean.add(entry.text)
    }

    Transcript { during, chain } = play("--rounds 20", typed)
    expect during.count(not_taken) == slips.size
    expect Transcript { during: during.replace("{not_taken}\n", ""), chain }
      == play("--rounds 20", clean)
  })
}

test "control characters and stray bytes are shown as U+FFFD" with scenarios {
  with_tool(() => {
    Transcript { during, chain } = play("", concat(["rain\u{9b}c", [0xff], "x\n"]))
    expect chain.contains("  1  rain\u{fffd}c\u{fffd}x\n")
    expect not during.contains("\u{9b}") and not chain.contains("\u{9b}")
  })
}

test "a tab inside a line is printed, and still separates words" with scenarios {
  with_tool(() => {
    Transcript { during, chain } = play("", "\tan old pond\t\ta frog\t\n")
    expect during.contains("(spring · the waterside · pond, frog)")
    expect chain.contains("  1  \tan old pond\t\ta frog\n")
    expect play("", "an old pond\u{7}a frog\n").chain.contains("  1  an old pond\u{fffd}a frog\n")
  })
}

test "stepped lines keep their indents in the chain, and nothing else changes" with scenarios {
  with_tool(() => {
    Transcript { during, chain } =
      play("", "an old pond\n   a frog jumps in\n      the sound of water  \n  \n")
    flush = play("", old_pond)
    expect during == flush.during
    expect chain
      == flush.chain.replace("a frog", "   a frog").replace("the sound", "      the sound")
    expect chain.starts_with(
      "\n\n  1  an old pond\n        a frog jumps in\n           the sound of water\n\n"
    )
  })
}

test "a first line keeps its indent, of any kind, and a command can have one" with scenarios {
  indent = each("  ", "\t", "\u{3000}")
  with_tool(() => {
    chain = play("", "{indent}rain\n{indent}/end\nbread\n").chain
    expect chain.starts_with("\n\n  1  {indent}rain\n\n  2  ") and not chain.contains("  3  ")
  })
}
