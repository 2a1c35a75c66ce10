// Loading and saving lessons, with --words.
import server/scenarios {
  CommandResult, read_file, read_file_bytes, set_disk_fault, run_command, start_command, write_file,
}
import ../main { Transcript, play, shows_line, wait_for_text, with_tool }

test "lessons are added to the file before they're confirmed, and the next game has them"
    with scenarios {
  with_tool(() => {
    write_file("mine.txt", "# my words\n/teach funeral grave")
    process = start_command("--words mine.txt")
    process.type_text("/forget glove\n/forget moon\n/teach glove hand\n")
    wait_for_text(process, "Learned: glove (hand).")
    process.signal(:kill)
    expect not process.stdout().contains("funeral")
    expect read_file("mine.txt")
      == "# my words\n/teach funeral grave\n/forget glove\n/teach glove hand\n"

    typed = "gloves at the funeral\n"
    expect shows_line(
      play("--words mine.txt", typed).during,
      "(no season · gloves (hand), funeral (grave))",
    )
    expect shows_line(play("", typed).during, "(winter · gloves (scarf))")
  })
}

test "a missing file is made at the first lesson that's accepted" with scenarios {
  with_tool(() => {
    expect play("--words mine.txt", "/forget moon\nrain\n") == play("", "/forget moon\nrain\n")
    expect read_file("mine.txt") is none
    _ = play("--words mine.txt", " /TEACH  Tulip's\tflower Spring\n")
    expect read_file("mine.txt") == "/teach tulip flower spring\n"
  })
}

test "if --words is given twice, the last wins" with scenarios {
  with_tool(() => {
    write_file("a.txt", "/teach tulip flower\n")
    write_file("b.txt", "/teach aster flower\n")
    during = play("--words a.txt --words b.txt", "tulip, aster\n/read\n/forget rose\n").during
    expect during.contains("     (no season · aster (flower))\nForgotten: rose.\n")
    expect read_file("a.txt") == "/teach tulip flower\n"
    expect read_file("b.txt") == "/teach aster flower\n/forget rose\n"
  })
}

test "a file from another editor opens, and keeps its bytes" with scenarios {
  with_tool(() => {
    written = concat(["\u{feff}/teach tulip flower\r\n \t\r\n  # caf", [0xe9], "\r\n\n# no break"])
    write_file("mine.txt", written)
    expect shows_line(
      play("--words mine.txt", "/forget rose\ntulips\n").during,
      "(no season · tulips (flower))",
    )
    expect read_file_bytes("mine.txt") == concat([written, "\n/forget rose\n"])
  })
}

test "no game starts if the file has a bad line, and each is reported" with scenarios {
  with_tool(() => {
    written = "# mine\n\n/teach tulip flour\n/forget rose\n/end\n/forget moon\n"
    write_file("mine.txt", written)
    expect run_command("--words mine.txt", input: "/forget daisy\nrain\n") == CommandResult {
      exit_code: 1,
      stderr: """
        aloft: mine.txt, line 3: IMAGE has to be the first word of a line of /words.
        aloft: mine.txt, line 5: a lesson begins with /teach or /forget.
        aloft: mine.txt, line 6: an image's own name, and that name's plural, always name it.

        """,
    }

    expect read_file("mine.txt") == written
  })
}

test "no game starts if the file can't be read" with scenarios {
  with_tool(() => {
    write_file("folder/mine.txt", "")
    result = run_command("--words folder")
    expect result.exit_code == 1 and result.stdout == "" and result.stderr.contains("\"folder\"")
  })
}

test "a lesson that can't be saved holds for the game" with scenarios {
  with_tool(() => {
    Transcript { during, chain } = play("--words nowhere/mine.txt", "/teach tulip flower\ntulips\n")
    expect during.contains("\nLearned: tulip (flower).\nThat lesson wasn't saved")
    expect shows_line(during, "(no season · tulips (flower))") and chain.contains("  2  Mine: ")
  })
}

test "a failing disk leaves the file as it was, and later lessons are saved" with scenarios {
  with_tool(() => {
    write_file("mine.txt", "# mine\n")
    process = start_command("--words mine.txt")
    wait_for_text(process, "Stanza 1 is yours.")
    set_disk_fault(each(:full, :error))
    process.type_text("/teach tulip flower\n")
    wait_for_text(process, "Learned: tulip (flower).\nThat lesson wasn't saved")

    set_disk_fault(:ok)
    process.type_text("/forget rose\ntulips\n/end\n")
    expect process.wait_for_exit(1s) == 0 and process.stdout().count("wasn't saved") == 1
    expect shows_line(process.stdout(), "(no season · tulips (flower))")
    expect read_file("mine.txt") == "# mine\n/forget rose\n"
  })
}

test "a lesson that's entered along with Ctrl-C is saved" with scenarios {
  with_tool(() => {
    process = start_command("--words mine.txt")
    wait_for_text(process, "Stanza 1 is yours.")
    process.type_text("/teach tulip flower\n/forget rose\n/forget dai")
    process.signal(:int)
    expect process.wait_for_exit(1s) == 130 and not process.stdout().contains("wasn't saved")
    expect read_file("mine.txt") == "/teach tulip flower\n/forget rose\n"
  })
}

test "games that share a file keep each other's lessons" with scenarios {
  with_tool(() => {
    write_file("mine.txt", "# ours")
    games = [
      start_command("--words mine.txt"),
      start_command("--words mine.txt"),
      start_command("--words mine.txt"),
    ]
    for at, process in games {
      process.type_text("/teach a{at} rain\n/forget b{at}\n/end\n")
    }

    for process in games { expect process.wait_for_exit(1s) == 0 }
    expect (read_file("mine.txt") else "").lines().sorted().join(";")
      == "# ours;/forget b0;/forget b1;/forget b2;/teach a0 rain;/teach a1 rain;/teach a2 rain"
  })
}
