// What /teach and /forget do within a game.
import server/scenarios
import ../lexicon { Image }
import ../main { Transcript, link_notes, old_pond, play, shows_line, with_tool }

test "a taught word is read, answered and listed" with scenarios {
  with_tool(() => {
    Transcript { during, chain } =
      play("", "/teach Daffodil flower spring\nDaffodils\nalong the prison wire\n\n/words\n")
    expect shows_line(during, "Learned: daffodil (flower, spring).")
    expect shows_line(during, "(spring · daffodils (flower))")
    expect Image.flower.associations.any(association => {
      link_notes(chain)[0].ends_with(" answers “daffodils” through {association.phrase}.")
    })

    expect shows_line(
      during,
      "flower, petal, bloom, rose, daisy, poppy, daffodil (spring): a flare of color, scent, things that don't last",
    )
  })
}

test "a taught season counts as a month, until a later lesson overrides it" with scenarios {
  (typed, reading) = each(
    ("snow and ice on a daffodil", "(spring · snow, ice, daffodil (flower))"),
    ("a winter daffodil", "(winter · winter, daffodil (flower))"),
    ("fall daffodils", "(autumn · fall (autumn), daffodils (flower))"),
    ("a rose and a daffodil", "(spring · rose (flower))"),
    ("/teach daffodil seed\na daffodil", "(spring · daffodil (seed))"),
    ("/teach daffodil flower\na daffodil", "(no season · daffodil (flower))"),
  )
  with_tool(() => {
    during = play("", "/teach daffodil flower spring\n/teach fall autumn\n{typed}\n").during
    expect shows_line(during, "Learned: fall (autumn).") and shows_line(during, reading)
  })
}

test "March, May and June set no season, and May can't be taught" with scenarios {
  with_tool(() => {
    typed = "March\nMay, June\n/read\n/teach may spring\n/teach march spring\n/read\n"
    expect play("", typed).during.contains("""
           (words beyond my list, and welcome)
      No change: a small word, such as “the”, stays as it is.
      Learned: march (spring).
           (spring · march (spring))
      """)
  })
}

test "a lesson's plural is made by rule, so one on monarch misses monarchs" with scenarios {
  with_tool(() => {
    typed = "/teach monarch butterfly\nmonarchs\n/read\n/teach monarchs butterfly\n/read\n"
    expect play("", typed).during.contains("""
           (words beyond my list, and welcome)
      Learned: monarchs (butterfly).
           (spring · the garden · monarchs (butterfly))
      """)
  })
}

test "a lesson applies to the stanza that's being typed" with scenarios {
  with_tool(() => {
    Transcript { during, chain } =
      play("", "my daughter leaves\n/read\n/forget leaves\n\na leaf\n/read\n")
    expect during.contains("""
           (no season · daughter (child), leaves (leaf))
      Forgotten: leaves.
           (no season · daughter (child))
      """)
    expect shows_line(during, "(no season · leaf)")
    expect chain.contains("  1  Yours: no season · daughter (child)\n")
  })
}

test "a taught word rests with its image, and a played stanza keeps its reading" with scenarios {
  with_tool(() => {
    played = "first snow\n\na snowman\n\n"
    Transcript { during, chain } =
      play("", played + "/teach snowman snow\nthe snowman again\n\n/end\n")
    expect shows_line(during, "Not yet: snowman is resting, and comes back in stanza 7.")
    expect chain.contains("  3  Yours: words beyond my list, and welcome\n")
    expect link_notes(chain)[2] == "Link: “snowman” is caught and carried on."
    expect chain == play("", played).chain
  })
}

const refused_lessons = [
  "/forget deer",
  "/teach moons lamp",
  "/teach the moon",
  "/teach ice-cream melon",
  "/teach tulip rose",
  "/teach tulip flower monsoon",
  "/teach tulip",
]

test "a refusal is one line, and a forgotten word no longer rests" with scenarios {
  with_tool(() => {
    Transcript { during, chain } =
      play("", "a deer\n\nJohn Doe\n\n{refused_lessons.join("\n")}\n/forget doe\nJohn Doe\n")
    expect shows_line(during, "Not yet: doe (deer) is resting, and comes back in stanza 5.")
    answers = during.cut_text("Forgotten: doe.").0.lines().last_items(refused_lessons.size)
    expect answers.all(line => line.starts_with("No change: "))
    expect during.count("No change: ") == refused_lessons.size
    expect chain.contains("  3  John Doe\n")
      and chain.contains("  1  Yours: autumn · the hills · deer\n")
  })
}

test "the partner reads its own lines by the lessons" with scenarios {
  with_tool(() => {
    expect play("", old_pond, seed: 2).chain.contains("  2      a heron up to its knees")
    for seed in 0..20 {
      Transcript { during, chain } = play("", "/teach knee frog\n{old_pond}", seed)
      expect shows_line(during, "Learned: knee (frog).")
      expect chain.contains("  2  Mine: ") and not chain.contains("knees")
    }
  })
}
