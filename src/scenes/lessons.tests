// An apprenticeship in one run: its lessons, its marks and its report.
import server/scenarios { CommandResult, run_command, write_file }
import ../main { final_report, no_redo, seven_words, two_lessons, typed, with_tool }

test "each lesson is the puzzle that its options deal alone, and ends with its marks"
    with scenarios {
  with_tool(() => {
    first = typed("beat bear gear /hint /undo ear gear")
    alone = run_command("--seed 3", input: first).stdout
    expect alone.contains("for 12 ducks.\"\nFor par, undo 1 rung, to BEAR with 12 ducks.\n")
    expect run_command(two_lessons, input: "{first}/solve\n") == CommandResult {
      stdout: "Lesson 1 of 2. Marks so far: 0.\n"
        + alone
        + "Lesson 1 earns 8 of 10 marks.\n\n"
        + "Lesson 2 of 2. Marks so far: 8.\n"
        + run_command("--seed 4 --par 5", input: "/solve\n").stdout
        + "Lesson 2 earns 0 of 10 marks.\n\n"
        + final_report,
    }
  })
}

test "the first lesson has par 2 by default, and the next has 3" with scenarios {
  with_tool(() => {
    screen = run_command("--lessons 2 --seed 3", input: "/solve\n").stdout
    (first, some(second)) = screen.cut_text("Lesson 2 of 2.") else panic("lesson 2 opens")
    expect first.contains("Par is 2 rungs.") and second.contains("Par is 3 rungs.")
    expect first.contains("BET with 8 ducks. You need BEST with 17 ducks.")
    expect second.contains("YUCK with 8 ducks. You need PACK with 5 ducks.")
  })
}

test "the seeds of lessons count up through zero" with scenarios {
  with_tool(() => {
    screen = run_command("--lessons 2 --seed -1", input: typed("/solve /solve")).stdout
    expect screen.lines().filter(line => line.starts_with("ONE LETTER"))
      == ["ONE LETTER, MORE DUCKS (seed -1)", "ONE LETTER, MORE DUCKS (seed 0)"]
    expect screen.ends_with("""
      Apprenticeship: --lessons 2 --seed -1 --par 2
      Lesson 1: SAID to PAID, par 2, given up, hints 0, marks 0
      Lesson 2: WAVY to WAD, par 3, given up, hints 0, marks 0
      Total: 0 of 20\n
      """)
  })
}

test "the last lesson may have the largest seed and par" with scenarios {
  with_tool(() => {
    first = Int.max_value() - 11
    arguments = "--lessons 12 --seed {first} --par {first} --words pair"
    result = run_command(arguments, input: "/solve\n".repeat(12))
    expect result.exit_code == 0 and result.stdout.contains("(seed {Int.max_value()})")
    expect result.stdout.contains("Lesson 12 earns 0 of 10 marks.")
  })
}

test "lessons that can't all be dealt are refused before any opening" with scenarios {
  arguments = each(
    "--lessons 0",
    "--lessons 13",
    "--lessons 2 --seed 9223372036854775807",
    "--lessons 12 --seed 9223372036854775797",
    "--lessons 2 --par 9223372036854775807",
    "--lessons 2 --words apart",
  )
  with_tool(() => {
    result = run_command(arguments)
    expect result.exit_code == 2 and result.stdout == "" and result.stderr.starts_with("ducks: ")
  })
}

test "each lesson gives its own warning, and is marked against the par that it got" with scenarios {
  with_tool(() => {
    result = run_command("--lessons 2 --seed 1 --words pair", input: "cot\n")
    expect result.stdout.contains("Lesson 1 earns 10 of 10 marks.")
    expect result.stderr
      == run_command("--seed 1 --par 2 --words pair").stderr
        + run_command("--seed 2 --par 3 --words pair").stderr
    expect result.stderr.starts_with("ducks: found no puzzle with par 2, so this one has par 1\n")
  })
}

test "on the built-in list, only a late lesson has its par lowered" with scenarios {
  set_time_limit(120s)
  with_tool(() => {
    result = run_command("--lessons 12 --seed 316", input: "/solve\n".repeat(12))
    expect result.stderr == "ducks: found no puzzle with par 13, so this one has par 12\n"
    expect result.stdout.ends_with(
      "Lesson 12: FLY to MESH, par 12, given up, hints 0, marks 0\nTotal: 0 of 120\n"
    )
  })
}

test "rungs over par and hints cost marks, in their own lesson only" with scenarios {
  (before, earned) = each(("", 8), ("/hint /hint /hint /hint /hint /restart", 1))
  with_tool(() => {
    input = typed("{before} bee bet beet beat bear gear buck back bank ban band")
    screen = run_command(two_lessons, input: input).stdout
    expect screen.contains("Lesson 1 earns {earned} of 10 marks.")
    expect screen.contains("Lesson 2 earns 10 of 10 marks.")
    expect screen.contains("Lesson 1: BET to GEAR, par 4, won in 6, hints ")
    expect screen.ends_with("won in 5, hints 0, marks 10\nTotal: {earned + 10} of 20\n")
  })
}

test "/redo costs no marks, and doesn't reach into an earlier lesson" with scenarios {
  with_tool(() => {
    input = typed("beat bear ear /restart /redo gear buck /undo /solve /redo")
    screen = run_command("--lessons 3 --seed 3 --par 4", input: input).stdout
    expect screen.contains("Lesson 1 earns 10 of 10 marks.") and screen.contains("Rung 1: BUCK")
    expect screen.contains("Lesson 3 of 3.") and screen.ends_with("\n\n{no_redo}\n\n")
  })
}

test "a bare slash, or a command with more after it, is no command and is free" with scenarios {
  with_tool(() => {
    screen = run_command("--lessons 1 --seed 3", input: "/\n/hint now\n/solve\n").stdout
    expect screen.contains("There's no such command. Try /help.\n\n".repeat(2))
    expect screen.contains("\nLesson 1: BET to BEST, par 2, given up, hints 0, marks 0\n")
  })
}

test "/quit and the end of input leave a lesson unmarked" with scenarios {
  input = each("beat\n", "beat\n/quit\n/solve\n")
  with_tool(() => {
    result = run_command(two_lessons, input: input)
    expect result.exit_code == 0 and not result.stdout.contains("earns")
    expect not result.stdout.contains("Lesson 2")
  })
}

test "/report gives the options as they were asked for, and only finished lessons" with scenarios {
  with_tool(() => {
    options = "Apprenticeship: --lessons 1 --seed 1 --par 2 --words pair"
    screen = run_command("--lessons 1 --seed 1 --words pair", input: "/report\ncot\n").stdout
    expect screen.contains("\n\n{options}\nTotal: 0 of 0\n\n")
    expect screen.ends_with("""
      {options}
      Lesson 1: CAT to COT, par 1, won in 1, hints 0, marks 10
      Total: 10 of 10\n
      """)
  })
}

test "the report's options deal the same lessons, if the seed was random" with scenarios {
  with_tool(() => {
    first = run_command("--lessons 2", input: "/solve\n/solve\n").stdout
    (_, some(report)) = first.cut_text("Apprenticeship: ") else panic("there's a report")
    expect run_command(report.lines()[0], input: "/solve\n/solve\n").stdout == first
  })
}

test "the report names a list so that a shell can read it back" with scenarios {
  (name, pasted) = each(
    ("my words", "'my words'"),
    ("bob's list", `'bob'\''s list'`),
    ("-x", "./-x"),
    ("-a b", "'./-a b'"),
    ("tmp/mine.txt", "tmp/mine.txt"),
    ("My_2-b", "My_2-b"),
    ("a+b", "'a+b'"),
    ("café", "'café'"),
  )
  with_tool(() => {
    write_file(name, seven_words)
    options = "--lessons 2 --seed 3 --par 2 --words {pasted}"
    screen = run_command("--lessons 2 --seed 3 \"--words={name}\"", input: "/report\n").stdout
    expect screen.ends_with("\n\nApprenticeship: {options}\nTotal: 0 of 0\n\n")
    expect run_command(options, input: "/report\n").stdout == screen
  })
}
