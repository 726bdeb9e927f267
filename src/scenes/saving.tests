// Writing a save: when it's made, which are refused, and two runs that share one.
import tasks
import server/scenarios {
  CommandResult, becomes_true, read_file, run_command, set_disk_fault, start_command, write_file,
}
import ../lexicon { Lexicon }
import ../main { after_opening, on_rung, resume, saved_text, two_lessons, typed, with_tool }

// Checks that the command is refused for this reason, and leaves the file as it was.
fn expect_refusal(arguments: Str, reason: Str) {
  before = read_file("place")
  expect run_command("--save place {arguments}", input: "/hint\n")
    == CommandResult { exit_code: 2, stderr: "ducks: {reason}\n" }
  expect read_file("place") == before
}

test "a new save isn't made unless its lessons can begin" with scenarios {
  with_tool(() => {
    expect_refusal("--seed 3", "there's no such save, and a new one needs --lessons")
    expect_refusal("--lessons 1 --words apart", "no two words in the list are one letter apart")
    expect run_command("{two_lessons} --save lost/place") == CommandResult {
      exit_code: 2,
      stderr: "ducks: couldn't save: \"lost/place\": no such file or folder\n",
    }
  })
}

test "a new save is written after any warning, and before the opening" with scenarios {
  with_tool(() => {
    expect run_command("--lessons 1 --seed 1 --words pair --save lost/place") == CommandResult {
      exit_code: 2,
      stderr: "ducks: found no puzzle with par 2, so this one has par 1\n"
        + "ducks: couldn't save: \"lost/place\": no such file or folder\n",
    }
  })
}

test "an answer that can't be saved isn't printed, and others need no disk" with scenarios {
  line = each("bear", "/hint", "/undo", "/restart", "/redo", "/solve")
  with_tool(() => {
    _ = run_command("{two_lessons} --save place", input: typed("beat bear /undo"))
    before = saved_text()
    harmless = "/moves goat /report"
    screen = resume(harmless)

    set_disk_fault(:full)
    result = run_command("--save place", input: typed("{harmless} {line} /help"))
    expect result.exit_code == 2 and result.stdout == screen
    expect result.stderr.starts_with("ducks: couldn't save: ") and saved_text() == before
  })
}

test "a save is refused with other options or other words, even once it's finished" with scenarios {
  input = each("/solve\n", "/solve\n/solve\n")
  with_tool(() => {
    _ = run_command("{two_lessons} --save place", input: input)
    for option in ["--par 5", "--par 2", "--seed 4", "--lessons 3"] {
      expect_refusal(option, "the save began with --lessons 2 --seed 3 --par 4")
    }

    expect_refusal("--words pair", "the save was made with a different list of words")
  })
}

test "a file that isn't a whole save, or has a forbidden ladder, is refused" with scenarios {
  with_tool(() => {
    _ = run_command(
      "{two_lessons} --save place",
      input: typed("beat bear ear gear buck back /undo"),
    )
    whole = saved_text()
    for damaged in ["", "cat cot", whole[..whole.size / 2]] {
      write_file("place", damaged)
      expect_refusal("", "the file for --save is empty, cut short or not a save")
      expect_refusal(two_lessons, "the file for --save is empty, cut short or not a save")
    }

    for word in ["bear", "buck", "back"] {
      write_file("place", whole.replace(word, "goat"))
      expect_refusal("", "the save holds a ladder that the rules forbid")
    }
  })
}

test "a supplied list has to be given again, in any order and case and by any name" with scenarios {
  with_tool(() => {
    _ = run_command("--lessons 1 --seed 1 --words pair --save place")
    expect_refusal("", "the save needs its word list, so give that again with --words")
    for words in ["cat cot cut", "cat cut", "ca tcot"] {
      write_file("other", words)
      expect_refusal("--words other", "the save was made with a different list of words")
    }

    write_file("other", "COT cat")
    result = run_command("--save place --words other", input: "cot\n")
    expect result.stderr == "ducks: found no puzzle with par 2, so this one has par 1\n"
    expect result.stdout.contains("Lesson 1 earns 10 of 10 marks.")
    expect result.stdout.contains("--par 2 --words other\n")
  })
}

test "a copy of the built-in list may be given for one resume, and then left out" with scenarios {
  with_tool(() => {
    _ = run_command("{two_lessons} --save place", input: "beat\n")
    write_file("all", Lexicon.built_in().words.join("\n"))
    expect run_command("--save place --words all", input: typed("/report bear")).stdout
      .contains("\n\nApprenticeship: {two_lessons} --words all\n")
    expect resume("/report")
      .ends_with("{on_rung(2, "BEAR", 12)}\n\nApprenticeship: {two_lessons}\nTotal: 0 of 0\n\n")
  })
}

test "of two runs on one save, the second to change it stops, and erases nothing" with scenarios {
  with_tool(() => {
    slow = start_command("{two_lessons} --save place")
    expect becomes_true(1s, () => slow.stdout().contains("Rung 0"))
    _ = resume("/hint beat bear ear gear")

    slow.type_text("bee\n")
    expect slow.wait_for_exit(1s) == 2 and not slow.stdout().contains("Rung 1")
    expect slow.stderr() == "ducks: couldn't save, because the file was changed during this run\n"
    expect resume("").starts_with("Lesson 2 of 2. Marks so far: 8.")
  })
}

test "a run goes on if another has changed the save, and then changed it back" with scenarios {
  with_tool(() => {
    first = start_command("{two_lessons} --save place")
    first.type_text("beat\n")
    expect becomes_true(1s, () => first.stdout().contains("Rung 1"))
    second = start_command("{two_lessons} --save place")
    expect becomes_true(1s, () => second.stdout().contains("Rung 1"))

    first.type_text(typed("/undo /redo"))
    expect becomes_true(1s, () => first.stdout().count("Rung 1") == 2)
    second.type_text("beet\n")
    expect becomes_true(1s, () => second.stdout().contains(on_rung(2, "BEET", 19)))

    shown = first.stdout()
    first.type_text("bear\n")
    expect first.wait_for_exit(1s) == 2 and first.stdout() == shown
    expect first.stderr() == "ducks: couldn't save, because the file was changed during this run\n"
    expect after_opening(on_rung(2, "BEET", 19)) == ""
  })
}

test "however two runs overlap, each hint that was given is counted" with scenarios {
  set_time_limit(120s)
  command = "--lessons 1 --seed 1 --words pair --save place"
  with_tool(() => {
    screens = simulate(only: [], () => {
      tasks.map_index(2, _ => run_command(command, input: "zzz\n/hint\n/hint\n").stdout)
    })

    // A hint that comes before the first answer is the other run's, shown again for free.
    answers = screens.filter_map(screen => screen.cut_text("isn't in the spellbook").1)
    given = answers.sum(screen => screen.count("The eldest duck mutters"))
    expect given > 0 and run_command(command, input: "/solve\n").stdout.contains("hints {given},")
  })
}
