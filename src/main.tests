// These tests, and those in scenes/, run the real main on a simulated machine. The helpers that
// they share come first, and then the tests of the options.
import tasks
import server/scenarios {
  CommandResult, becomes_true, read_file, run_command, set_disk_fault, start_command, write_file,
}

pub const seven_words = "cold cord card ward warm word worm"

pub fn with_tool(scene: fn()) {
  scenarios.run(
    main,
    autostart: false,
    files: [
      ("pond", "Quack\nquick\nduck's\n"),
      ("apart", "duck goose"),
      ("empty", ""),
      ("pair", "cat cot"),
      ("seven", seven_words),
    ],
    scene,
  )
}

// Returns the entries, one on each line.
pub fn typed(entries: Str) -> Text { entries.words().map(entry => "{entry}\n").join("") }

// What seed 3's puzzle shows for a rung.
pub fn on_rung(height: Int, word: Str, flock: Int) -> Text {
  room = "🦆".repeat(flock) + " .".repeat(26 - flock)
  "[{room}]\nRung {height}: {word} with {flock} ducks. You need GEAR with 15 ducks."
}

pub const no_redo = "There's no rung to put back."

// Lesson 1 is BET with 8 to GEAR with 15, and lesson 2 is YUCK with 8 to BAND with 18.
pub const two_lessons = "--lessons 2 --seed 3 --par 4"

pub const final_report = """
  Apprenticeship: --lessons 2 --seed 3 --par 4
  Lesson 1: BET to GEAR, par 4, won in 4, hints 1, marks 8
  Lesson 2: YUCK to BAND, par 5, given up, hints 0, marks 0
  Total: 8 of 20\n
  """

pub fn resume(entries: Str) -> Text {
  result = run_command("--save place", input: typed(entries))
  expect result.exit_code == 0 and result.stderr == ""
  result.stdout
}

pub fn saved_text() -> Text { read_file("place") else panic("there's a save") }

// What a resume shows after its opening, which has to end on this rung.
pub fn after_opening(rung: Str) -> Text {
  (_, some(rest)) = resume("").cut_text("{rung}\n\n") else panic("it opens on {rung}")
  "{rest}"
}

test "the seed that's printed deals the same puzzle again" with scenarios {
  with_tool(() => {
    first = run_command("").stdout
    seed = first.lines()[0].trim_prefix("ONE LETTER, MORE DUCKS (seed ").trim_suffix(")")
    expect run_command("--seed {seed}").stdout == first
  })
}

test "a supplied list replaces the built-in one" with scenarios {
  with_tool(() => {
    // One of the first two is the start, and the other wins.
    result = run_command("--words pond --par 1 --seed 1", input: "duck\nquack\nquick\n")
    expect result.stdout.contains("isn't in the spellbook")
    expect result.stdout.ends_with("That's par, in 1 rung.\n\n")
    expect result.stderr == "ducks: skipped 1 entry with characters other than a to z\n"
  })
}

test "a par that the list can't give is lowered, with a warning" with scenarios {
  with_tool(() => {
    result = run_command("--words pond --par 99 --seed 1")
    expect result.exit_code == 0
    expect result.stderr.contains("ducks: found no puzzle with par 99, so this one has par ")
  })
}

test "a list that's missing or has no ladder is refused" with scenarios {
  with_tool(() => {
    expect run_command("--words lost")
      == CommandResult { exit_code: 2, stderr: "ducks: \"lost\": no such file or folder\n" }
    for name in ["apart", "empty"] {
      expect run_command("--words {name}") == CommandResult {
        exit_code: 2,
        stderr: "ducks: no two words in the list are one letter apart\n",
      }
    }
  })
}

test "a bad option is refused" with scenarios {
  arguments = each("--par 0", "--par many", "--seed 1.5", "--geese")
  with_tool(() => {
    result = run_command(arguments)
    expect result.exit_code == 2 and result.stdout == ""
  })
}

test "every lesson has /report, however it's typed, and even after a resume" with scenarios {
  lines = " /REPORT\nreport\n/help\n"
  with_tool(() => {
    for _ in 0..2 {
      screen = run_command("{two_lessons} --save place", input: lines).stdout
      expect screen.contains("\n\nApprenticeship: {two_lessons}\nTotal: 0 of 0\n\n")
      expect screen.contains("For the command, type /report.") and screen.contains("\n  /report ")
    }
  })
}

test "a killed apprenticeship resumes with its ladder, hints and marks" with scenarios {
  with_tool(() => {
    process = start_command("{two_lessons} --save place")
    process.type_text(typed("beat /hint bear"))
    expect becomes_true(1s, () => process.stdout().contains("Rung 2"))
    process.signal(:kill)

    opening = resume("")
    expect opening.starts_with("Lesson 1 of 2. Marks so far: 0.\nONE LETTER, MORE DUCKS (seed 3)")
    expect opening.ends_with("Rung 2: BEAR with 12 ducks. You need GEAR with 15 ducks.\n\n")
    expect resume("/undo").ends_with("Rung 1: BEAT with 16 ducks. You need GEAR with 15 ducks.\n\n")
    expect resume("bear ear gear /quit").contains("Lesson 1 earns 8 of 10 marks.")

    second = resume("/report")
    expect second.starts_with("Lesson 2 of 2. Marks so far: 8.\n")
    expect second.ends_with("Total: 8 of 10\n\n")
    expect run_command("{two_lessons} --save place", input: "/report\n").stdout == second

    expect resume("/solve").ends_with(final_report)
    for _ in 0..2 { expect resume("/solve") == final_report }
  })
}

test "a killed apprenticeship resumes with all that /redo could put back" with scenarios {
  with_tool(() => {
    process = start_command("{two_lessons} --save place")
    process.type_text(typed("beat bear ear /undo /restart /ladder"))
    expect becomes_true(1s, () => process.stdout().ends_with("\nBET 8\n\n"))
    process.signal(:kill)

    expect resume("/redo /quit").contains(on_rung(2, "BEAR", 12))
    expect resume("/redo").ends_with("{on_rung(3, "EAR", 16)}\n\n")
    expect resume("/redo /undo /undo bear").contains(no_redo)
    expect resume("/redo").ends_with("{no_redo}\n\n")
    expect resume("ear gear buck /undo /solve").contains("Lesson 1 earns 10 of 10 marks.")
    expect resume("").ends_with("Total: 10 of 20\n")
  })
}

test "a save from before /redo resumes, and isn't written until it changes" with scenarios {
  with_tool(() => {
    _ = run_command("{two_lessons} --save place", input: typed("beat bear"))
    older = saved_text().replace(`,"taken":[],"is_just_hinted":false`, "")
    expect older != saved_text()
    write_file("place", older)

    expect resume("/redo").ends_with("{on_rung(2, "BEAR", 12)}\n\n{no_redo}\n\n")
    expect saved_text() == older
    _ = resume("/restart")
    expect resume("/redo").ends_with("{on_rung(2, "BEAR", 12)}\n\n")
  })
}

// Checks that the command is refused for this reason, and leaves the file as it was.
fn expect_refusal(arguments: Str, reason: Str) {
  before = read_file("place")
  expect run_command("--save place {arguments}", input: "/hint\n")
    == CommandResult { exit_code: 2, stderr: "ducks: {reason}\n" }
  expect read_file("place") == before
}

test "a save is refused with other options or other words, even once it's finished" with scenarios {
  input = each("/solve\n", "/solve\n/solve\n")
  with_tool(() => {
    _ = run_command("{two_lessons} --save place", input: input)
    for option in ["--par 5", "--par 2", "--seed 4", "--lessons 3"] {
      expect_refusal(option, "the save began with --lessons 2 --seed 3 --par 4")
    }

    expect_refusal("--words pair", "the save was made with a different list of words")
  })
}

test "a file that isn't a whole save, or has a forbidden ladder, is refused" with scenarios {
  with_tool(() => {
    _ = run_command(
      "{two_lessons} --save place",
      input: typed("beat bear ear gear buck back /undo"),
    )
    whole = saved_text()
    for damaged in ["", "cat cot", whole[..whole.size / 2]] {
      write_file("place", damaged)
      expect_refusal("", "the file for --save is empty, cut short or not a save")
      expect_refusal(two_lessons, "the file for --save is empty, cut short or not a save")
    }

    for word in ["bear", "buck", "back"] {
      write_file("place", whole.replace(word, "goat"))
      expect_refusal("", "the save holds a ladder that the rules forbid")
    }
  })
}

test "a supplied list has to be given again, in any order and case and by any name" with scenarios {
  with_tool(() => {
    _ = run_command("--lessons 1 --seed 1 --words pair --save place")
    expect_refusal("", "the save needs its word list, so give that again with --words")
    for words in ["cat cot cut", "cat cut", "ca tcot"] {
      write_file("other", words)
      expect_refusal("--words other", "the save was made with a different list of words")
    }

    write_file("other", "COT cat")
    result = run_command("--save place --words other", input: "cot\n")
    expect result.stderr == "ducks: found no puzzle with par 2, so this one has par 1\n"
    expect result.stdout.contains("Lesson 1 earns 10 of 10 marks.")
    expect result.stdout.contains("--par 2 --words other\n")
  })
}

test "a copy of the built-in list may be given for one resume, and then left out" with scenarios {
  with_tool(() => {
    _ = run_command("{two_lessons} --save place", input: "beat\n")
    write_file("all", Lexicon.built_in().words.join("\n"))
    expect run_command("--save place --words all", input: typed("/report bear")).stdout
      .contains("\n\nApprenticeship: {two_lessons} --words all\n")
    expect resume("/report")
      .ends_with("{on_rung(2, "BEAR", 12)}\n\nApprenticeship: {two_lessons}\nTotal: 0 of 0\n\n")
  })
}

test "a random seed is kept in the save" with scenarios {
  with_tool(() => {
    first = run_command("--lessons 2 --save place", input: "/report\n").stdout
    expect resume("/report") == first
  })
}

test "a new save isn't made unless its lessons can begin" with scenarios {
  with_tool(() => {
    expect_refusal("--seed 3", "there's no such save, and a new one needs --lessons")
    expect_refusal("--lessons 1 --words apart", "no two words in the list are one letter apart")
    expect run_command("{two_lessons} --save lost/place") == CommandResult {
      exit_code: 2,
      stderr: "ducks: couldn't save: \"lost/place\": no such file or folder\n",
    }
  })
}

test "a new save is written after any warning, and before the opening" with scenarios {
  with_tool(() => {
    expect run_command("--lessons 1 --seed 1 --words pair --save lost/place") == CommandResult {
      exit_code: 2,
      stderr: "ducks: found no puzzle with par 2, so this one has par 1\n"
        + "ducks: couldn't save: \"lost/place\": no such file or folder\n",
    }
  })
}

test "an answer that can't be saved isn't printed, and others need no disk" with scenarios {
  line = each("bear", "/hint", "/undo", "/restart", "/redo", "/solve")
  with_tool(() => {
    _ = run_command("{two_lessons} --save place", input: typed("beat bear /undo"))
    before = saved_text()
    harmless = "/moves goat /report"
    screen = resume(harmless)

    set_disk_fault(:full)
    result = run_command("--save place", input: typed("{harmless} {line} /help"))
    expect result.exit_code == 2 and result.stdout == screen
    expect result.stderr.starts_with("ducks: couldn't save: ") and saved_text() == before
  })
}

test "whatever fails, I resume after the last line that was answered, or the next" with scenarios {
  set_time_limit(120s)
  options = "--lessons 2 --seed 1 --words pair"
  lines = ["/hint", "cot", "/hint", "/solve"]
  with_tool(() => {
    // What's saved and shown after each number of lines, if nothing goes wrong.
    var saves = List<Text?>(), screens = List<Text>()
    for count in 0..=lines.size {
      input = typed(lines[..count].join(" "))
      screens.push(run_command("{options} --save after{count}", input: input).stdout)
      saves.push(read_file("after{count}"))
    }

    input = typed(lines.join(" "))
    shown = simulate(() => run_command("{options} --save place", input: input).stdout)
    expect screens[lines.size].starts_with(shown)

    // Each answer has one of these phrases, and nothing else does.
    answered = shown.count("The eldest duck mutters") + shown.count(" earns ")
    kept = saves.find(read_file("place"))
    if shown.is_empty() {
      expect read_file("place") is none or kept == 0
    } else {
      expect kept == answered or kept == answered + 1
    }

    rest = typed(lines[(kept else 0)..].join(" "))
    report = run_command("{options} --save place", input: rest).stdout
    expect report.ends_with("given up, hints 1, marks 0\nTotal: 8 of 20\n")
    expect read_file("place") == saves[lines.size]
  })
}

test "of two runs on one save, the second to change it stops, and erases nothing" with scenarios {
  with_tool(() => {
    slow = start_command("{two_lessons} --save place")
    expect becomes_true(1s, () => slow.stdout().contains("Rung 0"))
    _ = resume("/hint beat bear ear gear")

    slow.type_text("bee\n")
    expect slow.wait_for_exit(1s) == 2 and not slow.stdout().contains("Rung 1")
    expect slow.stderr() == "ducks: couldn't save, because the file was changed during this run\n"
    expect resume("").starts_with("Lesson 2 of 2. Marks so far: 8.")
  })
}

test "a run goes on if another has changed the save, and then changed it back" with scenarios {
  with_tool(() => {
    first = start_command("{two_lessons} --save place")
    first.type_text("beat\n")
    expect becomes_true(1s, () => first.stdout().contains("Rung 1"))
    second = start_command("{two_lessons} --save place")
    expect becomes_true(1s, () => second.stdout().contains("Rung 1"))

    first.type_text(typed("/undo /redo"))
    expect becomes_true(1s, () => first.stdout().count("Rung 1") == 2)
    second.type_text("beet\n")
    expect becomes_true(1s, () => second.stdout().contains(on_rung(2, "BEET", 19)))

    shown = first.stdout()
    first.type_text("bear\n")
    expect first.wait_for_exit(1s) == 2 and first.stdout() == shown
    expect first.stderr() == "ducks: couldn't save, because the file was changed during this run\n"
    expect after_opening(on_rung(2, "BEET", 19)) == ""
  })
}

test "however two runs overlap, each hint that was given is counted" with scenarios {
  set_time_limit(120s)
  command = "--lessons 1 --seed 1 --words pair --save place"
  with_tool(() => {
    screens = simulate(only: [], () => {
      tasks.map_index(2, _ => run_command(command, input: "zzz\n/hint\n/hint\n").stdout)
    })

    // A hint that comes before the first answer is the other run's, shown again for free.
    answers = screens.filter_map(screen => screen.cut_text("isn't in the spellbook").1)
    given = answers.sum(screen => screen.count("The eldest duck mutters"))
    expect given > 0 and run_command(command, input: "/solve\n").stdout.contains("hints {given},")
  })
}

// What /hint prints in seed 3's puzzle, if there's no need to go back.
fn muttered(left: Int, word: Str, flock: Int) -> Text {
  "The eldest duck mutters: \"You can finish in {left} rungs. First say {word}, for {flock} ducks.\"\n"
}

test "every resume shows my latest hint again, free, until the lesson changes" with scenarios {
  with_tool(() => {
    _ = run_command("{two_lessons} --save place", input: typed("beat /hint zzz /moves /quit"))
    before = saved_text()
    for _ in 0..2 {
      expect after_opening(on_rung(1, "BEAT", 16)) == "{muttered(3, "BEAR", 12)}\n"
      expect saved_text() == before
    }

    expect resume("bear ear gear").contains("Lesson 1 earns 8 of 10 marks.")
    expect after_opening("Rung 0: YUCK with 8 ducks. You need BAND with 18 ducks.") == ""
  })
}

test "a line that leaves my ladder as it was leaves my hint to be shown again" with scenarios {
  with_tool(() => {
    _ = run_command("{two_lessons} --save place", input: typed("/hint /undo /restart /redo bet"))
    expect after_opening(on_rung(0, "BET", 8)) == "{muttered(4, "BEAT", 16)}\n"
  })
}

test "a resume shows a hint's way back to par too, but not after /undo and /redo" with scenarios {
  with_tool(() => {
    _ = run_command("{two_lessons} --save place", input: typed("beat bear gear /hint"))
    expect after_opening(on_rung(3, "GEAR", 8))
      == "{muttered(6, "EAR", 12)}For par, undo 1 rung, to BEAR with 12 ducks.\n\n"

    _ = resume("/undo /redo")
    expect after_opening(on_rung(3, "GEAR", 8)) == ""
  })
}

test "a hint that was saved but never printed is shown when I resume" with scenarios {
  with_tool(() => {
    process = start_command("{two_lessons} --save place")
    expect becomes_true(1s, () => process.stdout().contains("Rung 0"))

    // The save's last sync fails, when the new file is already in place.
    set_disk_fault(:error_after(1))
    process.type_text("/hint\n")
    expect process.wait_for_exit(1s) == 2 and not process.stdout().contains("eldest duck")
    expect process.stderr().starts_with("ducks: couldn't save: ")
    expect saved_text().contains(`"hints":1`)
    set_disk_fault(:ok)

    expect after_opening(on_rung(0, "BET", 8)) == "{muttered(4, "BEAT", 16)}\n"
    expect resume("/hint beat bear ear gear /report").contains("won in 4, hints 2, marks 6\n")
  })
}

test "an older save that ends on a hint resumes without it, and still counts it" with scenarios {
  with_tool(() => {
    _ = run_command("{two_lessons} --save place", input: typed("beat /hint"))
    older = saved_text().replace(`,"is_just_hinted":true`, "")
    write_file("place", older)

    expect after_opening(on_rung(1, "BEAT", 16)) == "" and saved_text() == older
    expect resume("bear ear gear").contains("Lesson 1 earns 8 of 10 marks.")
  })
}

// Splits a screen where its first hint begins.
fn cut_at_hint(screen: Text) -> (Text, Text) {
  at = screen.find_bytes("The eldest duck") else screen.size
  (screen[..at], screen[at..])
}

test "whatever fails, I see each hint that I pay for, at once or when I resume" with scenarios {
  set_time_limit(120s)
  command = "--lessons 1 --seed 3 --par 3 --words seven --save place"
  with_tool(() => {
    // The hints are on different rungs, so their words tell them apart.
    input = typed("/hint word /hint")
    unbroken = run_command("{command}-unbroken", input: input).stdout
    hints = unbroken.lines().filter(line => line.starts_with("The eldest duck"))
    expect hints.size == 2 and hints[0] != hints[1]

    shown = simulate(() => run_command(command, input: input).stdout)
    resumed = run_command(command, input: "/solve\n").stdout
    seen = hints.count(hint => shown.contains(hint) or resumed.contains(hint))
    expect resumed.contains("given up, hints {seen},")
  })
}

type Entry = word(pick: u8) | hint | undo | restart | redo | other(pick: u8)
type Entries = List<Entry> where it.size <= 12

const other_lines: List<Text> = ["", "zzz", "hint", "/moves", "/report", "/quit", "/solve"]

fn Entry.line(self) -> Text {
  match self {
    :word(pick) => seven_words.words().list()[Int(pick) % 7]
    :hint => "/hint"
    :undo => "/undo"
    :restart => "/restart"
    :redo => "/redo"
    :other(pick) => other_lines[Int(pick) % other_lines.size]
  }
}

test "after any play, a resume repeats a hint just if no later line changed the lesson" (
  seed: u8,
  entries: Entries,
) with scenarios {
  set_time_limit(120s)
  command = "--lessons 12 --seed {seed} --words seven --save place"
  with_tool(() => {
    var screen = run_command(command).stdout, owed = ""
    for entry in entries {
      played = run_command(command, input: "{entry.line()}\n").stdout
      answer = played.strip_prefix(screen) else panic("every resume opens alike")
      (opening_before, _) = cut_at_hint(screen)
      screen = run_command(command).stdout

      // Any other change shows in the opening, as another rung or another lesson.
      (opening, repeated) = cut_at_hint(screen)
      if opening != opening_before { owed = "" }
      if entry is :hint { owed = answer }
      expect repeated == owed
    }
  })
}
