// These tests, and those in scenes/, run the real main on a simulated machine. The helpers that
// they share come first, and then the tests of the options.
import server/scenarios { CommandResult, read_file, run_command }

pub const seven_words = "cold cord card ward warm word worm"

pub fn with_tool(scene: fn()) {
  scenarios.run(
    main,
    autostart: false,
    files: [
      ("pond", "Quack\nquick\nduck's\n"),
      ("apart", "duck goose"),
      ("empty", ""),
      ("pair", "cat cot"),
      ("seven", seven_words),
    ],
    scene,
  )
}

// Returns the entries, one on each line.
pub fn typed(entries: Str) -> Text { entries.words().map(entry => "{entry}\n").join("") }

// What seed 3's puzzle shows for a rung.
pub fn on_rung(height: Int, word: Str, flock: Int) -> Text {
  room = "🦆".repeat(flock) + " .".repeat(26 - flock)
  "[{room}]\nRung {height}: {word} with {flock} ducks. You need GEAR with 15 ducks."
}

pub const no_redo = "There's no rung to put back."

// Lesson 1 is BET with 8 to GEAR with 15, and lesson 2 is YUCK with 8 to BAND with 18.
pub const two_lessons = "--lessons 2 --seed 3 --par 4"

pub const final_report = """
  Apprenticeship: --lessons 2 --seed 3 --par 4
  Lesson 1: BET to GEAR, par 4, won in 4, hints 1, marks 8
  Lesson 2: YUCK to BAND, par 5, given up, hints 0, marks 0
  Total: 8 of 20\n
  """

// Returns what a run prints if it resumes from the file "place", and is given these entries.
pub fn resume(entries: Str) -> Text {
  result = run_command("--save place", input: typed(entries))
  expect result.exit_code == 0 and result.stderr == ""
  result.stdout
}

pub fn saved_text() -> Text { read_file("place") else panic("there's a save") }

// What a resume shows after its opening, which has to end on this rung.
pub fn after_opening(rung: Str) -> Text {
  (_, some(rest)) = resume("").cut_text("{rung}\n\n") else panic("it opens on {rung}")
  "{rest}"
}

test "the seed that's printed deals the same puzzle again" with scenarios {
  with_tool(() => {
    first = run_command("").stdout
    seed = first.lines()[0].trim_prefix("ONE LETTER, MORE DUCKS (seed ").trim_suffix(")")
    expect run_command("--seed {seed}").stdout == first
  })
}

test "a supplied list replaces the built-in one" with scenarios {
  with_tool(() => {
    // One of the first two is the start, and the other wins.
    result = run_command("--words pond --par 1 --seed 1", input: "duck\nquack\nquick\n")
    expect result.stdout.contains("isn't in the spellbook")
    expect result.stdout.ends_with("That's par, in 1 rung.\n\n")
    expect result.stderr == "ducks: skipped 1 entry with characters other than a to z\n"
  })
}

test "a par that the list can't give is lowered, with a warning" with scenarios {
  with_tool(() => {
    result = run_command("--words pond --par 99 --seed 1")
    expect result.exit_code == 0
    expect result.stderr.contains("ducks: found no puzzle with par 99, so this one has par ")
  })
}

test "a list that's missing or has no ladder is refused" with scenarios {
  with_tool(() => {
    expect run_command("--words lost")
      == CommandResult { exit_code: 2, stderr: "ducks: \"lost\": no such file or folder\n" }
    for name in ["apart", "empty"] {
      expect run_command("--words {name}") == CommandResult {
        exit_code: 2,
        stderr: "ducks: no two words in the list are one letter apart\n",
      }
    }
  })
}

test "a bad option is refused" with scenarios {
  arguments = each("--par 0", "--par many", "--seed 1.5", "--geese")
  with_tool(() => {
    result = run_command(arguments)
    expect result.exit_code == 2 and result.stdout == ""
  })
}
