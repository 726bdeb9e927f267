// What a resume brings back: the player's place, and then the latest hint.
import json
import server/scenarios {
  becomes_true, read_file, run_command, set_disk_fault, start_command, write_file,
}
import ../actions { Action }
import ../apprenticeship { Apprenticeship }
import ../game { Game }
import ../lexicon { Lexicon }
import ../main {
  after_opening, final_report, no_redo, on_rung, resume, saved_text, seven_words, two_lessons,
  typed, with_tool,
}
import ../save { Save }

// What /hint prints in seed 3's puzzle, if there's no need to go back.
fn muttered(left: Int, word: Str, flock: Int) -> Text {
  "The eldest duck mutters: \"You can finish in {left} rungs. First say {word}, for {flock} ducks.\"\n"
}

// Splits a screen where its first hint begins.
fn cut_at_hint(screen: Text) -> (Text, Text) {
  at = screen.find_bytes("The eldest duck") else screen.size
  (screen[..at], screen[at..])
}

test "a killed apprenticeship resumes with its ladder, hints and marks" with scenarios {
  with_tool(() => {
    process = start_command("{two_lessons} --save place")
    process.type_text(typed("beat /hint bear"))
    expect becomes_true(1s, () => process.stdout().contains("Rung 2"))
    process.signal(:kill)

    opening = resume("")
    expect opening.starts_with("Lesson 1 of 2. Marks so far: 0.\nONE LETTER, MORE DUCKS (seed 3)")
    expect opening.ends_with("Rung 2: BEAR with 12 ducks. You need GEAR with 15 ducks.\n\n")
    expect resume("/undo").ends_with("Rung 1: BEAT with 16 ducks. You need GEAR with 15 ducks.\n\n")
    expect resume("bear ear gear /quit").contains("Lesson 1 earns 8 of 10 marks.")

    second = resume("/report")
    expect second.starts_with("Lesson 2 of 2. Marks so far: 8.\n")
    expect second.ends_with("Total: 8 of 10\n\n")
    expect run_command("{two_lessons} --save place", input: "/report\n").stdout == second

    expect resume("/solve").ends_with(final_report)
    for _ in 0..2 { expect resume("/solve") == final_report }
  })
}

test "a killed apprenticeship resumes with all that /redo could put back" with scenarios {
  with_tool(() => {
    process = start_command("{two_lessons} --save place")
    process.type_text(typed("beat bear ear /undo /restart /ladder"))
    expect becomes_true(1s, () => process.stdout().ends_with("\nBET 8\n\n"))
    process.signal(:kill)

    expect resume("/redo /quit").contains(on_rung(2, "BEAR", 12))
    expect resume("/redo").ends_with("{on_rung(3, "EAR", 16)}\n\n")
    expect resume("/redo /undo /undo bear").contains(no_redo)
    expect resume("/redo").ends_with("{no_redo}\n\n")
    expect resume("ear gear buck /undo /solve").contains("Lesson 1 earns 10 of 10 marks.")
    expect resume("").ends_with("Total: 10 of 20\n")
  })
}

test "a random seed is kept in the save" with scenarios {
  with_tool(() => {
    first = run_command("--lessons 2 --save place", input: "/report\n").stdout
    expect resume("/report") == first
  })
}

test "every lesson has /report, however it's typed, and even after a resume" with scenarios {
  lines = " /REPORT\nreport\n/help\n"
  with_tool(() => {
    for _ in 0..2 {
      screen = run_command("{two_lessons} --save place", input: lines).stdout
      expect screen.contains("\n\nApprenticeship: {two_lessons}\nTotal: 0 of 0\n\n")
      expect screen.contains("For the command, type /report.") and screen.contains("\n  /report ")
    }
  })
}

test "a save from before /redo resumes, and isn't written until it changes" with scenarios {
  with_tool(() => {
    _ = run_command("{two_lessons} --save place", input: typed("beat bear"))
    older = saved_text().replace(`,"taken":[],"is_just_hinted":false`, "")
    expect older != saved_text()
    write_file("place", older)

    expect resume("/redo").ends_with("{on_rung(2, "BEAR", 12)}\n\n{no_redo}\n\n")
    expect saved_text() == older
    _ = resume("/restart")
    expect resume("/redo").ends_with("{on_rung(2, "BEAR", 12)}\n\n")
  })
}

test "whatever fails, I resume after the last line that was answered, or the next" with scenarios {
  set_time_limit(120s)
  options = "--lessons 2 --seed 1 --words pair"
  lines = ["/hint", "cot", "/hint", "/solve"]
  with_tool(() => {
    // What's saved and shown after each number of lines, if nothing goes wrong.
    var saves = List<Text?>(), screens = List<Text>()
    for count in 0..=lines.size {
      input = typed(lines[..count].join(" "))
      screens.push(run_command("{options} --save after{count}", input: input).stdout)
      saves.push(read_file("after{count}"))
    }

    input = typed(lines.join(" "))
    shown = simulate(() => run_command("{options} --save place", input: input).stdout)
    expect screens[lines.size].starts_with(shown)

    // Each answer has one of these phrases, and nothing else does.
    answered = shown.count("The eldest duck mutters") + shown.count(" earns ")
    kept = saves.find(read_file("place"))
    if shown.is_empty() {
      expect read_file("place") is none or kept == 0
    } else {
      expect kept == answered or kept == answered + 1
    }

    rest = typed(lines[(kept else 0)..].join(" "))
    report = run_command("{options} --save place", input: rest).stdout
    expect report.ends_with("given up, hints 1, marks 0\nTotal: 8 of 20\n")
    expect read_file("place") == saves[lines.size]
  })
}

test "every resume shows my latest hint again, free, until the lesson changes" with scenarios {
  with_tool(() => {
    _ = run_command("{two_lessons} --save place", input: typed("beat /hint zzz /moves /quit"))
    before = saved_text()
    for _ in 0..2 {
      expect after_opening(on_rung(1, "BEAT", 16)) == "{muttered(3, "BEAR", 12)}\n"
      expect saved_text() == before
    }

    expect resume("bear ear gear").contains("Lesson 1 earns 8 of 10 marks.")
    expect after_opening("Rung 0: YUCK with 8 ducks. You need BAND with 18 ducks.") == ""
  })
}

test "a line that leaves my ladder as it was leaves my hint to be shown again" with scenarios {
  with_tool(() => {
    _ = run_command("{two_lessons} --save place", input: typed("/hint /undo /restart /redo bet"))
    expect after_opening(on_rung(0, "BET", 8)) == "{muttered(4, "BEAT", 16)}\n"
  })
}

test "a resume shows a hint's way back to par too, but not after /undo and /redo" with scenarios {
  with_tool(() => {
    _ = run_command("{two_lessons} --save place", input: typed("beat bear gear /hint"))
    expect after_opening(on_rung(3, "GEAR", 8))
      == "{muttered(6, "EAR", 12)}For par, undo 1 rung, to BEAR with 12 ducks.\n\n"

    _ = resume("/undo /redo")
    expect after_opening(on_rung(3, "GEAR", 8)) == ""
  })
}

test "a hint that was saved but never printed is shown when I resume" with scenarios {
  with_tool(() => {
    process = start_command("{two_lessons} --save place")
    expect becomes_true(1s, () => process.stdout().contains("Rung 0"))

    // The save's last sync fails, when the new file is already in place.
    set_disk_fault(:error_after(1))
    process.type_text("/hint\n")
    expect process.wait_for_exit(1s) == 2 and not process.stdout().contains("eldest duck")
    expect process.stderr().starts_with("ducks: couldn't save: ")
    expect saved_text().contains(`"hints":1`)
    set_disk_fault(:ok)

    expect after_opening(on_rung(0, "BET", 8)) == "{muttered(4, "BEAT", 16)}\n"
    expect resume("/hint beat bear ear gear /report").contains("won in 4, hints 2, marks 6\n")
  })
}

test "an older save that ends on a hint resumes without it, and still counts it" with scenarios {
  with_tool(() => {
    _ = run_command("{two_lessons} --save place", input: typed("beat /hint"))
    older = saved_text().replace(`,"is_just_hinted":true`, "")
    write_file("place", older)

    expect after_opening(on_rung(1, "BEAT", 16)) == "" and saved_text() == older
    expect resume("bear ear gear").contains("Lesson 1 earns 8 of 10 marks.")
  })
}

test "whatever fails, I see each hint that I pay for, at once or when I resume" with scenarios {
  set_time_limit(120s)
  command = "--lessons 1 --seed 3 --par 3 --words seven --save place"
  with_tool(() => {
    // The hints are on different rungs, so their words tell them apart.
    input = typed("/hint word /hint")
    unbroken = run_command("{command}-unbroken", input: input).stdout
    hints = unbroken.lines().filter(line => line.starts_with("The eldest duck"))
    expect hints.size == 2 and hints[0] != hints[1]

    shown = simulate(() => run_command(command, input: input).stdout)
    resumed = run_command(command, input: "/solve\n").stdout
    seen = hints.count(hint => shown.contains(hint) or resumed.contains(hint))
    expect resumed.contains("given up, hints {seen},")
  })
}

type Actions = List<Action> where it.size <= 12

// The open lesson's game, as the save has it.
fn saved_game(words: Str) -> Game {
  saved = json.decode_saved<Save>(saved_text())
  var course = Apprenticeship.new(saved.plan, Lexicon.parse(words), none)
  course.resume(saved.progress)
  (course.session else panic("a lesson is open")).game
}

test "after any play, a resume repeats a hint just if no later line changed the lesson" (
  seed: u8,
  actions: Actions,
) with scenarios {
  set_time_limit(120s)
  command = "--lessons 12 --seed {seed} --words seven --save place"
  with_tool(() => {
    var screen = run_command(command).stdout, owed = ""
    for action in actions {
      played = run_command(command, input: "{action.line(saved_game(seven_words))}\n").stdout
      answer = played.strip_prefix(screen) else panic("every resume opens alike")
      (opening_before, _) = cut_at_hint(screen)
      screen = run_command(command).stdout

      // Any other change shows in the opening, as another rung or another lesson.
      (opening, repeated) = cut_at_hint(screen)
      if opening != opening_before { owed = "" }
      if action is :hint { owed = answer }
      expect repeated == owed
    }
  })
}
