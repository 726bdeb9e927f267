import json
import ./actions { Action }
import ./fixtures { dealable_lexicon }
import ./ladder { Rung }
import ./plan { LessonCount }

fn begin(lessons: LessonCount, seed: Int, par: Par, lexicon: Lexicon) -> Apprenticeship {
  Apprenticeship.new(Plan.checked(lessons, seed, par) else panic("it's in range"), lexicon, none)
}

test "resuming before every line changes no answer, and the total is the model's" (
  seed: i32,
  left_out: u16,
  actions: List<Action>,
) {
  fresh = begin(3, seed, 1, dealable_lexicon(left_out))
  var steady = copy fresh, progress = fresh.progress(), total = 0, hints = 0
  for action in actions {
    if steady.is_complete() { break }
    if steady.session is none { steady.open_lesson() }
    playing = (steady.session else panic("a lesson is open")).game
    line = action.line(playing)
    if line == "/quit" { continue }

    var resumed = copy fresh
    resumed.resume(progress)
    answer = steady.answer(line)
    expect resumed.answer(line) == answer and resumed.report() == steady.report()
    progress = resumed.progress()
    expect progress == steady.progress()

    if line == "/hint" { hints += 1 }
    is_win = answer.contains("The charm takes hold")
    if is_win {
      total += max(10 - (playing.rungs.size - playing.puzzle.par()) - 2 * hints, 1)
    }

    if is_win or line == "/solve" { hints = 0 }
    expect steady.total() == total
  }
}

// Reads a ladder such as "bet 8, beat 16" as a lesson that had to reach GEAR with 15.
fn lesson(ladder: Str, par: Int = 4, charm: Str = "gear") -> Lesson {
  rungs = ladder.split_text(", ").map(rung => `{"word":"` + rung.replace(" ", `","flock":`) + "}")
  target = `{"word":"` + charm + `","flock":15}`
  json.decode<Lesson>(
    "\{\"rungs\":[{rungs.join(",")}],\"target\":{target},\"par\":{par},\"hints\":0}"
  )
}

const winning = "bet 8, beat 16, bear 12, ear 16, gear 15"

fn resumed(
  finished: [Lesson],
  words: [Text] = [],
  hints: Size = 0,
  taken: [List<Rung>] = [],
) -> Apprenticeship {
  var course = begin(2, 3, 4, Lexicon.built_in())
  course.resume(Progress { finished, current: Attempt { words, hints, taken } })
  course
}

test "an open lesson's ladder that the rules forbid isn't resumed" {
  words = each("beat zzz", "bear", "BEAT", "beat beet beat beet beat beet", "beat bear ear gear")
  expect resumed([], words.words().map(word => "{word}")) fails Forbidden {}
}

test "rungs that /redo couldn't put back under the rules, or that would win, aren't resumed" {
  [bet, beat, bear, ear, gear] = lesson(winning).rungs else panic("it has five rungs")
  expect resumed([], taken: [[ear], [beat, bear]]).is_playing()

  forbidden: List<List<List<Rung>>> = [
    [[]],
    [[bet]],
    [[bear]],
    [[beat], [bear]],
    [[ear], [beat]],
    [[Rung { word: "beat", flock: 15 }]],
    [[beat, Rung { word: "beaz", flock: 12 }]],
    [[gear], [beat, bear, ear]],
    [[beat, bear, ear, gear, Rung { word: "bear", flock: 11 }]],
  ]
  for taken in forbidden { expect resumed([], taken: taken) fails Forbidden {} }
}

test "a finished lesson that the rules forbid isn't resumed" {
  expect resumed([lesson(winning)]).total() == 10
  for forbidden in [
    lesson("bet 8, beat 16, gear 12"),
    lesson("bet 8, beat 16, bear 12, gear 15", par: 3),
    lesson("zzz 8"),
    lesson("bet 27"),
    lesson("{winning}, bear 11"),
    lesson("bet 8", par: 5),
    lesson("bet 8", charm: "zzz"),
  ] {
    expect resumed([forbidden]) fails Forbidden {}
  }
}

test "progress can't run on into another lesson's puzzle, or past the last lesson" {
  won = lesson(winning)
  given_up = lesson("yuck 8")
  expect resumed([won, given_up]).is_complete()
  expect resumed([won], ["beat"]) fails Forbidden {}
  expect resumed([won, won]) fails Forbidden {}
  expect resumed([won, given_up], hints: 1) fails Forbidden {}
  expect resumed([won, given_up], taken: [won.rungs[1..2]]) fails Forbidden {}
  expect resumed([won, given_up, given_up]) fails Forbidden {}
}
