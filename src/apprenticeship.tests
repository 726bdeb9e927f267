import ./fixtures { words_from_pool }

fn begin(lessons: LessonCount, seed: Int, par: Par, lexicon: Lexicon) -> Apprenticeship {
  Apprenticeship.new(Plan.checked(lessons, seed, par) else panic("it's in range"), lexicon, none)
}

type Action = wander(pick: u8) | follow_hint | command(pick: u8)

const commands: List<Text> = ["/hint", "/undo", "/restart", "/solve", "/report", "/ladder", "zzz"]

fn line_for(action: Action, playing: Game) -> Text {
  match action {
    :wander(pick) => {
      moves = playing.moves()
      if moves.is_empty() { "" } else { moves[Int(pick) % moves.size].word }
    }
    :follow_hint => {
      hint = playing.hint()
      if hint.undo > 0 { "/undo" } else { hint.route[1].word }
    }
    :command(pick) => commands[Int(pick) % commands.size]
  }
}

test "resuming before every line changes no answer, and the total is the model's" (
  seed: i32,
  left_out: u16,
  actions: List<Action>,
) {
  fresh = begin(3, seed, 1, Lexicon.parse("cot {words_from_pool(left_out)}"))
  var steady = copy fresh, progress = fresh.progress(), total = 0, hints = 0
  for action in actions {
    if steady.is_complete() { break }
    if steady.session is none { steady.open_lesson() }
    playing = (steady.session else panic("a lesson is open")).game
    line = line_for(action, playing)

    var resumed = copy fresh
    resumed.resume(progress)
    answer = steady.answer(line)
    expect resumed.answer(line) == answer and resumed.report() == steady.report()
    progress = resumed.progress()
    expect progress == steady.progress()

    if line == "/hint" { hints += 1 }
    is_win = answer.contains("The charm takes hold")
    if is_win {
      total += max(10 - (playing.rungs.size - playing.puzzle.par()) - 2 * hints, 1)
    }

    if is_win or line == "/solve" { hints = 0 }
    expect steady.total() == total
  }
}

fn climbed(words: Str) -> Attempt {
  Attempt { words: words.words().map(word => "{word}"), hints: 0 }
}

test "progress that the rules forbid isn't resumed" {
  won = climbed("beat bear ear gear")
  progress = each(
    Progress { finished: [], current: climbed("beat zzz") },
    Progress { finished: [], current: climbed("bear") },
    Progress { finished: [], current: climbed("BEAT") },
    Progress { finished: [], current: climbed("beat beet beat beet beat beet") },
    Progress { finished: [], current: won },
    Progress { finished: [climbed("beat gear")], current: blank },
    Progress { finished: [climbed("beat bear ear gear bear")], current: blank },
    Progress { finished: [won], current: climbed("beat") },
    Progress { finished: [won, blank], current: Attempt { words: [], hints: 1 } },
    Progress { finished: [won, blank, blank], current: blank },
  )
  var course = begin(2, 3, 4, Lexicon.built_in())
  expect course.resume(progress) fails Forbidden {}
}
