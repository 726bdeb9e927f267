// How far an apprenticeship has got, in the form that's saved, and the checks on one that's read.
import ./game { Game }
import ./ladder { Rules, Rung }
import ./lexicon { Lexicon }
import ./marks { Lesson }
import ./plan { Plan }
import ./puzzle { Puzzle }
import ./session { Session }

// What the player has done in the first unfinished lesson. Older saves lack the last two fields.
pub data Attempt {
  words: List<Text>,
  hints: Size,
  taken: List<List<Rung>> = [],
  is_just_hinted: Bool = false,
}

pub const blank = Attempt { words: [], hints: 0 }

// `current` is blank between lessons and after the last, just as it is when a lesson opens.
pub data Progress { finished: List<Lesson>, current: Attempt }

// No player could have made this progress under the rules.
pub data Forbidden {}

pub fn Attempt.new(open: Session) -> Attempt {
  Attempt {
    words: game.words_of(open.game.rungs),
    hints: open.hints,
    taken: open.game.taken,
    is_just_hinted: open.is_just_hinted,
  }
}

// Returns the lesson as this attempt left it. Fails if it breaks the rules, or has already won.
pub fn Attempt.replay(self, take dealt: Puzzle) -> Session {
  claim if succeeds { Attempt.new(result) == self and result.stage is :playing }
  claim if succeeds { identical(result.game.puzzle, dealt) }

  played = Game.replay(dealt, @words, @taken) else fail Forbidden {}
  if played.is_won() { fail Forbidden {} }
  Session.new(played, is_lesson: true, hints: @hints, is_just_hinted: @is_just_hinted)
}

// This lesson could have been finished at this position in the plan.
pub spec fn is_lawful(plan: Plan, lexicon: Lexicon, at: Int, lesson: Lesson) -> Bool {
  0 <= at < plan.lessons
    and lesson.par <= plan.par + at
    and lesson.keeps(Rules { lexicon, room: puzzle.room_for(plan.seed + at) })
}

// Every ladder is checked, but the lessons aren't dealt again, since on a large list each deal can
// take seconds.
pub fn check_finished(plan: Plan, lexicon: Lexicon, finished: [Lesson]) {
  claim succeeds == every at, lesson in finished { is_lawful(plan, lexicon, at, lesson) }

  if finished.size > plan.lessons { fail Forbidden {} }

  var rules = Rules { lexicon, room: puzzle.room_for(plan.seed) }
  for at, lesson in finished {
    rules.room = puzzle.room_for(plan.seed + at)
    if lesson.par > plan.par + at or not lesson.keeps(rules) { fail Forbidden {} }
  }
}
