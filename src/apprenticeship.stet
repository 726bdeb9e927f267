// A run of lessons, each of which is a session with a puzzle of its own.
import ./game { Game }
import ./ladder { Rules }
import ./lexicon { Lexicon }
import ./marks { Lesson }
import ./plan { Plan }
import ./progress { Attempt, Forbidden, Progress, is_lawful }
import ./puzzle { Par, Puzzle }
import ./session { Session }
import ./story

pub type Apprenticeship {
  pub readonly plan: Plan,
  lexicon: Lexicon,
  list_name: Text?,  // none for the built-in list
  pub readonly finished: List<Lesson> = [],
  pub readonly session: Session? = none,  // none until a lesson is opened, and once it has ended
}
  claim @finished.size <= @plan.lessons
  claim if @session is some(open) {
    @finished.size < @plan.lessons and open.stage is :playing | :quit
  }
  claim every at, lesson in @finished { is_lawful(@plan, @lexicon, at, lesson) }
  claim if @session is some(open) { is_dealt(@plan, @lexicon, @finished.size, open.game.puzzle) }

spec fn is_dealt(plan: Plan, lexicon: Lexicon, at: Int, dealt: Puzzle) -> Bool {
  0 <= at < plan.lessons
    and dealt.par() <= plan.par + at
    and identical(dealt.rules, Rules { lexicon, room: puzzle.room_for(plan.seed + at) })
}

pub fn Apprenticeship.new(plan: Plan, take lexicon: Lexicon, list_name: Str?) -> Apprenticeship {
  claim result.plan == plan and result.finished.is_empty() and result.session is none

  Apprenticeship { plan, lexicon, list_name }
}

pub fn Apprenticeship.is_complete(self) -> Bool { @finished.size == @plan.lessons }

// Returns true if a lesson is open, and the player hasn't quit.
pub fn Apprenticeship.is_playing(self) -> Bool { @session is some(open) and open.stage is :playing }

// The seed and the par that the first unfinished lesson is dealt with.
pub fn Apprenticeship.seed(self) -> Int {
  proved require not @is_complete()

  @plan.seed + @finished.size
}

pub fn Apprenticeship.par(self) -> Par {
  proved require not @is_complete()

  @plan.par + @finished.size
}

pub fn Apprenticeship.total(self) -> Int {
  claim 0 <= result <= 10 * @finished.size

  @finished.sum(lesson => lesson.marks())
}

// Deals the first unfinished lesson, or fails with puzzle.NoLadder.
fn Apprenticeship.deal(self) -> Puzzle {
  proved require not @is_complete()
  claim before puzzle.deal(lexicon, seed, par) {
    identical(lexicon, @lexicon)
      and seed == @plan.seed + @finished.size
      and par == @plan.par + @finished.size
  }

  puzzle.deal(@lexicon, @seed(), @par())
}

pub fn Apprenticeship.open_lesson(edit self) {
  proved require @session is none and not @is_complete()
  claim if succeeds { @is_playing() }
  claim @plan == old @plan and @progress() == (old self).progress()

  @session = Session.new(Game.new(@deal()), is_lesson: true)
}

pub fn Apprenticeship.progress(self) -> Progress {
  current = if @session is some(open) { Attempt.new(open) } else { progress.blank }
  Progress { finished: @finished, current }
}

// Brings a new apprenticeship to this point, or fails with progress.Forbidden.
pub fn Apprenticeship.resume(edit self, saved: Progress) {
  proved require @finished.is_empty() and @session is none

  // No rung, hint or finished lesson is gained or lost.
  claim if succeeds { @progress() == saved and (@is_complete() or @is_playing()) }
  claim @plan == old @plan

  // The lessons that were really finished are all taken back.
  claim every played: Apprenticeship {
    if played.plan == @plan
        and identical(played.lexicon, @lexicon)
        and played.finished == saved.finished {
      @finished == played.finished
    }
  }

  claim if succeeds {
    every at, lesson in @finished {
      ladder.is_ladder(
        Rules { lexicon: @lexicon, room: puzzle.room_for(@plan.seed + at) },
        lesson.rungs,
      )
    }
  }

  progress.check_finished(@plan, @lexicon, saved.finished)
  @finished = saved.finished
  if not @is_complete() {
    @session = saved.current.replay(@deal())
  } else if saved.current != progress.blank {
    fail Forbidden {}
  }
}

pub fn Apprenticeship.report(self) -> Text { story.report(@plan, @list_name, @finished, @total()) }

// The entry comes from `session.normalized`.
pub fn Apprenticeship.answer(edit self, entry: Str) -> Text {
  proved require @is_playing()
  spec earlier = old @finished

  // The open puzzle is handed every entry but /report, once.
  claim before Session.answer(_, handed) { handed == entry }
  claim Session.answer.calls.size == if entry == "/report" { 0 } else { 1 }

  // A lesson is counted once, as it ends, and those before it never change.
  claim if @session is none {
    @finished.size == earlier.size + 1 and @finished[..earlier.size] == earlier
  } else {
    @finished == earlier
  }

  // It's marked for the puzzle that was open, the hints that were taken and the ladder as it ended.
  claim if @session is none and old @session is some(open) and @finished.last() is some(ended) {
    ended.par == open.game.puzzle.par()
      and ended.target == open.game.puzzle.target()
      and ended.hints == open.hints
      and if entry == "/solve" {
        ended.rungs == open.game.rungs and not ended.is_won()
      } else {
        ended.rungs == open.game.rungs + [ended.target]
      }
  }

  claim if entry == "/solve" { @session is none }

  // The total grows by what that lesson earned, and in no other way.
  claim @total()
    == (old self).total() + if @session is none { @finished[earlier.size].marks() } else { 0 }

  if entry == "/report" { return @report() }

  edit open = @session else panic("a lesson is open")
  answer = open.answer(entry)
  if open.stage is :playing | :quit { return answer }

  lesson = Lesson.new(open.game, open.hints)
  @finished.push(lesson)
  @session = none
  "{answer}\n\n{story.earnings(@finished.size, lesson)}"
}
