// A finished lesson, and what it earned.
import json { Json }
import ./game { Game }
import ./ladder { Rules, Rung }

pub const full_marks = 10
const hint_cost = 2

pub type Marks = Int where 0 <= it <= full_marks

// A lesson whose ladder doesn't end on the target was given up.
pub type Lesson {
  pub readonly rungs: List<Rung>,  // including the start
  pub readonly target: Rung,
  pub readonly par: Size,  // as dealt, which may be lower than was asked for
  pub readonly hints: Size,
}
  claim @rungs.size > 0 and @par > 0
  claim if @rungs[@rungs.size - 1] == @target { @rungs.size > @par }

pub Lesson is Json

pub fn Lesson.new(game: Game, hints: Size) -> Lesson {
  claim result.rungs == game.rungs and result.hints == hints
  claim result.is_won() == game.is_won() and result.par == game.puzzle.par()

  Lesson { rungs: game.rungs, target: game.puzzle.target(), par: game.puzzle.par(), hints }
}

pub fn Lesson.height(self) -> Int { @rungs.size - 1 }

pub fn Lesson.is_won(self) -> Bool { @rungs[@height()] == @target }

// Returns true if the ladder keeps the rules and stops at a win, and the charm is a listed word.
pub fn Lesson.keeps(self, rules: Rules) -> Bool {
  rules.allows(@rungs)
    and not @rungs[..@height()].has(@target)
    and rules.lexicon.find(@target.word) is not none
}

pub fn Lesson.marks(self) -> Marks {
  spec over_par = @rungs.size - 1 - @par
  claim never panics
  claim result == if @is_won() { max(10 - over_par - 2 * @hints, 1) } else { 0 }

  // Only a perfect win earns 10, and any win is better than giving up.
  claim (result == 10) == (@is_won() and over_par == 0 and @hints == 0)
  claim (result > 0) == @is_won()

  if not @is_won() { return 0 }
  max(full_marks - (@height() - @par) - hint_cost * @hints, 1)
}
