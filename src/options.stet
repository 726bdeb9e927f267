// The command line, and the play that it asks for.
import cli
import ./apprenticeship { Apprenticeship }
import ./game { Game }
import ./lexicon { Lexicon }
import ./mode { Mode }
import ./plan { LessonCount, Plan }
import ./puzzle { Par }
import ./save { Save, SaveFile, WordList }
import ./session { Session }

// A word ladder in which every slip of the tongue changes the number of ducks in the room.
pub data Options {
  seed: Int?,  // which puzzle to deal; a random one if it's left out
  par: Par?,  // how many rungs the shortest ladder should have (4 by default, or 2 in lesson 1)
  words: cli.File?,  // a word list to use in place of the built-in one
  lessons: LessonCount?,  // play this many puzzles for marks, each a rung longer than the last
  save: cli.File?,  // keep the lessons in this file, or resume them from it
}

pub Options is cli.Cli { words as "--words FILE", save as "--save FILE" }

const puzzle_par = 4
const first_lesson_par = 2

// A random seed is kept short, so that it's easy to pass on to a friend.
const random_seeds = 1_000_000

pub type BadOptions = no_lessons | out_of_range | differ_from(Plan)

// Returns the play with its puzzle dealt, unless it's a save whose lessons are all finished.
pub fn Options.mode(self, take lexicon: Lexicon) -> Mode {
  claim if succeeds {
    result.is_playing() or (result is :lessons(course, _) and course.is_complete())
  }

  if @lessons is none and @save is none { return @deal_single(lexicon) }

  file = @open_save(lexicon)
  course = if file?.saved is some(saved) {
    @resume_lessons(lexicon, saved)
  } else {
    @begin_lessons(lexicon)
  }

  :lessons(course, file)
}

fn Options.deal_single(self, take lexicon: Lexicon) -> Mode {
  seed = @seed_or_random()
  par = @par else puzzle_par
  :single(Session.new(Game.new(puzzle.deal(lexicon, seed, par))), seed, par)
}

fn Options.open_save(self, lexicon: Lexicon) -> SaveFile? {
  named = try @save
  SaveFile.open(named.path(), WordList(lexicon, is_supplied: @words is not none))
}

fn Options.begin_lessons(self, take lexicon: Lexicon) -> Apprenticeship {
  lessons = @lessons else fail BadOptions.no_lessons
  plan = Plan.checked(lessons, @seed_or_random(), @par else first_lesson_par)
    else fail BadOptions.out_of_range

  var course = Apprenticeship.new(plan, lexicon, @words?.text())
  course.open_lesson()
  course
}

fn Options.resume_lessons(self, take lexicon: Lexicon, saved: Save) -> Apprenticeship {
  if not @agree_with(saved.plan) { fail BadOptions.differ_from(saved.plan) }

  var course = Apprenticeship.new(saved.plan, lexicon, @words?.text())
  course.resume(saved.progress)
  course
}

fn Options.seed_or_random(self) -> Int { @seed else Random.below(random_seeds) }

// An option that's left out agrees with any plan.
fn Options.agree_with(self, plan: Plan) -> Bool {
  (@lessons is none or @lessons == plan.lessons)
    and (@seed is none or @seed == plan.seed)
    and (@par is none or @par == plan.par)
}
