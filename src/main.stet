import cli
import io
import ./apprenticeship { Apprenticeship, LessonCount, Plan }
import ./game { Game }
import ./lexicon { Lexicon }
import ./puzzle { Par, Puzzle }
import ./session { Session }
import ./story

// A word ladder in which every slip of the tongue changes the number of ducks in the room.
data Options {
  seed: Int?,  // which puzzle to deal; a random one if it's left out
  par: Par?,  // how many rungs the shortest ladder should have (4 by default, or 2 in lesson 1)
  words: cli.File?,  // a word list to use in place of the built-in one
  lessons: LessonCount?,  // play this many puzzles for marks, each a rung longer than the last
}

Options is cli.Cli { words as "--words FILE" }

const puzzle_par = 4
const first_lesson_par = 2

// A random seed is kept short, so that it's easy to pass on to a friend.
const random_seeds = 1_000_000

fn read_lexicon(file: cli.File?) -> Lexicon {
  named = file else return Lexicon.built_in()
  lexicon = Lexicon.parse(io.read(named.path()))
  if lexicon.skipped > 0 {
    entries = lexicon.skipped.with_noun("entry", "entries")
    io.print_error("ducks: skipped {entries} with characters other than a to z")
  }

  lexicon
}

fn play(edit session: Session) {
  // Each answer is printed once, before the next line is answered.
  claim before Session.answer(_, _, _) { Console.print.calls.size == Session.answer.calls.size }
  claim Console.print.calls.size == Session.answer.calls.size
  claim before Console.print(text) { last Session.answer returned reply and text == "{reply}\n" }

  // Each line is answered as it was typed, and none is skipped.
  claim before Session.answer(_, line, _) {
    last io.Reader.read_line returned some(typed) and line == typed
  }

  claim before io.Reader.read_line(_, _) {
    io.Reader.read_line.calls.size == Session.answer.calls.size
  }

  // Play stops only when the session is over, or the input is.
  claim if succeeds { session.is_over or last io.Reader.read_line returned none }

  var input = io.stdin()
  while not session.is_over and input.read_line() is some(line) {
    Console.print("{session.answer(line)}\n")
  }
}

fn warn_if_lowered(dealt: Puzzle, wanted: Par) {
  if dealt.par() < wanted {
    io.print_error("ducks: found no puzzle with par {wanted}, so this one has par {dealt.par()}")
  }
}

fn play_puzzle(take lexicon: Lexicon, seed: Int, par: Par) {
  game = Game.new(puzzle.deal(lexicon, seed, par))
  warn_if_lowered(game.puzzle, par)
  Console.print("{story.opening(game, seed)}\n")
  var session = Session.new(game)
  play(edit session)
}

// Plays the lessons in turn, until they're all finished or the player leaves.
fn serve(edit course: Apprenticeship) {
  var input = io.stdin()
  while not course.is_complete() {
    course.open_lesson()
    session = course.session else panic("a lesson is open")
    warn_if_lowered(session.game.puzzle, course.par())
    Console.print("{course.heading()}\n{story.opening(session.game, course.seed())}\n")

    while course.is_playing() and input.read_line() is some(line) {
      Console.print("{course.answer(line)}\n")
    }

    if course.session is not none { return }
  }

  Console.print(course.report())
}

// The last lesson's seed or par would be too large.
data OutOfRange {}

fn run(options: Options) {
  lexicon = read_lexicon(options.words)
  seed = options.seed else Random.below(random_seeds)
  lessons = options.lessons else return play_puzzle(lexicon, seed, options.par else puzzle_par)
  plan = Plan.checked(lessons, seed, options.par else first_lesson_par) else fail OutOfRange {}
  var course = Apprenticeship.new(plan, lexicon, options.words?.text())
  serve(edit course)
}

fn main() -> u8 {
  options = cli.read<Options>("ducks") catch e { return cli.report(e) }
  run(options) catch e {
    return match e {
      io.Error(reason) => io.report(2, "ducks: {reason}")
      puzzle.NoLadder(_) => io.report(2, "ducks: no two words in the list are one letter apart")
      OutOfRange(_) => io.report(2, "ducks: the last lesson's seed or par would be out of range")
    }
  }

  0
}
