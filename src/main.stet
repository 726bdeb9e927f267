import cli
import io
import system
import ./apprenticeship { Apprenticeship, LessonCount, Plan }
import ./game { Game }
import ./lexicon { Lexicon }
import ./mode { Mode }
import ./puzzle { Par }
import ./save { SaveFile, WordList }
import ./session { Session }

// A word ladder in which every slip of the tongue changes the number of ducks in the room.
data Options {
  seed: Int?,  // which puzzle to deal; a random one if it's left out
  par: Par?,  // how many rungs the shortest ladder should have (4 by default, or 2 in lesson 1)
  words: cli.File?,  // a word list to use in place of the built-in one
  lessons: LessonCount?,  // play this many puzzles for marks, each a rung longer than the last
  save: cli.File?,  // keep the lessons in this file, or resume them from it
}

Options is cli.Cli { words as "--words FILE", save as "--save FILE" }

const puzzle_par = 4
const first_lesson_par = 2

// A random seed is kept short, so that it's easy to pass on to a friend.
const random_seeds = 1_000_000

// All that has been printed so far is known to have been written out.
spec fn is_all_shown() -> Bool {
  after Stdout.write(_) returned _ { Stdout.flush returned :done }
}

// The program never plays blind. It only takes a line, deals or saves once that's true.
claim before io.Reader.read_line(_, _) { is_all_shown() }
claim before puzzle.deal(_, _, _) { is_all_shown() }
claim before SaveFile.keep(_, _) { is_all_shown() }

fn read_lexicon(file: cli.File?) -> Lexicon {
  named = file else return Lexicon.built_in()
  lexicon = Lexicon.parse(io.read(named.path()))
  if lexicon.skipped > 0 {
    entries = lexicon.skipped.with_noun("entry", "entries")
    io.print_error("ducks: skipped {entries} with characters other than a to z")
  }

  lexicon
}

type LostOutput {}

// Prints the text, and fails unless it was written out.
fn show(text: Str) {
  claim before Stdout.write(bytes) { bytes == system.raw_name_bytes(text) }

  // A report may name a list whose name isn't UTF-8, and has to give that name's own bytes.
  Stdout.write(system.raw_name_bytes(text))
  if Stdout.flush() is not :done { fail LostOutput {} }
}

// Prints the text, and then a blank line.
fn tell(text: Str) {
  claim before show(shown) { shown == "{text}\n\n" }

  show("{text}\n\n")
}

// Shows the open puzzle, from where the player left it.
fn introduce(edit mode: Mode) {
  proved require mode.is_playing()
  claim if succeeds { SaveFile.keep never failed and is_all_shown() }
  claim before Stdout.write(_) { Mode.save returned _ }

  // A hint that the player may not have seen is told again.
  claim if succeeds and mode.session().is_just_hinted {
    any Session.hint_text(_) returned hint { tell(hint) called }
  }

  par = mode.session().game.puzzle.par()
  if par < mode.wanted_par() {
    io.print_error("ducks: found no puzzle with par {mode.wanted_par()}, so this one has par {par}")
  }

  mode.save()  // This is what creates a new save.
  tell(mode.opening())

  // A hint is saved before it's printed, so the last run may have stopped without showing it.
  if mode.session().is_just_hinted { tell(mode.session().hint_text()) }
}

// Answers lines until the open puzzle ends or the player leaves.
fn answer_lines(edit mode: Mode, edit input: io.Reader) {
  // Each line is answered as it was typed, and none is skipped.
  claim before Mode.answer(_, line) {
    last io.Reader.read_line returned some(typed) and line == typed
  }

  claim before io.Reader.read_line(_, _) {
    io.Reader.read_line.calls.size == Mode.answer.calls.size
  }

  // Each answer is printed once, before the next line is answered.
  claim before tell(text) { last Mode.answer returned reply and text == reply }
  claim before Mode.answer(_, _) { Stdout.write.calls.size == Mode.answer.calls.size }
  claim if Mode.save never failed { Stdout.write.calls.size == Mode.answer.calls.size }
  claim never uses Stdout except [tell]

  // What a line changed is saved before its answer is printed.
  claim before Stdout.write(_) {
    after Mode.answer(_, _) returned _ { Mode.save returned _ }
  }

  claim if succeeds { SaveFile.keep never failed and is_all_shown() }

  // Play stops only when the puzzle is over, or the input is.
  claim if succeeds {
    not mode.is_playing() or last io.Reader.read_line returned none
  }

  while mode.is_playing() and input.read_line() is some(line) {
    answer = mode.answer(line)
    mode.save()
    tell(answer)
  }
}

// Plays the puzzles in turn, until they're all finished or the player leaves.
fn play(take mode: Mode) {
  claim never uses Mode.answer except [answer_lines]

  // Nothing goes on after a save or a print has failed.
  claim if succeeds { SaveFile.keep never failed and is_all_shown() }

  var input = io.stdin()
  while mode.is_playing() {
    introduce(edit mode)
    answer_lines(edit mode, edit input)
    if not mode.open_next() { break }
  }

  if mode.final_report() is some(report) { show("{report}\n") }
}

type BadOptions = no_lessons | out_of_range | differ_from(Plan)

fn Options.seed_or_random(self) -> Int { @seed else Random.below(random_seeds) }

fn Options.new_plan(self) -> Plan {
  lessons = @lessons else fail BadOptions.no_lessons
  Plan.checked(lessons, @seed_or_random(), @par else first_lesson_par)
    else fail BadOptions.out_of_range
}

// An option that's left out agrees with any plan.
fn Options.agree_with(self, plan: Plan) -> Bool {
  (@lessons is none or @lessons == plan.lessons)
    and (@seed is none or @seed == plan.seed)
    and (@par is none or @par == plan.par)
}

fn run(options: Options) {
  claim if succeeds { is_all_shown() }
  claim never uses Console except [show]
  claim never uses Stdout except [show]

  lexicon = read_lexicon(options.words)
  if options.lessons is none and options.save is none {
    seed = options.seed_or_random()
    par = options.par else puzzle_par
    return play(:single(Session.new(Game.new(puzzle.deal(lexicon, seed, par))), seed, par))
  }

  list_name = options.words?.text()
  file =
    options.save.map(named => SaveFile.open(named.path(), WordList(lexicon, list_name is not none)))
  saved = file?.saved else {
    var fresh = Apprenticeship.new(options.new_plan(), lexicon, list_name)
    fresh.open_lesson()
    return play(:lessons(fresh, file))
  }

  if not options.agree_with(saved.plan) { fail BadOptions.differ_from(saved.plan) }
  var course = Apprenticeship.new(saved.plan, lexicon, list_name)
  course.resume(saved.progress)
  play(:lessons(course, file))
}

fn main() -> u8 {
  options = cli.read<Options>("ducks") catch e { return cli.report(e) }
  run(options) catch e {
    reason: LogLine = match e {
      LostOutput(_) => return io.report(101, "ducks: couldn't write to standard output")
      io.Error(error) => "{error}"
      puzzle.NoLadder(_) => "no two words in the list are one letter apart"
      BadOptions(:no_lessons) => "there's no such save, and a new one needs --lessons"
      BadOptions(:out_of_range) => "the last lesson's seed or par would be out of range"
      BadOptions(:differ_from(plan)) => "the save began with {system.unquoted_line(plan.options())}"
      apprenticeship.Forbidden(_) => "the save holds a ladder that the rules forbid"
      save.Refusal(refusal) => refusal.message
      save.Unsaved(:failed(error)) => "couldn't save: {error}"
      save.Unsaved(:overtaken) => "couldn't save, because the file was changed during this run"
    }

    return io.report(2, "ducks: {reason}")
  }

  0
}
