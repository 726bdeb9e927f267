import cli
import io
import system
import ./apprenticeship { Apprenticeship }
import ./lexicon { Lexicon }
import ./mode { Mode }
import ./options { BadOptions, Options }
import ./progress
import ./puzzle
import ./save { SaveFile }
import ./session { Session }
import ./story

// All that has been printed so far is known to have been written out.
spec fn is_all_shown() -> Bool {
  after Stdout.write(_) returned _ { Stdout.flush returned :done }
}

// The program never plays blind. It only takes a line, deals or saves once that's true.
claim before io.Reader.read_line(_, _) { is_all_shown() }
claim before puzzle.deal(_, _, _) { is_all_shown() }
claim before SaveFile.keep(_, _) { is_all_shown() }

fn read_lexicon(file: cli.File?) -> Lexicon {
  named = file else return Lexicon.built_in()
  lexicon = Lexicon.parse(io.read(named.path()))
  if lexicon.skipped > 0 {
    entries = lexicon.skipped.with_noun("entry", "entries")
    io.print_error("ducks: skipped {entries} with characters other than a to z")
  }

  lexicon
}

type LostOutput {}

// Prints the text, and fails unless it was written out.
fn show(text: Str) {
  claim before Stdout.write(bytes) { bytes == system.raw_name_bytes(text) }

  // A report may name a list whose name isn't UTF-8, and has to give that name's own bytes.
  Stdout.write(system.raw_name_bytes(text))
  if Stdout.flush() is not :done { fail LostOutput {} }
}

// Prints the text, and then a blank line.
fn tell(text: Str) {
  claim before show(shown) { shown == "{text}\n\n" }

  show("{text}\n\n")
}

// Shows the open puzzle, from where the player left it.
fn introduce(edit mode: Mode) {
  proved require mode.is_playing()
  claim if succeeds { SaveFile.keep never failed and is_all_shown() }
  claim before Stdout.write(_) { Mode.save returned _ }

  // A hint that the player may not have seen is told again.
  claim if succeeds and mode.session().is_just_hinted {
    any Session.hint_text(_) returned hint { tell(hint) called }
  }

  par = mode.session().game.puzzle.par()
  if par < mode.wanted_par() {
    io.print_error("ducks: found no puzzle with par {mode.wanted_par()}, so this one has par {par}")
  }

  mode.save()  // This is what creates a new save.
  tell(mode.opening())

  // A hint is saved before it's printed, so the last run may have stopped without showing it.
  if mode.session().is_just_hinted { tell(mode.session().hint_text()) }
}

// Answers lines until the open puzzle ends or the player leaves.
fn answer_lines(edit mode: Mode, edit input: io.Reader) {
  // Each line is answered as it was typed, and none is skipped.
  claim before Mode.answer(_, line) {
    last io.Reader.read_line returned some(typed) and line == typed
  }

  claim before io.Reader.read_line(_, _) {
    io.Reader.read_line.calls.size == Mode.answer.calls.size
  }

  // Each answer is printed once, before the next line is answered.
  claim before tell(text) { last Mode.answer returned reply and text == reply }
  claim before Mode.answer(_, _) { Stdout.write.calls.size == Mode.answer.calls.size }
  claim if Mode.save never failed { Stdout.write.calls.size == Mode.answer.calls.size }
  claim never uses Stdout except [tell]

  // What a line changed is saved before its answer is printed.
  claim before Stdout.write(_) {
    after Mode.answer(_, _) returned _ { Mode.save returned _ }
  }

  claim if succeeds { SaveFile.keep never failed and is_all_shown() }

  // Play stops only when the puzzle is over, or the input is.
  claim if succeeds {
    not mode.is_playing() or last io.Reader.read_line returned none
  }

  while mode.is_playing() and input.read_line() is some(line) {
    answer = mode.answer(line)
    mode.save()
    tell(answer)
  }
}

// Plays the puzzles in turn, until they're all finished or the player leaves.
fn play(take mode: Mode) {
  claim never uses io.Reader.read_line except [answer_lines]
  claim never uses Session.answer except [answer_lines]
  claim never uses Apprenticeship.answer except [answer_lines]

  // Nothing goes on after a save or a print has failed.
  claim if succeeds { SaveFile.keep never failed and is_all_shown() }

  var input = io.stdin()
  while mode.is_playing() {
    introduce(edit mode)
    answer_lines(edit mode, edit input)
    if not mode.open_next() { break }
  }

  if mode.final_report() is some(report) { show("{report}\n") }
}

fn run(options: Options) {
  claim if succeeds { is_all_shown() }
  claim never uses Console except [show]
  claim never uses Stdout except [show]

  play(options.mode(read_lexicon(options.words)))
}

fn main() -> u8 {
  options = cli.read<Options>("ducks") catch e { return cli.report(e) }
  run(options) catch e {
    reason: LogLine = match e {
      LostOutput(_) => return io.report(101, "ducks: couldn't write to standard output")
      io.Error(error) => "{error}"
      puzzle.NoLadder(_) => "no two words in the list are one letter apart"
      BadOptions(:no_lessons) => "there's no such save, and a new one needs --lessons"
      BadOptions(:out_of_range) => "the last lesson's seed or par would be out of range"
      BadOptions(:differ_from(plan)) =>
        "the save began with {system.unquoted_line(story.options(plan))}"
      progress.Forbidden(_) => "the save holds a ladder that the rules forbid"
      save.Refusal(:not_a_save) => "the file for --save is empty, cut short or not a save"
      save.Refusal(:list_missing) => "the save needs its word list, so give that again with --words"
      save.Refusal(:other_words) => "the save was made with a different list of words"
      save.Unsaved(:failed(error)) => "couldn't save: {error}"
      save.Unsaved(:overtaken) => "couldn't save, because the file was changed during this run"
    }

    return io.report(2, "ducks: {reason}")
  }

  0
}
