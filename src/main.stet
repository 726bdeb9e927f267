import cli
import io
import ./game { Game }
import ./lexicon { Lexicon }
import ./puzzle { Par }
import ./session { Session }
import ./story

// A word ladder in which every slip of the tongue changes the number of ducks in the room.
data Options {
  seed: Int?,        // which puzzle to deal; a random one if it's left out
  par: Par = 4,      // how many rungs the shortest ladder should have
  words: cli.File?,  // a word list to use in place of the built-in one
}

Options is cli.Cli { words as "--words FILE" }

// A random seed is kept short, so that it's easy to pass on to a friend.
const random_seeds = 1_000_000

fn read_lexicon(file: cli.File?) -> Lexicon {
  named = file else return Lexicon.built_in()
  lexicon = Lexicon.parse(io.read(named.path()))
  if lexicon.skipped > 0 {
    entries = lexicon.skipped.with_noun("entry", "entries")
    io.print_error("ducks: skipped {entries} with characters other than a to z")
  }

  lexicon
}

fn play(edit session: Session) {
  // Each answer is printed once, before the next line is answered.
  claim before Session.answer(_, _) { Console.print.calls.size == Session.answer.calls.size }
  claim Console.print.calls.size == Session.answer.calls.size
  claim before Console.print(text) { last Session.answer returned reply and text == "{reply}\n" }

  // Each line is answered as it was typed, and none is skipped.
  claim before Session.answer(_, line) {
    last io.Reader.read_line returned some(typed) and line == typed
  }

  claim before io.Reader.read_line(_, _) {
    io.Reader.read_line.calls.size == Session.answer.calls.size
  }

  // Play stops only when the session is over, or the input is.
  claim if succeeds { session.is_over or last io.Reader.read_line returned none }

  var input = io.stdin()
  while not session.is_over and input.read_line() is some(line) {
    Console.print("{session.answer(line)}\n")
  }
}

fn main() -> u8 {
  options = cli.read<Options>("ducks") catch e { return cli.report(e) }
  lexicon = read_lexicon(options.words) catch e { return io.report(2, "ducks: {e}") }
  seed = options.seed else Random.below(random_seeds)
  dealt = puzzle.deal(lexicon, seed, options.par) catch _ {
    return io.report(2, "ducks: no two words in the list are one letter apart")
  }

  if dealt.par() < options.par {
    io.print_error(
      "ducks: found no puzzle with par {options.par}, so this one has par {dealt.par()}"
    )
  }

  game = Game.new(dealt)
  Console.print("{story.opening(game, seed)}\n")
  var session = Session.new(game)
  play(edit session) catch e { return io.report(2, "ducks: {e}") }
  0
}
