import cli
import io
import ./game { Game }
import ./lexicon { Lexicon }
import ./puzzle { Par }
import ./session { Session }
import ./story

// A word ladder in which every slip of the tongue changes the number of ducks in the room.
data Options {
  seed: Int?,        // which puzzle to deal; a random one if it's left out
  par: Par = 4,      // how many rungs the shortest ladder should have
  words: cli.File?,  // a word list to use in place of the built-in one
}

Options is cli.Cli { words as "--words FILE" }

// A random seed is kept short, so that it's easy to pass on to a friend.
const random_seeds = 1_000_000

fn read_lexicon(file: cli.File?) -> Lexicon {
  named = file else return Lexicon.built_in()
  lexicon = Lexicon.parse(io.read(named.path()))
  if lexicon.skipped > 0 {
    entries = lexicon.skipped.with_noun("entry", "entries")
    io.print_error("ducks: skipped {entries} with characters other than a to z")
  }

  lexicon
}

fn play(take session: Session) {
  var input = io.stdin()
  while not session.is_over and input.read_line() is some(line) {
    Console.print("{session.answer(line)}\n")
  }
}

fn main() -> u8 {
  options = cli.read<Options>("ducks") catch e { return cli.report(e) }
  lexicon = read_lexicon(options.words) catch e { return io.report(2, "ducks: {e}") }
  seed = options.seed else Random.below(random_seeds)
  dealt = puzzle.deal(lexicon, seed, options.par) catch _ {
    return io.report(2, "ducks: no two words in the list are one letter apart")
  }

  if dealt.par() < options.par {
    io.print_error(
      "ducks: found no puzzle with par {options.par}, so this one has par {dealt.par()}"
    )
  }

  game = Game.new(dealt)
  Console.print("{story.opening(game, seed)}\n")
  play(Session.new(game)) catch e { return io.report(2, "ducks: {e}") }
  0
}
