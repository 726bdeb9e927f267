import cli
import io
import ./game { Game }
import ./lexicon { Lexicon }
import ./puzzle { Par }
import ./session { Session }
import ./story

// A word ladder in which every slip of the tongue changes the number of ducks in the room.
data Options {
  seed: Int?,    // which puzzle to deal; a random one if it's left out
  par: Par = 4,  // how many rungs the shortest ladder should have
}

Options is cli.Cli

// A random seed is kept short, so that it's easy to pass on to a friend.
const random_seeds = 1_000_000

fn play(take session: Session) {
  var input = io.stdin()
  while not session.is_over and input.read_line() is some(line) {
    Console.print("{session.answer(line)}\n")
  }
}

fn main() -> u8 {
  options = cli.read<Options>("ducks") catch e { return cli.report(e) }
  seed = options.seed else Random.below(random_seeds)
  dealt = puzzle.deal(Lexicon.built_in(), seed, options.par) catch _ {
    return io.report(2, "ducks: no two words in the list are one letter apart")
  }

  game = Game.new(dealt)
  Console.print("{story.opening(game, seed)}\n")
  play(Session.new(game)) catch e { return io.report(2, "ducks: {e}") }
  0
}
