// Deals a puzzle from a seed. The target is picked from what a search has reached, so it can be
// won.
import random
import ./ducks { Flock }
import ./ladder { Rules, Rung }
import ./lexicon { Lexicon, WordId }
import ./search { Search }

pub type Par = Int where it >= 1, "must be at least 1"

pub type Puzzle {
  pub readonly rules: Rules,
  pub readonly solution: List<Rung>,  // including the start
}
  claim @solution.size >= 2 and ladder.is_ladder(@rules, @solution)
  // No game is won before it begins.
  claim @solution[0].word != @solution[@solution.size - 1].word

// No two of the list's words are one edit apart.
pub data NoLadder {}

pub fn Puzzle.start(self) -> Rung { @solution[0] }
pub fn Puzzle.target(self) -> Rung { @solution[@solution.size - 1] }
pub fn Puzzle.par(self) -> Int { @solution.size - 1 }

// Makes the puzzle that these words solve. Fails if the referee refuses one of them.
pub fn Puzzle.new(take rules: Rules, start: Rung, words: [Text]) -> Puzzle {
  require words.last() is some(charm) and charm != start.word
  require rules.lexicon.find(start.word) is not none and start.flock <= rules.room.capacity

  solution = rules.climb(start, words)
  Puzzle { rules, solution }
}

// A puzzle that could be dealt. It's tricky if there's a shorter way to its word, which then has
// to arrive with the wrong flock.
data Draft { start: Rung, words: List<Text>, is_tricky: Bool }

fn Draft.rank(self) -> (Int, Bool) { (@words.size, @is_tricky) }

// Picks a target as far from the start as the search got. It's never the starting word, since the
// charm has been mispronounced. Returns none if the search reached no other.
fn draft(rules: Rules, start: Rung, explored: Search, edit rng: random.Rng) -> Draft? {
  for depth, layer in reverse explored.layers {
    others = layer.keys().filter(word => rules.lexicon.words[word] != start.word)
    tricky = others.filter(word => explored.layers[..depth].any(earlier => earlier.has(word)))
    word = rng.choice(if tricky.is_empty() { others } else { tricky }) else continue
    flock = rng.choice(search.members(layer[word])) else panic("a layer's words have flocks")
    words = explored.words_to(rules, depth, word, flock)
    return Draft { start, words, is_tricky: not tricky.is_empty() }
  }

  none
}

// A list may have no tricky puzzle of the wanted par, so settle for the best one found after
// visiting this many words.
const patience = 200_000

fn best_draft(rules: Rules, flock: Flock, par: Par, edit rng: random.Rng) -> Draft? {
  var starts = List<WordId>()
  for word in 0..rules.lexicon.words.size { starts.push(word) }
  rng.shuffle(edit starts)

  var best: Draft? = none, visited = 0
  for word in starts {
    var explored = Search.new(word, flock)
    while explored.depth() < par and explored.deepen(rules) {}

    start = Rung { word: rules.lexicon.words[word], flock }
    found = draft(rules, start, explored, edit rng) else continue

    // With one rung, there's no shorter way to be misled by.
    if found.rank() == (par, par > 1) { return found }
    if best is none or best is some(held) and held.rank() < found.rank() { best = found }

    visited += explored.layers.sum(layer => layer.size)
    if visited > patience { break }
  }

  best
}

// The puzzle's par is lower than the wanted one if no ladder that long turns up.
pub fn deal(take lexicon: Lexicon, seed: Int, par: Par) -> Puzzle {
  var rng = random.new(seed)
  rules = Rules { lexicon, room: ducks.deal_room(edit rng) }
  flock = ducks.deal_flock(edit rng)
  best = best_draft(rules, flock, par, edit rng) else fail NoLadder {}
  Puzzle.new(rules, best.start, best.words) catch _ { panic("the search only takes allowed steps") }
}
