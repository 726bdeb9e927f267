// Deals a puzzle from a seed. The target is picked from what a search has reached, so it can be
// won.
part proofs/puzzle

import random
import ./ducks { Flock }
import ./graph { Graph }
import ./ladder { Rules, Rung }
import ./lexicon { Lexicon, WordId }
import ./search { Search }
import ./slips { Slip }

pub type Par = Int where it >= 1, "must be at least 1"

pub type Puzzle {
  pub readonly rules: Rules,
  pub readonly solution: List<Rung>,  // including the start
}
  claim @solution.size >= 2 and ladder.is_ladder(@rules, @solution)
  // No game is won before it begins.
  claim @solution[0].word != @solution[@solution.size - 1].word
  // Par can't be beaten.
  claim ladder.takes_at_least(
    @rules,
    @solution[0],
    @solution[@solution.size - 1],
    @solution.size - 1,
  )

// No two of the list's words are one edit apart.
pub data NoLadder {}

pub fn Puzzle.start(self) -> Rung { @solution[0] }
pub fn Puzzle.target(self) -> Rung { @solution[@solution.size - 1] }
pub fn Puzzle.par(self) -> Int { @solution.size - 1 }

// These words are a shortest ladder from the start to some other word.
spec fn is_par(rules: Rules, start: Rung, words: [Text]) -> Bool {
  any target: Rung {
    target.word != start.word
      and ladder.leads(rules, start, words, target)
      and ladder.takes_at_least(rules, start, target, words.size)
  }
}

// Makes the puzzle that these words solve. Fails if the referee refuses one of them.
pub fn Puzzle.new(take rules: Rules, start: Rung, words: [Text]) -> Puzzle {
  require words.last() is some(charm) and charm != start.word
  require rules.lexicon.find(start.word) is not none and start.flock <= rules.room.capacity
  proved require is_par(rules, start, words)
  claim succeeds and identical(result.rules, rules)
  claim succeeds and result.start() == start and result.par() == words.size

  solution = rules.climb(start, words)
  Puzzle { rules, solution }
}

// A puzzle that could be dealt. It's tricky if there's a shorter way to its word, which then has
// to arrive with the wrong flock.
data Draft { start: Rung, words: List<Text>, is_tricky: Bool }

fn Draft.rank(self) -> (Int, Bool) { (@words.size, @is_tricky) }

// Picks a target as far from the start as the search got. It's never the starting word, since the
// charm has been mispronounced. Returns none if the search reached no other.
fn draft(rules: Rules, start: Rung, explored: Search, edit rng: random.Rng) -> Draft? {
  proved require any word: WordId {
    word < rules.lexicon.words.size
      and rules.lexicon.words[word] == start.word
      and search.holds_only(explored.layers[0], word, start.flock)
  }

  proved require search.is_explored(rules, explored.layers, explored.depth())
  proved require search.is_traceable(rules, explored.layers)
  claim if result is some(found) { found.words.last() is some(charm) and charm != start.word }
  claim if result is some(found) {
    found.start == start
      and is_par(rules, start, found.words)
      and found.words.size <= explored.depth()
  }

  claim if result is none { stays_on(rules, explored.layers, start.word, 0) }

  for depth, layer in reverse explored.layers {
    invariant stays_on(rules, explored.layers, start.word, depth)

    others = layer.keys().filter(word => rules.lexicon.words[word] != start.word)
    tricky = others.filter(word => explored.layers[..depth].any(earlier => earlier.has(word)))
    word = rng.choice(if tricky.is_empty() { others } else { tricky }) else continue
    flock = rng.choice(search.members(layer[word])) else panic("a layer's words have flocks")
    words = explored.words_to(rules, depth, word, flock)
    spec target = search.rung_at(rules, word, flock)
    proof search.unreached_is_further(rules, explored.layers, start, target, depth)
    prove target.word != start.word and ladder.leads(rules, start, words, target)
    return Draft { start, words, is_tricky: not tricky.is_empty() }
  }

  none
}

// A list may have no tricky puzzle of the wanted par, so settle for the best one found after
// visiting this many words.
const patience = 200_000

// No word in the list is one edit from this one.
spec fn is_lonely(lexicon: Lexicon, word: Int) -> Bool {
  0 <= word < lexicon.words.size
    and every other in lexicon.words { not slips.is_one_edit(lexicon.words[word], other) }
}

// The draft starts on a listed word with this flock, and its words are a par, no more than the
// wanted one, that ends on another word.
spec fn is_fit(rules: Rules, flock: Flock, par: Par, found: Draft) -> Bool {
  is_par(rules, found.start, found.words)
    and found.start.flock == flock
    and found.words.size <= par
    and rules.lexicon.words.has(found.start.word)
    and found.words.last() is some(charm)
    and charm != found.start.word
}

fn best_draft(rules: Rules, flock: Flock, par: Par, edit rng: random.Rng) -> Draft? {
  proved require every slip: Slip { rules.room.flock_after(slip, flock) is not none }
  claim if result is some(found) { is_fit(rules, flock, par, found) }
  claim if result is none {
    every word in 0..rules.lexicon.words.size { is_lonely(rules.lexicon, word) }
  }

  var starts = List<WordId>()
  for word in 0..rules.lexicon.words.size {
    invariant starts.size == word and every earlier in 0..word { starts[earlier] == earlier }

    starts.push(word)
  }

  rng.shuffle(edit starts)

  var best: Draft? = none, visited = 0, graph = Graph(rules)
  for at, word in starts {
    invariant if best is none {
      every tried in starts[..at] { is_lonely(rules.lexicon, tried) }
    }

    explored = Search.up_to(edit graph, word, flock, par)
    start = Rung { word: rules.lexicon.words[word], flock }
    found = draft(rules, start, explored, edit rng) else {
      proof stuck_word_is_lonely(rules, explored.layers, word, flock)
      continue
    }

    // With one rung, there's no shorter way to be misled by.
    if found.rank() == (par, par > 1) { return found }
    if best is none or best is some(held) and held.rank() < found.rank() { best = found }

    visited += explored.layers.sum(layer => layer.size)
    if visited > patience { break }
  }

  best
}

// Returns the room of every puzzle with this seed, which takes no search.
pub fn room_for(seed: Int) -> ducks.Room {
  var rng = random.new(seed)
  ducks.deal_room(edit rng)
}

// The puzzle's par is lower than the wanted one if no ladder that long turns up.
pub fn deal(take lexicon: Lexicon, seed: Int, par: Par) -> Puzzle {
  // The exceptions are for overflow in the count of visited words, which would take 2^63 visits.
  claim never panics except [best_draft, prelude.Slice.sum]
  claim terminates

  // A list is refused only if no puzzle could be made from it.
  claim if fails {
    every word in 0..lexicon.words.size { is_lonely(lexicon, word) }
  }

  claim if succeeds {
    identical(result.rules.lexicon, lexicon) and result.par() <= par
  }

  claim if succeeds {
    ducks.is_fair(result.rules.room) and 5 <= result.start().flock <= 9
  }

  claim if succeeds { result.rules.room == room_for(seed) }

  var rng = random.new(seed)
  rules = Rules { lexicon, room: ducks.deal_room(edit rng) }
  flock = ducks.deal_flock(edit rng)
  best = best_draft(rules, flock, par, edit rng) else fail NoLadder {}
  Puzzle.new(rules, best.start, best.words) catch _ { panic("the search only takes allowed steps") }
}
