// A breadth-first search over pairs of a word and a flock. It only proposes ladders: the referee
// climbs each one before a player hears of it.
import ./ducks { Flock, Room }
import ./ladder { Rules, Rung }
import ./lexicon { WordId }
import ./slips { Slip }

// A set of flocks, with a bit for each. A word is then visited once for all of its flocks.
pub type Flocks = u64

pub type Search {
  // Layer n has the flocks with which each word can be reached in n rungs, and no fewer.
  pub readonly layers: List<Map<WordId, Flocks>>,
  seen: Map<WordId, Flocks>,
}

fn only(flock: Flock) -> Flocks { u64(1) << flock }

pub fn members(flocks: Flocks) -> List<Flock> {
  var found = List<Flock>()
  for flock in 0..=ducks.max_room {
    if flocks & only(flock) != 0 { found.push(flock) }
  }

  found
}

fn flocks_after(room: Room, slip: Slip, before: [Flock]) -> Flocks {
  var after: Flocks = 0
  for flock in before {
    if room.flock_after(slip, flock) is some(next) { after |= only(next) }
  }

  after
}

pub fn Search.new(word: WordId, flock: Flock) -> Search {
  start = Map.of_pairs([(word, only(flock))])
  Search { layers: [start], seen: start }
}

// The number of rungs to the last layer.
pub fn Search.depth(self) -> Int { @layers.size - 1 }

// Adds a layer, or returns false if there's nowhere new to go.
pub fn Search.deepen(edit self, rules: Rules) -> Bool {
  var layer = Map<WordId, Flocks>()
  for word, flocks in @layers[@depth()] {
    before = members(flocks)
    after = Slip.all.map(slip => flocks_after(rules.room, slip, before))
    for link in rules.lexicon.links(word) {
      fresh = after[Int(link.slip)] & ~(@seen.get(link.to) else 0)
      if fresh == 0 { continue }
      @seen.get_or_insert(link.to, 0) |= fresh
      layer.get_or_insert(link.to, 0) |= fresh
    }
  }

  if layer.is_empty() { return false }
  @layers.push(layer)
  true
}

fn Search.reaches(self, depth: Int, word: WordId, flock: Flock) -> Bool {
  @layers[depth].get(word) is some(flocks) and flocks & only(flock) != 0
}

// Returns a word and a flock in the layer before `depth` that lead to these.
fn Search.source(self, rules: Rules, depth: Int, word: WordId, flock: Flock) -> (WordId, Flock) {
  for link in rules.lexicon.links(word) {
    flocks = @layers[depth - 1].get(link.to) else continue
    slip = slips.between(rules.lexicon.words[link.to], rules.lexicon.words[word])
      else panic("a link can be followed both ways")
    for earlier in members(flocks) {
      if rules.room.flock_after(slip, earlier) == flock { return (link.to, earlier) }
    }
  }

  panic("all that's in a layer came from the layer before")
}

// Returns the words to say, to get from the start to this word and flock in the layer at `depth`.
pub fn Search.words_to(self, rules: Rules, depth: Int, word: WordId, flock: Flock) -> List<Text> {
  require @reaches(depth, word, flock)

  var words = List<Text>(), place = (word, flock)
  for layer in reverse 1..=depth {
    words.push(rules.lexicon.words[place.0])
    place = @source(rules, layer, place.0, place.1)
  }

  words.reversed()
}

fn shortest_words(rules: Rules, from: Rung, to: Rung) -> List<Text>? {
  target = try rules.lexicon.find(to.word)
  var search = Search.new(try rules.lexicon.find(from.word), from.flock)
  while not search.reaches(search.depth(), target, to.flock) {
    if not search.deepen(rules) { return none }
  }

  search.words_to(rules, search.depth(), target, to.flock)
}

// Returns a shortest ladder between the rungs, including both, or none if there isn't one.
pub fn shortest_ladder(rules: Rules, from: Rung, to: Rung) -> List<Rung>? {
  proved require ladder.is_sound(rules, from)
  claim if result is some(rungs) {
    ladder.is_ladder(rules, rungs) and rungs[0] == from and rungs[rungs.size - 1] == to
  }

  words = try shortest_words(rules, from, to)
  rungs = rules.climb(from, words) catch _ { panic("the search only takes allowed steps") }
  if rungs[rungs.size - 1] != to { panic("the search ends at its target") }
  rungs
}
