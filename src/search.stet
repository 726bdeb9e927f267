// A breadth-first search over pairs of a word and a flock. It only proposes ladders: the referee
// climbs each one before a player hears of it.
part proofs/search

import ./ducks { Flock, Room }
import ./graph { Graph }
import ./ladder { Rules, Rung }
import ./lexicon { WordId }
import ./slips { Slip }

// A set of flocks, with a bit for each. A word is then visited once for all of its flocks.
pub type Flocks = u64

pub type Layer = Map<WordId, Flocks>

pub type Search {
  // Layer n has the flocks with which each word can be reached in n rungs, and no fewer.
  pub readonly layers: List<Layer>,
  seen: Layer,
}
  claim @layers.size > 0
  claim every word: WordId, flock: Flock {
    holds(@seen, word, flock) == is_within(@layers, @layers.size - 1, word, flock)
  }
  claim every depth in 0..@layers.size {
    every word: WordId, flock: Flock {
      if holds(@layers[depth], word, flock) { not is_within(@layers, depth - 1, word, flock) }
    }
  }

fn only(flock: Flock) -> Flocks { u64(1) << flock }

pub fn members(flocks: Flocks) -> List<Flock> {
  claim every flock: Flock { result.has(flock) == has_flock(flocks, flock) }
  claim if is_occupied(flocks) { not result.is_empty() }

  var found = List<Flock>()
  for flock in 0..=ducks.max_room {
    if flocks & only(flock) != 0 { found.push(flock) }
  }

  found
}

fn flocks_after(room: Room, slip: Slip, before: [Flock]) -> Flocks {
  claim are_flocks(result)
  claim every next: Flock {
    has_flock(result, next) == any flock in before { room.flock_after(slip, flock) == next }
  }

  var after: Flocks = 0
  for flock in before {
    if room.flock_after(slip, flock) is some(next) { after |= only(next) }
  }

  after
}

pub fn Search.new(word: WordId, flock: Flock) -> Search {
  claim result.layers.size == 1 and holds_only(result.layers[0], word, flock)
  claim every other, flocks in result.layers[0] { other == word and is_occupied(flocks) }

  start = Map.of_pairs([(word, only(flock))])
  Search { layers: [start], seen: start }
}

// The number of rungs to the last layer.
pub fn Search.depth(self) -> Int { @layers.size - 1 }

// Adds a layer, or returns false if there's nowhere new to go.
pub fn Search.deepen(edit self, edit graph: Graph) -> Bool {
  proved require is_explored(graph.rules, @layers, @layers.size - 1)
  proved require is_traceable(graph.rules, @layers)
  claim never panics
  claim is_explored(graph.rules, @layers, old @layers.size) and is_traceable(graph.rules, @layers)
  claim @layers.size == old @layers.size + if result { 1 } else { 0 }
  claim if result { not @layers[@layers.size - 1].is_empty() }
  claim every depth in 0..old @layers.size { identical(@layers[depth], (old @layers)[depth]) }

  layer = next_layer(edit graph, @layers[@depth()], edit @seen)
  if layer.is_empty() { return false }
  @layers.push(layer)
  true
}

// Searches from this word and flock to this depth, or until there's nowhere new to go.
pub fn Search.up_to(edit graph: Graph, word: WordId, flock: Flock, depth: Int) -> Search {
  proved require word < graph.rules.lexicon.words.size
  claim never panics
  claim is_traceable(graph.rules, result.layers)
  claim holds_only(result.layers[0], word, flock) and result.depth() <= max(depth, 0)
  claim is_explored(graph.rules, result.layers, result.depth())
  claim if depth > 0 { is_explored(graph.rules, result.layers, 1) }

  var search = Search.new(word, flock)
  while search.depth() < depth {
    if not search.deepen(edit graph) { break }
  }

  search
}

// Returns all that's one rung from the last layer and hasn't been seen, and marks it as seen.
fn next_layer(edit graph: Graph, last: Layer, edit seen: Layer) -> Layer {
  proved require is_tidy(graph.rules, last)
  claim is_tidy(graph.rules, result) and comes_from(graph.rules, last, result)
  claim is_split(seen, old seen, result)
  claim leads_into(graph.rules, last, seen)

  var layer = Layer()
  for word, flocks in last {
    invariant is_tidy(graph.rules, layer) and comes_from(graph.rules, last, layer)

    // The new layer is just what has been seen since the loop began.
    invariant is_split(seen, old seen, layer)

    invariant every from: WordId, before: Flock, to: WordId, after: Flock {
      if holds(last, from, before)
          and not _rest.has(from)
          and is_move(graph.rules, from, before, to, after) {
        holds(seen, to, after)
      }
    }

    visit(edit graph, word, flocks, edit seen, edit layer)
  }

  layer
}

// Takes every slip from this word, with each of these flocks.
fn visit(edit graph: Graph, word: WordId, flocks: Flocks, edit seen: Layer, edit layer: Layer) {
  proved require word < graph.rules.lexicon.words.size and is_tidy(graph.rules, layer)
  claim is_tidy(graph.rules, layer)
  claim every to: WordId, next: Flock {
    holds(seen, to, next)
      == (holds(old seen, to, next) or is_move_from(graph.rules, word, flocks, to, next))
  }

  claim gains_alike(old seen, seen, old layer, layer)

  rules = graph.rules
  before = members(flocks)
  var after: [Flocks; 7] = [0; 7]  // one for each slip, in an array so that it takes no allocation
  for slip in Slip.all { after[Int(slip)] = flocks_after(rules.room, slip, before) }
  prove every slip: Slip { after[Int(slip)] == flocks_after(rules.room, slip, before) }

  graph.with_links(word, links => {
    prove every link in links {
      every next: Flock {
        has_flock(after[Int(link.slip)], next) == is_move_from(rules, word, flocks, link.to, next)
      }
    }

    for at, link in links {
      invariant every to: WordId, next: Flock {
        holds(seen, to, next)
          == (holds(old seen, to, next)
            or (is_move_from(rules, word, flocks, to, next)
              and any i in 0..at { links[i].to == to }))
      }

      invariant gains_alike(old seen, seen, old layer, layer)
      invariant is_tidy(rules, layer)

      admit(link.to, after[Int(link.slip)], edit seen, edit layer)
    }
  })
}

// Adds to the layer those of the word's flocks that haven't been seen, and marks them as seen.
fn admit(word: WordId, flocks: Flocks, edit seen: Layer, edit layer: Layer) {
  proved require are_flocks(flocks) and every _, held in layer { is_occupied(held) }
  claim every other: WordId, flock: Flock {
    holds(seen, other, flock)
      == (holds(old seen, other, flock) or (other == word and has_flock(flocks, flock)))
  }

  claim gains_alike(old seen, seen, old layer, layer)
  claim every other, held in layer {
    is_occupied(held) and (other == word or (old layer).has(other))
  }

  fresh = flocks & ~(seen.get(word) else 0)
  if fresh == 0 { return }
  spec held = layer.get(word) else 0
  prove is_occupied(held | fresh)
  seen.get_or_insert(word, 0) |= fresh
  layer.get_or_insert(word, 0) |= fresh
}

fn Search.reaches(self, depth: Int, word: WordId, flock: Flock) -> Bool {
  proved require 0 <= depth < @layers.size
  claim result == holds(@layers[depth], word, flock)

  @layers[depth].get(word) is some(flocks) and flocks & only(flock) != 0
}

// Returns a word and a flock in the layer before `depth` that lead to these. It goes straight to
// the lexicon for links, since tracing a ladder back needs only one word's for each rung.
fn Search.source(self, rules: Rules, depth: Int, word: WordId, flock: Flock) -> (WordId, Flock) {
  proved require 1 <= depth < @layers.size
    and is_reached_from(rules, @layers[depth - 1], word, flock)
  claim never panics
  claim holds(@layers[depth - 1], result.0, result.1)
  claim is_move(rules, result.0, result.1, word, flock)

  links = rules.lexicon.links(word)
  prove every from: WordId, before: Flock {
    if is_move(rules, from, before, word, flock) {
      any link in links { link.to == from }
    }
  } by {
    prove slips.is_one_edit(rules.lexicon.words[word], rules.lexicon.words[from])
  }

  for at, link in links {
    invariant every tried in links[..at] {
      every before: Flock {
        not (holds(@layers[depth - 1], tried.to, before)
          and is_move(rules, tried.to, before, word, flock))
      }
    }

    flocks = @layers[depth - 1].get(link.to) else continue
    slip = slips.between(rules.lexicon.words[link.to], rules.lexicon.words[word])
      else panic("a link can be followed both ways")
    for earlier in members(flocks) {
      if rules.room.flock_after(slip, earlier) == flock { return (link.to, earlier) }
    }
  }

  panic("all that's in a layer came from the layer before")
}

// Returns the words to say, to get from the start to this word and flock in the layer at `depth`.
pub fn Search.words_to(self, rules: Rules, depth: Int, word: WordId, flock: Flock) -> List<Text> {
  proved require 0 <= depth < @layers.size and holds(@layers[depth], word, flock)
  proved require is_traceable(rules, @layers)
  claim never panics
  claim result.size == depth
  claim if depth > 0 { result[depth - 1] == rules.lexicon.words[word] }
  spec target = rung_at(rules, word, flock)
  claim every start: WordId, count: Flock {
    if holds_only(@layers[0], start, count) {
      ladder.leads(rules, rung_at(rules, start, count), result, target)
    }
  }

  var words = List<Text>(), place = (word, flock)
  for layer in reverse 0..depth {
    invariant words.size == depth - layer and holds(@layers[layer], place.0, place.1)
    invariant if words.is_empty() { place.0 == word } else { words[0] == target.word }
    invariant ladder.leads(rules, rung_at(rules, place.0, place.1), words.reversed(), target)

    spec later = words.reversed()
    spec next = rung_at(rules, place.0, place.1)
    words.push(rules.lexicon.words[place.0])
    place = @source(rules, layer + 1, place.0, place.1)
    prove words.reversed()[0] == next.word and words.reversed()[1..] == later
    prove ladder.is_sound(rules, next)
      and ladder.follows(rules, rung_at(rules, place.0, place.1), next)
  }

  words.reversed()
}

fn shortest_words(edit graph: Graph, from: Rung, to: Rung, max_height: Size?) -> List<Text>? {
  claim if result is some(words) { ladder.leads(graph.rules, from, words, to) }
  claim if result is some(words) { ladder.takes_at_least(graph.rules, from, to, words.size) }
  claim if result is some(words) and max_height is some(most) { words.size <= most }
  claim if result is none { is_beyond(graph.rules, from, to, max_height) }

  target = try graph.rules.lexicon.find(to.word)
  start = try graph.rules.lexicon.find(from.word)
  var search = Search.new(start, from.flock)
  while not search.reaches(search.depth(), target, to.flock) {
    invariant not is_within(search.layers, search.depth() - 1, target, to.flock)
    invariant if max_height is some(most) { search.depth() <= most }
    decreases unseen(search.seen, place_count(graph.rules))

    if search.depth() == max_height {
      proof unreached_is_further(graph.rules, search.layers, from, to, search.depth() + 1)
      return none
    }

    spec earlier = search
    if not search.deepen(edit graph) {
      proof unreached_is_dead_end(graph.rules, search.layers, from, to)
      return none
    }

    proof new_layer_leaves_fewer(graph.rules, earlier, search)
  }

  proof unreached_is_further(graph.rules, search.layers, from, to, search.depth())
  search.words_to(graph.rules, search.depth(), target, to.flock)
}

// No ladder joins the rungs within this height, or at all if there's no limit.
pub spec fn is_beyond(rules: Rules, from: Rung, to: Rung, max_height: Size?) -> Bool {
  most = max_height else return ladder.is_dead_end(rules, from, to)
  ladder.takes_at_least(rules, from, to, most + 1)
}

// Returns a shortest ladder between the rungs, including both, or none if there isn't one. With
// `max_height`, it looks only that many rungs ahead.
pub fn shortest_ladder(
  edit graph: Graph,
  from: Rung,
  to: Rung,
  max_height: Size? = none,
) -> List<Rung>? {
  proved require ladder.is_sound(graph.rules, from)
  claim never panics
  claim terminates
  claim if result is some(rungs) { ladder.joins(graph.rules, rungs, from, to) }
  claim if result is some(rungs) { ladder.takes_at_least(graph.rules, from, to, rungs.size - 1) }
  claim if result is some(rungs) and max_height is some(most) { rungs.size - 1 <= most }
  claim if result is none { is_beyond(graph.rules, from, to, max_height) }

  words = try shortest_words(edit graph, from, to, max_height)
  rungs = graph.rules.climb(from, words) catch _ { panic("the search only takes allowed steps") }
  if rungs[rungs.size - 1] != to { panic("the search ends at its target") }
  rungs
}
