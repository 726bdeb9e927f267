// Why the search misses no ladder, and so finds a shortest one, and why it ends.
part of search

pub spec fn has_flock(flocks: Flocks, flock: Flock) -> Bool { flocks & (u64(1) << flock) != 0 }

// There's no bit above the largest room's.
pub spec fn are_flocks(flocks: Flocks) -> Bool { flocks < 1 << (ducks.max_room + 1) }

pub spec fn is_occupied(flocks: Flocks) -> Bool { flocks != 0 and are_flocks(flocks) }

pub spec fn holds(layer: Layer, word: WordId, flock: Flock) -> Bool {
  layer.get(word) is some(flocks) and has_flock(flocks, flock)
}

pub spec fn holds_only(layer: Layer, word: WordId, flock: Flock) -> Bool {
  holds(layer, word, flock) and every other: WordId, count: Flock {
    if holds(layer, other, count) { other == word and count == flock }
  }
}

// One of the layers up to this depth has the word with this flock.
pub spec fn is_within(layers: [Layer], depth: Int, word: WordId, flock: Flock) -> Bool {
  any at in 0..layers.size { at <= depth and holds(layers[at], word, flock) }
}

// The referee allows this rung. It's `ladder.follows`, for words that are given by their ids.
pub spec fn is_move(rules: Rules, from: WordId, before: Flock, to: WordId, after: Flock) -> Bool {
  words = rules.lexicon.words
  from < words.size and to < words.size and after <= rules.room.capacity and any slip: Slip {
    slips.is_slip(slip, words[from], words[to])
      and after == rules.room.effect(slip).applied_to(before)
  }
}

pub spec fn rung_at(rules: Rules, word: WordId, flock: Flock) -> Rung {
  Rung { word: rules.lexicon.words.get(word) else "", flock }
}

spec fn is_move_from(rules: Rules, from: WordId, flocks: Flocks, to: WordId, after: Flock) -> Bool {
  any before: Flock {
    has_flock(flocks, before) and is_move(rules, from, before, to, after)
  }
}

// `whole` has what the two parts have, and they have nothing in common.
spec fn is_split(whole: Layer, first: Layer, second: Layer) -> Bool {
  every word: WordId, flock: Flock {
    holds(whole, word, flock) == (holds(first, word, flock) or holds(second, word, flock))
      and not (holds(first, word, flock) and holds(second, word, flock))
  }
}

// The layer has gained just what has newly been seen.
spec fn gains_alike(was_seen: Layer, seen: Layer, was_layer: Layer, layer: Layer) -> Bool {
  every word: WordId, flock: Flock {
    is_new = holds(seen, word, flock) and not holds(was_seen, word, flock)
    holds(layer, word, flock) == (holds(was_layer, word, flock) or is_new)
  }
}

// Every move from the layer ends in `seen`.
spec fn leads_into(rules: Rules, layer: Layer, seen: Layer) -> Bool {
  every from: WordId, before: Flock, to: WordId, after: Flock {
    if holds(layer, from, before) and is_move(rules, from, before, to, after) {
      holds(seen, to, after)
    }
  }
}

// Every move from one of the first `count` layers ends no later than the next.
pub spec fn is_explored(rules: Rules, layers: [Layer], count: Int) -> Bool {
  count <= layers.size and every depth in 0..count {
    every from: WordId, before: Flock, to: WordId, after: Flock {
      if holds(layers[depth], from, before) and is_move(rules, from, before, to, after) {
        is_within(layers, depth + 1, to, after)
      }
    }
  }
}

// The layer's words are listed, and each has a flock.
pub spec fn is_tidy(rules: Rules, layer: Layer) -> Bool {
  every word, flocks in layer { word < rules.lexicon.words.size and is_occupied(flocks) }
}

// Some move from the layer ends at this word and flock.
pub spec fn is_reached_from(rules: Rules, layer: Layer, to: WordId, after: Flock) -> Bool {
  any from: WordId, before: Flock {
    holds(layer, from, before) and is_move(rules, from, before, to, after)
  }
}

pub spec fn comes_from(rules: Rules, earlier: Layer, layer: Layer) -> Bool {
  every word: WordId, flock: Flock {
    if holds(layer, word, flock) { is_reached_from(rules, earlier, word, flock) }
  }
}

// There's a way back to the start from all that the layers hold.
pub spec fn is_traceable(rules: Rules, layers: [Layer]) -> Bool {
  (every layer in layers { is_tidy(rules, layer) })
    and every depth in 1..layers.size { comes_from(rules, layers[depth - 1], layers[depth]) }
}

pub spec fn is_rung_within(rules: Rules, layers: [Layer], depth: Int, rung: Rung) -> Bool {
  rules.lexicon.words.find(rung.word) is some(word)
    and is_within(layers, depth, WordId(word), rung.flock)
}

// A ladder can't outrun the search: its nth rung is in one of the layers up to n.
proof fn keeps_up(rules: Rules, layers: [Layer], count: Int, rungs: [Rung], at: Int) {
  require is_explored(rules, layers, count) and ladder.is_ladder(rules, rungs)
  require is_rung_within(rules, layers, 0, rungs[0])
  require 0 <= at < rungs.size and (at <= count or count == layers.size)
  claim is_rung_within(rules, layers, at, rungs[at])

  if at > 0 {
    keeps_up(rules, layers, count, rungs, at - 1)
    from = WordId(rules.lexicon.words.find(rungs[at - 1].word) else 0)
    to = WordId(rules.lexicon.words.find(rungs[at].word) else 0)
    prove is_move(rules, from, rungs[at - 1].flock, to, rungs[at].flock)
  }
}

pub proof fn unreached_is_further(rules: Rules, layers: [Layer], from: Rung, to: Rung, depth: Int) {
  require is_explored(rules, layers, layers.size - 1) and depth <= layers.size
  require is_rung_within(rules, layers, 0, from)
    and not is_rung_within(rules, layers, depth - 1, to)
  claim ladder.takes_at_least(rules, from, to, depth)

  prove every other: ladder.Route {
    if ladder.joins(rules, other.rungs, from, to) { other.rungs.size > depth }
  } by {
    if other.rungs.size <= depth {
      keeps_up(rules, layers, layers.size - 1, other.rungs, other.rungs.size - 1)
    }
  }
}

proof fn unreached_is_dead_end(rules: Rules, layers: [Layer], from: Rung, to: Rung) {
  require is_explored(rules, layers, layers.size)
  require is_rung_within(rules, layers, 0, from)
    and not is_rung_within(rules, layers, layers.size, to)
  claim ladder.is_dead_end(rules, from, to)

  prove every other: ladder.Route { not ladder.joins(rules, other.rungs, from, to) } by {
    if ladder.joins(rules, other.rungs, from, to) {
      keeps_up(rules, layers, layers.size, other.rungs, other.rungs.size - 1)
    }
  }
}

// A place is a word with a flock. Places are numbered by word, and then by flock.
const places_per_word = ducks.max_room + 1

spec fn place_count(rules: Rules) -> Int { rules.lexicon.words.size * places_per_word }

spec fn has_place(layer: Layer, place: Int) -> Bool {
  any word: WordId, flock: Flock {
    place == word * places_per_word + flock and holds(layer, word, flock)
  }
}

// How many of the first `count` places haven't been seen.
spec fn unseen(seen: Layer, count: Int) -> Int {
  if count <= 0 { return 0 }
  unseen(seen, count - 1) + if has_place(seen, count - 1) { 0 } else { 1 }
}

proof fn seeing_leaves_fewer(before: Layer, after: Layer, fresh: Int, count: Int) {
  require every word: WordId, flock: Flock {
    if holds(before, word, flock) { holds(after, word, flock) }
  }

  require has_place(after, fresh) and not has_place(before, fresh)
  claim 0 <= unseen(after, count) <= unseen(before, count)
  claim if fresh < count { unseen(after, count) < unseen(before, count) }

  if count > 0 { seeing_leaves_fewer(before, after, fresh, count - 1) }
}

// Each layer has a place that no earlier one has, so the search runs out of places.
proof fn new_layer_leaves_fewer(rules: Rules, earlier: Search, later: Search) {
  depth = earlier.layers.size

  require later.layers.size == depth + 1
  require every at in 0..depth { identical(later.layers[at], earlier.layers[at]) }
  require is_tidy(rules, later.layers[depth]) and not later.layers[depth].is_empty()

  claim 0 <= unseen(later.seen, place_count(rules)) < unseen(earlier.seen, place_count(rules))

  word = later.layers[depth].keys()[0]
  flock = members(later.layers[depth][word])[0]
  prove holds(later.layers[depth], word, flock)
  prove holds(later.seen, word, flock) and not holds(earlier.seen, word, flock)
  seeing_leaves_fewer(earlier.seen, later.seen, word * places_per_word + flock, place_count(rules))
}
