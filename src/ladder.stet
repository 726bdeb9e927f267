// The referee. The player's ladder, par's and each hint's are all built here, a rung at a time.
import ./ducks { Flock, Room }
import ./lexicon { Lexicon }
import ./slips { Slip }

pub data Rung { word: Text, flock: Flock }
pub data Rules { lexicon: Lexicon, room: Room }

pub type Refusal = unlisted | same_word | too_far | too_few(Slip) | too_many(Slip)

// A listed word, with a flock that fits the room.
pub spec fn is_sound(rules: Rules, rung: Rung) -> Bool {
  rules.lexicon.words.has(rung.word) and 0 <= rung.flock <= rules.room.capacity
}

// The words are one edit apart, and the flock has changed by that slip's effect.
pub spec fn follows(rules: Rules, from: Rung, to: Rung) -> Bool {
  slips.is_one_edit(from.word, to.word) and any slip: Slip {
    slips.is_slip(slip, from.word, to.word)
      and to.flock == rules.room.effect(slip).applied_to(from.flock)
  }
}

pub spec fn is_ladder(rules: Rules, rungs: [Rung]) -> Bool {
  rungs.size > 0
    and (every i in 0..rungs.size { is_sound(rules, rungs[i]) })
    and (every i in 1..rungs.size { follows(rules, rungs[i - 1], rungs[i]) })
}

// Any list of rungs that a claim may compare a ladder with. It has no limit on its length.
pub spec data Route { rungs: List<Rung> }

pub spec fn joins(rules: Rules, rungs: [Rung], from: Rung, to: Rung) -> Bool {
  is_ladder(rules, rungs) and rungs[0] == from and rungs[rungs.size - 1] == to
}

// Every ladder between these two has at least this many rungs above its start.
pub spec fn takes_at_least(rules: Rules, from: Rung, to: Rung, height: Int) -> Bool {
  every other: Route {
    if joins(rules, other.rungs, from, to) { other.rungs.size > height }
  }
}

// No ladder of any length gets from one to the other.
pub spec fn is_dead_end(rules: Rules, from: Rung, to: Rung) -> Bool {
  every other: Route { not joins(rules, other.rungs, from, to) }
}

// Saying these words, one after another, is allowed and gets from one rung to the other.
pub spec fn leads(rules: Rules, from: Rung, words: [Text], to: Rung) -> Bool {
  if words.size == 0 { return from == to }
  any next: Rung {
    next.word == words[0]
      and is_sound(rules, next)
      and follows(rules, from, next)
      and leads(rules, next, words[1..], to)
  }
}

pub spec fn is_allowed(rules: Rules, from: Rung, word: Str) -> Bool {
  rules.lexicon.words.has(word) and any slip: Slip {
    slips.is_slip(slip, from.word, word)
      and 0 <= rules.room.effect(slip).applied_to(from.flock) <= rules.room.capacity
  }
}

// Returns the rung that saying this word leads to.
pub fn Rules.step(self, from: Rung, word: Str) -> Rung {
  claim succeeds == is_allowed(self, from, word)
  claim if succeeds {
    result.word == word and is_sound(self, result) and follows(self, from, result)
  }

  // No other flock would have kept the rules.
  claim every next: Rung {
    if next.word == word and is_sound(self, next) and follows(self, from, next) {
      succeeds and result == next
    }
  }

  // The reason for a refusal is true.
  claim if fails :unlisted { not @lexicon.words.has(word) }
  claim if fails :same_word { word == from.word }
  claim if fails :too_far { word != from.word and not slips.is_one_edit(from.word, word) }
  claim if fails :too_few(slip) and from.flock <= @room.capacity {
    slips.is_slip(slip, from.word, word) and @room.effect(slip).applied_to(from.flock) < 0
  }

  claim if fails :too_many(slip) {
    slips.is_slip(slip, from.word, word)
      and @room.effect(slip).applied_to(from.flock) > @room.capacity
  }

  if @lexicon.find(word) is none { fail Refusal.unlisted }
  if word == from.word { fail Refusal.same_word }
  slip = slips.between(from.word, word) else fail Refusal.too_far
  flock = @room.flock_after(slip, from.flock) else {
    if @room.effect(slip) is :remove(_) { fail Refusal.too_few(slip) }
    fail Refusal.too_many(slip)
  }

  Rung { word, flock }
}

// Returns the ladder that saying these words builds, with `start` as its first rung.
pub fn Rules.climb(self, start: Rung, words: [Text]) -> List<Rung> {
  proved require is_sound(self, start)
  claim if succeeds { is_ladder(self, result) and result[0] == start }
  claim if succeeds { result.size == words.size + 1 }
  claim if succeeds {
    every i in 0..words.size { result[i + 1].word == words[i] }
  }

  claim every end: Rung {
    if leads(self, start, words, end) { succeeds and result[words.size] == end }
  }

  var rungs: List<Rung> = [start]
  for at, word in words {
    invariant every end: Rung {
      if leads(self, start, words, end) { leads(self, rungs[at], words[at..], end) }
    }

    rungs.push(@step(rungs[at], word))
  }

  rungs
}

// Checks a ladder that comes from outside.
pub fn Rules.allows(self, rungs: [Rung]) -> Bool {
  claim never panics
  claim result == is_ladder(self, rungs)

  start = rungs.first() else return false
  if @lexicon.find(start.word) is none or start.flock > @room.capacity { return false }
  for at in 1..rungs.size {
    next = @step(rungs[at - 1], rungs[at].word) catch _ { return false }
    if next != rungs[at] { return false }
  }

  true
}

// If a rung of a ladder is a dead end, so is every rung above it.
pub proof fn dead_ends_stay_dead(rules: Rules, rungs: [Rung], target: Rung, dead: Int) {
  require is_ladder(rules, rungs) and 0 <= dead < rungs.size
  require is_dead_end(rules, rungs[dead], target)
  claim every above in dead..rungs.size { is_dead_end(rules, rungs[above], target) }
  decreases rungs.size - dead

  if dead + 1 < rungs.size {
    prove every onward: Route { not joins(rules, onward.rungs, rungs[dead + 1], target) } by {
      longer = Route { rungs: [rungs[dead]] + onward.rungs }
      prove not joins(rules, longer.rungs, rungs[dead], target)
    }

    dead_ends_stay_dead(rules, rungs, target, dead + 1)
  }
}

// If every way to the target by one rung of a ladder has this height in all, so has every way by a
// rung above it.
pub proof fn detours_stay_long(rules: Rules, rungs: [Rung], target: Rung, at: Int, height: Int) {
  require is_ladder(rules, rungs) and 0 <= at < rungs.size
  require takes_at_least(rules, rungs[at], target, height - at)
  claim every above in at..rungs.size {
    takes_at_least(rules, rungs[above], target, height - above)
  }

  decreases rungs.size - at

  if at + 1 < rungs.size {
    prove every onward: Route {
      if joins(rules, onward.rungs, rungs[at + 1], target) { onward.rungs.size > height - at - 1 }
    } by {
      longer = Route { rungs: [rungs[at]] + onward.rungs }
      prove joins(rules, longer.rungs, rungs[at], target)
    }

    detours_stay_long(rules, rungs, target, at + 1, height)
  }
}

// A ladder is one of those that `is_dead_end` and `takes_at_least` speak of.
pub proof fn ladder_counts(rules: Rules, rungs: [Rung], height: Int) {
  require is_ladder(rules, rungs)
  claim not is_dead_end(rules, rungs[0], rungs[rungs.size - 1])
  claim if takes_at_least(rules, rungs[0], rungs[rungs.size - 1], height) { rungs.size > height }
}
