// A slow and obvious version of the game's rules, which calls none of the code that it checks.
import ./ducks { Effect }
import ./ladder { Rules }

// Returns the position in Slip of the edit that makes `to`, by trying every edit of `from`.
fn slip_number(from: Str, to: Str) -> Int? {
  for at in 0..=from.size {
    if at < to.size {
      is_vowel = "aeiou".has(to[at])
      if "{from[..at]}{to[at..at + 1]}{from[at..]}" == to {
        return if is_vowel { 3 } else { 4 }
      }

      if at < from.size and from != to and "{from[..at]}{to[at..at + 1]}{from[at + 1..]}" == to {
        return if is_vowel != "aeiou".has(from[at]) { 2 } else if is_vowel { 0 } else { 1 }
      }
    }

    if at < from.size and "{from[..at]}{from[at + 1..]}" == to {
      return if "aeiou".has(from[at]) { 5 } else { 6 }
    }
  }

  none
}

// Returns the flock after saying `to`, or none if that isn't allowed.
pub fn flock_after(rules: Rules, from: Str, flock: Int, to: Str) -> Int? {
  if not rules.lexicon.words.any(word => word == to) { return none }
  effect: Effect = rules.room.effects[try slip_number(from, to)]
  after = match effect {
    :double => flock * 2
    :add(amount) => flock + amount
    :remove(amount) => flock - amount
  }

  if after < 0 or after > rules.room.capacity { none } else { after }
}

// Returns the fewest rungs to each word and flock that can be reached.
pub fn distances(rules: Rules, start: Str, flock: Int) -> Map<(Text, Int), Int> {
  var found = Map<(Text, Int), Int>(), queue = Deque<(Text, Int, Int)>()
  queue.push_back((start, flock, 0))
  while queue.pop_front() is some((word, count, distance)) {
    if found.has((word, count)) { continue }
    found[(word, count)] = distance
    for next in rules.lexicon.words {
      if flock_after(rules, word, count, next) is some(after) {
        queue.push_back((next, after, distance + 1))
      }
    }
  }

  found
}
