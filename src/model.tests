// A slow and obvious version of the game's rules, which calls none of the code that it checks.
import ./ducks { Effect }
import ./ladder { Rules }

// Returns the position in Slip of the edit that makes `to`, by trying every edit of `from`.
fn slip_number(from: Str, to: Str) -> Int? {
  for at in 0..=from.size {
    if at < to.size {
      is_vowel = "aeiou".has(to[at])
      if "{from[..at]}{to[at..at + 1]}{from[at..]}" == to {
        return if is_vowel { 3 } else { 4 }
      }

      if at < from.size and from != to and "{from[..at]}{to[at..at + 1]}{from[at + 1..]}" == to {
        return if is_vowel != "aeiou".has(from[at]) { 2 } else if is_vowel { 0 } else { 1 }
      }
    }

    if at < from.size and "{from[..at]}{from[at + 1..]}" == to {
      return if "aeiou".has(from[at]) { 5 } else { 6 }
    }
  }

  none
}

// Returns the flock after saying `to`, or none if that isn't allowed.
pub fn flock_after(rules: Rules, from: Str, flock: Int, to: Str) -> Int? {
  if not rules.lexicon.words.any(word => word == to) { return none }
  flock_after_slip(rules, try slip_number(from, to), flock)
}

fn flock_after_slip(rules: Rules, slip: Int, flock: Int) -> Int? {
  effect: Effect = rules.room.effects[slip]
  after = match effect {
    :double => flock * 2
    :add(amount) => flock + amount
    :remove(amount) => flock - amount
  }

  if after < 0 or after > rules.room.capacity { none } else { after }
}

// Returns the fewest rungs to each word and flock that can be reached.
pub fn distances(rules: Rules, start: Str, flock: Int) -> Map<(Text, Int), Int> {
  var found = Map<(Text, Int), Int>(), queue = Deque<(Text, Int, Int)>()
  queue.push_back((start, flock, 0))
  while queue.pop_front() is some((word, count, distance)) {
    if found.has((word, count)) { continue }
    found[(word, count)] = distance
    for next in rules.lexicon.words {
      if flock_after(rules, word, count, next) is some(after) {
        queue.push_back((next, after, distance + 1))
      }
    }
  }

  found
}

// Each word's neighbors in alphabetical order, with their slips' numbers. `distances` compares
// every two words at every step, which is too slow for the built-in list.
pub type Neighbors = Map<Text, List<(Text, Int)>>

// Finds the neighbors by spelling out every edit of every word.
pub fn neighbors(words: [Text]) -> Neighbors {
  listed = Set.of(words)
  Map.of(words, word => {
    var edits = List<Text>()
    for at in 0..=word.size {
      if at < word.size { edits.push("{word[..at]}{word[at + 1..]}") }
      for letter in "abcdefghijklmnopqrstuvwxyz".chars {
        edits.push("{word[..at]}{letter}{word[at..]}")
        if at < word.size { edits.push("{word[..at]}{letter}{word[at + 1..]}") }
      }
    }

    found = Set.of(edits.filter(other => listed.has(other))).keys().sorted()
    (word, found.filter_map(other => (other, try slip_number(word, other))))
  })
}

// The words of a shortest ladder to each word and flock that can be reached, nearest first.
pub type Routes = Map<(Text, Int), List<Text>>

pub fn routes(rules: Rules, links: Neighbors, start: Str, flock: Int) -> Routes {
  var found = Routes(), queue = Deque<(Text, Int)>()
  found[(start, flock)] = []
  queue.push_back((start, flock))
  while queue.pop_front() is some((word, count)) {
    for (next, slip) in links[word] {
      after = flock_after_slip(rules, slip, count) else continue
      if found.has((next, after)) { continue }
      found[(next, after)] = found[(word, count)] + [next]
      queue.push_back((next, after))
    }
  }

  found
}

// Returns the fewest rungs to the target from each word and flock that has a ladder to it.
pub fn distances_to(
  rules: Rules,
  links: Neighbors,
  target: Str,
  flock: Int,
) -> Map<(Text, Int), Int> {
  var sources = Map<(Text, Int), List<(Text, Int)>>()
  for word, others in links {
    for (next, slip) in others {
      for count in 0..=rules.room.capacity {
        after = flock_after_slip(rules, slip, count) else continue
        sources.get_or_insert((next, after), []).push((word, count))
      }
    }
  }

  var found = Map<(Text, Int), Int>(), queue = Deque<(Text, Int)>()
  found[(target, flock)] = 0
  queue.push_back((target, flock))
  while queue.pop_front() is some(place) {
    for source in sources.get(place) else [] {
      if found.has(source) { continue }
      found[source] = found[place] + 1
      queue.push_back(source)
    }
  }

  found
}
