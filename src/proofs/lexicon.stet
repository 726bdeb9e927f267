// Why the index of fingerprints finds every word that's one edit away.
part of lexicon

spec fn wrapped(number: Int) -> Int { number.floor_mod(1 << 64) }

// The hash before it wraps.
spec fn polynomial(letters: [u8]) -> Int {
  if letters.size == 0 { 0 } else { letters[0] + hash_base * polynomial(letters[1..]) }
}

spec fn hash_of(letters: [u8]) -> Int { wrapped(polynomial(letters)) }

// What the letter at this position is multiplied by.
spec fn weight_at(at: Int) -> Int {
  if at <= 0 { 1 } else { hash_base * weight_at(at - 1) }
}

spec fn is_fingerprint(fingerprint: Int, word: [u8]) -> Bool {
  fingerprint == hash_of(word)
    or any gap in 0..word.size { fingerprint == hash_of(word.without(gap)) }
}

spec fn is_indexed(index: [(u64, WordId)], id: Int, word: [u8]) -> Bool {
  every fingerprint: u64 {
    if is_fingerprint(fingerprint, word) {
      any entry in index { entry.0 == fingerprint and entry.1 == id }
    }
  }
}

// Moving the gap along by one letter changes one term of the polynomial.
proof fn gap_moves(word: [u8], at: Int) {
  require 1 <= at < word.size
  claim polynomial(word.without(at))
    == polynomial(word.without(at - 1)) + (word[at - 1] - word[at]) * weight_at(at - 1)

  if at > 1 { gap_moves(word[1..], at - 1) }
}

proof fn gap_moves_when_wrapped(word: [u8], at: Int, shortened: u64, weight: u64) {
  require 1 <= at < word.size
  require shortened == hash_of(word.without(at - 1)) and weight == wrapped(weight_at(at - 1))
  claim shortened +% (u64(word[at - 1]) -% u64(word[at])) *% weight == hash_of(word.without(at))

  gap_moves(word, at)
}

proof fn neighbors_share_a_fingerprint(from: [u8], to: [u8]) {
  require slips.is_one_edit(from, to)
  claim any shared: u64 { is_fingerprint(shared, from) and is_fingerprint(shared, to) }

  prove every at in 0..max(from.size, to.size) {
    if slips.is_edit_at(from, to, at) {
      any shared: u64 { is_fingerprint(shared, from) and is_fingerprint(shared, to) }
    }
  } by {
    short_from = if from.size < to.size { from } else { from.without(at) }
    short_to = if to.size < from.size { to } else { to.without(at) }
    prove short_from == short_to
    shared = u64(hash_of(short_from))
    prove is_fingerprint(shared, from) and is_fingerprint(shared, to)
  }
}
