// Why the index of fingerprints finds every word that's one edit away.
part of lexicon

spec fn hash_of(letters: [u8]) -> u64 {
  last = letters.last() else return 0
  hash_of(letters[..letters.size - 1]) +% letter_hash(u64.wrap(letters.size - 1), last)
}

spec fn is_fingerprint(fingerprint: Int, word: [u8]) -> Bool {
  fingerprint == hash_of(word)
    or any gap in 0..word.size { fingerprint == hash_of(word.without(gap)) }
}

spec fn is_indexed(index: [(u64, WordId)], id: Int, word: [u8]) -> Bool {
  every fingerprint: u64 {
    if is_fingerprint(fingerprint, word) {
      any entry in index { entry.0 == fingerprint and entry.1 == id }
    }
  }
}

// Moving the gap along by one letter changes one term of the sum.
proof fn gap_moves(word: [u8], at: Int) {
  require 1 <= at < word.size

  place = u64.wrap(at - 1)
  claim hash_of(word.without(at))
    == hash_of(word.without(at - 1))
      -% letter_hash(place, word[at])
      +% letter_hash(place, word[at - 1])

  if at < word.size - 1 { gap_moves(word[..word.size - 1], at) }
}

proof fn neighbors_share_a_fingerprint(from: [u8], to: [u8]) {
  require slips.is_one_edit(from, to)
  claim any shared: u64 { is_fingerprint(shared, from) and is_fingerprint(shared, to) }

  prove every at in 0..max(from.size, to.size) {
    if slips.is_edit_at(from, to, at) {
      any shared: u64 { is_fingerprint(shared, from) and is_fingerprint(shared, to) }
    }
  } by {
    short_from = if from.size < to.size { from } else { from.without(at) }
    short_to = if to.size < from.size { to } else { to.without(at) }
    prove short_from == short_to
    shared = hash_of(short_from)
    prove is_fingerprint(shared, from) and is_fingerprint(shared, to)
  }
}
