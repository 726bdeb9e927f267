// Why a deal finds a puzzle in any list that has two neighbors.
part of puzzle

// The layers from this depth on have no other word.
spec fn stays_on(rules: Rules, layers: [search.Layer], word: Str, depth: Int) -> Bool {
  every at in depth..layers.size {
    every id, _ in layers[at] { rules.lexicon.words.get(id) == word }
  }
}

// If any slip can follow the flock, only a word with no neighbors leaves a search nowhere to go.
proof fn stuck_word_is_lonely(rules: Rules, layers: [search.Layer], word: WordId, flock: Flock) {
  words = rules.lexicon.words

  require word < words.size
    and search.is_explored(rules, layers, 1)
    and search.holds(layers[0], word, flock)
  require every slip: Slip { rules.room.flock_after(slip, flock) is not none }
  require stays_on(rules, layers, words[word], 0)

  claim is_lonely(rules.lexicon, word)

  prove every other in 0..words.size { not slips.is_one_edit(words[word], words[other]) } by {
    if slips.between(words[word], words[other]) is some(slip)
        and rules.room.flock_after(slip, flock) is some(after) {
      prove search.is_move(rules, word, flock, WordId(other), after)
      prove words[other] != words[word]
    }
  }
}
