// The links that searches have already worked out. A search comes back to a word whenever it gets
// there with new flocks, and a deal or a hint takes many searches. Words are only added as they're
// visited, since most games need few of a large list's.
import ./lexicon { Lexicon, Link, WordId }

pub type LinkCache { by_word: List<List<Link>?> }

// All that it holds is true of this lexicon.
pub spec fn LinkCache.is_for(self, lexicon: Lexicon) -> Bool {
  @by_word.size == lexicon.words.size and every word in 0..@by_word.size {
    if @by_word[word] is some(links) { lexicon.are_links(word, links) }
  }
}

pub spec fn LinkCache.has(self, word: WordId) -> Bool { @by_word.get(word) is some(some(_)) }

pub fn LinkCache.new(lexicon: Lexicon) -> LinkCache {
  claim result.is_for(lexicon)

  LinkCache { by_word: List.filled(lexicon.words.size, none) }
}

pub fn LinkCache.add(edit self, lexicon: Lexicon, word: WordId) {
  proved require @is_for(lexicon) and word < lexicon.words.size
  claim @is_for(lexicon) and @has(word) and lexicon.are_links(word, @links(word))

  if @by_word[word] is none { @by_word[word] = lexicon.links(word) }
}

pub fn LinkCache.links(self, word: WordId) -> [Link] {
  proved require @has(word)

  @by_word[word] else panic("the word has been added")
}
