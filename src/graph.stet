// What a search explores: a puzzle's rules, with the links between words worked out as they're
// needed. A search comes back to a word whenever it gets there with new flocks, and a deal or a
// hint takes many searches, so each word's links are kept. Most games need few of a large list's.
import ./ladder { Rules }
import ./lexicon { Link, WordId }

pub type Graph { pub readonly rules: read Rules, known: List<List<Link>?> }
  claim @known.size == @rules.lexicon.words.size
  claim every word in 0..@known.size {
    if @known[word] is some(links) { @rules.lexicon.are_links(word, links) }
  }

pub fn Graph.new(rules: Rules) -> Graph {
  claim identical(result.rules, rules)

  Graph { rules, known: List.filled(rules.lexicon.words.size, none) }
}

// Lends the word's links to `use`, since a borrow of them couldn't outlive this call.
pub fn Graph.with_links(edit self, word: WordId, use: fn([Link])) {
  proved require word < @rules.lexicon.words.size

  if @known[word] is none { @known[word] = @rules.lexicon.links(word) }
  use(@known[word] else panic("they've just been worked out"))
}
