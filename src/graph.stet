// What a search explores: a puzzle's rules, with the links between words worked out as they're
// needed. A search comes back to a word whenever it gets there with new flocks, and a deal or a
// hint takes many searches, so each word's links are kept. Most games need few of a large list's.
import ./ladder { Rules }
import ./lexicon { Link, WordId }

// They're frozen so that the graph can hand them out without copying them.
pub type Links = Frozen<List<Link>>

pub type Graph { pub readonly rules: read Rules, known: List<Links?> }
  claim @known.size == @rules.lexicon.words.size
  claim every word in 0..@known.size {
    if @known[word] is some(links) { @rules.lexicon.are_links(word, links.value) }
  }

pub fn Graph.new(rules: Rules) -> Graph {
  claim identical(result.rules, rules)

  Graph { rules, known: List.filled(rules.lexicon.words.size, none) }
}

pub fn Graph.links(edit self, word: WordId) -> Links {
  proved require word < @rules.lexicon.words.size
  claim @rules.lexicon.are_links(word, result.value)

  if @known[word] is none { @known[word] = Frozen.of(@rules.lexicon.links(word)) }
  @known[word] else panic("they've just been worked out")
}
