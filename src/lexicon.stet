// A word list, and which of its words are one slip apart.
import ./slips { Slip }

// A word's position in its lexicon.
pub type WordId = Size

pub data Link { to: WordId, slip: Slip }

pub type Lexicon {
  pub readonly words: List<Text>,  // in order, so that a file's order doesn't affect a seed's deal
  pub readonly skipped: Size,      // how many entries weren't words
  index: List<(u64, WordId)>,      // every word's fingerprints, in order
}

// Returns the entry in lower case, or none if it has anything but the letters a to z.
fn word_of(entry: [u8]) -> Text? {
  if not entry.all(byte => byte.is_letter()) { return none }
  entry.lower_ascii().into_text()
}

const byte_order_mark: [u8; 3] = [0xef, 0xbb, 0xbf]

// Reads words that are separated by whitespace.
pub fn Lexicon.parse(contents: [u8]) -> Lexicon {
  var words = List<Text>(), skipped: Size = 0
  for entry in (contents.strip_prefix(byte_order_mark) else contents).words() {
    if word_of(entry) is some(word) { words.push(word) } else { skipped += 1 }
  }

  words.sort()
  words.dedup()

  var index = List<(u64, WordId)>()
  for id, word in words {
    for fingerprint in fingerprints(word) { index.push((fingerprint, id)) }
  }

  index.sort()
  Lexicon { words, skipped, index }
}

const built_in_words: [u8] = embed "words.txt"

pub fn Lexicon.built_in() -> Lexicon { Lexicon.parse(built_in_words) }

const hash_base: u64 = 0x9e37_79b9_7f4a_7c15

// A polynomial hash, in which the letter at position i is multiplied by hash_base to the power i.
fn hash(letters: [u8]) -> u64 {
  var total: u64 = 0
  for letter in reverse letters { total = total *% hash_base +% u64(letter) }
  total
}

// Returns the hashes of the word, and of each way to leave out one of its letters. Two words that
// are one edit apart always have one of these in common.
fn fingerprints(word: [u8]) -> List<u64> {
  require not word.is_empty()

  var shortened = hash(word[1..]), weight: u64 = 1
  var found: List<u64> = [hash(word), shortened]
  for at in 1..word.size {
    // Moving the gap along changes one letter, so a long word needn't be hashed again.
    shortened = shortened +% (u64(word[at - 1]) -% u64(word[at])) *% weight
    weight = weight *% hash_base
    if word[at - 1] != word[at] { found.push(shortened) }
  }

  found
}

pub fn Lexicon.find(self, word: Str) -> WordId? {
  claim (result is not none) == @words.has(word)

  @words.find(word)
}

// Returns the words that are one slip from this one, in alphabetical order.
pub fn Lexicon.links(self, from: WordId) -> List<Link> {
  var candidates = List<WordId>()
  for fingerprint in fingerprints(@words[from]) {
    first = @index.partition_point(entry => entry.0 < fingerprint)
    for (other, id) in @index[first..] {
      if other != fingerprint { break }
      candidates.push(id)
    }
  }

  candidates.sort()
  candidates.dedup()

  // Sharing a fingerprint isn't enough: "cat" and "act" both shorten to "at".
  candidates.filter_map(to => Link { to, slip: try slips.between(@words[from], @words[to]) })
}
