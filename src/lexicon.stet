// A word list, and which of its words are one slip apart.
part proofs/lexicon

import splitmix
import ./slips { Slip }

// A word's position in its lexicon.
pub type WordId = Size

pub data Link { to: WordId, slip: Slip }

pub type Lexicon {
  pub readonly words: List<Text>,  // in order, so that a file's order doesn't affect a seed's deal
  pub readonly skipped: Size,      // how many entries weren't words
  index: List<(u64, WordId)>,      // every word's fingerprints, in order
}
  claim every word in @words { not word.is_empty() }
  claim every (_, id) in @index { id < @words.size }
  claim every j in 0..@words.size {
    every i in 0..j { @words[i] < @words[j] }
  }
  claim every j in 0..@index.size {
    every i in 0..j { @index[i].0 <= @index[j].0 }
  }
  claim every id in 0..@words.size { is_indexed(@index, id, @words[id]) }

spec fn is_all_letters(entry: [u8]) -> Bool {
  every byte in entry { byte is 'a'..='z' | 'A'..='Z' }
}

// The word is this entry in lower case, and has only the letters a to z.
spec fn spells(entry: [u8], word: [u8]) -> Bool {
  word.size == entry.size and every i in 0..word.size {
    word[i] is 'a'..='z' and (entry[i] == word[i] or entry[i] == word[i] - ('a' - 'A'))
  }
}

// Returns the entry in lower case, or none if it has anything but the letters a to z.
fn word_of(entry: [u8]) -> Text? {
  claim (result is not none) == is_all_letters(entry)
  claim if result is some(word) { spells(entry, word) }

  if not entry.all(byte => byte.is_letter()) { return none }
  entry.lower_ascii().into_text()
}

const byte_order_mark: [u8; 3] = [0xef, 0xbb, 0xbf]

// The runs of bytes between whitespace, after any byte order mark.
spec fn entries_of(contents: [u8]) -> [[u8]] {
  (if contents.starts_with([0xef, 0xbb, 0xbf]) { contents[3..] } else { contents }).word_list()
}

// Reads words that are separated by whitespace.
pub fn Lexicon.parse(contents: [u8]) -> Lexicon {
  claim never panics
  claim terminates

  spec entries = entries_of(contents)
  claim every word in result.words {
    any entry in entries { spells(entry, word) }
  }

  claim every entry in entries {
    if is_all_letters(entry) {
      any word in result.words { spells(entry, word) }
    }
  }

  claim result.skipped == entries.count(entry => not is_all_letters(entry))

  var words = List<Text>(), skipped: Size = 0
  spec var done = 0
  for entry in (contents.strip_prefix(byte_order_mark) else contents).words() {
    invariant 0 <= done <= entries.size and _rest.remaining() == entries[done..]
    invariant every word in words {
      any i in 0..done { spells(entries[i], word) }
    }

    invariant every i in 0..done {
      if is_all_letters(entries[i]) {
        any word in words { spells(entries[i], word) }
      }
    }

    invariant skipped <= done and every word in words { not word.is_empty() }
    invariant skipped == entries[..done].count(each => not is_all_letters(each))

    spec done += 1
    if word_of(entry) is some(word) { words.push(word) } else { skipped += 1 }
  }

  words.sort()
  words.dedup()

  var index = List<(u64, WordId)>()
  for id, word in words {
    invariant every earlier in 0..id { is_indexed(index, earlier, words[earlier]) }
    invariant every (_, earlier) in index { earlier < id }

    add_to_index(edit index, id, word)
  }

  index.sort()
  Lexicon { words, skipped, index }
}

fn add_to_index(edit index: List<(u64, WordId)>, id: WordId, word: Str) {
  proved require not word.is_empty()
  claim is_indexed(index, id, word)
  claim every i in old index.size..index.size { index[i].1 == id }
  claim index.size >= old index.size and every i in 0..old index.size { index[i] == (old index)[i] }

  for fingerprint in fingerprints(word) { index.push((fingerprint, id)) }
}

const built_in_words: [u8] = embed "words.txt"

pub fn Lexicon.built_in() -> Lexicon { Lexicon.parse(built_in_words) }

fn letter_hash(at: u64, letter: u8) -> u64 { splitmix.mix(at *% 256 +% u64(letter)) }

// Adds up a hash of each letter at its position. A polynomial hash wouldn't do, since whatever its
// base, it's the same for whole families of long, regular words.
fn hash(letters: [u8]) -> u64 {
  claim result == hash_of(letters)

  var total: u64 = 0
  for at, letter in letters { total = total +% letter_hash(u64(at), letter) }

  total
}

// Returns the hashes of the word, and of each way to leave out one of its letters. Two words that
// are one edit apart always have one of these in common.
fn fingerprints(word: [u8]) -> List<u64> {
  proved require not word.is_empty()
  claim every fingerprint: u64 {
    if is_fingerprint(fingerprint, word) { result.has(fingerprint) }
  }

  var shortened = hash(word[1..])
  var found: List<u64> = [hash(word), shortened]
  for at in 1..word.size {
    // `shortened` is the hash of the word without the letter before this one.
    invariant shortened == hash_of(word.without(at - 1))
    invariant found.has(shortened) and found[0] == hash_of(word)
    invariant every gap in 0..at {
      any known in found { known == hash_of(word.without(gap)) }
    }

    proof gap_moves(word, at)

    // Moving the gap along changes one letter, so a long word needn't be hashed again.
    place = u64(at - 1)
    shortened = shortened -% letter_hash(place, word[at]) +% letter_hash(place, word[at - 1])
    if word[at - 1] != word[at] { found.push(shortened) }
  }

  found
}

pub fn Lexicon.find(self, word: Str) -> WordId? {
  claim (result is not none) == @words.has(word)
  claim if result is some(id) { id < @words.size and @words[id] == word }

  at = @words.partition_point(listed => listed < word)
  if at < @words.size and @words[at] == word { at } else { none }
}

// These lead to all the words that are one edit from this one, each by the only slip that fits.
pub spec fn Lexicon.are_links(self, from: Int, links: [Link]) -> Bool {
  0 <= from < @words.size
    and (every link in links {
      link.to < @words.size and slips.is_slip(link.slip, @words[from], @words[link.to])
    })
    and (every link in links {
      every slip: Slip {
        if slips.is_slip(slip, @words[from], @words[link.to]) { slip == link.slip }
      }
    })
    and every to in 0..@words.size {
      if slips.is_one_edit(@words[from], @words[to]) {
        any link in links { link.to == to }
      }
    }
}

// Returns the words that are one slip from this one, in alphabetical order.
pub fn Lexicon.links(self, from: WordId) -> List<Link> {
  require from < @words.size
  claim never panics

  // The index misses no word, whatever the list and however its hashes collide.
  claim @are_links(from, result)

  candidates = @sharing_a_fingerprint(from)
  prove every to in 0..@words.size {
    if slips.is_one_edit(@words[from], @words[to]) { candidates.has(to) }
  } by {
    neighbors_share_a_fingerprint(@words[from], @words[to])
  }

  // Sharing a fingerprint isn't enough: "cat" and "act" both shorten to "at".
  candidates.filter_map(to => Link { to, slip: try slips.between(@words[from], @words[to]) })
}

// Returns the words that the index has under any of this one's fingerprints, in order.
fn Lexicon.sharing_a_fingerprint(self, from: WordId) -> List<WordId> {
  proved require from < @words.size
  claim every id in result { id < @words.size }
  claim every (fingerprint, id) in @index {
    if is_fingerprint(fingerprint, @words[from]) { result.has(id) }
  }

  var candidates = List<WordId>()
  wanted = fingerprints(@words[from])
  for at, fingerprint in wanted {
    invariant every id in candidates { id < @words.size }
    invariant every (other, id) in @index {
      if wanted[..at].has(other) { candidates.has(id) }
    }

    @look_up(fingerprint, edit candidates)
  }

  candidates.sort()
  candidates.dedup()
  candidates
}

// Adds the words that the index has under this fingerprint.
fn Lexicon.look_up(self, fingerprint: u64, edit found: List<WordId>) {
  claim every id in old found { found.has(id) }
  claim every id in found { id < @words.size or (old found).has(id) }
  claim every (other, id) in @index {
    if other == fingerprint { found.has(id) }
  }

  first = @index.partition_point(entry => entry.0 < fingerprint)
  for at in first..@index.size {
    if @index[at].0 != fingerprint { break }
    found.push(@index[at].1)
  }
}
