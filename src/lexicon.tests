import random
import ./model

test "a list is folded to lower case, sorted and rid of repeats" {
  lexicon = Lexicon.parse("\u{feff}dog\r\nCat  cot\n\n\tCAT")
  expect lexicon.words == ["cat", "cot", "dog"]
  expect lexicon.skipped == 0
  expect lexicon.find("cot") == 1 and lexicon.find("co") is none
}

test "entries with anything but a to z are counted and skipped" {
  lexicon = Lexicon.parse(concat(["duck duck's café r2d2 ", [0xff, 'a']]))
  expect lexicon.words == ["duck"]
  expect lexicon.skipped == 4
}

test "only ASCII white space separates a list's entries" {
  lexicon = Lexicon.parse("duck goose\u{a0} cat\u{3000}cot")
  expect lexicon.words == ["duck"] and lexicon.skipped == 2
}

test "any bytes make a list of plain words" (contents: List<u8>) {
  for word in Lexicon.parse(contents).words {
    expect not word.is_empty() and word.bytes.all(letter => letter is 'a'..='z')
  }
}

test "links are the listed words that are one slip away" {
  lexicon = Lexicon.parse("act at cat coat cot dog")
  found = lexicon.links(2).map(link => "{lexicon.words[link.to]} {link.slip.name}")
  expect found == ["at drop_consonant", "coat add_vowel", "cot change_vowel"]
  expect lexicon.links(5).is_empty()
}

fn links_by_comparing(lexicon: Lexicon, from: WordId) -> List<Link> {
  var links = List<Link>()
  for to, word in lexicon.words {
    if slips.between(lexicon.words[from], word) is some(slip) { links.push(Link { to, slip }) }
  }

  links
}

test "the index misses no link among all the words of a, b and z up to five letters" {
  var words: List<Text> = [""]
  for at in 0..121 {
    for letter in ["a", "b", "z"] { words.push("{words[at]}{letter}") }
  }

  lexicon = Lexicon.parse(words.join(" "))
  expect lexicon.words.size == 363
  for id in 0..lexicon.words.size { expect lexicon.links(id) == links_by_comparing(lexicon, id) }
}

test "very long words are linked too" {
  long = "quack".repeat(10_000)
  lexicon = Lexicon.parse("{long}{long} {long}e{long}")
  expect lexicon.links(1) == [Link { to: 0, slip: :add_vowel }]
}

test "long words that differ in half their letters aren't compared" {
  var block = "a", opposite = "b"
  for _ in 0..10 { (block, opposite) = (block + opposite, opposite + block) }

  lexicon = Lexicon.parse("{block}{block} {block}{opposite} {opposite}{block}")
  expect lexicon.sharing_a_fingerprint(0) == [0]
}

// Returns true if leaving a letter out of each of these words, of one size, makes them the same.
fn shorten_alike(a: [u8], b: [u8]) -> Bool {
  from = a.common_prefix(b).size
  to = a.size - a.common_suffix(b).size
  if to - from <= 1 { return true }

  a[from + 1..to] == b[from..to - 1] or b[from + 1..to] == a[from..to - 1]
}

// Comparing words that are far apart would make a deal's time grow as the square of the list.
test "however regular words are, they're compared only if they shorten alike" (seed: Int) {
  var rng = random.new(seed)
  var blocks = rng.sample(["a", "b", "e", "y", "z"], 3).map(letter => "{letter}")
  for _ in 0..11 {
    first = rng.below(3)
    blocks = [blocks[0] + blocks[1], blocks[1] + blocks[0], blocks[first] + blocks[2]]
    lexicon = Lexicon.parse(blocks.join(" "))
    for id, word in lexicon.words {
      expect lexicon.sharing_a_fingerprint(id).map(other => lexicon.words[other])
        == lexicon.words.filter(other => shorten_alike(word, other))
    }
  }
}

test "the built-in list has words of two to four letters, and nearly all are linked" {
  lexicon = Lexicon.built_in()
  expect lexicon.skipped == 0 and lexicon.words.size == 2_451
  expect lexicon.words.all(word => 2 <= word.size <= 4)

  var lonely = 0
  for id in 0..lexicon.words.size {
    if lexicon.links(id).is_empty() { lonely += 1 }
  }

  expect lonely < lexicon.words.size / 20
}

test "the built-in list's links are the model's" {
  lexicon = Lexicon.built_in()
  neighbors = model.neighbors(lexicon.words)
  for id, word in lexicon.words {
    expect lexicon.links(id).map(link => (lexicon.words[link.to], Int(link.slip)))
      == neighbors[word]
  }
}
