test "each kind of slip" {
  expect between("cat", "cot") == :change_vowel
  expect between("cat", "bat") == :change_consonant
  expect between("coat", "colt") == :change_across
  expect between("colt", "coat") == :change_across
  expect between("cat", "coat") == :add_vowel
  expect between("cat", "cats") == :add_consonant
  expect between("ago", "go") == :drop_vowel
  expect between("bell", "bel") == :drop_consonant
}

test "the vowels are a, e, i, o and u, so y is a consonant" {
  letter = each("abcdefghijklmnopqrstuvwxyz".char_list())
  expected: Slip = if "aeiou".contains("{letter}") { :add_vowel } else { :add_consonant }
  expect between("x", "x{letter}") == expected
}

test "no edit, a swap and two edits aren't slips" {
  expect between("cat", each("cat", "act", "dog", "c", "coats", "cuts", "")) is none
}

// The textbook edit distance.
fn distance(a: [u8], b: [u8]) -> Int {
  if a.is_empty() or b.is_empty() { return a.size + b.size }
  changed = distance(a[1..], b[1..]) + if a[0] == b[0] { 0 } else { 1 }
  min(changed, 1 + min(distance(a[1..], b), distance(a, b[1..])))
}

test "a slip is an edit distance of one, for all short words of three letters" {
  var words: List<Text> = [""]
  for at in 0..40 {
    for letter in ["a", "b", "e"] { words.push("{words[at]}{letter}") }
  }

  for from in words {
    for to in words {
      expect (between(from, to) is not none) == (distance(from, to) == 1)
    }
  }
}
