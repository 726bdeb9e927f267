// The kinds of slip, and which one turns one word into another.

pub type Slip =
  | change_vowel
  | change_consonant
  | change_across  // a vowel for a consonant, or back
  | add_vowel
  | add_consonant
  | drop_vowel
  | drop_consonant

fn is_vowel(letter: u8) -> Bool { letter is 'a' | 'e' | 'i' | 'o' | 'u' }

// The words differ at this position, and nowhere else.
pub spec fn is_changed_at(from: [u8], to: [u8], at: Int) -> Bool {
  from.size == to.size
    and 0 <= at < from.size
    and from[at] != to[at]
    and (every i in 0..from.size { i == at or from[i] == to[i] })
}

// Leaving this position out of the long word gives the short one.
pub spec fn is_extra_at(short: [u8], long: [u8], at: Int) -> Bool {
  long.size == short.size + 1
    and 0 <= at < long.size
    and (every i in 0..at { short[i] == long[i] })
    and (every i in at..short.size { short[i] == long[i + 1] })
}

pub spec fn is_edit_at(from: [u8], to: [u8], at: Int) -> Bool {
  is_changed_at(from, to, at) or is_extra_at(from, to, at) or is_extra_at(to, from, at)
}

pub spec fn is_one_edit(from: [u8], to: [u8]) -> Bool {
  any at in 0..max(from.size, to.size) { is_edit_at(from, to, at) }
}

// This repeats `is_vowel` on purpose, so that a slip in one doesn't change the other.
spec fn is_among_vowels(letter: u8) -> Bool { "aeiou".bytes.has(letter) }

// The edit at this position is of this kind.
pub spec fn is_slip_at(slip: Slip, from: [u8], to: [u8], at: Int) -> Bool {
  match slip {
    :change_vowel =>
      is_changed_at(from, to, at) and is_among_vowels(from[at]) and is_among_vowels(to[at])
    :change_consonant =>
      is_changed_at(from, to, at) and not is_among_vowels(from[at]) and not is_among_vowels(to[at])
    :change_across =>
      is_changed_at(from, to, at) and is_among_vowels(from[at]) != is_among_vowels(to[at])
    :add_vowel => is_extra_at(from, to, at) and is_among_vowels(to[at])
    :add_consonant => is_extra_at(from, to, at) and not is_among_vowels(to[at])
    :drop_vowel => is_extra_at(to, from, at) and is_among_vowels(from[at])
    :drop_consonant => is_extra_at(to, from, at) and not is_among_vowels(from[at])
  }
}

// A slip of this kind turns one word into the other.
pub spec fn is_slip(slip: Slip, from: [u8], to: [u8]) -> Bool {
  any at in 0..max(from.size, to.size) { is_slip_at(slip, from, to, at) }
}

// Returns the length of the start that the words share.
fn first_difference(a: [u8], b: [u8]) -> Size {
  claim result <= min(a.size, b.size)
  claim every i in 0..result { a[i] == b[i] }
  claim result == min(a.size, b.size) or a[result] != b[result]

  shared = min(a.size, b.size)
  for at in 0..shared {
    if a[at] != b[at] { return at }
  }

  shared
}

table change(was_vowel: Bool, is_now_vowel: Bool) -> Slip {
  true  | true  => :change_vowel
  false | false => :change_consonant
  _     | _     => :change_across
}

// Returns none unless the words are exactly one edit apart.
pub fn between(from: [u8], to: [u8]) -> Slip? {
  claim (result is not none) == is_one_edit(from, to)

  // It's the right kind, and no other kind fits, even if the edit could be in several places.
  claim every slip: Slip { (result == slip) == is_slip(slip, from, to) }

  at = first_difference(from, to)
  if to.size == from.size and at < from.size and from[at + 1..] == to[at + 1..] {
    change(is_vowel(from[at]), is_vowel(to[at]))
  } else if to.size == from.size + 1 and from[at..] == to[at + 1..] {
    if is_vowel(to[at]) { :add_vowel } else { :add_consonant }
  } else if from.size == to.size + 1 and from[at + 1..] == to[at..] {
    if is_vowel(from[at]) { :drop_vowel } else { :drop_consonant }
  } else {
    none
  }
}
