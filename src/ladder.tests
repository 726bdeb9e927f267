import ./fixtures { small_rules }

fn step_from_cat(flock: Flock, word: Str) -> Rung {
  small_rules("at bat cat coat cot dog").step(Rung { word: "cat", flock }, word)
}

test "a step applies its slip's effect" {
  expect step_from_cat(6, "cot") == Rung { word: "cot", flock: 12 }
  expect step_from_cat(6, "coat") == Rung { word: "coat", flock: 8 }
  expect step_from_cat(3, "at") == Rung { word: "at", flock: 0 }
}

test "each refusal gives its reason" {
  expect step_from_cat(4, "cut") fails :unlisted
  expect step_from_cat(4, "") fails :unlisted
  expect step_from_cat(4, "cat") fails :same_word
  expect step_from_cat(4, "dog") fails :too_far
  expect step_from_cat(2, "at") fails :too_few(:drop_consonant)
  expect step_from_cat(7, "cot") fails :too_many(:change_vowel)
  expect step_from_cat(12, "bat") fails :too_many(:change_consonant)
}

test "a ladder may come back to a word, but stops at a refusal" {
  rules = small_rules("cat cot")
  start = Rung { word: "cat", flock: 3 }
  expect rules.climb(start, ["cot", "cat"]).map(rung => rung.flock) == [3, 6, 12]
  expect rules.climb(start, ["cot", "cat", "cot"]) fails :too_many(_)
}
