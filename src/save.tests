// A save from before /redo. Later versions have to go on reading it.
const first_sample =
  `{"plan":{"lessons":2,"seed":3,"par":4},"word_list":{"digest":"ab","is_supplied":false},`
    + `"progress":{"finished":[{"rungs":[{"word":"cat","flock":5},{"word":"cot","flock":9}],`
    + `"target":{"word":"cot","flock":9},"par":1,"hints":1}],"current":{"words":[],"hints":7}}}`

// A save as this version writes it. They have to go on reading this too.
const sample = first_sample.replace(`"hints":7`, `"hints":7,"taken":[[{"word":"bat","flock":6}]]`)

test "a save from before /redo has nothing to put back" {
  expect json.encode(parse(first_sample)) == sample.replace(`[{"word":"bat","flock":6}]`, "")
}

test "a save that lacks any of its bytes is refused" {
  expect json.encode(parse(sample)) == sample
  for size in 0..sample.size { expect parse(sample[..size]) fails :not_a_save }
}

test "a save with a number that no run could write is refused" {
  (good, bad) = each(
    (`"lessons":2`, `"lessons":0`),
    (`"lessons":2`, `"lessons":13`),
    (`"seed":3`, `"seed":9223372036854775807`),
    (`"par":4`, `"par":9223372036854775807`),
    (`"par":4`, `"par":0`),
    (`"par":1`, `"par":0`),
    (`"par":1`, `"par":2`),
    (`"flock":5`, `"flock":-1`),
    (`"flock":6`, `"flock":-1`),
    (`"hints":1`, `"hints":-1`),
    (`"hints":7`, `"hints":72057594037927936`),
  )
  expect parse(sample.replace(good, bad)) fails :not_a_save
}
