// A save from before /redo. Later versions have to go on reading it.
const first_sample =
  `{"plan":{"lessons":2,"seed":3,"par":4},"word_list":{"digest":"ab","is_supplied":false},`
    + `"progress":{"finished":[{"rungs":[{"word":"cat","flock":5},{"word":"cot","flock":9}],`
    + `"target":{"word":"cot","flock":9},"par":1,"hints":1}],"current":{"words":[],"hints":7}}}`

// A save from before a resume showed the latest hint. They have to go on reading this too.
const second_sample =
  first_sample.replace(`"hints":7`, `"hints":7,"taken":[[{"word":"bat","flock":6}]]`)

// And this, which is a save as this version writes it.
const sample = second_sample.replace("]]", `]],"is_just_hinted":true`)

test "a save from before /redo has nothing to put back" {
  expect parse(first_sample) == parse(second_sample.replace(`[{"word":"bat","flock":6}]`, ""))
}

test "an older save has no hint to show again" {
  expect json.encode(parse(second_sample)) == sample.replace("true", "false")
}

test "a save that lacks any of its bytes is refused" {
  expect json.encode(parse(sample)) == sample
  for size in 0..sample.size { expect parse(sample[..size]) fails :not_a_save }
}

test "a save with a number that no run could write is refused" {
  (good, bad) = each(
    (`"lessons":2`, `"lessons":0`),
    (`"lessons":2`, `"lessons":13`),
    (`"seed":3`, `"seed":9223372036854775807`),
    (`"par":4`, `"par":9223372036854775807`),
    (`"par":4`, `"par":0`),
    (`"par":1`, `"par":0`),
    (`"par":1`, `"par":2`),
    (`"flock":5`, `"flock":-1`),
    (`"flock":6`, `"flock":-1`),
    (`"hints":1`, `"hints":-1`),
    (`"hints":7`, `"hints":72057594037927936`),
  )
  expect parse(sample.replace(good, bad)) fails :not_a_save
}
