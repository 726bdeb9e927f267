// Later versions have to go on reading each of these saves.

// The first version has no rungs for /redo to put back.
const save_before_redo =
  `{"plan":{"lessons":2,"seed":3,"par":4},"word_list":{"digest":"ab","is_supplied":false},`
    + `"progress":{"finished":[{"rungs":[{"word":"cat","flock":5},{"word":"cot","flock":9}],`
    + `"target":{"word":"cot","flock":9},"par":1,"hints":1}],"current":{"words":[],"hints":7}}}`

// The second adds those, but doesn't say whether a resume should repeat a hint.
const save_before_repeated_hints =
  save_before_redo.replace(`"hints":7`, `"hints":7,"taken":[[{"word":"bat","flock":6}]]`)

// The third adds that, and is what's written today.
const current_save = save_before_repeated_hints.replace("]]", `]],"is_just_hinted":true`)

test "a save from before /redo has nothing to put back" {
  expect parse(save_before_redo)
    == parse(save_before_repeated_hints.replace(`[{"word":"bat","flock":6}]`, ""))
}

test "an older save has no hint to show again" {
  expect json.encode(parse(save_before_repeated_hints)) == current_save.replace("true", "false")
}

test "a save that lacks any of its bytes is refused" {
  expect json.encode(parse(current_save)) == current_save
  for size in 0..current_save.size { expect parse(current_save[..size]) fails :not_a_save }
}

test "a save with a number that no run could write is refused" {
  (good, bad) = each(
    (`"lessons":2`, `"lessons":0`),
    (`"lessons":2`, `"lessons":13`),
    (`"seed":3`, `"seed":9223372036854775807`),
    (`"par":4`, `"par":9223372036854775807`),
    (`"par":4`, `"par":0`),
    (`"par":1`, `"par":0`),
    (`"par":1`, `"par":2`),
    (`"flock":5`, `"flock":-1`),
    (`"flock":6`, `"flock":-1`),
    (`"hints":1`, `"hints":-1`),
    (`"hints":7`, `"hints":72057594037927936`),
  )
  expect parse(current_save.replace(good, bad)) fails :not_a_save
}
