import ./fixtures { small_game }

fn marks_for(words: Str, hints: Size) -> Int {
  var game = small_game()
  for word in words.words() { game.say(word) }
  Lesson.new(game, hints).marks()
}

test marks_for {
  "coat cot", 0                      => 10
  "coat cot", 1                      => 8
  "coat cot", 4                      => 2
  "coat cot", 5                      => 1
  "coat cot", 1_000_000              => 1
  "coat cat bat hat cat coat cot", 0 => 5
  "coat cat bat hat cat coat cot", 1 => 3
  "coat cat bat hat cat coat cot", 3 => 1
}

test "a lesson that stops short earns nothing, even on the right word" {
  expect marks_for(each("", "coat", "cot"), each(0, 1)) == 0
}
