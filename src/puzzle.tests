import ./fixtures { words_from_pool }
import ./model

type SmallPar = Int where 1 <= it <= 12

test "par is the model's shortest ladder" (seed: Int, left_out: u16, par: SmallPar) {
  puzzle = deal(Lexicon.parse("cot {words_from_pool(left_out)}"), seed, par)
  start = puzzle.start()
  target = puzzle.target()
  distances = model.distances(puzzle.rules, start.word, start.flock)
  expect distances.get((target.word, target.flock)) == puzzle.par()
  expect 1 <= puzzle.par() <= par and start.word != target.word
}

// Returns true if there's a ladder of fewer rungs than this to the word, ignoring the ducks.
fn is_nearer_than(lexicon: Lexicon, from: Str, to: Str, rungs: Int) -> Bool {
  var reached = Set.of([lexicon.find(from) else panic("the start is listed")])
  for _ in 1..rungs {
    reached.extend(reached.keys().flat_map(word => lexicon.links(word).map(link => link.to)))
  }

  reached.any(word => lexicon.words[word] == to)
}

test "the built-in list gives the wanted par, and the obvious ladder is too short to work" {
  lexicon = Lexicon.built_in()
  for seed in 0..21 {
    par = 2 + seed % 7
    puzzle = deal(lexicon, seed, par)
    expect puzzle.par() == par and puzzle.start().word != puzzle.target().word
    expect is_nearer_than(lexicon, puzzle.start().word, puzzle.target().word, par)
  }
}

test "a seed repeats its puzzle, in whatever order the words come" (seed: Int, left_out: u16) {
  words = "cot {words_from_pool(left_out)}"
  first = deal(Lexicon.parse(words), seed, 4)
  second = deal(Lexicon.parse(words.words().list().reversed().join("\n")), seed, 4)
  expect first.solution == second.solution and first.rules.room == second.rules.room
}

test "one pair of neighbors is enough, at any par" (seed: Int, par: Par) {
  puzzle = deal(Lexicon.parse("apple duck ducks goose swan"), seed, par)
  expect puzzle.solution.all(rung => rung.word.starts_with("duck"))
}

test "the charm isn't the starting word, even if the longest ladder ends there" {
  puzzle = deal(Lexicon.parse("cat cot"), 410_469, 4)
  expect puzzle.start().word != puzzle.target().word
}

test "a list with no neighbors has no puzzle" {
  expect deal(Lexicon.parse(each("", "duck", "duck DUCK", "duck goose")), 1, 5) fails NoLadder {}
}
