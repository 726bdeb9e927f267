import ./fixtures { dealable_lexicon, dealable_words }
import ./model
import ./story

type SmallPar = Int where 1 <= it <= 12

test "par is the model's shortest ladder" (seed: Int, left_out: u16, par: SmallPar) {
  puzzle = deal(dealable_lexicon(left_out), seed, par)
  start = puzzle.start()
  target = puzzle.target()
  distances = model.distances(puzzle.rules, start.word, start.flock)
  expect distances.get((target.word, target.flock)) == puzzle.par()
  expect 1 <= puzzle.par() <= par and start.word != target.word
}

// Returns the rungs to each place that could be a target, and whether its word is nearer than that.
fn model_puzzles(rules: Rules, start: Str, flock: Int) -> Map<(Text, Int), (Int, Bool)> {
  distances = model.distances(rules, start, flock)
  Map.of_pairs(distances.filter_map((place, rungs) => {
    if place.0 == start { return none }
    (place, (rungs, distances.any((other, fewer) => other.0 == place.0 and fewer < rungs)))
  }))
}

test "a deal is as long as the list allows, and then tricky if it can be" (
  seed: Int,
  left_out: u16,
  par: SmallPar,
) {
  puzzle = deal(dealable_lexicon(left_out), seed, par)
  start = puzzle.start()
  dealt = model_puzzles(puzzle.rules, start.word, start.flock)[
    (puzzle.target().word, puzzle.target().flock)
  ]
  for word in puzzle.rules.lexicon.words {
    for _, other in model_puzzles(puzzle.rules, word, start.flock) {
      expect other.0 > par or other <= dealt
    }
  }
}

// Returns true if there's a ladder of fewer rungs than this to the word, ignoring the ducks.
fn is_nearer_than(lexicon: Lexicon, from: Str, to: Str, rungs: Int) -> Bool {
  var reached = Set.of([lexicon.find(from) else panic("the start is listed")])
  for _ in 1..rungs {
    reached.extend(reached.keys().flat_map(word => lexicon.links(word).map(link => link.to)))
  }

  reached.any(word => lexicon.words[word] == to)
}

test "the built-in list gives the wanted par, and the obvious ladder is too short to work" {
  lexicon = Lexicon.built_in()
  for seed in 0..21 {
    par = 2 + seed % 7
    puzzle = deal(lexicon, seed, par)
    expect puzzle.par() == par and puzzle.start().word != puzzle.target().word
    expect is_nearer_than(lexicon, puzzle.start().word, puzzle.target().word, par)
  }
}

test "a seed repeats its puzzle, in whatever order the words come" (seed: Int, left_out: u16) {
  words = dealable_words(left_out)
  first = deal(Lexicon.parse(words), seed, 4)
  second = deal(Lexicon.parse(words.words().list().reversed().join("\n")), seed, 4)
  expect first.solution == second.solution and first.rules.room == second.rules.room
}

test "one pair of neighbors is enough, at any par" (seed: Int, par: Par) {
  puzzle = deal(Lexicon.parse("apple duck ducks goose swan"), seed, par)
  expect puzzle.solution.all(rung => rung.word.starts_with("duck"))
}

test "the charm isn't the starting word, even if the longest ladder ends there" {
  puzzle = deal(Lexicon.parse("cat cot"), 410_469, 4)
  expect puzzle.start().word != puzzle.target().word
}

test "a list with no neighbors has no puzzle" {
  expect deal(Lexicon.parse(each("", "duck", "duck DUCK", "duck goose")), 1, 5) fails NoLadder {}
}

fn ladder_for(lexicon: Lexicon, seed: Int, par: Par) -> Text {
  dealt = deal(lexicon, seed, par)
  "room for {dealt.rules.room.capacity}: {story.ladder_text(dealt.solution)}"
}

fn built_in_ladder(seed: Int, par: Par) -> Text { ladder_for(Lexicon.built_in(), seed, par) }

// Players pass seeds on. If one of these changes, so has the puzzle behind every shared seed.
test built_in_ladder {
  0, 4               => "room for 19: WAVY 8 > WAY 9 > AWAY 5 > WAY 8 > JAY 3"
  1, 4               => "room for 30: AWL 8 > OWL 5 > AWL 2 > AIL 4 > AILS 2"
  2, 4               => "room for 26: CROW 9 > COW 5 > CAW 4 > AW 0 > PAW 3"
  -1, 4              => "room for 24: SAID 7 > AID 12 > AIL 11 > OIL 14 > SOIL 18"
  999_999, 4         => "room for 23: TORE 5 > TOE 3 > DOE 6 > DOLE 8 > DOPE 16"
  Int.max_value(), 4 => "room for 19: WICK 7 > NICK 9 > NECK 4 > HECK 6 > DECK 8"
  5, 1               => "room for 22: DAMP 8 > DUMP 7"
  5, 2               => "room for 22: DAMP 8 > CAMP 16 > AMP 17"
  5, 7               => "room for 22: DAMP 8 > DAM 9 > DAME 5 > CAME 10 > CAM 5 > CAP 10 > ZAP 20 > ZIP 19"
}

test "a seed keeps its puzzle on a supplied list, and where par has to be lowered" {
  lexicon = Lexicon.parse("cold cord card ward warm word worm")
  expect ladder_for(lexicon, 1, 4) == "room for 30: WARD 8 > CARD 12 > CORD 9 > CARD 6 > CORD 3"

  longest = deal(lexicon, 1, 99)
  expect longest.start() == Rung { word: "cold", flock: 8 }
  expect longest.target() == Rung { word: "worm", flock: 0 } and longest.par() == 19
}

test "on the built-in list too, par is the model's shortest ladder" {
  set_time_limit(120s)
  lexicon = Lexicon.built_in()
  neighbors = model.neighbors(lexicon.words)
  for (seed, par) in [(3, 4), (4, 2), (5, 7), (6, 12), (1, 1000)] {
    puzzle = deal(lexicon, seed, par)
    routes = model.routes(puzzle.rules, neighbors, puzzle.start().word, puzzle.start().flock)
    expect routes[(puzzle.target().word, puzzle.target().flock)].size == puzzle.par()

    // The obvious ladder is one that the referee allows, so it can really mislead.
    expect routes.any(
      (place, words) => place.0 == puzzle.target().word and words.size < puzzle.par()
    )
  }
}
