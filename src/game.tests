import ./actions { Action }
import ./fixtures { dealable_lexicon, small_game }
import ./lexicon { Lexicon }
import ./model

test "it takes the word and the flock together to win" {
  var game = small_game()
  game.say("at")
  expect game.top().flock == game.puzzle.target().flock and not game.is_won()

  game.restart()
  game.say("cot")
  expect game.top().word == game.puzzle.target().word and not game.is_won()

  expect game.undo() and not game.undo()
  game.say("coat")
  game.say("cot")
  expect game.is_won() and game.height() == game.puzzle.par()
}

test "a hint backs out of a dead end" {
  rules = fixtures.small_rules("bat cat hat")
  var game = Game.new(Puzzle.new(rules, Rung { word: "cat", flock: 1 }, ["bat"]))
  for word in ["hat", "cat", "hat"] { game.say(word) }
  expect game.hint() == Hint { undo: 3, route: game.puzzle.solution }
}

// Plays the actions that say a word or undo one, and checks each word's outcome against the model.
// It goes on past a win, and never restarts, so that its ladders grow long.
fn played(seed: Int, left_out: u16, actions: [Action]) -> Game {
  var game = Game.new(puzzle.deal(dealable_lexicon(left_out), seed, 4))
  rules = game.puzzle.rules
  for action in actions {
    if action is :undo { _ = game.undo() }
    if action is not :say_move(_) | :say_neighbor(_) | :say_any(_) { continue }

    before = game.top()
    word = action.line(game)
    if model.flock_after(rules, before.word, before.flock, word) is some(flock) {
      game.say(word)
      expect game.top() == Rung { word, flock }
    } else {
      expect game.say(word) fails _
      expect game.top() == before
    }
  }

  game
}

fn model_distance(game: Game, from: Rung) -> Int? {
  target = game.puzzle.target()
  model.distances(game.puzzle.rules, from.word, from.flock).get((target.word, target.flock))
}

test "after any play, a hint undoes the least and wins the soonest" (
  seed: Int,
  left_out: u16,
  actions: List<Action>,
) {
  var game = played(seed, left_out, actions)
  hint = game.hint()
  for _ in 0..hint.undo {
    expect model_distance(game, game.top()) is none
    expect game.undo()
  }

  expect model_distance(game, game.top()) == hint.route.size - 1
  for rung in hint.route[1..] { game.say(rung.word) }
  expect game.is_won()
}

test "after any play, a hint that misses par sends me back to the highest rung that makes it" (
  seed: Int,
  left_out: u16,
  actions: List<Action>,
) {
  game = played(seed, left_out, actions)
  expect_retreat(game, game.rungs.filter_map(rung => model_distance(game, rung)))
}

// `distances` has the model's rungs to the target from each rung that isn't a dead end.
fn expect_retreat(game: Game, distances: [Int]) {
  var highest = 0
  for height, distance in distances {
    if height + distance == game.puzzle.par() { highest = height }
  }

  retreat = game.retreat_for_par(game.hint())
  if highest == distances.size - 1 {
    expect retreat is none
  } else {
    expect retreat == Retreat { undo: game.height() - highest, rung: game.rungs[highest] }
  }
}

test "after any play, the moves are all that the model allows" (
  seed: Int,
  left_out: u16,
  actions: List<Action>,
) {
  game = played(seed, left_out, actions)
  rules = game.puzzle.rules
  top = game.top()
  expect game.moves().map(rung => (rung.word, Int(rung.flock))) == rules.lexicon.words.filter_map(
    word => (word, try model.flock_after(rules, top.word, top.flock, word))
  )
}

test "following one hint after another wins at par" {
  var game = Game.new(puzzle.deal(Lexicon.built_in(), each(0..5), 5))
  for _ in 0..5 { game.say(game.hint().route[1].word) }
  expect game.is_won()
}

// Returns about this many of the items, evenly spaced, including the last.
fn spread<T: Copy + Owned>(items: [T], count: Int) -> List<T> {
  items.chunks(max(items.size / count, 1)).map(chunk => chunk[chunk.size - 1])
}

test "on the built-in list too, hints are shortest and dead ends are real" {
  set_time_limit(120s)
  seed = each(2, 3, 4)
  var game = Game.new(puzzle.deal(Lexicon.built_in(), seed, 2 * seed))
  rules = game.puzzle.rules
  start = game.puzzle.start()
  target = game.puzzle.target()
  neighbors = model.neighbors(rules.lexicon.words)
  routes = model.routes(rules, neighbors, start.word, start.flock)
  left = model.distances_to(rules, neighbors, target.word, target.flock)

  live = routes.keys().filter(place => left.has(place))
  dead = routes.keys().filter(place => not left.has(place))
  expect live.size > 0 and dead.size > 0
  for place in spread(live, 8) + spread(dead, 8) {
    game.restart()
    for word in routes[place] { game.say(word) }

    distances = game.rungs.filter_map(rung => left.get((rung.word, rung.flock)))
    hint = game.hint()
    expect hint.undo == game.rungs.size - distances.size
    expect hint.route.size - 1 == distances.last()
    expect_retreat(game, distances)
  }
}

// Wanders by always saying the middle move, until there's none.
fn hint_after_wandering(seed: Int, steps: Int) -> Text {
  var game = Game.new(puzzle.deal(Lexicon.built_in(), seed, 4))
  for _ in 0..steps {
    moves = game.moves()
    next = moves.get(moves.size / 2) else break
    game.say(next.word)
  }

  hint = game.hint()
  "undo {hint.undo}: {hint.route.map(rung => rung.word).join(" ")}"
}

// There are usually several shortest ways, and a faster search has to choose the same one.
test "a seed keeps its hints" {
  expect [1, 2, 3, 4, 5, 6, 7, 8].map(seed => hint_after_wandering(seed, 5 * seed)) == [
    "undo 0: axed awed owed awed owed awed owed awed owed awed awe awl ail ails",
    "undo 0: navy nave navy nay pay ply pay paw aw paw",
    "undo 0: bust best beet bee beer bear gear",
    "undo 1: mink link lank dank",
    "undo 1: lie line lone one on in pin pi pip pup pump",
    "undo 1: rags rage rags rage rags rage rags rag rage rag rug",
    "undo 0: soar oar boar boa bob bow tow",
    "undo 0: rasp rap cap cape caps cap rap trap wrap",
  ]
}
