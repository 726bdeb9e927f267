// A player's climb through one puzzle.
import ./graph { Graph }
import ./ladder { Rules, Rung }
import ./puzzle { Puzzle }
import ./search

pub type Game {
  pub readonly puzzle: Puzzle,
  pub readonly rungs: List<Rung>,             // including the start
  pub readonly taken: List<List<Rung>> = [],  // by each undo or restart, with the latest last
}
  claim ladder.is_ladder(@puzzle.rules, @rungs) and @rungs[0] == @puzzle.start()
  // Whatever the effects are, nobody owes ducks and no duck is left outside.
  claim every rung in @rungs { 0 <= rung.flock <= @puzzle.rules.room.capacity }
  claim fits_back(@puzzle.rules, @rungs[@rungs.size - 1], @taken)

// Putting these back on `top`, the latest first, would keep the rules.
spec fn fits_back(rules: Rules, top: Rung, taken: [List<Rung>]) -> Bool {
  (every at in 0..taken.size { ladder.is_ladder(rules, taken[at]) })
    and (taken.size == 0 or ladder.follows(rules, top, taken[taken.size - 1][0]))
    and every at in 1..taken.size {
      ladder.follows(rules, taken[at][taken[at].size - 1], taken[at - 1][0])
    }
}

pub fn Game.new(take puzzle: Puzzle) -> Game {
  claim result.taken.is_empty()

  Game { rungs: [puzzle.start()], puzzle }
}

pub fn Game.top(self) -> Rung { @rungs[@rungs.size - 1] }

// The number of rungs above the start, which is what par counts.
pub fn Game.height(self) -> Int { @rungs.size - 1 }

pub fn Game.is_won(self) -> Bool {
  spec top = @rungs[@rungs.size - 1]
  spec target = @puzzle.solution[@puzzle.solution.size - 1]
  claim result == (top.word == target.word and top.flock == target.flock)

  // Nobody wins in fewer rungs than par.
  claim if result { @rungs.size >= @puzzle.solution.size }

  @top() == @puzzle.target()
}

// Adds a rung and forgets those that were taken back, or fails with the referee's Refusal.
pub fn Game.say(edit self, word: Str) {
  claim succeeds == ladder.is_allowed(@puzzle.rules, (old self).top(), word)
  claim if succeeds { @rungs == old @rungs + [@top()] and @top().word == word }
  claim if succeeds { @taken.is_empty() }
  claim if fails { identical(self, old self) }
  claim identical(@puzzle, old @puzzle)

  @rungs.push(@puzzle.rules.step(@top(), word))
  @taken.clear()
}

// The words that the player said to build these rungs.
pub fn words_of(rungs: [Rung]) -> List<Text> {
  proved require rungs.size > 0
  claim result.size == rungs.size - 1
  claim every at in 0..result.size { result[at] == rungs[at + 1].word }

  rungs[1..].map(rung => rung.word)
}

pub spec fn holds_no_win(puzzle: Puzzle, taken: [List<Rung>]) -> Bool {
  every rungs in taken { not rungs.has(puzzle.target()) }
}

// The game could have been played, since no rung but its top would have won it.
pub spec fn stops_at_a_win(game: Game) -> Bool {
  holds_no_win(game.puzzle, game.taken)
    and every at in 0..game.rungs.size - 1 { game.rungs[at] != game.puzzle.target() }
}

// Checks rungs that come from outside. Putting them back has to keep the rules, and mustn't win.
fn Game.could_have_taken(self, taken: [List<Rung>]) -> Bool {
  claim result == (fits_back(@puzzle.rules, @top(), taken) and holds_no_win(@puzzle, taken))

  var below = @top()
  for at, rungs in reverse taken {
    invariant below == if at == taken.size { @top() } else { taken[at][taken[at].size - 1] }

    if rungs.has(@puzzle.target()) or not @puzzle.rules.allows([below] + rungs) { return false }
    below = rungs.last() else return false
  }

  true
}

// Says the words in turn, and leaves `taken` to be put back. Returns none if the referee refuses a
// rung, if a word comes after a win, or if putting rungs back would win.
pub fn Game.replay(take puzzle: Puzzle, words: [Text], taken: [List<Rung>]) -> Game? {
  claim never panics
  claim if result is some(game) {
    identical(game.puzzle, puzzle) and words_of(game.rungs) == words and stops_at_a_win(game)
  }

  claim if result is some(game) { game.taken == taken }

  // The words and taken rungs of any game that was really played bring back just that game.
  claim every played: Game {
    if identical(played.puzzle, puzzle)
        and words_of(played.rungs) == words
        and played.taken == taken
        and stops_at_a_win(played) {
      result is some(game) and game.rungs == played.rungs
    }
  }

  spec dealt = puzzle
  var game = Game.new(puzzle)
  for at, word in words {
    invariant game.rungs.size == at + 1 and every i in 0..at { game.rungs[i + 1].word == words[i] }
    invariant every played: Game {
      if identical(played.puzzle, dealt) and words_of(played.rungs) == words {
        every i in 0..at + 1 { game.rungs[i] == played.rungs[i] }
      }
    }

    if game.is_won() { return none }
    game.say(word) catch _ { return none }
  }

  if not game.could_have_taken(taken) { return none }
  game.taken = taken
  game
}

// Takes back the top rung, or returns false at the start.
pub fn Game.undo(edit self) -> Bool {
  claim result == ((old @rungs).size > 1)
  claim @rungs == (old @rungs)[..max((old @rungs).size - 1, 1)]
  claim @taken == if result { old @taken + [[(old self).top()]] } else { old @taken }

  if @height() == 0 { return false }
  @taken.push(@rungs.split_off(@height()))
  true
}

pub fn Game.restart(edit self) {
  claim @rungs == [@puzzle.start()]
  claim @taken == if (old @rungs).size > 1 { old @taken + [(old @rungs)[1..]] } else { old @taken }

  if @height() > 0 { @taken.push(@rungs.split_off(1)) }
}

// Reverses the latest undo or restart that it hasn't yet, or returns false if there's none.
pub fn Game.redo(edit self) -> Bool {
  claim result == not (old @taken).is_empty()
  claim if (old @taken).last() is some(rungs) {
    @rungs == old @rungs + rungs and @taken == (old @taken)[..(old @taken).size - 1]
  } else {
    identical(self, old self)
  }

  latest = @taken.pop() else return false
  @rungs.append(latest)
  true
}

// Returns every rung that could come next, in alphabetical order.
pub fn Game.moves(self) -> List<Rung> {
  claim never panics
  claim every rung in result {
    ladder.is_sound(@puzzle.rules, rung) and ladder.follows(@puzzle.rules, @top(), rung)
  }

  claim every word in @puzzle.rules.lexicon.words {
    if ladder.is_allowed(@puzzle.rules, @top(), word) {
      any rung in result { rung.word == word }
    }
  }

  rules = @puzzle.rules
  top = @top()
  from = rules.lexicon.find(top.word) else panic("every rung is listed")
  rules.lexicon.links(from).filter_map(link => {
    Rung {
      word: rules.lexicon.words[link.to],
      flock: try rules.room.flock_after(link.slip, top.flock),
    }
  })
}

// The way to win: take back `undo` rungs, and then follow `route`, which begins where that leaves
// the player.
pub data Hint { undo: Size, route: List<Rung> }

fn Game.route_from(self, height: Size, edit graph: Graph, max_height: Size? = none) -> List<Rung>? {
  proved require height < @rungs.size and identical(graph.rules, @puzzle.rules)

  search.shortest_ladder(edit graph, @rungs[height], @puzzle.target(), max_height)
}

// Takes back as few rungs as it can, and then takes the shortest way.
pub fn Game.hint(self) -> Hint {
  claim never panics
  claim result.undo < @rungs.size and ladder.is_ladder(@puzzle.rules, result.route)
  claim result.route[0] == @rungs[@rungs.size - 1 - result.undo]
  claim result.route[result.route.size - 1] == @puzzle.target()

  // There's no shorter way from there, and no way at all from a rung that it takes back.
  claim ladder.takes_at_least(
    @puzzle.rules,
    result.route[0],
    @puzzle.target(),
    result.route.size - 1,
  )
  claim every height in @rungs.size - result.undo..@rungs.size {
    ladder.is_dead_end(@puzzle.rules, @rungs[height], @puzzle.target())
  }

  var graph = Graph(@puzzle.rules)
  if @route_from(@height(), edit graph) is some(route) { return Hint { undo: 0, route } }

  // Every rung above a dead end is one too, so look for the highest that isn't. Most dead ends are
  // only a few rungs deep, and a search from a live rung can be long. So come down from the top in
  // strides that double, but never past the middle of the rungs that are still in doubt.
  proof ladder.ladder_counts(@puzzle.rules, @puzzle.solution, 0)
  var live: Size = 0, dead = @height(), route = @puzzle.solution
  while dead - live > 1 {
    // The route in hand always leads from the highest rung that is known to be live.
    invariant route[0] == @rungs[live] and route[route.size - 1] == @puzzle.target()

    // The other end of the range is always a rung that has been shown to be a dead end.
    invariant ladder.is_dead_end(@puzzle.rules, @rungs[dead], @puzzle.target())

    stride = max(@height() - dead, 1)
    middle = max(dead - stride, (live + dead) / 2)
    if @route_from(middle, edit graph) is some(found) {
      live = middle
      route = found
    } else {
      dead = middle
    }
  }

  proof ladder.dead_ends_stay_dead(@puzzle.rules, @rungs, @puzzle.target(), dead)
  Hint { undo: @height() - live, route }
}

// Taking back `undo` rungs leaves the player on `rung`.
pub data Retreat { undo: Size, rung: Rung }

// Some ladder from the rung at this height wins without going over par.
spec fn can_make_par(game: Game, height: Int) -> Bool {
  0 <= height < game.rungs.size
    and not ladder.takes_at_least(
      game.puzzle.rules,
      game.rungs[height],
      game.puzzle.target(),
      game.puzzle.par() - height + 1,
    )
}

// Returns the fewest rungs to take back so that par can still be made, or none if following the
// hint makes it.
pub fn Game.retreat_for_par(self, advice: Hint) -> Retreat? {
  // These come from the claims of `hint`.
  proved require advice.undo < @rungs.size and advice.route.size > 0
  proved require ladder.takes_at_least(
    @puzzle.rules,
    @rungs[@height() - advice.undo],
    @puzzle.target(),
    advice.route.size - 1,
  )

  claim never panics
  claim (result is none) == (@height() - advice.undo + advice.route.size - 1 <= @puzzle.par())
  claim if result is some(retreat) {
    advice.undo < retreat.undo <= @height() and retreat.rung == @rungs[@height() - retreat.undo]
  }

  // Par can be made from there, and from no higher rung.
  claim if result is some(retreat) { can_make_par(self, @height() - retreat.undo) }
  claim if result is some(retreat) {
    every height in @rungs.size - retreat.undo..@rungs.size { not can_make_par(self, height) }
  }

  par = @puzzle.par()
  hinted = @height() - advice.undo
  if hinted + advice.route.size - 1 <= par { return none }

  // Once a rung has lost par, so has every rung above it, so bisect for the highest that hasn't.
  proof ladder.ladder_counts(@puzzle.rules, @puzzle.solution, par + 1)
  var kept: Size = 0, lost = min(hinted, par + 1), graph = Graph(@puzzle.rules)
  while lost - kept > 1 {
    invariant kept < lost <= min(hinted, par + 1)

    // Par can always be made from one end of the range, and never from the other.
    invariant can_make_par(self, kept) and not can_make_par(self, lost)

    middle = (kept + lost) / 2
    if @route_from(middle, edit graph, max_height: par - middle) is none {
      lost = middle
    } else {
      kept = middle
    }
  }

  proof ladder.detours_stay_long(@puzzle.rules, @rungs, @puzzle.target(), lost, par + 1)
  Retreat { undo: @height() - kept, rung: @rungs[kept] }
}
