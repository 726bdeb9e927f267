import random
import ./fixtures { small_rules, words_from_pool }
import ./lexicon { Lexicon }
import ./model

fn route(words: Str, from: Rung, to: Rung) -> Text? {
  rules = small_rules(words)
  var graph = Graph(rules)
  rungs = try shortest_ladder(edit graph, from, to)
  rungs.map(rung => "{rung.word} {rung.flock}").join(", ")
}

test "the flock decides which way to go" {
  cat = Rung { word: "cat", flock: 5 }
  expect route("cat coat cot", cat, Rung { word: "cot", flock: 10 }) == "cat 5, cot 10"
  expect route("cat coat cot", cat, Rung { word: "cot", flock: 2 }) == "cat 5, coat 7, cot 2"
  expect route("cat coat cot", cat, cat) == "cat 5"
}

test "there's no ladder to a word that's cut off, or to a flock that can't be had" {
  cat = Rung { word: "cat", flock: 5 }
  expect route("cat cot dog", cat, Rung { word: "dog", flock: 5 }) is none
  expect route("cat cot dog", cat, Rung { word: "cot", flock: 9 }) is none
}

test "a ladder is found whenever the model has one, and is as short" (seed: Int, left_out: u16) {
  var rng = random.new(seed)
  room = ducks.deal_room(edit rng)
  rules = Rules { lexicon: Lexicon.parse(words_from_pool(left_out)), room }
  start = Rung { word: "cat", flock: rng.below(room.capacity + 1) }
  distances = model.distances(rules, start.word, start.flock)

  word = rules.lexicon.words[rng.below(rules.lexicon.words.size)]
  var graph = Graph(rules)
  for flock in 0..=room.capacity {
    found = shortest_ladder(edit graph, start, Rung { word, flock })
    expect found.map(rungs => rungs.size - 1) == distances.get((word, flock))

    max_height = rng.below(6)
    is_near = distances.get((word, flock)) is some(distance) and distance <= max_height
    expect shortest_ladder(edit graph, start, Rung { word, flock }, max_height)
      == if is_near { found } else { none }
  }
}

test "the whole built-in list is searched before a flock is called impossible" {
  set_time_limit(120s)
  var rng = random.new(3)
  rules = Rules { lexicon: Lexicon.built_in(), room: ducks.deal_room(edit rng) }
  routes = model.routes(rules, model.neighbors(rules.lexicon.words), "bet", 8)
  var search = Search.new(rules.lexicon.find("bet") else panic("it's listed"), 8)
  var graph = Graph(rules)
  while search.deepen(edit graph) {}

  var found = Map<(Text, Int), Int>()
  for depth, layer in search.layers {
    for word, flocks in layer {
      for flock in members(flocks) {
        expect found.put((rules.lexicon.words[word], flock), depth) is none
      }
    }
  }

  expect found.size == routes.size and routes.size > 50_000
  for place, words in routes { expect found.get(place) == words.size }
}
