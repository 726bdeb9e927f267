fn room_where_all(effect: Effect) -> Room { Room { capacity: 10, effects: [effect; 7] } }

test "a flock may fill the room, but not outgrow it" {
  expect room_where_all(:double).flock_after(:add_vowel, 5) == 10
  expect room_where_all(:double).flock_after(:add_vowel, 6) is none
  expect room_where_all(:add(3)).flock_after(:add_vowel, 7) == 10
  expect room_where_all(:add(3)).flock_after(:add_vowel, 8) is none
}

test "a flock may reach zero, but not fall below it" {
  expect room_where_all(:remove(3)).flock_after(:drop_vowel, 3) == 0
  expect room_where_all(:remove(3)).flock_after(:drop_vowel, 2) is none
  expect room_where_all(:double).flock_after(:drop_vowel, 0) == 0
}

test "every deal doubles, adds and removes, and allows any first slip" (seed: Int) {
  var rng = random.new(seed)
  room = deal_room(edit rng)
  flock = deal_flock(edit rng)
  effects = Slip.all.map(slip => room.effect(slip))

  expect effects.count(effect => effect is :double) == 1
  expect effects.count(effect => effect is :add(_)) == 3
  expect effects.count(effect => effect is :remove(_)) == 3
  expect flock <= room.capacity
  expect Slip.all.all(slip => room.flock_after(slip, flock) is not none)
}

test "any slip can be the one that doubles" {
  var doubling = Set<Slip>()
  for seed in 0..100 {
    var rng = random.new(seed)
    room = deal_room(edit rng)
    doubling.extend(Slip.all.filter(slip => room.effect(slip) is :double))
  }

  expect doubling.size == Slip.all.size
}

test "every size of room, starting flock and amount gets dealt" {
  var capacities = Set<Int>(), flocks = Set<Int>(), effects = Set<Effect>()
  for seed in 0..200 {
    var rng = random.new(seed)
    room = deal_room(edit rng)
    capacities.add(room.capacity)
    effects.extend(room.effects)
    flocks.add(deal_flock(edit rng))
  }

  expect capacities.size == 13 and flocks.size == 5 and effects.size == 11
}
