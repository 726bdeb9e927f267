// What the slips do to the flock, and the room that it has to fit in.
import random
import ./slips { Slip }

// A search keeps a word's flocks as the bits of a u64, so a room has to stay below 64.
pub const max_room = 30
const min_room = 18
const max_amount = 5

pub type Flock = Int where 0 <= it <= max_room
pub type Amount = Int where 1 <= it <= max_amount
pub type Effect = double | add(Amount) | remove(Amount)

// There's one effect for each Slip, in the order of its cases.
pub data Room { capacity: Flock, effects: [Effect; 7] }

pub fn Room.effect(self, slip: Slip) -> Effect {
  claim every at, kind in Slip.all {
    if kind == slip { result == @effects[at] }
  }

  @effects[Int(slip)]
}

// Returns the count that the effect calls for, which may not be a possible flock.
pub fn Effect.applied_to(self, flock: Flock) -> Int {
  claim if self is :double { result == flock + flock }
  claim if self is :add(amount) { result - flock == amount }
  claim if self is :remove(amount) { flock - result == amount }

  match self {
    :double => 2 * flock
    :add(amount) => flock + amount
    :remove(amount) => flock - amount
  }
}

// Returns none if the flock would fall below zero or outgrow the room.
pub fn Room.flock_after(self, slip: Slip, flock: Flock) -> Flock? {
  spec due = @effect(slip).applied_to(flock)
  claim (result is not none) == (0 <= due <= @capacity)
  claim if result is some(after) { after == due }

  count = @effect(slip).applied_to(flock)
  if 0 <= count <= @capacity { count } else { none }
}

// The room holds 18 to 30, and has one doubling, three additions and three removals, all different.
pub spec fn is_fair(room: Room) -> Bool {
  18 <= room.capacity <= 30
    and (every effect in room.effects {
      if effect is :add(amount) | :remove(amount) { 1 <= amount <= 5 }
    })
    and room.effects.count(effect => effect is :double) == 1
    and room.effects.count(effect => effect is :add(_)) == 3
    and room.effects.count(effect => effect is :remove(_)) == 3
    and every j in 0..7 {
      every i in 0..j { room.effects[i] != room.effects[j] }
    }
}

pub fn deal_room(edit rng: random.Rng) -> Room {
  claim is_fair(result)

  amounts: [Amount; 5] = [1, 2, 3, 4, 5]
  added = rng.sample(amounts, 3)
  removed = rng.sample(amounts, 3)
  var effects: [Effect; 7] = [
    :double,
    :add(added[0]),
    :add(added[1]),
    :add(added[2]),
    :remove(removed[0]),
    :remove(removed[1]),
    :remove(removed[2]),
  ]
  rng.shuffle(edit effects)
  Room { capacity: min_room + rng.below(max_room - min_room + 1), effects }
}

// Deals a flock that any slip can follow, so that any two neighboring words make a puzzle.
pub fn deal_flock(edit rng: random.Rng) -> Flock {
  claim 5 <= result <= 9

  max_amount + rng.below(min_room / 2 - max_amount + 1)
}
