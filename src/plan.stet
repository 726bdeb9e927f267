// Which lessons an apprenticeship has.
import json { Json }
import ./puzzle { Par }

pub type LessonCount = Int where 1 <= it <= 12

// The seed and the par are the first lesson's. Each later lesson adds one to both.
pub type Plan { pub readonly lessons: LessonCount, pub readonly seed: Int, pub readonly par: Par }
  claim max(@seed, @par) <= Int.max_value() - (@lessons - 1)

pub Plan is Json

// Returns none if the last lesson's seed or par would be out of range.
pub fn Plan.checked(lessons: LessonCount, seed: Int, par: Par) -> Plan? {
  spec last = lessons - 1
  claim (result is none) == (seed + last > Int.max_value() or par + last > Int.max_value())
  claim if result is some(plan) {
    plan.lessons == lessons and plan.seed == seed and plan.par == par
  }

  if max(seed, par) > Int.max_value() - (lessons - 1) { return none }
  Plan { lessons, seed, par }
}
