// What solving a challenge earns: a tick, or a star if no hint was taken.
import json { Json }
import ./hints { Hints }

// These are in order, from the worst to the best.
pub table Medal | label: Str {
  unsolved      | "not solved"
  helped        | "solved"
  unaided       | "solved without a hint"
}

pub Medal is Json

pub fn earned(hints_taken: Hints, is_solved: Bool) -> Medal {
  if not is_solved { return :unsolved }
  if hints_taken == :unused { :unaided } else { :helped }
}

pub fn better(a: Medal, b: Medal) -> Medal {
  if Int(a) >= Int(b) { a } else { b }
}
