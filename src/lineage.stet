// Follows a part back through its replacements, to the one that the machine came with.

import time { Date }
import ./repair { PastRepair }

pub data Lineage {
  // The name of the part that the machine came with. Warranties go by this name.
  original: Text,
  // The indexes of the repairs to this part and to those that it replaced, newest first.
  repairs: List<Size>,
}

pub fn lineage_of(history: [PastRepair], part: Str) -> Lineage {
  claim result.original == original_of(history, part)
  claim result.repairs == repairs_of(history, part)

  var name = part, repairs = List<Size>()
  for at, past in reverse history {
    invariant original_of(history[..at], name) == original_of(history, part)
    invariant repairs + repairs_of(history[..at], name) == repairs_of(history, part)

    if past.part_afterward() == name {
      repairs.push(at)
      name = past.part
    }
  }

  Lineage { original: name, repairs }
}

// Returns true if another part took this one's place before the day. One that came out later was
// still there to fail.
pub fn was_replaced_before(history: [PastRepair], part: Str, day: Date) -> Bool {
  claim result == is_replaced_before(history, part, day)

  latest = history.last_where(
    past => past.part_afterward() == part or past.part == part and past.on < day
  ) else return false
  latest.part_afterward() != part
}

// The rule for `was_replaced_before`. A part with another name took this one's place before the
// day, and no later repair left this name in the machine.
pub spec fn is_replaced_before(history: [PastRepair], part: Str, day: Date) -> Bool {
  any at, past in history {
    past.part == part
      and past.on < day
      and every later in at..history.size { history[later].part_afterward() != part }
  }
}

pub spec fn original_of(history: [PastRepair], part: Str) -> Str {
  claim result == part or any past in history { result == past.part }

  latest = history.last() else return part
  original_of(history[..history.size - 1], name_before(latest, part))
}

pub spec fn repairs_of(history: [PastRepair], part: Str) -> [Int] {
  claim every at in result { 0 <= at < history.size }
  claim every j in 0..result.size {
    every i in 0..j { result[i] > result[j] }
  }

  latest = history.last() else return []
  earlier = repairs_of(history[..history.size - 1], name_before(latest, part))
  if latest.part_afterward() == part { [history.size - 1] + earlier } else { earlier }
}

pub spec fn name_before(past: PastRepair, part: Str) -> Str {
  if past.part_afterward() == part { past.part } else { part }
}
