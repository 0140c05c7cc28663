// Follows a part back through its replacements, to the one that the machine came with.

import time { Date }
import ./repair { PastRepair }
import ./rules/lineage_rules { is_replaced_before, original_of, repairs_of }

pub data Lineage {
  // The name of the part that the machine came with. Warranties go by this name.
  original: Text,
  // The indexes of the repairs to this part and to those that it replaced, newest first.
  repairs: List<Size>,
}

pub fn lineage_of(history: [PastRepair], part: Str) -> Lineage {
  claim result.original == original_of(history, part)
  claim result.repairs == repairs_of(history, part)

  var name = part, repairs = List<Size>()
  for at, past in reverse history {
    invariant original_of(history[..at], name) == original_of(history, part)
    invariant repairs + repairs_of(history[..at], name) == repairs_of(history, part)

    if past.part_afterward() == name {
      repairs.push(at)
      name = past.part
    }
  }

  Lineage { original: name, repairs }
}

// Returns true if another part took this one's place before the day. One that came out later was
// still there to fail.
pub fn was_replaced_before(history: [PastRepair], part: Str, day: Date) -> Bool {
  claim result == is_replaced_before(history, part, day)

  latest = history.last_where(
    past => past.part_afterward() == part or past.part == part and past.on < day
  ) else return false
  latest.part_afterward() != part
}
