// Follows a part back through its replacements, to the one that the machine came with.

import ./repair { PastRepair }

pub data Lineage {
  // The name of the part that the machine came with. Warranties go by this name.
  original: Text,
  // The indexes of the repairs to this part and to those that it replaced, newest first.
  repairs: List<Size>,
}

pub fn lineage_of(history: [PastRepair], part: Str) -> Lineage {
  var name = part, repairs = List<Size>()
  for at, past in reverse history {
    if past.part_afterward() == name {
      repairs.push(at)
      name = past.part
    }
  }

  Lineage { original: name, repairs }
}

// Returns true if the last that the history says of this part is that another took its place.
pub fn was_taken_out(history: [PastRepair], part: Str) -> Bool {
  latest =
    history.last_where(past => past.part == part or past.part_afterward() == part) else return false
  latest.part_afterward() != part
}
