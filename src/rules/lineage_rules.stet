// Says how a history links a part to its original, and whether it was replaced before a day. This
// judges src/lineage.stet.

import time { Date }
import ../repair { PastRepair }

pub spec fn original_of(history: [PastRepair], part: Str) -> Str {
  claim result == part or any past in history { result == past.part }

  latest = history.last() else return part
  original_of(history[..history.size - 1], name_before(latest, part))
}

pub spec fn repairs_of(history: [PastRepair], part: Str) -> [Int] {
  claim every at in result { 0 <= at < history.size }
  claim every j in 0..result.size {
    every i in 0..j { result[i] > result[j] }
  }

  latest = history.last() else return []
  earlier = repairs_of(history[..history.size - 1], name_before(latest, part))
  if name_after(latest) == part { [history.size - 1] + earlier } else { earlier }
}

pub spec fn name_before(past: PastRepair, part: Str) -> Str {
  if name_after(past) == part { past.part } else { part }
}

spec fn name_after(past: PastRepair) -> Str { past.fitted else past.part }

// The rule for `was_replaced_before`. A part with another name took this one's place before the
// day, and no later repair left this name in the machine.
pub spec fn is_replaced_before(history: [PastRepair], part: Str, day: Date) -> Bool {
  any at, past in history {
    past.part == part
      and past.on < day
      and every later in at..history.size { name_after(history[later]) != part }
  }
}
