// Says which names a history leaves in the machine, and when it contradicts itself. This judges
// `check_names` in src/input.stet.

import ../repair { PastRepair }
import ./lineage_rules { repairs_of }

// Whether `earlier` is the latest repair before `end` to mention the name.
pub spec fn is_latest(history: [PastRepair], earlier: Int, end: Int, name: Str) -> Bool {
  0 <= earlier < end <= history.size
    and mentions(history[earlier], name)
    and every later in earlier + 1..end { not mentions(history[later], name) }
}

spec fn mentions(past: PastRepair, name: Str) -> Bool { past.part == name or past.fitted == name }

// The repair mends or fits a part of this name. Any other name that it mentions is out.
spec fn leaves_in(past: PastRepair, name: Str) -> Bool { (past.fitted else past.part) == name }

// These two go by the whole history, whatever its dates. A claim's cover goes by whether its part
// was replaced before the report, which is another question.
pub spec fn is_in_at_end(history: [PastRepair], name: Str) -> Bool {
  any at, past in history {
    is_latest(history, at, history.size, name) and leaves_in(past, name)
  }
}

pub spec fn is_out_at_end(history: [PastRepair], name: Str) -> Bool {
  any at, past in history {
    is_latest(history, at, history.size, name) and not leaves_in(past, name)
  }
}

// The repair at `at` works on a part whose name the earlier one left out.
pub spec fn is_already_taken_out(history: [PastRepair], at: Int, earlier: Int) -> Bool {
  history.get(at) is some(past)
    and is_latest(history, earlier, at, past.part)
    and not leaves_in(history[earlier], past.part)
}

// The repair at `at` replaces a part with one of another name, which the earlier one left in.
pub spec fn is_name_in_use(history: [PastRepair], at: Int, earlier: Int) -> Bool {
  history.get(at) is some(past)
    and past.fitted is some(name)
    and name != past.part
    and is_latest(history, earlier, at, name)
    and leaves_in(history[earlier], name)
}

pub spec fn has_no_clash_before(history: [PastRepair], end: Int) -> Bool {
  every at in 0..end {
    every earlier in 0..at {
      not is_already_taken_out(history, at, earlier) and not is_name_in_use(history, at, earlier)
    }
  }
}

pub spec fn has_no_clash(history: [PastRepair]) -> Bool {
  has_no_clash_before(history, history.size)
}

pub spec fn counts_for_its_part(history: [PastRepair], at: Int) -> Bool {
  name = name_now(history, at)
  is_in_at_end(history, name) and repairs_of(history, name).has(at)
}

// Follows the part that a repair left in the machine forward, through its replacements.
spec fn name_now(history: [PastRepair], at: Int) -> Str {
  latest = history.last() else return ""
  name = name_now(history[..history.size - 1], at)
  if at == history.size - 1 or latest.part == name { latest.fitted else latest.part } else { name }
}
