// Proves that, in a history with no clash, following names back finds each part's own past.

part of names

pub spec fn counts_for_its_part(history: [PastRepair], at: Int) -> Bool {
  name = name_now(history, at)
  is_in(history, name) and repairs_of(history, name).has(at)
}

// Follows the part that a repair left in the machine forward, through its replacements.
spec fn name_now(history: [PastRepair], at: Int) -> Str {
  latest = history.last() else return ""
  name = name_now(history[..history.size - 1], at)
  if at == history.size - 1 or latest.part == name { latest.fitted else latest.part } else { name }
}

pub proof fn repair_is_followed(history: [PastRepair], at: Int) {
  require has_no_clash(history) and 0 <= at < history.size
  claim counts_for_its_part(history, at)

  shorter = history[..history.size - 1]
  name_is_carried_over(history, name_now(history, at))
  if at < shorter.size {
    name_is_carried_over(history, name_now(shorter, at))
    shorter_has_no_clash(history)
    repair_is_followed(shorter, at)
  }
}

pub proof fn originals_differ(history: [PastRepair], one: Str, other: Str) {
  require has_no_clash(history)
  require one != other and not is_out(history, one) and not is_out(history, other)
  claim original_of(history, one) != original_of(history, other)

  if history.last() is some(latest) {
    shorter = history[..history.size - 1]
    shorter_has_no_clash(history)
    name_is_carried_over(history, one)
    name_is_carried_over(history, other)
    name_is_carried_over(history, latest.part)
    originals_differ(shorter, name_before(latest, one), name_before(latest, other))
  }
}

proof fn shorter_has_no_clash(history: [PastRepair]) {
  require has_no_clash(history) and history.size > 0
  claim has_no_clash(history[..history.size - 1])

  shorter = history[..history.size - 1]
  prove every at in 0..shorter.size {
    every earlier in 0..at {
      is_already_taken_out(shorter, at, earlier) == is_already_taken_out(history, at, earlier)
        and is_name_in_use(shorter, at, earlier) == is_name_in_use(history, at, earlier)
    }
  }
}

// What the latest repair of a history with no clash does to a name, and what it was before.
proof fn name_is_carried_over(history: [PastRepair], name: Str) {
  require has_no_clash(history) and history.size > 0

  spec latest = history[history.size - 1]
  spec shorter = history[..history.size - 1]
  claim if latest.part == name { not is_out(shorter, name) }
  claim if latest.part != name and latest.fitted == name { not is_in(shorter, name) }
  claim if latest.part == name or latest.fitted == name {
    is_in(history, name) == ((latest.fitted else latest.part) == name)
      and is_out(history, name) != is_in(history, name)
  } else {
    is_in(history, name) == is_in(shorter, name) and is_out(history, name) == is_out(shorter, name)
  }
}
