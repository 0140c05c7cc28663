// Proves that, in a history with no clash, following names back finds each part's own past.

part of names

pub spec fn counts_for_its_part(history: [PastRepair], at: Int) -> Bool {
  name = name_now(history, at)
  is_in_at_end(history, name) and repairs_of(history, name).has(at)
}

// Follows the part that a repair left in the machine forward, through its replacements.
spec fn name_now(history: [PastRepair], at: Int) -> Str {
  latest = history.last() else return ""
  name = name_now(history[..history.size - 1], at)
  if at == history.size - 1 or latest.part == name { latest.fitted else latest.part } else { name }
}

pub proof fn repair_is_followed(history: [PastRepair], at: Int) {
  require has_no_clash(history) and 0 <= at < history.size
  claim counts_for_its_part(history, at)

  // The latest repair either carries this part on, or leaves its name alone, since it's in use.
  shorter = history[..history.size - 1]
  if at < shorter.size { repair_is_followed(shorter, at) }
}

pub proof fn originals_differ(history: [PastRepair], one: Str, other: Str) {
  require has_no_clash(history)
  require one != other and not is_out_at_end(history, one) and not is_out_at_end(history, other)
  claim original_of(history, one) != original_of(history, other)

  // The latest repair's part wasn't out, so neither name was out before it, and they still differ.
  if history.last() is some(latest) {
    shorter = history[..history.size - 1]
    originals_differ(shorter, name_before(latest, one), name_before(latest, other))
  }
}
