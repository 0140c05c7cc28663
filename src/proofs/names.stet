// Proves that, in a history with no clash, following names back finds each part's own past.

import ../repair { PastRepair }
import ../rules/lineage_rules { name_before, original_of }
import ../rules/name_rules { counts_for_its_part, has_no_clash, is_out_at_end }

pub proof fn repair_is_followed(history: [PastRepair], at: Int) {
  require has_no_clash(history) and 0 <= at < history.size
  claim counts_for_its_part(history, at)

  // The latest repair either carries this part on, or leaves its name alone, since it's in use.
  shorter = history[..history.size - 1]
  if at < shorter.size { repair_is_followed(shorter, at) }
}

pub proof fn originals_differ(history: [PastRepair], one: Str, other: Str) {
  require has_no_clash(history)
  require one != other and not is_out_at_end(history, one) and not is_out_at_end(history, other)
  claim original_of(history, one) != original_of(history, other)

  // The latest repair's part wasn't out, so neither name was out before it, and they still differ.
  if history.last() is some(latest) {
    shorter = history[..history.size - 1]
    originals_differ(shorter, name_before(latest, one), name_before(latest, other))
  }
}
