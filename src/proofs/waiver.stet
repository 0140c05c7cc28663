// Proves that the waiver goes by what the lines keep once they're decided.

part of waiver

// What each line counts for, from its overlap and what's written off it.
spec fn covered_by_line(
  claimed: [Line],
  payers: [Payer?],
  overlaps: [Overlap?],
  write_offs: [WriteOff?],
) -> [Covered] {
  opaque
  range_list(0, claimed.size).map(at => {
    payer = payers.get(at) else none
    written_off = (write_offs.get(at) else none)?.amount else 0
    kept = claimed[at].amount - ((overlaps.get(at) else none)?.amount else 0) - written_off
    match payer {
      some(:maker) => Covered { kept, due: 0, written_off }
      some(:provider) => Covered { kept, due: kept, written_off }
      none => Covered { kept: 0, due: 0, written_off: 0 }
    }
  })
}

spec fn total_of(parts: [Covered]) -> Covered {
  Covered {
    kept: parts.sum(each => each.kept),
    due: parts.sum(each => each.due),
    written_off: parts.sum(each => each.written_off),
  }
}

pub proof fn total_is_what_lines_keep(
  decided: [LineDecision],
  claimed: [Line],
  payers: [Payer?],
  overlaps: [Overlap?],
  write_offs: [WriteOff?],
) {
  require decided.size == claimed.size and payers.size == claimed.size
  require overlaps.size == claimed.size and write_offs.size == claimed.size
  require every at, line in decided {
    line.is_paid_by(payers[at])
      and line.before_rates() == claimed[at].amount - (overlaps[at]?.amount else 0)
      and line.written_off == (write_offs[at]?.amount else 0)
      and (payers[at] is not none or line.written_off == 0)
  }

  spec parts = covered_by_line(claimed, payers, overlaps, write_offs)
  claim total_of(parts) == covered_in(decided)

  prove every at, line in decided {
    parts[at].kept == line.shares.maker + line.due_from_provider()
      and parts[at].due == line.due_from_provider()
      and parts[at].written_off == line.written_off
  }
}
