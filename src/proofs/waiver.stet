// Proves that the waiver goes by what the lines keep once they're decided.

part of waiver

pub spec fn covered_among(drafts: [Draft]) -> Covered {
  Covered {
    kept: drafts.sum(draft => if draft.payer is none { 0 } else { draft.kept() }),
    due: drafts.sum(draft => if draft.payer == :provider { draft.kept() } else { 0 }),
    written_off: drafts.sum(draft => if draft.payer is none { 0 } else { draft.written_off() }),
  }
}

pub proof fn total_is_what_lines_keep(decided: [LineDecision], drafts: [Draft]) {
  require decided.size == drafts.size and every at, line in decided {
    line.is_paid_by(drafts[at].payer)
      and line.shares.sum() == drafts[at].kept()
      and line.written_off == drafts[at].written_off()
      and (drafts[at].payer is not none or line.written_off == 0)
  }

  claim covered_among(drafts) == covered_in(decided)
}
