// Proves that one pass over each payer's lines writes off what the rules say.

part of rates

spec fn are_ready_for_rates(drafts: [Draft], case: Case) -> Bool {
  drafts.size == case.repair.lines.size and every at, draft in drafts {
    draft.line == case.repair.lines[at]
      and draft.payer == case.payer(draft.line.charge)
      and draft.removed() == overlap_of(case.repair.lines, case.payers(), at)
  }
}

spec fn differ_by_write_offs(drafts: [Draft], before: [Draft]) -> Bool {
  drafts.size == before.size and every at, draft in drafts {
    draft.continues(before[at]) and draft.overlap == before[at].overlap
  }
}

// What's kept for an item once the payer's lines among these have had their turn.
spec fn kept_after(
  before: Map<Item, Cents>,
  done: [Work],
  payer: Payer,
  rates: Rates,
  item: Item,
) -> Int {
  used = before.get(item) else 0
  used + fit(asked_of(done, payer, item), rate_in(rates, item), used)
}

spec fn has_added(
  kept: Map<Item, Cents>,
  before: Map<Item, Cents>,
  done: [Work],
  payer: Payer,
  rates: Rates,
) -> Bool {
  every item: Item {
    (kept.get(item) else 0) == kept_after(before, done, payer, rates, item)
  }
}

spec fn loss_at(
  before: Map<Item, Cents>,
  work: [Work],
  payer: Payer,
  rates: Rates,
  at: Int,
) -> WriteOff? {
  line = try work.get(at)
  used = kept_after(before, work[..at], payer, rates, line.item)
  excess(line.amount, rate_in(rates, line.item), used)
}
