// Proves that one pass over each payer's lines writes off what the rules say.

part of rates

// What's kept for an item once the payer's lines among these have had their turn.
spec fn kept_after(
  before: Map<Item, Cents>,
  done: [Work],
  payer: Payer,
  rates: Rates,
  item: Item,
) -> Int {
  used = before.get(item) else 0
  used + fit(asked_of(done, payer, item), rate_in(rates, item), used)
}

spec fn has_added(
  kept: Map<Item, Cents>,
  before: Map<Item, Cents>,
  done: [Work],
  payer: Payer,
  rates: Rates,
) -> Bool {
  every item: Item {
    (kept.get(item) else 0) == kept_after(before, done, payer, rates, item)
  }
}

spec fn loss_at(
  before: Map<Item, Cents>,
  work: [Work],
  payer: Payer,
  rates: Rates,
  at: Int,
) -> WriteOff? {
  line = try work.get(at)
  used = kept_after(before, work[..at], payer, rates, line.item)
  excess(line.amount, rate_in(rates, line.item), used)
}
