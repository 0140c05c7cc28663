// Waives the provider's deductible on a big repair.

part proofs/waiver

import ./draft { Draft }
import ./line { LineDecision }
import ./rules/bill_rules { Covered, covered_in, earns_waiver }
import ./terms { Cents, Terms }

// Returns true if the claim would list a deductible, and is big enough not to.
pub fn waives_deductible(terms: Terms, drafts: [Draft]) -> Bool {
  proved require drafts.sum(draft => draft.line.amount) <= Int.max_value()
  claim result == earns_waiver(terms, covered_among(drafts))

  enough = terms.waive_deductible_at else return false

  var kept: Cents = 0, before_rates: Cents = 0, due: Cents = 0
  for at, draft in drafts {
    invariant covered_among(drafts[..at]) == Covered { kept, due, written_off: before_rates - kept }
    invariant due <= kept <= before_rates <= drafts[..at].sum(each => each.line.amount)

    if draft.payer is none { continue }

    before_rates += draft.before_rates()
    kept += draft.kept()
    if draft.payer == :provider { due += draft.kept() }
  }

  if terms.provider_deductible == 0 or due == 0 { return false }
  if kept >= enough { return true }

  // Rates mustn't raise the customer's total, and nor may better cover that has lower rates. So a
  // repair that only they make too small is waived too, unless that would save the customer
  // nothing.
  is_limit_reached =
    terms.provider_limit_left is some(limit) and max(due - terms.provider_deductible, 0) >= limit
  before_rates >= enough and not is_limit_reached
}
