// Waives the provider's deductible on a big repair.

part proofs/waiver

import ./line { LineDecision }
import ./overlap { Overlap }
import ./rates { WriteOff }
import ./repair { Line }
import ./rules/bill_rules { Covered, covered_in, earns_waiver }
import ./terms { Cents, Payer, Terms }

// Returns true if the claim would list a deductible, and is big enough not to.
pub fn waives_deductible(
  terms: Terms,
  claimed: [Line],
  payers: [Payer?],
  overlaps: [Overlap?],
  write_offs: [WriteOff?],
) -> Bool {
  require payers.size == claimed.size and overlaps.size == claimed.size
  require write_offs.size == claimed.size
  proved require claimed.sum(line => line.amount) <= Int.max_value()
  proved require every at, overlap in overlaps {
    (overlap?.amount else 0) + (write_offs[at]?.amount else 0) <= claimed[at].amount
  }

  spec parts = covered_by_line(claimed, payers, overlaps, write_offs)
  claim result == earns_waiver(terms, total_of(parts))

  enough = terms.waive_deductible_at else return false

  var kept: Cents = 0, before_rates: Cents = 0, due: Cents = 0
  for at, line in claimed {
    invariant total_of(parts[..at]) == Covered { kept, due, written_off: before_rates - kept }
    invariant due <= kept <= before_rates <= claimed[..at].sum(each => each.amount)

    if payers[at] is none { continue }

    left = line.amount - (overlaps[at]?.amount else 0)
    keeps = left - (write_offs[at]?.amount else 0)
    before_rates += left
    kept += keeps
    if payers[at] == :provider { due += keeps }
  }

  if terms.provider_deductible == 0 or due == 0 { return false }
  if kept >= enough { return true }

  // Rates mustn't raise the customer's total, and nor may better cover that has lower rates. So a
  // repair that only they make too small is waived too, unless that would save the customer
  // nothing.
  is_limit_reached =
    terms.provider_limit_left is some(limit) and max(due - terms.provider_deductible, 0) >= limit
  before_rates >= enough and not is_limit_reached
}
