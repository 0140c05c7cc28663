// Waives the provider's deductible on a big repair.

import ./overlap { Overlap }
import ./rates { WriteOff }
import ./repair { Line }
import ./terms { Cents, Payer, Terms }

// Returns true if the claim would list a deductible, and is big enough not to.
pub fn waives_deductible(
  terms: Terms,
  claimed: [Line],
  payers: [Payer?],
  overlaps: [Overlap?],
  write_offs: [WriteOff?],
) -> Bool {
  require payers.size == claimed.size and overlaps.size == claimed.size
  require write_offs.size == claimed.size

  enough = terms.waive_deductible_at else return false

  var kept: Cents = 0, due: Cents = 0
  for at, line in claimed {
    keeps = line.amount - (overlaps[at]?.amount else 0) - (write_offs[at]?.amount else 0)
    if payers[at] is not none { kept += keeps }
    if payers[at] == :provider { due += keeps }
  }

  if terms.provider_deductible == 0 or due == 0 { return false }
  kept >= enough
}
