// Finds the lines that a missing purchase date could make cheaper for the customer.

part proofs/awaiting

import ./cover { Answer, Reason, are_answers_to }
import ./repair { Charge, Line }
import ./rules/cover_rules { Case, is_same_step }
import ./rules/overlap_rules { charges_for }
import ./terms { Payer }

// Returns, for each line, whether the date could lower the customer's share of it. The date may
// bring the line itself under better cover. Or it may do that for another line, which could then
// keep this one's step of labor, or change how the provider's deductible and limit are used.
pub fn find_awaiting(lines: [Line], payers: [Payer?], may_gain: [Bool]) -> List<Bool> {
  require payers.size == lines.size and may_gain.size == lines.size
  claim result.size == lines.size
  claim every at, line in lines {
    result[at]
      == (may_gain[at] or any other, gains in may_gain {
        gains and (payers[at] == :provider or is_same_step(line.charge, lines[other].charge))
      })
  }

  var steps = Set<Text>()
  for at, line in lines {
    invariant every step: Text {
      steps.has(step) == any other in 0..at { may_gain[other] and charges_for(lines, other, step) }
    }

    if may_gain[at] and line.charge is :labor(labor) { steps.add(labor.step) }
  }

  any_may_gain = may_gain.has(true)
  List.filled_by(
    lines.size,
    at => may_gain[at]
      or any_may_gain and payers[at] == :provider
      or lines[at].charge is :labor(labor) and steps.has(labor.step),
  )
}

// Returns true if the missing date is the only objection of a cover that comes before the line's
// payer, or of any cover if the line has no payer.
pub fn may_gain_cover(payer: Payer?, answers: [Answer]) -> Bool {
  payer != :maker
    and answers.any(
      answer => answer.reasons == [:purchase_date_missing]
        and (payer is none or answer.payer == :maker)
    )
}
