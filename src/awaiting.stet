// Finds the lines that a missing purchase date could make cheaper for the customer.

part proofs/awaiting

import ./cover { Answer, Reason, are_answers_to }
import ./draft { Draft, are_drafts_of }
import ./repair { Charge }
import ./rules/cover_rules { Case, is_same_step }
import ./terms { Payer }

// Marks the drafts on which the date could lower the customer's share. The date may bring the line
// itself under better cover. Or it may do that for another line, which could then keep this one's
// step of labor, or change how the provider's deductible and limit are used.
pub fn mark_awaiting_proof(edit drafts: List<Draft>) {
  spec before = old drafts
  claim drafts.size == before.size
    and every at, draft in drafts { draft.has_same_money(before[at]) }
  claim are_marked(drafts)

  var steps = Set<Text>()
  for at, draft in drafts {
    invariant every step: Text {
      steps.has(step) == any other in drafts[..at] {
        other.may_gain_cover and other.line.charge is :labor(labor) and labor.step == step
      }
    }

    if draft.may_gain_cover and draft.line.charge is :labor(labor) { steps.add(labor.step) }
  }

  any_may_gain = drafts.any(draft => draft.may_gain_cover)
  for edit draft in drafts {
    draft.proof_may_help = draft.may_gain_cover
      or any_may_gain and draft.payer == :provider
      or draft.line.charge is :labor(labor) and steps.has(labor.step)
  }
}

// Returns true if the missing date is the only objection of a cover that comes before the line's
// payer, or of any cover if the line has no payer.
pub fn may_gain_cover(payer: Payer?, answers: [Answer]) -> Bool {
  payer != :maker
    and answers.any(
      answer => answer.reasons == [:purchase_date_missing]
        and (payer is none or answer.payer == :maker)
    )
}
