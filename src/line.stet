// Decides one line of a claim: who pays how much of it, and why.

import ./cover { Answer, Reason, Source, first_to_pay }
import ./terms { Cents }

pub data Shares { maker: Cents = 0, provider: Cents = 0, customer: Cents = 0 }

// A line that's `awaiting_proof` is in the customer's share for now, and a purchase date may move
// it.
pub type Outcome = covered | refused | awaiting_proof

// One reason that one cover gives about one of the claim's faults.
pub data Objection { source: Source, fault: Size, reason: Reason }

// Why a line, or some of it, isn't paid.
pub type Refusal =
  | cover(Objection)
  // The machine has no cover at all to ask.
  | no_warranty

pub data LineDecision {
  outcome: Outcome,
  shares: Shares,
  // The cover that accepts the line.
  covered_by: Source?,
  // If the maker covers the line, this leaves out what other covers say. If the provider does, it
  // shows why the maker doesn't.
  refusals: List<Refusal>,
}

pub fn decide_line(amount: Cents, answers: [Answer]) -> LineDecision {
  paying = first_to_pay(answers)
  payer = paying?.payer

  shares = match payer {
    some(:maker) => Shares { maker: amount }
    some(:provider) => Shares { provider: amount }
    none => Shares { customer: amount }
  }

  var refusals = List<Refusal>()
  if payer != :maker { refusals.append(objections(answers)) }
  if answers.is_empty() { refusals.push(:no_warranty) }

  outcome: Outcome = if payer is not none {
    :covered
  } else if answers.any(lacks_only_proof) {
    :awaiting_proof
  } else {
    :refused
  }

  LineDecision { outcome, shares, covered_by: paying?.source, refusals }
}

fn objections(answers: [Answer]) -> List<Refusal> {
  var refusals = List<Refusal>()
  for answer in answers {
    for reason in answer.reasons {
      refusals.push(:cover(Objection { source: answer.source, fault: answer.fault, reason }))
    }
  }

  refusals
}

fn lacks_only_proof(answer: Answer) -> Bool { answer.reasons == [:purchase_date_missing] }
