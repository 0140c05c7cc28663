// Decides one line of a claim: who pays how much of it, and why.

part proofs/line

import ./cover { Answer, Reason, Source, are_answers_to, first_to_pay }
import ./overlap { Overlap }
import ./repair { Charge, Line }
import ./rules { Case }
import ./terms { Cents, Payer }

pub data Shares { maker: Cents = 0, provider: Cents = 0, customer: Cents = 0 }

pub fn Shares.total(self) -> Cents {
  proved require @sum() <= Int.max_value()

  @maker + @provider + @customer
}

// The same for claims, where it can't overflow.
pub spec fn Shares.sum(self) -> Int { @maker + @provider + @customer }

// A line that's `awaiting_proof` is in the customer's share for now, and a purchase date may move
// it. One that's `removed` is all overlap, so nobody pays it.
pub type Outcome = covered | partly_covered | refused | awaiting_proof | removed

// One reason that one cover gives about one of the claim's faults.
pub data Objection { source: Source, fault: Size, reason: Reason }

// Why a line, or some of it, isn't paid.
pub type Refusal =
  | cover(Objection)
  // The machine has no cover at all to ask.
  | no_warranty
  | overlap(Overlap)
  // This much of the line goes to the provider's deductible.
  | deductible(Cents)
  // This much of the line is past the provider's limit.
  | over_limit(Cents)

pub data LineDecision {
  outcome: Outcome,
  // The overlapping labor that came off the line. The shares add up to the rest.
  removed: Cents,
  shares: Shares,
  // The payer's first cover that accepts the line. Warranties come in the order of the terms, and
  // then fresh covers, newest first. Travel takes the faults in turn.
  covered_by: Source?,
  // If the maker covers the line, this leaves out what other covers say. If the provider does, it
  // shows why the maker doesn't.
  refusals: List<Refusal>,
}

// If any of the maker's cover accepts a line, the maker pays all of it. Otherwise the line lists
// every reason in every answer. Nobody is made to pay under cover that objects.
pub spec fn LineDecision.follows(self, answers: [Answer]) -> Bool {
  if answers.any(answer => answer.accepts_for(:maker)) {
    @shares.customer == 0 and @shares.provider == 0 and @outcome is :covered | :removed
  } else {
    @shares.maker == 0
      and (@shares.provider == 0 or answers.any(answer => answer.accepts_for(:provider)))
      and lists_all(@refusals, answers)
  }
}

spec fn lists_all(refusals: [Refusal], answers: [Answer]) -> Bool {
  every answer in answers {
    every reason in answer.reasons {
      refusals.has(:cover(Objection { source: answer.source, fault: answer.fault, reason }))
    }
  }
}

// Unless the maker covers it, the line has every reason that a cover has to refuse it. It has no
// other, and is only told that there's no warranty if that's so.
pub spec fn LineDecision.has_true_reasons(self, case: Case, charge: Charge) -> Bool {
  opaque
  every said: Objection {
    @refusals.has(:cover(said))
      == (case.payer(charge) != :maker
        and case.refuses(charge, said.fault, said.source, said.reason))
  }
    and @refusals.has(:no_warranty) == every fault in 0..case.repair.faults.size {
      every source: Source { not case.asks(charge, fault, source) }
    }
}

// A covered line names its payer's first cover that accepts it, for the first fault that has one.
pub spec fn LineDecision.names_its_cover(self, case: Case, charge: Charge) -> Bool {
  opaque
  payer = case.payer(charge) else return @covered_by is none
  named = @covered_by else return false
  any fault in 0..case.repair.faults.size { case.is_first_to_accept(charge, fault, named, payer) }
}

// A line is never called refused while the missing date is all that keeps it from better cover.
pub spec fn LineDecision.has_true_outcome(self, case: Case, charge: Charge) -> Bool {
  opaque
  @outcome == @outcome_given(
    case.lacks_only_proof(charge, :maker)
      or @covered_by is none and case.lacks_only_proof(charge, :provider)
  )
}

spec fn LineDecision.outcome_given(self, proof_may_help: Bool) -> Outcome {
  if @removed > 0 and @shares.sum() == 0 { return :removed }
  if @covered_by is not none and @shares.customer == 0 { return :covered }
  if proof_may_help { return :awaiting_proof }
  if @shares.maker + @shares.provider > 0 { :partly_covered } else { :refused }
}

spec fn awaits_date(answers: [Answer], payer: Payer) -> Bool {
  any answer in answers {
    answer.payer == payer and answer.reasons == [:purchase_date_missing]
  }
}

// A line lists an overlap just when some of it is removed, and that names another line which asks
// at least as much for the same step.
pub spec fn LineDecision.explains_removal(self, lines: [Line], at: Int) -> Bool {
  opaque
  (@removed > 0) == @refusals.any(refusal => refusal is :overlap(_))
    and every refusal in @refusals {
      if refusal is :overlap(found) { found.amount == @removed and found.is_fair(lines, at) }
    }
}

// What the line would cost the provider if there were no deductible and no limit.
pub spec fn LineDecision.due_from_provider(self) -> Int {
  if @covered_by is none { 0 } else { @shares.provider + @shares.customer }
}

pub spec fn LineDecision.listed_deductible(self) -> Int {
  @refusals.sum(refusal => deductible_in(refusal))
}

spec fn deductible_in(refusal: Refusal) -> Int {
  if refusal is :deductible(amount) { amount } else { 0 }
}

spec fn over_limit_in(refusal: Refusal) -> Int {
  if refusal is :over_limit(amount) { amount } else { 0 }
}

// The maker pays all of a line that it covers, and the customer all of one that nobody does. On the
// provider's, the customer pays only what the line lists as the deductible or past the limit.
pub spec fn LineDecision.is_paid_by(self, payer: Payer?) -> Bool {
  listed = @listed_deductible() + @refusals.sum(refusal => over_limit_in(refusal))
  (@covered_by is none) == (payer is none)
    and every refusal in @refusals { refusal != :deductible(0) and refusal != :over_limit(0) }
    and match payer {
      some(:maker) => @shares.provider == 0 and @shares.customer == 0 and listed == 0
      some(:provider) => @shares.maker == 0 and @shares.customer == listed
      none => @shares.maker == 0 and @shares.provider == 0 and listed == 0
    }
}

// All that holds of a line, whatever is left of the provider's deductible and limit.
pub spec fn LineDecision.settles(
  self,
  claimed: Cents,
  overlap: Overlap?,
  answers: [Answer],
) -> Bool {
  @removed == (overlap?.amount else 0)
    and @shares.sum() + @removed == claimed
    and @lists_just(overlap)
    and @follows(answers)
    and @keeps_to(answers)
    and @is_paid_by(first_to_pay(answers)?.payer)
    and if @shares.customer > 0 or @outcome != :covered { @refusals.size > 0 }
}

spec fn LineDecision.lists_just(self, overlap: Overlap?) -> Bool {
  every found: Overlap { @refusals.has(:overlap(found)) == (overlap == found) }
}

// The line has nothing against it that the answers don't, names the one that pays, and has the
// outcome that they lead to.
pub spec fn LineDecision.keeps_to(self, answers: [Answer]) -> Bool {
  @covered_by == first_to_pay(answers)?.source
    and @outcome == @outcome_given(
      awaits_date(answers, :maker) or @covered_by is none and awaits_date(answers, :provider)
    )
    and @refusals.has(:no_warranty) == (answers.size == 0)
    and every refusal in @refusals {
      if refusal is :cover(said) {
        first_to_pay(answers)?.payer != :maker and is_among(said, answers)
      }
    }
}

spec fn is_among(said: Objection, answers: [Answer]) -> Bool {
  any answer in answers {
    answer.source == said.source and answer.fault == said.fault and answer.reasons.has(said.reason)
  }
}

// What's left of the provider's deductible and limit, as a claim's lines use them up.
pub data Allowance { deductible: Cents, limit: Cents? }

pub spec fn up_to(limit: Cents?, amount: Int) -> Int {
  if limit is some(most) { min(amount, most) } else { amount }
}

pub fn decide_line(
  claimed: Cents,
  overlap: Overlap?,
  answers: [Answer],
  edit allowance: Allowance,
) -> LineDecision {
  proved require (overlap?.amount else 0) <= claimed
  claim result.lists_just(overlap)
  claim result.follows(answers)
  claim result.keeps_to(answers)
  claim result.is_paid_by(first_to_pay(answers)?.payer)
  claim result.settles(claimed, overlap, answers)
  claim if old allowance.limit is some(limit) {
    allowance.limit is some(left) and left + result.shares.provider == limit
  }

  claim result.listed_deductible() == min(result.due_from_provider(), old allowance.deductible)
  claim allowance.deductible == old allowance.deductible - result.listed_deductible()
  claim (allowance.limit is none) == (old allowance.limit is none)
  claim result.shares.provider
    == up_to(old allowance.limit, result.due_from_provider() - result.listed_deductible())

  removed = overlap?.amount else 0
  amount = claimed - removed
  paying = first_to_pay(answers)
  payer = paying?.payer

  var refusals = List<Refusal>()
  if payer != :maker { refusals.append(objections(answers)) }
  if answers.is_empty() { refusals.push(:no_warranty) }
  if overlap is some(found) { refusals.push(:overlap(found)) }

  prove every refusal in refusals { refusal is not :deductible(_) | :over_limit(_) }
  prove refusals.sum(refusal => deductible_in(refusal)) == 0
  prove refusals.sum(refusal => over_limit_in(refusal)) == 0
  shares = match payer {
    some(:maker) => Shares { maker: amount }
    some(:provider) => {
      draw = allowance.draw(amount)
      if draw.deductible > 0 { refusals.push(:deductible(draw.deductible)) }
      if draw.over_limit > 0 { refusals.push(:over_limit(draw.over_limit)) }
      Shares { provider: draw.paid, customer: draw.deductible + draw.over_limit }
    }
    none => Shares { customer: amount }
  }

  outcome = if removed > 0 and amount == 0 {
    Outcome.removed
  } else {
    outcome_of(payer, shares, answers)
  }

  LineDecision { outcome, removed, shares, covered_by: paying?.source, refusals }
}

// The three pieces of an amount that the provider covers.
data Draw { deductible: Cents, paid: Cents, over_limit: Cents }

// The deductible comes off first, so it doesn't use any of the limit.
fn Allowance.draw(edit self, amount: Cents) -> Draw {
  deductible = min(amount, @deductible)
  @deductible -= deductible
  due = amount - deductible

  limit = @limit else return Draw { deductible, paid: due, over_limit: 0 }
  paid = min(due, limit)
  @limit = limit - paid
  Draw { deductible, paid, over_limit: due - paid }
}

fn outcome_of(payer: Payer?, shares: Shares, answers: [Answer]) -> Outcome {
  if payer is not none and shares.customer == 0 { return :covered }

  // Once the provider has accepted a line, only the maker could pay more of it.
  proof_may_help = answers.any(
    answer => answer.reasons == [:purchase_date_missing]
      and (payer is none or answer.payer == :maker)
  )

  if proof_may_help {
    :awaiting_proof
  } else if shares.provider > 0 {
    :partly_covered
  } else {
    :refused
  }
}

fn objections(answers: [Answer]) -> List<Refusal> {
  claim lists_all(result, answers)
  claim every refusal in result { refusal is :cover(said) and is_among(said, answers) }

  var refusals = List<Refusal>()
  for answer in answers {
    for reason in answer.reasons {
      refusals.push(:cover(Objection { source: answer.source, fault: answer.fault, reason }))
    }
  }

  refusals
}
