// Decides each line of a claim: who pays how much of it, and why.

part proofs/line, rules/line_rules

import ./cover { Answer, Reason, Source, are_answers_to, first_to_pay }
import ./draft { Draft }
import ./overlap { Overlap }
import ./rates { WriteOff }
import ./repair { Charge, Line }
import ./rules/bill_rules { are_drawn_in_full }
import ./rules/cover_rules { Case }
import ./rules/overlap_rules { is_fair }
import ./terms { Cents, Payer }

pub data Shares { maker: Cents = 0, provider: Cents = 0, customer: Cents = 0 }

pub fn Shares.total(self) -> Cents {
  proved require @sum() <= Int.max_value()

  @maker + @provider + @customer
}

// A line that's `awaiting_proof` has a customer's share for now, which a purchase date may lower.
// No date lowers it on any other line. Overlap and rates leave nothing of one that's `removed`, so
// nobody pays it.
pub type Outcome = covered | partly_covered | refused | awaiting_proof | removed

// One reason that one cover gives about one of the claim's faults.
pub data Objection { source: Source, fault: Size, reason: Reason }

// Why a line, or some of it, isn't paid. C numbers the cases in this order, so a new one goes last.
pub type Refusal =
  | cover(Objection)
  // The machine has no cover at all to ask.
  | no_warranty
  | overlap(Overlap)
  // This much of the line goes to the provider's deductible.
  | deductible(Cents)
  // This much of the line is past the provider's limit.
  | over_limit(Cents)
  // Some of the line is past its payer's rate. This is listed after overlap, before the deductible.
  | over_rate(WriteOff)

pub data LineDecision {
  outcome: Outcome,
  // The overlapping labor that came off the line.
  removed: Cents,
  // What the payer's rate then took off it. The shares add up to the rest.
  written_off: Cents,
  shares: Shares,
  // The payer's first cover that accepts the line. Warranties come in the order of the terms, and
  // then fresh covers, newest first. Travel takes the faults in turn.
  covered_by: Source?,
  // If the maker covers the line, this leaves out what other covers say. If the provider does, it
  // shows why the maker doesn't.
  refusals: List<Refusal>,
}

// What's left of the provider's deductible and limit, as a claim's lines use them up.
pub data Allowance { deductible: Cents, limit: Cents? }

// Decides the lines in order, as they use up the provider's deductible and limit.
pub fn decide_lines(whole: Allowance, drafts: [Draft]) -> List<LineDecision> {
  proved require every draft in drafts { draft.payer == first_to_pay(draft.answers)?.payer }
  claim result.size == drafts.size and every at, line in result { line.settles(drafts[at]) }
  claim every n in 0..=result.size { are_drawn_in_full(result[..n], whole) }
  claim are_drawn_in_full(result, whole)
  claim result.sum(line => line.asked()) == drafts.sum(draft => draft.line.amount)

  var allowance = whole
  var lines = List<LineDecision>()
  for at, draft in drafts {
    invariant lines.size == at
    invariant every n in 0..=at { are_drawn_in_full(lines[..n], whole) }
    invariant allowance.deductible + lines.sum(done => done.listed_deductible()) == whole.deductible
    invariant if whole.limit is some(limit) {
      allowance.limit is some(left) and lines.sum(done => done.shares.provider) + left == limit
    } else {
      allowance.limit is none
    }

    lines.push(decide_line(draft, edit allowance))
  }

  lines
}

fn decide_line(draft: Draft, edit allowance: Allowance) -> LineDecision {
  proved require draft.payer == first_to_pay(draft.answers)?.payer
  claim result.settles(draft)
  claim if old allowance.limit is some(limit) {
    allowance.limit is some(left) and left + result.shares.provider == limit
  }

  claim result.listed_deductible() == min(result.due_from_provider(), old allowance.deductible)
  claim allowance.deductible == old allowance.deductible - result.listed_deductible()
  claim (allowance.limit is none) == (old allowance.limit is none)
  claim result.shares.provider
    == up_to(old allowance.limit, result.due_from_provider() - result.listed_deductible())

  var refusals = List<Refusal>()
  if draft.payer != :maker { refusals.append(objections(draft.answers)) }
  if draft.answers.is_empty() { refusals.push(:no_warranty) }
  if draft.overlap is some(found) { refusals.push(:overlap(found)) }
  if draft.write_off is some(found) { refusals.push(:over_rate(found)) }

  prove every refusal in refusals { refusal is not :deductible(_) | :over_limit(_) }
  prove refusals.sum(refusal => deductible_in(refusal)) == 0
  prove refusals.sum(refusal => over_limit_in(refusal)) == 0
  amount = draft.kept()
  shares = match draft.payer {
    some(:maker) => Shares { maker: amount }
    some(:provider) => {
      draw = allowance.draw(amount)
      if draw.deductible > 0 { refusals.push(:deductible(draw.deductible)) }
      if draw.over_limit > 0 { refusals.push(:over_limit(draw.over_limit)) }
      Shares { provider: draw.paid, customer: draw.deductible + draw.over_limit }
    }
    none => Shares { customer: amount }
  }

  LineDecision {
    outcome: outcome_of(draft, shares),
    removed: draft.removed(),
    written_off: draft.written_off(),
    shares,
    covered_by: first_to_pay(draft.answers)?.source,
    refusals,
  }
}

// The three pieces of an amount that the provider covers.
data Draw { deductible: Cents, paid: Cents, over_limit: Cents }

// The deductible comes off first, so it doesn't use any of the limit.
fn Allowance.draw(edit self, amount: Cents) -> Draw {
  deductible = min(amount, @deductible)
  @deductible -= deductible
  due = amount - deductible

  limit = @limit else return Draw { deductible, paid: due, over_limit: 0 }
  paid = min(due, limit)
  @limit = limit - paid
  Draw { deductible, paid, over_limit: due - paid }
}

fn outcome_of(draft: Draft, shares: Shares) -> Outcome {
  if draft.line.amount > 0 and draft.kept() == 0 { return :removed }
  if draft.payer is not none and shares.customer == 0 { return :covered }

  if draft.proof_may_help {
    :awaiting_proof
  } else if shares.provider > 0 {
    :partly_covered
  } else {
    :refused
  }
}

fn objections(answers: [Answer]) -> List<Refusal> {
  claim lists_all(result, answers)
  claim every refusal in result { refusal is :cover(said) and is_among(said, answers) }

  var refusals = List<Refusal>()
  for answer in answers {
    for reason in answer.reasons {
      refusals.push(:cover(Objection { source: answer.source, fault: answer.fault, reason }))
    }
  }

  refusals
}

pub data Totals { shares: Shares = Shares {}, removed: Cents = 0, written_off: Cents = 0 }

pub fn add_up(lines: [LineDecision]) -> Totals {
  proved require lines.sum(line => line.asked()) <= Int.max_value()
  claim are_totals_of(result, lines)

  var totals = Totals {}
  for at, line in lines {
    // Each total is a part of what the lines so far ask, which is why none overflows.
    invariant are_totals_of(totals, lines[..at])

    totals.shares.maker += line.shares.maker
    totals.shares.provider += line.shares.provider
    totals.shares.customer += line.shares.customer
    totals.removed += line.removed
    totals.written_off += line.written_off
  }

  totals
}
