// The terms that the claims about a line use. The first group judges a line by the rules. From
// `settles` on, they judge it by the covers' answers, and proofs/line.stet links the two.

part of line

// Unless the maker covers it, the line has every reason that a cover has to refuse it. It has no
// other, and is only told that there's no warranty if that's so.
pub spec fn LineDecision.has_true_reasons(self, case: Case, charge: Charge) -> Bool {
  opaque
  every said: Objection {
    @refusals.has(:cover(said))
      == (case.payer(charge) != :maker
        and case.refuses(charge, said.fault, said.source, said.reason))
  }
    and @refusals.has(:no_warranty) == every fault in 0..case.repair.faults.size {
      every source: Source { not case.asks(charge, fault, source) }
    }
}

// A covered line names its payer's first cover that accepts it, for the first fault that has one.
pub spec fn LineDecision.names_its_cover(self, case: Case, charge: Charge) -> Bool {
  opaque
  payer = case.payer(charge) else return @covered_by is none
  named = @covered_by else return false
  any fault in 0..case.repair.faults.size { case.is_first_to_accept(charge, fault, named, payer) }
}

// A line is never called refused while the missing date could still make it cheaper.
pub spec fn LineDecision.has_true_outcome(self, case: Case, charge: Charge) -> Bool {
  @outcome == @outcome_given(case.proof_may_help(charge))
}

spec fn LineDecision.outcome_given(self, proof_may_help: Bool) -> Outcome {
  if @removed + @written_off > 0 and @shares.sum() == 0 { return :removed }
  if @covered_by is not none and @shares.customer == 0 { return :covered }
  if proof_may_help { return :awaiting_proof }
  if @shares.maker + @shares.provider > 0 { :partly_covered } else { :refused }
}

// A line lists an overlap just when some of it is removed, and that names another line which asks
// at least as much for the same step.
pub spec fn LineDecision.explains_removal(self, lines: [Line], at: Int) -> Bool {
  opaque
  (@removed > 0) == @refusals.any(refusal => refusal is :overlap(_))
    and every refusal in @refusals {
      if refusal is :overlap(found) { found.amount == @removed and found.is_fair(lines, at) }
    }
}

// What overlap left of the line.
pub spec fn LineDecision.before_rates(self) -> Int { @shares.sum() + @written_off }

// The line has lost this to rates, and lists it and no other.
pub spec fn LineDecision.writes_off(self, write_off: WriteOff?) -> Bool {
  @written_off == (write_off?.amount else 0)
    and every found: WriteOff { @refusals.has(:over_rate(found)) == (write_off == found) }
}

// The maker pays all that's kept of a line that it covers, and the customer all of one that nobody
// does. On the provider's, the customer pays only what's listed as the deductible or past the
// limit.
pub spec fn LineDecision.is_paid_by(self, payer: Payer?) -> Bool {
  listed = @listed_deductible() + @refusals.sum(refusal => over_limit_in(refusal))
  (@covered_by is none) == (payer is none)
    and every refusal in @refusals { refusal != :deductible(0) and refusal != :over_limit(0) }
    and match payer {
      some(:maker) => @shares.provider == 0 and @shares.customer == 0 and listed == 0
      some(:provider) => @shares.maker == 0 and @shares.customer == listed
      none => @shares.maker == 0 and @shares.provider == 0 and listed == 0
    }
}

// What the line would cost the provider if there were no deductible and no limit.
pub spec fn LineDecision.due_from_provider(self) -> Int {
  if @covered_by is none { 0 } else { @shares.provider + @shares.customer }
}

pub spec fn LineDecision.listed_deductible(self) -> Int {
  @refusals.sum(refusal => deductible_in(refusal))
}

spec fn deductible_in(refusal: Refusal) -> Int {
  if refusal is :deductible(amount) { amount } else { 0 }
}

spec fn over_limit_in(refusal: Refusal) -> Int {
  if refusal is :over_limit(amount) { amount } else { 0 }
}

pub spec fn up_to(limit: Cents?, amount: Int) -> Int {
  if limit is some(most) { min(amount, most) } else { amount }
}

// All that holds of a line, whatever is left of the provider's deductible and limit.
pub spec fn LineDecision.settles(
  self,
  claimed: Cents,
  overlap: Overlap?,
  write_off: WriteOff?,
  answers: [Answer],
  proof_may_help: Bool,
) -> Bool {
  @removed == (overlap?.amount else 0)
    and @writes_off(write_off)
    and @shares.sum() + @removed + @written_off == claimed
    and @lists_just(overlap)
    and @follows(answers)
    and @keeps_to(answers)
    and @outcome == @outcome_given(proof_may_help)
    and @is_paid_by(first_to_pay(answers)?.payer)
    and if @shares.customer > 0 or @outcome != :covered { @refusals.size > 0 }
}

spec fn LineDecision.lists_just(self, overlap: Overlap?) -> Bool {
  every found: Overlap { @refusals.has(:overlap(found)) == (overlap == found) }
}

// If any of the maker's cover accepts a line, the maker pays all of it. Otherwise the line lists
// every reason in every answer. Nobody is made to pay under cover that objects.
pub spec fn LineDecision.follows(self, answers: [Answer]) -> Bool {
  if answers.any(answer => answer.accepts_for(:maker)) {
    @shares.customer == 0 and @shares.provider == 0 and @outcome is :covered | :removed
  } else {
    @shares.maker == 0
      and (@shares.provider == 0 or answers.any(answer => answer.accepts_for(:provider)))
      and lists_all(@refusals, answers)
  }
}

spec fn lists_all(refusals: [Refusal], answers: [Answer]) -> Bool {
  every answer in answers {
    every reason in answer.reasons {
      refusals.has(:cover(Objection { source: answer.source, fault: answer.fault, reason }))
    }
  }
}

// The line has nothing against it that the answers don't, and names the one that pays.
pub spec fn LineDecision.keeps_to(self, answers: [Answer]) -> Bool {
  @covered_by == first_to_pay(answers)?.source
    and @refusals.has(:no_warranty) == (answers.size == 0)
    and every refusal in @refusals {
      if refusal is :cover(said) {
        first_to_pay(answers)?.payer != :maker and is_among(said, answers)
      }
    }
}

spec fn is_among(said: Objection, answers: [Answer]) -> Bool {
  any answer in answers {
    answer.source == said.source and answer.fault == said.fault and answer.reasons.has(said.reason)
  }
}
