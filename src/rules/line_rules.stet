// Says what a decided line has to show. This judges src/line.stet, and is a part of that module
// only so that it can give LineDecision these methods.

part of line

// This is `total` for claims, where it can't overflow.
pub spec fn Shares.sum(self) -> Int { @maker + @provider + @customer }

// Unless the maker covers it, the line has every reason that a cover has to refuse it. It has no
// other, and is only told that there's no warranty if that's so.
pub spec fn LineDecision.has_true_reasons(self, case: Case, charge: Charge) -> Bool {
  opaque
  every said: Objection {
    @refusals.has(:cover(said))
      == (case.payer(charge) != :maker
        and case.refuses(charge, said.fault, said.source, said.reason))
  }
    and @refusals.has(:no_warranty) == every fault in 0..case.repair.faults.size {
      every source: Source { not case.asks(charge, fault, source) }
    }
}

// A covered line names its payer's first cover that accepts it, for the first fault that has one.
pub spec fn LineDecision.names_its_cover(self, case: Case, charge: Charge) -> Bool {
  opaque
  payer = case.payer(charge) else return @covered_by is none
  named = @covered_by else return false
  any fault in 0..case.repair.faults.size { case.is_first_to_accept(charge, fault, named, payer) }
}

// A line is never called refused while the missing date could still make it cheaper.
pub spec fn LineDecision.has_true_outcome(self, case: Case, charge: Charge) -> Bool {
  @outcome == @outcome_given(case.proof_may_help(charge))
}

spec fn LineDecision.outcome_given(self, proof_may_help: Bool) -> Outcome {
  if @removed + @written_off > 0 and @shares.sum() == 0 { return :removed }
  if @covered_by is not none and @shares.customer == 0 { return :covered }
  if proof_may_help { return :awaiting_proof }
  if @shares.maker + @shares.provider > 0 { :partly_covered } else { :refused }
}

// A line lists an overlap just when some of it is removed, and that names another line which asks
// at least as much for the same step.
pub spec fn LineDecision.explains_removal(self, lines: [Line], at: Int) -> Bool {
  opaque
  (@removed > 0) == @refusals.any(refusal => refusal is :overlap(_))
    and every refusal in @refusals {
      if refusal is :overlap(found) { found.amount == @removed and is_fair(found, lines, at) }
    }
}

// All that the line accounts for, which should be what the claim asked for it.
pub spec fn LineDecision.asked(self) -> Int { @shares.sum() + @removed + @written_off }

// What overlap left of the line.
pub spec fn LineDecision.before_rates(self) -> Int { @shares.sum() + @written_off }

// The line has lost this to rates, and lists it and no other.
pub spec fn LineDecision.writes_off(self, write_off: WriteOff?) -> Bool {
  @written_off == (write_off?.amount else 0)
    and every found: WriteOff { @refusals.has(:over_rate(found)) == (write_off == found) }
}

// The maker pays all that's kept of a line that it covers, and the customer all of one that nobody
// does. On the provider's, the customer pays only what's listed as the deductible or past the
// limit.
pub spec fn LineDecision.is_paid_by(self, payer: Payer?) -> Bool {
  listed = @listed_deductible() + @refusals.sum(refusal => over_limit_in(refusal))
  (@covered_by is none) == (payer is none)
    and every refusal in @refusals { refusal != :deductible(0) and refusal != :over_limit(0) }
    and match payer {
      some(:maker) => @shares.provider == 0 and @shares.customer == 0 and listed == 0
      some(:provider) => @shares.maker == 0 and @shares.customer == listed
      none => @shares.maker == 0 and @shares.provider == 0 and listed == 0
    }
}

// What the line would cost the provider if there were no deductible and no limit.
pub spec fn LineDecision.due_from_provider(self) -> Int {
  if @covered_by is none { 0 } else { @shares.provider + @shares.customer }
}

pub spec fn LineDecision.listed_deductible(self) -> Int {
  @refusals.sum(refusal => deductible_in(refusal))
}

spec fn deductible_in(refusal: Refusal) -> Int {
  if refusal is :deductible(amount) { amount } else { 0 }
}

spec fn over_limit_in(refusal: Refusal) -> Int {
  if refusal is :over_limit(amount) { amount } else { 0 }
}

pub spec fn up_to(limit: Cents?, amount: Int) -> Int {
  if limit is some(most) { min(amount, most) } else { amount }
}
