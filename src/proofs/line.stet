// Says what it is for a line to follow the covers' answers, and proves that it then keeps the
// rules.

part of line

// All that holds of a line, whatever is left of the provider's deductible and limit.
pub spec fn LineDecision.settles(self, draft: Draft) -> Bool {
  @removed == draft.removed()
    and @writes_off(draft.write_off)
    and @asked() == draft.line.amount
    and @lists_just(draft.overlap)
    and @follows(draft.answers)
    and @keeps_to(draft.answers)
    and @outcome == @outcome_given(draft.proof_may_help)
    and @is_paid_by(draft.payer)
    and if @shares.customer > 0 or @outcome != :covered { @refusals.size > 0 }
}

spec fn LineDecision.lists_just(self, overlap: Overlap?) -> Bool {
  every found: Overlap { @refusals.has(:overlap(found)) == (overlap == found) }
}

// If any of the maker's cover accepts a line, the maker pays all of it. Otherwise the line lists
// every reason in every answer. Nobody is made to pay under cover that objects.
pub spec fn LineDecision.follows(self, answers: [Answer]) -> Bool {
  if answers.any(answer => answer.accepts_for(:maker)) {
    @shares.customer == 0 and @shares.provider == 0 and @outcome is :covered | :removed
  } else {
    @shares.maker == 0
      and (@shares.provider == 0 or answers.any(answer => answer.accepts_for(:provider)))
      and lists_all(@refusals, answers)
  }
}

spec fn lists_all(refusals: [Refusal], answers: [Answer]) -> Bool {
  every answer in answers {
    every reason in answer.reasons {
      refusals.has(:cover(Objection { source: answer.source, fault: answer.fault, reason }))
    }
  }
}

// The line has nothing against it that the answers don't, and names the one that pays.
pub spec fn LineDecision.keeps_to(self, answers: [Answer]) -> Bool {
  @covered_by == first_to_pay(answers)?.source
    and @refusals.has(:no_warranty) == (answers.size == 0)
    and every refusal in @refusals {
      if refusal is :cover(said) {
        first_to_pay(answers)?.payer != :maker and is_among(said, answers)
      }
    }
}

spec fn is_among(said: Objection, answers: [Answer]) -> Bool {
  any answer in answers {
    answer.source == said.source and answer.fault == said.fault and answer.reasons.has(said.reason)
  }
}

pub spec fn are_totals_of(totals: Totals, lines: [LineDecision]) -> Bool {
  totals.shares.maker == lines.sum(line => line.shares.maker)
    and totals.shares.provider == lines.sum(line => line.shares.provider)
    and totals.shares.customer == lines.sum(line => line.shares.customer)
    and totals.shares.sum() == lines.sum(line => line.shares.sum())
    and totals.removed == lines.sum(line => line.removed)
    and totals.written_off == lines.sum(line => line.written_off)
    and totals.shares.sum() + totals.removed + totals.written_off == lines.sum(line => line.asked())
}

proof fn silence_is_acceptance(answers: [Answer], case: Case, charge: Charge) {
  require are_answers_to(answers, case, charge)
  claim every answer in answers {
    every payer: Payer {
      answer.accepts_for(payer) == case.accepts(charge, answer.fault, answer.source, payer)
    }
  }
}

pub proof fn answers_find_the_payer(answers: [Answer], case: Case, charge: Charge) {
  require are_answers_to(answers, case, charge)
  claim first_to_pay(answers)?.payer == case.payer(charge)
  claim answers.any(answer => answer.accepts_for(:maker)) == (case.payer(charge) == :maker)

  silence_is_acceptance(answers, case, charge)
}

pub proof fn reasons_are_true(line: LineDecision, answers: [Answer], case: Case, charge: Charge) {
  require are_answers_to(answers, case, charge)
  require line.follows(answers) and line.keeps_to(answers)
  claim line.has_true_reasons(case, charge)

  answers_find_the_payer(answers, case, charge)
}

pub proof fn first_cover_is_named(
  line: LineDecision,
  answers: [Answer],
  case: Case,
  charge: Charge,
) {
  require are_answers_to(answers, case, charge)
  require line.keeps_to(answers)
  claim line.names_its_cover(case, charge)

  answers_find_the_payer(answers, case, charge)
  silence_is_acceptance(answers, case, charge)
  if case.payer(charge) is some(payer) {
    if answers.find_where(answer => answer.accepts_for(payer)) is some(at) {
      prove first_to_pay(answers) == answers[at]
      prove case.is_first_to_accept(charge, answers[at].fault, answers[at].source, payer)
    }
  }
}

pub proof fn removal_is_explained(line: LineDecision, overlap: Overlap?, lines: [Line], at: Int) {
  require line.removed == (overlap?.amount else 0) and line.lists_just(overlap)
  require if overlap is some(found) { is_fair(found, lines, at) }
  claim line.explains_removal(lines, at)
}
