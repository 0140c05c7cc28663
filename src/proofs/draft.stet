// Says when drafts agree with the rules, for the proofs that go from one step to the next.

part of draft

pub spec fn lines_of(drafts: [Draft]) -> [Line] { drafts.map(draft => draft.line) }

pub spec fn payers_of(drafts: [Draft]) -> [Payer?] { drafts.map(draft => draft.payer) }

pub spec fn are_drafts_of(drafts: [Draft], case: Case) -> Bool {
  claim if result {
    drafts.sum(draft => draft.line.amount) == case.repair.lines.sum(line => line.amount)
  }

  drafts.size == case.repair.lines.size and every at, draft in drafts {
    draft.line == case.repair.lines[at] and draft.has_true_cover(case)
  }
}

spec fn Draft.has_true_cover(self, case: Case) -> Bool {
  are_answers_to(@answers, case, @line.charge)
    and @payer == first_to_pay(@answers)?.payer
    and @payer == case.payer(@line.charge)
    and @may_gain_cover == case.may_gain_cover(@line.charge)
}

// No step changes what a draft started with.
pub spec fn Draft.continues(self, before: Draft) -> Bool {
  @line == before.line
    and @answers == before.answers
    and @payer == before.payer
    and @may_gain_cover == before.may_gain_cover
}

pub spec fn Draft.has_same_money(self, before: Draft) -> Bool {
  @continues(before) and @overlap == before.overlap and @write_off == before.write_off
}
