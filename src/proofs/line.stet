// Proves that a line which follows the covers' answers keeps the rules.

part of line

proof fn silence_is_acceptance(answers: [Answer], case: Case, charge: Charge) {
  require are_answers_to(answers, case, charge)
  claim every answer in answers {
    every payer: Payer {
      answer.accepts_for(payer) == case.accepts(charge, answer.fault, answer.source, payer)
    }
  }
}

pub proof fn answers_find_the_payer(answers: [Answer], case: Case, charge: Charge) {
  require answers.size <= 1 << 48
  require are_answers_to(answers, case, charge)
  claim first_to_pay(answers)?.payer == case.payer(charge)
  claim answers.any(answer => answer.accepts_for(:maker)) == (case.payer(charge) == :maker)

  silence_is_acceptance(answers, case, charge)
}

pub proof fn reasons_are_true(line: LineDecision, answers: [Answer], case: Case, charge: Charge) {
  require answers.size <= 1 << 48
  require are_answers_to(answers, case, charge)
  require line.follows(answers) and line.keeps_to(answers)
  claim line.has_true_reasons(case, charge)

  answers_find_the_payer(answers, case, charge)
}

pub proof fn first_cover_is_named(
  line: LineDecision,
  answers: [Answer],
  case: Case,
  charge: Charge,
) {
  require answers.size <= 1 << 48
  require are_answers_to(answers, case, charge)
  require line.keeps_to(answers)
  claim line.names_its_cover(case, charge)

  answers_find_the_payer(answers, case, charge)
  silence_is_acceptance(answers, case, charge)
  if case.payer(charge) is some(payer) {
    if answers.find_where(answer => answer.accepts_for(payer)) is some(at) {
      prove first_to_pay(answers) == answers[at]
      prove case.is_first_to_accept(charge, answers[at].fault, answers[at].source, payer)
    }
  }
}

pub proof fn removal_is_explained(line: LineDecision, overlap: Overlap?, lines: [Line], at: Int) {
  require line.removed == (overlap?.amount else 0) and line.lists_just(overlap)
  require if overlap is some(found) { found.is_fair(lines, at) }
  claim line.explains_removal(lines, at)
}
