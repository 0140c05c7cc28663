// Proves that the covers' answers show which lines a purchase date could help.

part of awaiting

pub proof fn answers_find_the_gain(answers: [Answer], case: Case, charge: Charge) {
  require answers.size <= 1 << 48
  require are_answers_to(answers, case, charge)
  claim may_gain_cover(case.payer(charge), answers) == case.may_gain_cover(charge)

  prove every answer in answers {
    (answer.reasons == [:purchase_date_missing]) == every reason: Reason {
      case.refuses(charge, answer.fault, answer.source, reason)
        == (reason == :purchase_date_missing)
    }
  }

  prove every payer: Payer {
    case.lacks_only_proof(charge, payer) == any answer in answers {
      answer.payer == payer and answer.reasons == [:purchase_date_missing]
    }
  }
}
