// Proves that the covers' answers show which lines a purchase date could help.

part of awaiting

pub proof fn answers_find_the_gain(answers: [Answer], case: Case, charge: Charge) {
  require are_answers_to(answers, case, charge)
  claim may_gain_cover(case.payer(charge), answers) == case.may_gain_cover(charge)

  prove every answer in answers {
    (answer.reasons == [:purchase_date_missing]) == every reason: Reason {
      case.refuses(charge, answer.fault, answer.source, reason)
        == (reason == :purchase_date_missing)
    }
  }

  prove every payer: Payer {
    case.lacks_only_proof(charge, payer) == any answer in answers {
      answer.payer == payer and answer.reasons == [:purchase_date_missing]
    }
  }
}

pub spec fn are_marked(drafts: [Draft]) -> Bool {
  every draft in drafts {
    draft.proof_may_help
      == (draft.may_gain_cover or any other in drafts {
        other.may_gain_cover
          and (draft.payer == :provider or is_same_step(draft.line.charge, other.line.charge))
      })
  }
}

pub proof fn help_is_found(drafts: [Draft], case: Case, at: Int) {
  require are_drafts_of(drafts, case) and are_marked(drafts) and 0 <= at < drafts.size
  claim drafts[at].proof_may_help == case.proof_may_help(drafts[at].line.charge)
}
