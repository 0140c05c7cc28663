// Says when the covers' answers agree with the rules, for the proofs that go from one to the other.

part of cover

pub spec fn Answer.accepts_for(self, payer: Payer) -> Bool {
  @payer == payer and @reasons.size == 0
}

// The answer comes from a cover that the fault's part has, and has just the reasons that are true.
// A missing date is given only once, since it's compared as the whole list when it's the only one.
pub spec fn Answer.is_true(self, case: Case, cost: Cost) -> Bool {
  case.cover(@fault, @source) is some(cover)
    and @payer == cover.payer
    and every reason: Reason {
      @reasons.has(reason) == case.objects(@fault, @source, cost, reason)
    }
    and @reasons.count_of(:purchase_date_missing) <= 1
}

// Each cover that a line asks has answered truly and in its turn, and no other has answered.
pub spec fn are_answers_to(answers: [Answer], case: Case, charge: Charge) -> Bool {
  opaque
  every answer in answers {
    case.asks(charge, answer.fault, answer.source) and answer.is_true(case, cost_of(charge))
  }
    and every fault in 0..case.repair.faults.size {
      every source: Source {
        if case.asks(charge, fault, source) {
          any answer in answers { answer.fault == fault and answer.source == source }
        }
      }
    }
    and are_in_turn(answers)
}

spec fn are_in_turn(answers: [Answer]) -> Bool {
  every j in 0..answers.size {
    every i in 0..j {
      answers[i].fault < answers[j].fault
        or answers[i].fault == answers[j].fault
          and is_asked_before(answers[i].source, answers[j].source)
    }
  }
}
