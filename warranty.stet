// Decides who pays for each line of an appliance's repair. It keeps nothing between calls, so the
// caller keeps the records and makes the payments.

// A panic would abort a C caller, so every index and sum has to be proved.
must only panic explicitly

import ./src/bill { are_net_of_overlap, is_paid_once, steps_are_paid_once }
import ./src/cover { answers_for_line, first_to_pay }
import ./src/input { Problem, check_claim, check_history, is_sound_claim, is_sound_history }
import ./src/line {
  Allowance, LineDecision, Shares, answers_find_the_payer, decide_line, first_cover_is_named,
  reasons_are_true,
}
import ./src/overlap { find_overlaps, is_charged_elsewhere }
import ./src/repair { Claim, Machine }
import ./src/replacement { Ground, grounds_for_replacing }
import ./src/rules { Case }
import ./src/terms { Cents, Terms }

pub data Decision {
  // There's one for each of the claim's lines, in the same order.
  lines: List<LineDecision>,
  // The overlapping labor that came off the claim.
  removed: Cents,
  // What's left of the claim. The shares add up to this.
  bill: Cents,
  shares: Shares,
  // Ask the customer for proof, and decide the claim again with its date.
  needs_proof_of_purchase: Bool,
  // The case for replacing the machine, which is empty if there's none.
  grounds_for_replacing: List<Ground>,
}

// Decides a technician's claim for repairing a machine.
export fn decide(terms: Terms, machine: Machine, repair: Claim) -> Decision fails Problem {
  claim succeeds == (is_sound_claim(repair) and is_sound_history(machine.history))

  // The shares equal the bill, on each line and in total.
  claim if succeeds {
    result.lines.size == repair.lines.size and every at, line in result.lines {
      line.shares.sum() + line.removed == repair.lines[at].amount
        and (line.removed == 0 or is_charged_elsewhere(repair.lines, at, line.removed))
    }
  }

  claim if succeeds {
    result.shares.maker == result.lines.sum(line => line.shares.maker)
      and result.shares.provider == result.lines.sum(line => line.shares.provider)
      and result.shares.customer == result.lines.sum(line => line.shares.customer)
      and result.removed == result.lines.sum(line => line.removed)
  }

  claim if succeeds {
    result.shares.sum() == result.bill
      and result.bill + result.removed == repair.lines.sum(line => line.amount)
  }

  claim if succeeds and terms.provider_limit_left is some(limit) { result.shares.provider <= limit }

  // Each line follows what the covers answer, and has all of their reasons.
  claim if succeeds {
    every at, line in result.lines {
      line.follows(answers_for_line(terms, machine, repair, repair.lines[at].charge))
    }
  }

  // By the rules alone, a line has just the reasons that are true, and names the cover that pays.
  spec case = Case { terms, machine, repair }
  claim if succeeds {
    every at, line in result.lines {
      line.has_true_reasons(case, repair.lines[at].charge)
        and line.names_its_cover(case, repair.lines[at].charge)
    }
  }

  // Each step of labor is paid for once, and the best covered line keeps it.
  claim if succeeds {
    every step: Text { is_paid_once(step, repair.lines, result.lines) }
  }

  claim if succeeds {
    are_net_of_overlap(result.lines, repair.lines, case.payers())
  }

  // The customer is never left to pay without being told why.
  claim if succeeds {
    every line in result.lines {
      if line.shares.customer > 0 or line.outcome != :covered { line.refusals.size > 0 }
    }
  }

  claim if succeeds {
    result.needs_proof_of_purchase == (machine.purchased_on is none)
  }

  check_claim(repair)
  check_history(machine.history)

  answers = repair.lines.map(line => answers_for_line(terms, machine, repair, line.charge))
  payers = answers.map(each => first_to_pay(each)?.payer)
  prove every at, line in repair.lines { payers[at] == case.payer(line.charge) } by {
    answers_find_the_payer(answers[at], case, line.charge)
  }

  prove payers == case.payers()
  overlaps = find_overlaps(repair.lines, payers)

  var allowance = Allowance {
    deductible: terms.provider_deductible,
    limit: terms.provider_limit_left,
  }

  var lines = List<LineDecision>()
  for at, line in repair.lines {
    invariant lines.size == at
    invariant lines.sum(done => done.shares.sum()) <= repair.lines[..at].sum(each => each.amount)
    invariant every i, done in lines { done.follows(answers[i]) and done.keeps_to(answers[i]) }
    invariant every i, done in lines { done.removed == (overlaps[i]?.amount else 0) }
    invariant every done in lines {
      if done.shares.customer > 0 or done.outcome != :covered { done.refusals.size > 0 }
    }

    invariant every i, done in lines {
      done.shares.sum() + done.removed == repair.lines[i].amount
        and (done.removed == 0 or is_charged_elsewhere(repair.lines, i, done.removed))
    }

    invariant lines.sum(done => done.shares.maker)
        + lines.sum(done => done.shares.provider)
        + lines.sum(done => done.shares.customer)
        + lines.sum(done => done.removed)
      == repair.lines[..at].sum(each => each.amount)
    invariant if terms.provider_limit_left is some(limit) {
      allowance.limit is some(left) and lines.sum(done => done.shares.provider) + left == limit
    }

    lines.push(decide_line(line.amount, overlaps[at], answers[at], edit allowance))
  }

  prove every at, line in lines {
    line.has_true_reasons(case, repair.lines[at].charge)
      and line.names_its_cover(case, repair.lines[at].charge)
  } by {
    reasons_are_true(line, answers[at], case, repair.lines[at].charge)
    first_cover_is_named(line, answers[at], case, repair.lines[at].charge)
  }

  proof steps_are_paid_once(lines, repair.lines, payers)
  prove repair.lines.sum(line => line.amount) <= Int.max_value()
  removed = lines.sum(line => line.removed)
  Decision {
    removed,
    bill: repair.lines.sum(line => line.amount) - removed,
    shares: Shares {
      maker: lines.sum(line => line.shares.maker),
      provider: lines.sum(line => line.shares.provider),
      customer: lines.sum(line => line.shares.customer),
    },
    needs_proof_of_purchase: machine.purchased_on is none,
    grounds_for_replacing: grounds_for_replacing(terms, machine, repair, lines),
    lines,
  }
}
