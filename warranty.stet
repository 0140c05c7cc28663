// Decides who pays for each line of an appliance's repair. It keeps nothing between calls, so the
// caller keeps the records and makes the payments.

import ./src/cover { answers_for_line }
import ./src/input { Problem, check_claim, check_history }
import ./src/line { Allowance, LineDecision, Shares, decide_line }
import ./src/repair { Claim, Machine }
import ./src/terms { Cents, Terms }

pub data Decision {
  // There's one for each of the claim's lines, in the same order.
  lines: List<LineDecision>,
  bill: Cents,
  shares: Shares,
  // Ask the customer for proof, and decide the claim again with its date.
  needs_proof_of_purchase: Bool,
}

// Decides a technician's claim for repairing a machine.
export fn decide(terms: Terms, machine: Machine, repair: Claim) -> Decision fails Problem {
  check_claim(repair)
  check_history(machine.history)

  var allowance = Allowance {
    deductible: terms.provider_deductible,
    limit: terms.provider_limit_left,
  }

  var lines = List<LineDecision>()
  for line in repair.lines {
    answers = answers_for_line(terms, machine, repair, line.charge)
    lines.push(decide_line(line.amount, answers, edit allowance))
  }

  Decision {
    bill: repair.lines.sum(line => line.amount),
    shares: Shares {
      maker: lines.sum(line => line.shares.maker),
      provider: lines.sum(line => line.shares.provider),
      customer: lines.sum(line => line.shares.customer),
    },
    needs_proof_of_purchase: machine.purchased_on is none,
    lines,
  }
}
