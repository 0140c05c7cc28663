// Decides who pays for each line of an appliance's repair. It keeps nothing between calls, so the
// caller keeps the records and makes the payments.

import ./src/cover { answers_for_line, first_to_pay }
import ./src/input { Problem, check_claim, check_history }
import ./src/line { Allowance, LineDecision, Shares, decide_line }
import ./src/overlap { find_overlaps }
import ./src/repair { Claim, Machine }
import ./src/replacement { Ground, grounds_for_replacing }
import ./src/terms { Cents, Terms }

pub data Decision {
  // There's one for each of the claim's lines, in the same order.
  lines: List<LineDecision>,
  // The overlapping labor that came off the claim.
  removed: Cents,
  // What's left of the claim. The shares add up to this.
  bill: Cents,
  shares: Shares,
  // Ask the customer for proof, and decide the claim again with its date.
  needs_proof_of_purchase: Bool,
  // The case for replacing the machine, which is empty if there's none.
  grounds_for_replacing: List<Ground>,
}

// Decides a technician's claim for repairing a machine.
export fn decide(terms: Terms, machine: Machine, repair: Claim) -> Decision fails Problem {
  check_claim(repair)
  check_history(machine.history)

  answers = repair.lines.map(line => answers_for_line(terms, machine, repair, line.charge))
  overlaps = find_overlaps(repair.lines, answers.map(each => first_to_pay(each)?.payer))

  var allowance = Allowance {
    deductible: terms.provider_deductible,
    limit: terms.provider_limit_left,
  }

  var lines = List<LineDecision>()
  for at, line in repair.lines {
    lines.push(decide_line(line.amount, overlaps[at], answers[at], edit allowance))
  }

  removed = lines.sum(line => line.removed)
  Decision {
    removed,
    bill: repair.lines.sum(line => line.amount) - removed,
    shares: Shares {
      maker: lines.sum(line => line.shares.maker),
      provider: lines.sum(line => line.shares.provider),
      customer: lines.sum(line => line.shares.customer),
    },
    needs_proof_of_purchase: machine.purchased_on is none,
    grounds_for_replacing: grounds_for_replacing(terms, machine, repair, lines),
    lines,
  }
}
