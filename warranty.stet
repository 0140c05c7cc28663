// Decides who pays for each line of an appliance's repair. It keeps nothing between calls, so the
// caller keeps the records and makes the payments.

// A panic would abort a C caller, so every index and sum has to be proved.
must only panic explicitly

import ./src/awaiting { mark_awaiting_proof }
import ./src/draft { ask_covers }
import ./src/input { Problem, check_input }
import ./src/line { Allowance, LineDecision, Shares, add_up, decide_lines }
import ./src/overlap { remove_overlap }
import ./src/proofs/decision { lines_keep_the_rules }
import ./src/rates { cap_at_rates }
import ./src/repair { Claim, Machine }
import ./src/replacement { Ground, grounds_for_replacing }
import ./src/rules/cover_rules { Case }
import ./src/rules/decision_rules {
  adds_up, bills_each_step_once, charges_each_line_to_its_payer, charges_what_is_owed,
  explains_each_line, has_true_grounds, keeps_to_the_rates, waives_just_when_earned,
}
import ./src/rules/input_rules { is_in_case, is_in_turn, is_sound }
import ./src/terms { Cents, Terms }
import ./src/waiver { waives_deductible }

pub data Decision {
  // There's one for each of the claim's lines, in the same order.
  lines: List<LineDecision>,
  // The overlapping labor that came off the claim.
  removed: Cents,
  // What the payers' rates then took off it, which the technician bears.
  written_off: Cents,
  // What's left of the claim. The shares add up to this.
  bill: Cents,
  shares: Shares,
  // Ask the customer for proof, and decide the claim again with its date.
  needs_proof_of_purchase: Bool,
  // The case for replacing the machine, which is empty if there's none.
  grounds_for_replacing: List<Ground>,
  // The claim would have listed a deductible, but the terms waive it on a repair this big.
  is_deductible_waived: Bool,
}

// Decides a technician's claim for repairing a machine.
export fn decide(terms: Terms, machine: Machine, repair: Claim) -> Decision fails Problem {
  spec case = Case { terms, machine, repair }

  // A claim is decided just when its input is sound. Otherwise it's given a problem that it has.
  claim succeeds == is_sound(case)
  claim if fails problem { is_in_case(problem, case) and is_in_turn(problem, case) }

  // src/rules/decision_rules.stet spells out each of these.
  claim if succeeds { adds_up(result, case) }
  claim if succeeds { explains_each_line(result.lines, case) }
  claim if succeeds { bills_each_step_once(result.lines, case) }
  claim if succeeds { keeps_to_the_rates(result.lines, case) }
  claim if succeeds { charges_each_line_to_its_payer(result, case) }
  claim if succeeds { charges_what_is_owed(result, case) }
  claim if succeeds { waives_just_when_earned(result, case) }
  claim if succeeds { has_true_grounds(result, case) }
  claim if succeeds {
    result.needs_proof_of_purchase == (machine.purchased_on is none)
  }

  check_input(terms, machine, repair)

  var drafts = ask_covers(terms, machine, repair)
  remove_overlap(edit drafts)
  cap_at_rates(terms, machine, repair, edit drafts)
  mark_awaiting_proof(edit drafts)
  is_deductible_waived = waives_deductible(terms, drafts)
  allowance = Allowance {
    deductible: if is_deductible_waived { 0 } else { terms.provider_deductible },
    limit: terms.provider_limit_left,
  }

  lines = decide_lines(allowance, drafts)
  proof lines_keep_the_rules(lines, drafts, case)

  totals = add_up(lines)
  Decision {
    removed: totals.removed,
    written_off: totals.written_off,
    bill: totals.shares.total(),
    shares: totals.shares,
    needs_proof_of_purchase: machine.purchased_on is none,
    grounds_for_replacing: grounds_for_replacing(terms, machine, repair, lines),
    is_deductible_waived,
    lines,
  }
}
