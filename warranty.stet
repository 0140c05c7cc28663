// Decides who pays for each line of an appliance's repair. It keeps nothing between calls, so the
// caller keeps the records and makes the payments.

// A panic would abort a C caller, so every index and sum has to be proved.
must only panic explicitly

import ./src/awaiting { help_is_found, mark_awaiting_proof }
import ./src/cover { first_to_pay }
import ./src/draft { Draft, are_drafts_of, ask_covers }
import ./src/input { Problem, check_input }
import ./src/line {
  Allowance, LineDecision, Shares, decide_line, first_cover_is_named, reasons_are_true,
  removal_is_explained,
}
import ./src/overlap { remove_overlap }
import ./src/proofs/bill { shares_match_prices, steps_are_paid_once }
import ./src/proofs/items { rates_are_kept_to, uncovered_line_is_whole }
import ./src/rates { cap_at_rates }
import ./src/repair { Claim, Machine }
import ./src/replacement { Ground, grounds_for_replacing }
import ./src/rules/bill_rules { are_drawn_in_full }
import ./src/rules/cover_rules { Case }
import ./src/rules/decision_rules {
  adds_up, bills_each_step_once, charges_each_line_to_its_payer, charges_what_is_owed,
  explains_each_line, has_true_grounds, keeps_to_the_rates, waives_just_when_earned,
}
import ./src/rules/input_rules { is_in_case, is_in_turn, is_sound }
import ./src/rules/rate_rules { are_capped, work_of }
import ./src/terms { Cents, Terms }
import ./src/waiver { total_is_what_lines_keep, waives_deductible }

pub data Decision {
  // There's one for each of the claim's lines, in the same order.
  lines: List<LineDecision>,
  // The overlapping labor that came off the claim.
  removed: Cents,
  // What the payers' rates then took off it, which the technician bears.
  written_off: Cents,
  // What's left of the claim. The shares add up to this.
  bill: Cents,
  shares: Shares,
  // Ask the customer for proof, and decide the claim again with its date.
  needs_proof_of_purchase: Bool,
  // The case for replacing the machine, which is empty if there's none.
  grounds_for_replacing: List<Ground>,
  // The claim would have listed a deductible, but the terms waive it on a repair this big.
  is_deductible_waived: Bool,
}

// Decides a technician's claim for repairing a machine.
export fn decide(terms: Terms, machine: Machine, repair: Claim) -> Decision fails Problem {
  spec case = Case { terms, machine, repair }

  // A claim is decided just when its input is sound. Otherwise it's given a problem that it has.
  claim succeeds == is_sound(case)
  claim if fails problem { is_in_case(problem, case) and is_in_turn(problem, case) }

  // src/rules/decision_rules.stet spells out each of these.
  claim if succeeds { adds_up(result, case) }
  claim if succeeds { explains_each_line(result.lines, case) }
  claim if succeeds { bills_each_step_once(result.lines, case) }
  claim if succeeds { keeps_to_the_rates(result.lines, case) }
  claim if succeeds { charges_each_line_to_its_payer(result, case) }
  claim if succeeds { charges_what_is_owed(result, case) }
  claim if succeeds { waives_just_when_earned(result, case) }
  claim if succeeds { has_true_grounds(result, case) }
  claim if succeeds {
    result.needs_proof_of_purchase == (machine.purchased_on is none)
  }

  check_input(terms, machine, repair)

  var drafts = ask_covers(terms, machine, repair)
  remove_overlap(edit drafts)
  cap_at_rates(terms, machine, repair, edit drafts)
  mark_awaiting_proof(edit drafts)
  prove are_drafts_of(drafts, case)
  is_deductible_waived = waives_deductible(terms, drafts)
  allowance = Allowance {
    deductible: if is_deductible_waived { 0 } else { terms.provider_deductible },
    limit: terms.provider_limit_left,
  }

  lines = decide_lines(allowance, drafts)

  spec payers = case.payers()
  spec work = work_of(case)
  prove every at, draft in drafts {
    draft.proof_may_help == case.proof_may_help(draft.line.charge)
  } by {
    help_is_found(drafts, case, at)
  }

  prove every at, line in lines {
    line.has_true_reasons(case, repair.lines[at].charge)
      and line.names_its_cover(case, repair.lines[at].charge)
      and line.has_true_outcome(case, repair.lines[at].charge)
  } by {
    reasons_are_true(line, drafts[at].answers, case, repair.lines[at].charge)
    first_cover_is_named(line, drafts[at].answers, case, repair.lines[at].charge)
  }

  prove every at, line in lines { line.explains_removal(repair.lines, at) } by {
    removal_is_explained(line, drafts[at].overlap, repair.lines, at)
  }

  prove are_capped(lines, terms, work)
  prove every at, line in lines { payers[at] is not none or line.written_off == 0 } by {
    uncovered_line_is_whole(lines, terms, work, at)
  }

  proof rates_are_kept_to(lines, terms, work)
  proof steps_are_paid_once(lines, repair.lines, payers)
  proof shares_match_prices(lines, repair.lines, payers)
  proof total_is_what_lines_keep(lines, drafts)
  totals = add_up(lines)
  Decision {
    removed: totals.removed,
    written_off: totals.written_off,
    bill: totals.shares.total(),
    shares: totals.shares,
    needs_proof_of_purchase: machine.purchased_on is none,
    grounds_for_replacing: grounds_for_replacing(terms, machine, repair, lines),
    is_deductible_waived,
    lines,
  }
}

// Decides the lines in order, as they use up the provider's deductible and limit.
fn decide_lines(whole: Allowance, drafts: [Draft]) -> List<LineDecision> {
  proved require every draft in drafts { draft.payer == first_to_pay(draft.answers)?.payer }
  claim result.size == drafts.size and every at, line in result { line.settles(drafts[at]) }
  claim every n in 0..=result.size { are_drawn_in_full(result[..n], whole) }
  claim are_drawn_in_full(result, whole)
  claim result.sum(line => line.asked()) == drafts.sum(draft => draft.line.amount)

  var allowance = whole
  var lines = List<LineDecision>()
  for at, draft in drafts {
    invariant lines.size == at
    invariant every i, done in lines { done.settles(drafts[i]) }
    invariant are_drawn_in_full(lines, whole)
    invariant every n in 0..=at { are_drawn_in_full(lines[..n], whole) }
    invariant allowance.deductible + lines.sum(done => done.listed_deductible()) == whole.deductible
    invariant if whole.limit is some(limit) {
      allowance.limit is some(left) and lines.sum(done => done.shares.provider) + left == limit
    } else {
      allowance.limit is none
    }

    lines.push(decide_line(draft, edit allowance))
  }

  lines
}

data Totals { shares: Shares = Shares {}, removed: Cents = 0, written_off: Cents = 0 }

fn add_up(lines: [LineDecision]) -> Totals {
  proved require lines.sum(line => line.asked()) <= Int.max_value()
  claim are_totals_of(result, lines)

  var totals = Totals {}
  for at, line in lines {
    // Each total is a part of what the lines so far ask, which is why none overflows.
    invariant are_totals_of(totals, lines[..at])

    totals.shares.maker += line.shares.maker
    totals.shares.provider += line.shares.provider
    totals.shares.customer += line.shares.customer
    totals.removed += line.removed
    totals.written_off += line.written_off
  }

  totals
}

spec fn are_totals_of(totals: Totals, lines: [LineDecision]) -> Bool {
  totals.shares.maker == lines.sum(line => line.shares.maker)
    and totals.shares.provider == lines.sum(line => line.shares.provider)
    and totals.shares.customer == lines.sum(line => line.shares.customer)
    and totals.shares.sum() == lines.sum(line => line.shares.sum())
    and totals.removed == lines.sum(line => line.removed)
    and totals.written_off == lines.sum(line => line.written_off)
    and totals.shares.sum() + totals.removed + totals.written_off == lines.sum(line => line.asked())
}
