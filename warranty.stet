// Decides who pays for each line of an appliance's repair. It keeps nothing between calls, so the
// caller keeps the records and makes the payments.

// A panic would abort a C caller, so every index and sum has to be proved.
must only panic explicitly

import ./src/awaiting { help_is_found, mark_awaiting_proof }
import ./src/cover { first_to_pay }
import ./src/draft { Draft, are_drafts_of, ask_covers }
import ./src/input { Problem, check_input }
import ./src/line {
  Allowance, LineDecision, Shares, decide_line, first_cover_is_named, reasons_are_true,
  removal_is_explained,
}
import ./src/overlap { remove_overlap }
import ./src/proofs/bill { shares_match_prices, steps_are_paid_once }
import ./src/proofs/items { rates_are_kept_to, uncovered_line_is_whole }
import ./src/rates { Item, cap_at_rates }
import ./src/repair { Claim, Machine }
import ./src/replacement { Ground, grounds_for_replacing }
import ./src/rules/bill_rules {
  allowance_for, are_drawn_in_full, are_net_of_overlap, covered_in, earns_waiver, is_paid_once,
  prices_of, provider_owes, written_off_for_maker,
}
import ./src/rules/cover_rules { Case }
import ./src/rules/input_rules { is_in_case, is_in_turn, is_sound }
import ./src/rules/rate_rules { are_capped, has_no_room, is_within_rates, work_of }
import ./src/rules/replacement_rules { has_true_figure, rests_on_a_covered_failure }
import ./src/terms { Cents, Terms }
import ./src/waiver { total_is_what_lines_keep, waives_deductible }

pub data Decision {
  // There's one for each of the claim's lines, in the same order.
  lines: List<LineDecision>,
  // The overlapping labor that came off the claim.
  removed: Cents,
  // What the payers' rates then took off it, which the technician bears.
  written_off: Cents,
  // What's left of the claim. The shares add up to this.
  bill: Cents,
  shares: Shares,
  // Ask the customer for proof, and decide the claim again with its date.
  needs_proof_of_purchase: Bool,
  // The case for replacing the machine, which is empty if there's none.
  grounds_for_replacing: List<Ground>,
  // The claim would have listed a deductible, but the terms waive it on a repair this big.
  is_deductible_waived: Bool,
}

// Decides a technician's claim for repairing a machine.
export fn decide(terms: Terms, machine: Machine, repair: Claim) -> Decision fails Problem {
  spec case = Case { terms, machine, repair }

  // A claim is decided just when its input is sound. Otherwise it's given a problem that it has.
  claim succeeds == is_sound(case)
  claim if fails problem { is_in_case(problem, case) and is_in_turn(problem, case) }

  // The shares equal the bill, on each line and in total.
  claim if succeeds {
    result.lines.size == repair.lines.size and every at, line in result.lines {
      line.shares.sum() + line.removed + line.written_off == repair.lines[at].amount
    }
  }

  claim if succeeds {
    result.shares.maker == result.lines.sum(line => line.shares.maker)
      and result.shares.provider == result.lines.sum(line => line.shares.provider)
      and result.shares.customer == result.lines.sum(line => line.shares.customer)
      and result.removed == result.lines.sum(line => line.removed)
      and result.written_off == result.lines.sum(line => line.written_off)
  }

  claim if succeeds {
    result.shares.sum() == result.bill
      and result.bill + result.removed + result.written_off == repair.lines.sum(line => line.amount)
  }

  // By the rules alone, a line has just the reasons that are true, and names the cover that pays.
  claim if succeeds {
    every at, line in result.lines {
      line.has_true_reasons(case, repair.lines[at].charge)
        and line.names_its_cover(case, repair.lines[at].charge)
        and line.has_true_outcome(case, repair.lines[at].charge)
    }
  }

  // Labor that's removed is listed, with the line that keeps it.
  claim if succeeds {
    every at, line in result.lines { line.explains_removal(repair.lines, at) }
  }

  // Each step of labor is paid for once, and the best covered line keeps it.
  claim if succeeds {
    every step: Text { is_paid_once(step, repair.lines, result.lines) }
  }

  claim if succeeds {
    are_net_of_overlap(result.lines, repair.lines, case.payers())
  }

  // Each line keeps as much as fits in its payer's rate, and lists the rest with that rate.
  spec work = work_of(case)
  claim if succeeds { are_capped(result.lines, terms, work) }

  // No payer pays more for an item than its rate, however the claim is padded.
  claim if succeeds {
    every item: Item { is_within_rates(item, result.lines, terms, work) }
  }

  // The technician loses nothing that a rate has room for.
  claim if succeeds {
    every at, line in result.lines {
      line.written_off == 0 or has_no_room(at, result.lines, terms, work)
    }
  }

  // The maker and the provider pay all that they owe, and no more.
  spec prices = prices_of(repair.lines, case.payers())
  claim if succeeds {
    result.bill == prices.whole - result.written_off
      and result.shares.maker == prices.makers - written_off_for_maker(result.lines, case.payers())
      and result.shares.provider == provider_owes(
        allowance_for(terms, result.is_deductible_waived),
        prices.covered - result.written_off - result.shares.maker,
      )
  }

  // The deductible is waived just when it should be.
  claim if succeeds {
    covered = covered_in(result.lines)
    result.is_deductible_waived == earns_waiver(terms, covered)
      and covered.kept == prices.covered - result.written_off
  }

  // Each line goes to its own payer, and the deductible and the limit are used in the lines' order.
  claim if succeeds {
    every at, line in result.lines {
      line.is_paid_by(case.payer(repair.lines[at].charge))
        and are_drawn_in_full(
          result.lines[..at + 1],
          allowance_for(terms, result.is_deductible_waived),
        )
    }
  }

  // The customer is never left to pay without being told why.
  claim if succeeds {
    every line in result.lines {
      if line.shares.customer > 0 or line.outcome != :covered { line.refusals.size > 0 }
    }
  }

  claim if succeeds {
    result.needs_proof_of_purchase == (machine.purchased_on is none)
  }

  // No case is made for replacing a machine that works, or for a fault that nobody covers.
  claim if succeeds {
    every ground in result.grounds_for_replacing { rests_on_a_covered_failure(ground, case) }
  }

  // One day's repairs of a part are never counted twice, and work that found nothing isn't counted.
  claim if succeeds {
    every ground in result.grounds_for_replacing { has_true_figure(ground, case, result.lines) }
  }

  check_input(terms, machine, repair)

  var drafts = ask_covers(terms, machine, repair)
  remove_overlap(edit drafts)
  cap_at_rates(terms, machine, repair, edit drafts)
  mark_awaiting_proof(edit drafts)
  prove are_drafts_of(drafts, case)
  is_deductible_waived = waives_deductible(terms, drafts)
  allowance = Allowance {
    deductible: if is_deductible_waived { 0 } else { terms.provider_deductible },
    limit: terms.provider_limit_left,
  }

  lines = decide_lines(allowance, drafts)

  spec payers = case.payers()
  prove every at, draft in drafts {
    draft.proof_may_help == case.proof_may_help(draft.line.charge)
  } by {
    help_is_found(drafts, case, at)
  }

  prove every at, line in lines {
    line.has_true_reasons(case, repair.lines[at].charge)
      and line.names_its_cover(case, repair.lines[at].charge)
      and line.has_true_outcome(case, repair.lines[at].charge)
  } by {
    reasons_are_true(line, drafts[at].answers, case, repair.lines[at].charge)
    first_cover_is_named(line, drafts[at].answers, case, repair.lines[at].charge)
  }

  prove every at, line in lines { line.explains_removal(repair.lines, at) } by {
    removal_is_explained(line, drafts[at].overlap, repair.lines, at)
  }

  prove are_capped(lines, terms, work)
  prove every at, line in lines { payers[at] is not none or line.written_off == 0 } by {
    uncovered_line_is_whole(lines, terms, work, at)
  }

  proof rates_are_kept_to(lines, terms, work)
  proof steps_are_paid_once(lines, repair.lines, payers)
  proof shares_match_prices(lines, repair.lines, payers)
  proof total_is_what_lines_keep(lines, drafts)
  totals = add_up(lines)
  Decision {
    removed: totals.removed,
    written_off: totals.written_off,
    bill: totals.shares.total(),
    shares: totals.shares,
    needs_proof_of_purchase: machine.purchased_on is none,
    grounds_for_replacing: grounds_for_replacing(terms, machine, repair, lines),
    is_deductible_waived,
    lines,
  }
}

// Decides the lines in order, as they use up the provider's deductible and limit.
fn decide_lines(whole: Allowance, drafts: [Draft]) -> List<LineDecision> {
  proved require every draft in drafts { draft.payer == first_to_pay(draft.answers)?.payer }
  claim result.size == drafts.size and every at, line in result { line.settles(drafts[at]) }
  claim every n in 0..=result.size { are_drawn_in_full(result[..n], whole) }
  claim are_drawn_in_full(result, whole)
  claim result.sum(line => line.asked()) == drafts.sum(draft => draft.line.amount)

  var allowance = whole
  var lines = List<LineDecision>()
  for at, draft in drafts {
    invariant lines.size == at
    invariant every i, done in lines { done.settles(drafts[i]) }
    invariant are_drawn_in_full(lines, whole)
    invariant every n in 0..=at { are_drawn_in_full(lines[..n], whole) }
    invariant allowance.deductible + lines.sum(done => done.listed_deductible()) == whole.deductible
    invariant if whole.limit is some(limit) {
      allowance.limit is some(left) and lines.sum(done => done.shares.provider) + left == limit
    } else {
      allowance.limit is none
    }

    lines.push(decide_line(draft, edit allowance))
  }

  lines
}

data Totals { shares: Shares = Shares {}, removed: Cents = 0, written_off: Cents = 0 }

fn add_up(lines: [LineDecision]) -> Totals {
  proved require lines.sum(line => line.asked()) <= Int.max_value()
  claim are_totals_of(result, lines)

  var totals = Totals {}
  for at, line in lines {
    // Each total is a part of what the lines so far ask, which is why none overflows.
    invariant are_totals_of(totals, lines[..at])

    totals.shares.maker += line.shares.maker
    totals.shares.provider += line.shares.provider
    totals.shares.customer += line.shares.customer
    totals.removed += line.removed
    totals.written_off += line.written_off
  }

  totals
}

spec fn are_totals_of(totals: Totals, lines: [LineDecision]) -> Bool {
  totals.shares.maker == lines.sum(line => line.shares.maker)
    and totals.shares.provider == lines.sum(line => line.shares.provider)
    and totals.shares.customer == lines.sum(line => line.shares.customer)
    and totals.shares.sum() == lines.sum(line => line.shares.sum())
    and totals.removed == lines.sum(line => line.removed)
    and totals.written_off == lines.sum(line => line.written_off)
    and totals.shares.sum() + totals.removed + totals.written_off == lines.sum(line => line.asked())
}
