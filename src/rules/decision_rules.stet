// Says what `decide` promises of a decision, with one function for each promise. This judges
// warranty.stet.

import ../../warranty { Decision }
import ../line { LineDecision }
import ../rates { Item }
import ./bill_rules {
  allowance_for, are_drawn_in_full, are_net_of_overlap, covered_in, earns_waiver, is_paid_once,
  prices_of, provider_owes, written_off_for_maker,
}
import ./cover_rules { Case }
import ./rate_rules { are_capped, has_no_room, is_within_rates, work_of }
import ./replacement_rules { has_true_figure, rests_on_a_covered_failure }

// The shares equal the bill, and with the overlap and what's written off they equal the claim. That
// holds on each line and in total.
pub spec fn adds_up(decision: Decision, case: Case) -> Bool {
  lines = decision.lines
  claimed = case.repair.lines
  lines.size == claimed.size
    and every at, line in lines { line.asked() == claimed[at].amount }
    and decision.shares.maker == lines.sum(line => line.shares.maker)
    and decision.shares.provider == lines.sum(line => line.shares.provider)
    and decision.shares.customer == lines.sum(line => line.shares.customer)
    and decision.removed == lines.sum(line => line.removed)
    and decision.written_off == lines.sum(line => line.written_off)
    and decision.shares.sum() == decision.bill
    and decision.bill + decision.removed + decision.written_off == claimed.sum(line => line.amount)
}

// A line has just the reasons that are true, and names the cover that pays. The customer is never
// left to pay without being told why.
pub spec fn explains_each_line(lines: [LineDecision], case: Case) -> Bool {
  lines.size == case.repair.lines.size and every at, line in lines {
    charge = case.repair.lines[at].charge
    line.has_true_reasons(case, charge)
      and line.names_its_cover(case, charge)
      and line.has_true_outcome(case, charge)
      and if line.shares.customer > 0 or line.outcome != :covered { line.refusals.size > 0 }
  }
}

// Each step of labor is paid for once, and the best covered line keeps it. Labor that's removed is
// listed, with the line that keeps it.
pub spec fn bills_each_step_once(lines: [LineDecision], case: Case) -> Bool {
  are_net_of_overlap(lines, case.repair.lines, case.payers())
    and every step: Text { is_paid_once(step, case.repair.lines, lines) }
    and every at, line in lines { line.explains_removal(case.repair.lines, at) }
}

// Each line keeps as much as fits in its payer's rate, and lists the rest with that rate. No payer
// pays more for an item than its rate, however the claim is padded, and the technician loses
// nothing that a rate has room for.
pub spec fn keeps_to_the_rates(lines: [LineDecision], case: Case) -> Bool {
  work = work_of(case)
  are_capped(lines, case.terms, work)
    and every item: Item { is_within_rates(item, lines, case.terms, work) }
    and every at, line in lines {
      line.written_off == 0 or has_no_room(at, lines, case.terms, work)
    }
}

// Each line goes to its own payer, and the deductible and the limit are used in the lines' order.
pub spec fn charges_each_line_to_its_payer(decision: Decision, case: Case) -> Bool {
  allowance = allowance_for(case.terms, decision.is_deductible_waived)
  decision.lines.size == case.repair.lines.size and every at, line in decision.lines {
    line.is_paid_by(case.payer(case.repair.lines[at].charge))
      and are_drawn_in_full(decision.lines[..at + 1], allowance)
  }
}

// In total, the maker and the provider pay all that they owe, and no more.
pub spec fn charges_what_is_owed(decision: Decision, case: Case) -> Bool {
  prices = prices_of(case.repair.lines, case.payers())
  decision.bill == prices.whole - decision.written_off
    and decision.shares.maker
      == prices.makers - written_off_for_maker(decision.lines, case.payers())
    and decision.shares.provider == provider_owes(
      allowance_for(case.terms, decision.is_deductible_waived),
      prices.covered - decision.written_off - decision.shares.maker,
    )
}

// The deductible is waived just when it should be, by what the covered work is really worth.
pub spec fn waives_just_when_earned(decision: Decision, case: Case) -> Bool {
  covered = covered_in(decision.lines)
  decision.is_deductible_waived == earns_waiver(case.terms, covered)
    and covered.kept == prices_of(case.repair.lines, case.payers()).covered - decision.written_off
}

// No case is made for replacing a machine that works, or for a fault that nobody covers. One day's
// repairs of a part are never counted twice, and work that found nothing isn't counted.
pub spec fn has_true_grounds(decision: Decision, case: Case) -> Bool {
  every ground in decision.grounds_for_replacing {
    rests_on_a_covered_failure(ground, case) and has_true_figure(ground, case, decision.lines)
  }
}
