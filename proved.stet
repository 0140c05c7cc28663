// Proves what takes two calls of `decide` to say, and what follows from its checks of the history.

import time { Date }
import ./warranty { decide }
import ./src/cover { Reason, Source }
import ./src/line { Allowance, LineDecision, Objection }
import ./src/proofs/bill { no_deductible_is_listed, prices_grow_with_cover }
import ./src/proofs/items { are_shared_out, better_cover_leaves_less, has_no_less_cover }
import ./src/proofs/names { originals_differ, repair_is_followed }
import ./src/repair { Charge, PastRepair }
import ./src/rules/bill_rules {
  allowance_for, are_drawn_in_full, covered_in, earns_waiver, lists_no_deductible,
}
import ./src/rules/cover_rules { Case }
import ./src/rules/input_rules { is_bought_after_report }
import ./src/rules/lineage_rules { is_replaced_before, original_of, repairs_of }
import ./src/rules/name_rules { counts_for_its_part, has_no_clash, is_out_at_end }
import ./src/rules/overlap_rules { overlap_of, rank }
import ./src/rules/rate_rules { item_for, work_of }
import ./src/terms { Payer, Rates, Terms }

// Decide any claim on a machine without one more repair in its history, and again with it. The
// customer pays no more, the maker pays no less, and no line loses its cover.
pub proof fn replacing_never_costs_the_customer(before: Case, after: Case, past: PastRepair) {
  require differ_by(before, after, past)

  claim if decide(before.terms, before.machine, before.repair) returns was
      and decide(after.terms, after.machine, after.repair) returns now {
    now.bill + now.written_off == was.bill + was.written_off
      and now.shares.customer <= was.shares.customer
      and now.shares.maker >= was.shares.maker
      and every at, line in was.lines {
        line.covered_by is none or now.lines[at].covered_by is not none
      }
  }

  prove every line in before.repair.lines {
    rank(after.payer(line.charge)) <= rank(before.payer(line.charge))
      and item_for(after, line.charge) == item_for(before, line.charge)
  } by {
    line_keeps_cover(before, after, past, line.charge)
  }

  better_cover_never_costs_the_customer(before, after)
}

proof fn better_cover_never_costs_the_customer(before: Case, after: Case) {
  require has_no_less_cover(before, after)

  claim if decide(before.terms, before.machine, before.repair) returns was
      and decide(after.terms, after.machine, after.repair) returns now {
    now.bill + now.written_off == was.bill + was.written_off
      and now.shares.customer <= was.shares.customer
      and now.shares.maker >= was.shares.maker
  }

  prices_grow_with_cover(before.repair.lines, before.payers(), after.payers())
  if decide(before.terms, before.machine, before.repair) returns was
      and decide(after.terms, after.machine, after.repair) returns now {
    better_cover_leaves_less(before, after, was.lines, now.lines)
  }
}

// The second case has one more repair, and names each faulty part or whatever took its place.
// Nothing else that bears on cover differs, not even what's left of the provider's limit.
spec fn differ_by(before: Case, after: Case, past: PastRepair) -> Bool {
  has_one_more_repair(before, after, past)
    and after.repair.lines == before.repair.lines
    and after.repair.faults.size == before.repair.faults.size
    and every fault in 0..before.repair.faults.size { is_same_fault(before, after, past, fault) }
}

spec fn has_one_more_repair(before: Case, after: Case, past: PastRepair) -> Bool {
  after.terms == before.terms
    and after.machine.history == before.machine.history + [past]
    and after.machine.purchased_on == before.machine.purchased_on
    and after.machine.is_used_commercially == before.machine.is_used_commercially
    and after.repair.reported_on == before.repair.reported_on
    and after.repair.is_technician_authorized == before.repair.is_technician_authorized
}

spec fn is_same_fault(before: Case, after: Case, past: PastRepair, fault: Int) -> Bool {
  before.repair.faults.get(fault) is some(was)
    and after.repair.faults.get(fault) is some(now)
    and now.cause == was.cause
    and becomes(was.part, now.part, past, before.repair.reported_on)
}

// The repair is either to this part, or to another that has a different name before and after it.
// A part that was still there when the fault was reported may be claimed by its own name.
spec fn becomes(old_name: Str, new_name: Str, past: PastRepair, reported_on: Date) -> Bool {
  if past.part == old_name {
    new_name == (past.fitted else old_name) or new_name == old_name and past.on >= reported_on
  } else {
    new_name == old_name and past.fitted != old_name
  }
}

proof fn line_keeps_cover(before: Case, after: Case, past: PastRepair, charge: Charge) {
  require differ_by(before, after, past)
  claim rank(after.payer(charge)) <= rank(before.payer(charge))
  claim item_for(after, charge) == item_for(before, charge)

  // Each cover that accepted the line still does, so its payer can only get better.
  prove every fault in 0..before.repair.faults.size {
    every source: Source {
      every payer: Payer {
        if before.accepts(charge, fault, source, payer) {
          after.accepts(charge, fault, source, payer)
        }
      }
    }
  } by {
    cover_still_accepts(before, after, past, charge, fault, source, payer)
  }
}

// Each cover that accepted a line for a part still does, for whatever is now in that part's place.
// The prover doesn't need these steps, but they say why the rule holds.
pub proof fn cover_still_accepts(
  before: Case,
  after: Case,
  past: PastRepair,
  charge: Charge,
  fault: Int,
  source: Source,
  payer: Payer,
) {
  require has_one_more_repair(before, after, past) and is_same_fault(before, after, past, fault)
  require before.accepts(charge, fault, source, payer)
  claim after.accepts(charge, fault, source, payer)

  shorter = before.machine.history
  longer = after.machine.history
  day = before.repair.reported_on
  old_name = before.repair.faults[fault].part
  new_name = after.repair.faults[fault].part

  // Following the new part back through the last repair leaves the history as it was.
  prove longer[..longer.size - 1] == shorter

  // So it goes back to the same original.
  prove original_of(longer, new_name) == original_of(shorter, old_name)

  // On the way, it passes through all of the old part's repairs.
  prove every at in repairs_of(shorter, old_name) {
    repairs_of(longer, new_name).has(at) and longer[at] == shorter[at]
  }

  // So it has the cover that the old one had.
  prove after.cover(fault, source) == before.cover(fault, source)

  // It was only replaced before the report if the old one was.
  prove if is_replaced_before(longer, new_name, day) { is_replaced_before(shorter, old_name, day) }

  // So the cover has no new reason to refuse it.
  prove every reason: Reason {
    if after.refuses(charge, fault, source, reason) {
      before.refuses(charge, fault, source, reason)
    }
  }
}

// Decide any claim without a purchase date, and again with any date up to the day of its report. A
// line that didn't await proof is no cheaper for the customer, so they're never billed for one that
// proof would have cleared. Sending proof never raises their total.
pub proof fn proof_clears_only_lines_that_await_it(before: Case, after: Case) {
  require differ_by_date(before, after)

  claim if decide(before.terms, before.machine, before.repair) succeeds
      and decide(after.terms, after.machine, after.repair) fails {
    is_bought_after_report(after.machine, after.repair)
  }

  claim if decide(before.terms, before.machine, before.repair) returns was
      and decide(after.terms, after.machine, after.repair) returns now {
    now.shares.customer <= was.shares.customer and every at, line in was.lines {
      line.outcome == :awaiting_proof or now.lines[at].shares.customer >= line.shares.customer
    }
  }

  if decide(before.terms, before.machine, before.repair) returns was
      and decide(after.terms, after.machine, after.repair) returns now {
    prove every at, line in was.lines {
      line.outcome == :awaiting_proof or now.lines[at].shares.customer >= line.shares.customer
    } by {
      share_is_final(before, after, was.lines, now.lines, at)
    }
  }

  prove every line in before.repair.lines {
    rank(after.payer(line.charge)) <= rank(before.payer(line.charge))
  } by {
    date_only_adds_cover(before, after, line.charge)
  }

  better_cover_never_costs_the_customer(before, after)
}

// The first case has no purchase date. Nothing else that bears on cover differs.
spec fn differ_by_date(before: Case, after: Case) -> Bool {
  before.machine.purchased_on is none
    and after.terms == before.terms
    and after.repair == before.repair
    and after.machine.history == before.machine.history
    and after.machine.is_used_commercially == before.machine.is_used_commercially
}

proof fn date_only_adds_cover(before: Case, after: Case, charge: Charge) {
  require differ_by_date(before, after)
  claim rank(after.payer(charge)) <= rank(before.payer(charge))
  claim before.may_gain_cover(charge) or after.payer(charge) == before.payer(charge)

  prove every payer: Payer {
    if before.is_covered_by(charge, payer) { after.is_covered_by(charge, payer) }
  }

  prove every payer: Payer {
    if after.is_covered_by(charge, payer) {
      before.is_covered_by(charge, payer) or before.lacks_only_proof(charge, payer)
    }
  }
}

spec fn allowance_earned(decided: [LineDecision], terms: Terms) -> Allowance {
  allowance_for(terms, earns_waiver(terms, covered_in(decided)))
}

spec fn are_drawn_as_earned(decided: [LineDecision], terms: Terms) -> Bool {
  every at in 0..decided.size {
    are_drawn_in_full(decided[..at + 1], allowance_earned(decided, terms))
  }
}

proof fn share_is_final(
  before: Case,
  after: Case,
  was: [LineDecision],
  now: [LineDecision],
  at: Int,
) {
  require differ_by_date(before, after)
  require are_shared_out(was, before) and are_shared_out(now, after)
  require are_drawn_as_earned(was, before.terms) and are_drawn_as_earned(now, after.terms)
  require 0 <= at < was.size
  require was[at].has_true_outcome(before, before.repair.lines[at].charge)
  claim was[at].outcome == :awaiting_proof or now[at].shares.customer >= was[at].shares.customer

  lines = before.repair.lines
  charge = lines[at].charge
  prove every line in lines {
    before.may_gain_cover(line.charge) or after.payer(line.charge) == before.payer(line.charge)
  } by {
    date_only_adds_cover(before, after, line.charge)
  }

  if was[at].shares.customer > 0 and not before.proof_may_help(charge) {
    if before.payer(charge) == :provider {
      // No line changes its payer, so the rates, the waiver, the deductible and the limit are used
      // as they were.
      prove after.payers() == before.payers()
      prove work_of(after) == work_of(before)
      prove covered_in(now) == covered_in(was)
      provider_pays_the_same(was, now, allowance_earned(was, before.terms), at)
    } else {
      // No line with this step changes its payer, so the overlap is what it was.
      prove after.payer(charge) is none
      prove now[at].written_off == 0
      prove overlap_of(lines, after.payers(), at) == overlap_of(lines, before.payers(), at)
    }
  }
}

proof fn provider_pays_the_same(
  was: [LineDecision],
  now: [LineDecision],
  allowance: Allowance,
  at: Int,
) {
  require now.size == was.size and 0 <= at < was.size
  require every i in 0..was.size {
    now[i].due_from_provider() == was[i].due_from_provider()
      and are_drawn_in_full(was[..i + 1], allowance)
      and are_drawn_in_full(now[..i + 1], allowance)
  }

  claim now[at].shares.provider == was[at].shares.provider

  prove now[..at].sum(line => line.due_from_provider())
    == was[..at].sum(line => line.due_from_provider())
  prove now[..at + 1].sum(line => line.due_from_provider())
    == was[..at + 1].sum(line => line.due_from_provider())
  prove now[..at + 1].sum(line => line.shares.provider)
    == was[..at + 1].sum(line => line.shares.provider)
}

// Decide any claim with its rates, and again with none. Nobody's total is higher with them, and
// they don't change the overlap. With none, nothing is written off.
pub proof fn rates_never_raise_a_total(rated: Case, unrated: Case) {
  require differ_by_rates(rated, unrated)

  claim if decide(rated.terms, rated.machine, rated.repair) returns capped
      and decide(unrated.terms, unrated.machine, unrated.repair) returns full {
    capped.shares.maker <= full.shares.maker
      and capped.shares.provider <= full.shares.provider
      and capped.shares.customer <= full.shares.customer
      and capped.removed == full.removed
      and full.written_off == 0
  }

  prove every line in rated.repair.lines {
    rated.payer(line.charge) == unrated.payer(line.charge)
  } by {
    rates_change_no_payer(rated, unrated, line.charge)
  }

  prove rated.payers() == unrated.payers()

  if decide(unrated.terms, unrated.machine, unrated.repair) returns full {
    prove every line in full.lines { line.written_off == 0 }
    prove full.written_off == 0
  }
}

spec fn differ_by_rates(rated: Case, unrated: Case) -> Bool {
  unrated == Case {
    ..rated,
    terms: Terms { ..rated.terms, maker_rates: Rates {}, provider_rates: Rates {} },
  }
}

proof fn rates_change_no_payer(rated: Case, unrated: Case, charge: Charge) {
  require differ_by_rates(rated, unrated)
  claim rated.payer(charge) == unrated.payer(charge)

  prove every payer: Payer {
    rated.is_covered_by(charge, payer) == unrated.is_covered_by(charge, payer)
  }
}

// Nobody pays a deductible on a big repair, or after they're told that it's waived.
pub proof fn a_big_repair_has_no_deductible(case: Case) {
  claim if decide(case.terms, case.machine, case.repair) returns decision {
    if is_big(decision.lines, case.terms) or decision.is_deductible_waived {
      lists_no_deductible(decision.lines)
    }
  }

  if decide(case.terms, case.machine, case.repair) returns decision {
    waived_lines_list_none(decision.lines, case.payers(), case.terms)
  }
}

spec fn is_big(decided: [LineDecision], terms: Terms) -> Bool {
  terms.waive_deductible_at is some(amount) and kept_by_covered(decided) >= amount
}

proof fn waived_lines_list_none(decided: [LineDecision], payers: [Payer?], terms: Terms) {
  require payers.size == decided.size and every at, line in decided { line.is_paid_by(payers[at]) }
  require are_drawn_as_earned(decided, terms)
  claim if is_big(decided, terms) or earns_waiver(terms, covered_in(decided)) {
    lists_no_deductible(decided)
  }

  lines_add_up(decided, payers, allowance_earned(decided, terms))
}

spec fn kept_by_covered(decided: [LineDecision]) -> Int {
  decided.sum(line => if line.covered_by is none { 0 } else { line.shares.sum() })
}

proof fn lines_add_up(decided: [LineDecision], payers: [Payer?], allowance: Allowance) {
  require payers.size == decided.size and every at, line in decided {
    line.is_paid_by(payers[at]) and are_drawn_in_full(decided[..at + 1], allowance)
  }

  claim kept_by_covered(decided) == covered_in(decided).kept
  claim lists_no_deductible(decided) == (min(covered_in(decided).due, allowance.deductible) == 0)

  no_deductible_is_listed(decided, payers)
  prove decided[..decided.size] == decided
  prove are_drawn_in_full(decided, allowance)
}

// Decide any claim with the waiver's amount, and again with none. The waiver only moves money from
// the customer to the provider, and is announced just when a listed deductible has gone.
pub proof fn a_waiver_never_costs_the_customer(offered: Case, plain: Case) {
  require differ_by_waiver(offered, plain)

  claim if decide(offered.terms, offered.machine, offered.repair) returns now
      and decide(plain.terms, plain.machine, plain.repair) returns was {
    now.shares.customer <= was.shares.customer
      and now.shares.maker == was.shares.maker
      and now.bill == was.bill
      and (now.is_deductible_waived or now.shares == was.shares)
      and not was.is_deductible_waived
      and now.is_deductible_waived
        == (lists_no_deductible(now.lines) and not lists_no_deductible(was.lines))
      and every at, line in was.lines {
        now.lines[at].covered_by == line.covered_by
          and now.lines[at].removed == line.removed
          and now.lines[at].written_off == line.written_off
      }
  }

  if decide(offered.terms, offered.machine, offered.repair) returns now
      and decide(plain.terms, plain.machine, plain.repair) returns was {
    waiver_changes_no_work(offered, plain, now.lines, was.lines)
    lines_add_up(now.lines, offered.payers(), allowance_earned(now.lines, offered.terms))
    lines_add_up(was.lines, plain.payers(), allowance_earned(was.lines, plain.terms))
    prove every at, line in was.lines { now.lines[at].covered_by == line.covered_by } by {
      waiver_changes_no_cover(offered, plain, now.lines[at], line, plain.repair.lines[at].charge)
    }
  }
}

spec fn differ_by_waiver(offered: Case, plain: Case) -> Bool {
  plain == Case { ..offered, terms: Terms { ..offered.terms, waive_deductible_at: none } }
}

proof fn waiver_changes_no_payer(offered: Case, plain: Case, charge: Charge) {
  require differ_by_waiver(offered, plain)
  claim offered.payer(charge) == plain.payer(charge)

  prove every payer: Payer {
    offered.is_covered_by(charge, payer) == plain.is_covered_by(charge, payer)
  }
}

proof fn waiver_changes_no_cover(
  offered: Case,
  plain: Case,
  now: LineDecision,
  was: LineDecision,
  charge: Charge,
) {
  require differ_by_waiver(offered, plain)
  require now.names_its_cover(offered, charge) and was.names_its_cover(plain, charge)
  claim now.covered_by == was.covered_by

  prove every fault: Int {
    every source: Source {
      every payer: Payer {
        offered.accepts(charge, fault, source, payer) == plain.accepts(charge, fault, source, payer)
      }
    }
  }
}

proof fn waiver_changes_no_work(
  offered: Case,
  plain: Case,
  now: [LineDecision],
  was: [LineDecision],
) {
  require differ_by_waiver(offered, plain)
  require are_shared_out(now, offered) and are_shared_out(was, plain)
  claim covered_in(now) == covered_in(was)
  claim offered.payers() == plain.payers()
  claim every at, line in was {
    now[at].before_rates() == line.before_rates() and now[at].written_off == line.written_off
  }

  prove every line in plain.repair.lines {
    offered.payer(line.charge) == plain.payer(line.charge)
  } by {
    waiver_changes_no_payer(offered, plain, line.charge)
  }

  prove offered.payers() == plain.payers()
  prove work_of(offered) == work_of(plain)
  prove every at, line in was { now[at].written_off == line.written_off }
  prove every at, line in was {
    now[at].shares.maker == line.shares.maker
      and now[at].due_from_provider() == line.due_from_provider()
  }
}

// Take a faulty part that an unauthorized technician fitted, or one that took its place. That fresh
// cover never pays, and each line for the fault says why, unless the maker pays it anyway.
pub proof fn an_unauthorized_fitting_is_explained(case: Case, fault: Size, fitting: Size) {
  require case.terms.replaced_part_cover is not none and fault < case.repair.faults.size
  require repairs_of(case.machine.history, case.repair.faults[fault].part).has(fitting)
  require case.machine.history.get(fitting) is some(past)
    and past.fitted is not none
    and not past.is_technician_authorized

  spec said = Objection {
    source: :replaced_part(fitting),
    fault,
    reason: :fitted_by_unauthorized_technician,
  }

  claim if decide(case.terms, case.machine, case.repair) returns decision {
    every at, line in decision.lines {
      charge = case.repair.lines[at].charge
      if charge is :travel or charge.fault() == fault {
        line.covered_by != said.source
          and (line.refusals.has(:cover(said)) or case.payer(charge) == :maker)
          and not line.refusals.has(:no_warranty)
      }
    }
  }

  prove every line in case.repair.lines {
    if line.charge is :travel or line.charge.fault() == fault {
      case.refuses(line.charge, fault, said.source, said.reason)
    }
  }

  if decide(case.terms, case.machine, case.repair) returns decision {
    // Without this step, the proof takes a long search.
    prove every at, line in decision.lines {
      charge = case.repair.lines[at].charge
      if case.refuses(charge, fault, said.source, said.reason) {
        (line.refusals.has(:cover(said)) or case.payer(charge) == :maker)
          and not line.refusals.has(:no_warranty)
      }
    } by {
      refusal_is_listed(line, case, case.repair.lines[at].charge, said)
    }
  }
}

proof fn refusal_is_listed(line: LineDecision, case: Case, charge: Charge, said: Objection) {
  require line.has_true_reasons(case, charge)
  claim if case.refuses(charge, said.fault, said.source, said.reason) {
    (line.refusals.has(:cover(said)) or case.payer(charge) == :maker)
      and not line.refusals.has(:no_warranty)
  }
}

// If a claim is decided, no repair has vanished. Each counts for the part that's now in its place.
pub proof fn no_repair_is_lost(case: Case, at: Int) {
  require 0 <= at < case.machine.history.size
  claim if decide(case.terms, case.machine, case.repair) succeeds {
    counts_for_its_part(case.machine.history, at)
  }

  if has_no_clash(case.machine.history) { repair_is_followed(case.machine.history, at) }
}

// If a claim is decided, no part has become two, with its repairs split between them.
pub proof fn no_part_is_in_two_places(case: Case, one: Str, other: Str) {
  require one != other
  require not is_out_at_end(case.machine.history, one)
    and not is_out_at_end(case.machine.history, other)
  claim if decide(case.terms, case.machine, case.repair) succeeds {
    original_of(case.machine.history, one) != original_of(case.machine.history, other)
  }

  if has_no_clash(case.machine.history) { originals_differ(case.machine.history, one, other) }
}
