// Says what input is sound, and when it really has a given problem. This judges src/input.stet.

import ../input { Clash, Problem, RateEntry }
import ../repair { Charge, Claim, Machine, PastRepair }
import ../terms { Rate, Terms }
import ./cover_rules { Case }
import ./name_rules { has_no_clash, has_no_clash_before, is_already_taken_out, is_name_in_use }

pub spec fn is_sound(case: Case) -> Bool {
  has_sound_records(case) and not is_bought_after_report(case.machine, case.repair)
}

// Whether the input really has this problem, so that a clerk is never sent to correct a good
// record.
pub spec fn is_in_case(problem: Problem, case: Case) -> Bool {
  is_in_claim(problem, case.repair)
    or is_in_history(problem, case.machine.history)
    or is_in_rates(problem, case.terms)
    or problem == :purchase_after_report and is_bought_after_report(case.machine, case.repair)
}

// The last problems to be given are a clash, then a bad rate, and then the purchase date.
pub spec fn is_in_turn(problem: Problem, case: Case) -> Bool {
  match problem {
    :already_taken_out(_) | :name_in_use(_) => is_well_formed(case)
    :bad_rate(_) => is_well_formed(case) and has_no_clash(case.machine.history)
    :purchase_after_report => has_sound_records(case)
    else => true
  }
}

spec fn has_sound_records(case: Case) -> Bool {
  is_well_formed(case) and has_no_clash(case.machine.history) and has_sound_rates(case.terms)
}

spec fn is_well_formed(case: Case) -> Bool {
  is_sound_claim(case.repair) and is_sound_history(case.machine.history)
}

pub spec fn is_sound_claim(repair: Claim) -> Bool {
  repair.faults.size > 0
    and every fault in repair.faults { fault.part.size > 0 }
    and every line in repair.lines { is_sound_charge(line.charge, repair.faults.size) }
    and repair.lines.sum(line => line.amount) <= Int.max_value()
}

spec fn is_sound_charge(charge: Charge, fault_count: Int) -> Bool {
  match charge {
    :part(fault) => fault < fault_count
    :labor(labor) => labor.fault < fault_count and labor.step.size > 0
    :travel => true
  }
}

pub spec fn is_sound_history(history: [PastRepair]) -> Bool {
  every past in history { past.part.size > 0 and past.fitted != "" }
    and every at in 1..history.size { history[at - 1].on <= history[at].on }
}

// Whether the claim really has this problem, in the item that it points at.
pub spec fn is_in_claim(problem: Problem, repair: Claim) -> Bool {
  match problem {
    :no_faults => repair.faults.size == 0
    :fault_without_part(at) => repair.faults.get(at)?.part == ""
    :line_without_fault(at) => repair.lines.get(at) is some(line) and match line.charge {
      :part(fault) => fault >= repair.faults.size
      :labor(labor) => labor.fault >= repair.faults.size
      :travel => false
    }
    :labor_without_step(at) =>
      repair.lines.get(at) is some(line) and line.charge is :labor(labor) and labor.step == ""
    :total_too_large => repair.lines.sum(line => line.amount) > Int.max_value()
    else => false
  }
}

// Whether the history really has this problem, in the repair that it points at. A clash also has to
// be the first, and "already taken out" comes before "name in use".
pub spec fn is_in_history(problem: Problem, history: [PastRepair]) -> Bool {
  match problem {
    :past_repair_without_part(at) =>
      history.get(at) is some(past) and (past.part == "" or past.fitted == "")
    :history_out_of_order(at) => 0 < at < history.size and history[at].on < history[at - 1].on
    :already_taken_out(Clash { repair: at, earlier }) =>
      is_already_taken_out(history, at, earlier) and has_no_clash_before(history, at)
    :name_in_use(Clash { repair: at, earlier }) => is_name_in_use(history, at, earlier)
      and has_no_clash_before(history, at)
      and every other in 0..at { not is_already_taken_out(history, at, other) }
    else => false
  }
}

pub spec fn has_sound_rates(terms: Terms) -> Bool {
  are_well_named(terms.maker_rates.parts)
    and are_well_named(terms.maker_rates.steps)
    and are_well_named(terms.provider_rates.parts)
    and are_well_named(terms.provider_rates.steps)
}

pub spec fn are_well_named(rates: [Rate]) -> Bool {
  every at, rate in rates {
    rate.name != "" and every earlier in 0..at { rates[earlier].name != rate.name }
  }
}

// Whether the rates really have this problem, in the entry that it points at, and none before it.
pub spec fn is_in_rates(problem: Problem, terms: Terms) -> Bool {
  :bad_rate(RateEntry { payer, list, index }) = problem else return false
  makers = terms.maker_rates
  rates = if payer == :maker { makers } else { terms.provider_rates }
  entries = if list == :parts { rates.parts } else { rates.steps }

  is_first_bad_name(entries, index)
    and (list == :parts or are_well_named(rates.parts))
    and (payer == :maker or are_well_named(makers.parts) and are_well_named(makers.steps))
}

pub spec fn is_first_bad_name(rates: [Rate], at: Int) -> Bool {
  rates.get(at) is some(rate)
    and (rate.name == "" or any earlier in 0..at { rates[earlier].name == rate.name })
    and are_well_named(rates[..at])
}

pub spec fn is_bought_after_report(machine: Machine, repair: Claim) -> Bool {
  machine.purchased_on is some(day) and day > repair.reported_on
}
