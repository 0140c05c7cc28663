// Finds mistakes in what the caller passed, which no decision could be right about.

import ./repair { Claim, Machine, PastRepair }
import ./rules/cover_rules { Case }
import ./rules/input_rules {
  are_well_named, has_sound_rates, is_first_bad_name, is_in_case, is_in_claim, is_in_history,
  is_in_rates, is_in_turn, is_sound, is_sound_claim, is_sound_history,
}
import ./rules/name_rules { has_no_clash, has_no_clash_before, is_latest }
import ./terms { Cents, Payer, Rate, Terms }

// Two repairs that contradict each other, by their indexes in the history.
pub data Clash {
  // The first repair that can't have happened as it's recorded.
  repair: Size,
  // The latest repair before it that left the name in the machine, or took it out.
  earlier: Size,
}

// One of the two lists in a payer's rates.
pub type Listing = parts | steps

// An entry in the terms' rates, by its index in its list.
pub data RateEntry { payer: Payer, list: Listing, index: Size }

// Why a claim can't be decided. Each case that has a number gives the index of the item at fault.
// C numbers the cases in this order, so a new one goes last.
pub type Problem =
  | no_faults
  | fault_without_part(Size)
  | line_without_fault(Size)
  | labor_without_step(Size)
  | total_too_large
  | past_repair_without_part(Size)
  | history_out_of_order(Size)
  // A repair works on a part that an earlier one replaced, by a part with another name.
  | already_taken_out(Clash)
  // A repair gives a new part the name of another part that's still in the machine.
  | name_in_use(Clash)
  // A rate's name is empty, or repeats an earlier one in its list.
  | bad_rate(RateEntry)
  // The machine was bought after the day that its fault was reported.
  | purchase_after_report

Problem is Shown {
  fn text(self) -> Text {
    match self {
      :no_faults => "the claim lists no faults"
      :fault_without_part(at) => "fault {at} doesn't name a part"
      :line_without_fault(at) => "line {at} is for a fault that the claim doesn't list"
      :labor_without_step(at) => "line {at} doesn't name its step of labor"
      :total_too_large => "the claim's total doesn't fit in 64 bits"
      :past_repair_without_part(at) => "past repair {at} has a part with no name"
      :history_out_of_order(at) => "past repair {at} is older than the one before it"
      :already_taken_out(Clash { repair: at, earlier }) =>
        "past repair {at} works on a part that past repair {earlier} already took out"
      :name_in_use(Clash { repair: at, earlier }) =>
        "past repair {at} fits a part whose name past repair {earlier} left in use"
      :bad_rate(RateEntry { payer, list, index }) =>
        "entry {index} of the {payer.name}'s rates for {list.name} has an empty or repeated name"
      :purchase_after_report => "the purchase date is after the day of the report"
    }
  }
}

// Fails with the first problem that it finds. The order of the checks is part of the interface.
pub fn check_input(terms: Terms, machine: Machine, repair: Claim) fails Problem {
  spec case = Case { terms, machine, repair }
  claim succeeds == is_sound(case)
  claim if fails problem { is_in_case(problem, case) and is_in_turn(problem, case) }

  check_claim(repair)
  check_history(machine.history)
  check_names(machine.history)
  check_rates(terms)
  check_purchase(machine, repair)
}

fn check_claim(repair: Claim) fails Problem {
  claim succeeds == is_sound_claim(repair)
  claim if fails problem { is_in_claim(problem, repair) }

  if repair.faults.is_empty() { fail :no_faults }
  if repair.faults.find_where(fault => fault.part.is_empty()) is some(at) {
    fail :fault_without_part(at)
  }

  var total: Cents = 0
  for at, line in repair.lines {
    if line.charge.fault() is some(fault) and fault >= repair.faults.size {
      fail :line_without_fault(at)
    }

    // Unnamed steps would all be taken for the same work.
    if line.charge is :labor(labor) and labor.step.is_empty() { fail :labor_without_step(at) }

    total = total.checked_add(line.amount) else fail :total_too_large
  }
}

// Parts are followed in the history's order, so a list that's out of order could lose cover.
fn check_history(history: [PastRepair]) fails Problem {
  claim succeeds == is_sound_history(history)
  claim if fails problem {
    problem is :past_repair_without_part(_) | :history_out_of_order(_)
  }

  claim if fails problem { is_in_history(problem, history) }

  for at, past in history {
    if past.part.is_empty() or past.part_afterward().is_empty() {
      fail :past_repair_without_part(at)
    }

    if at > 0 and past.on < history[at - 1].on { fail :history_out_of_order(at) }
  }
}

// Parts are followed by name, so a repair that clashes with an earlier one could lose cover.
fn check_names(history: [PastRepair]) fails Problem {
  claim succeeds == has_no_clash(history)
  claim if fails problem { is_in_history(problem, history) }

  // The latest repair to mention each name, which either left it in the machine or took it out.
  var latest = Map<Str, Size>()
  for at, past in history {
    invariant has_no_clash_before(history, at)
    invariant every name, earlier in latest { is_latest(history, earlier, at, name) }
    invariant every done in history[..at] {
      latest.has(done.part) and latest.has(done.part_afterward())
    }

    if latest.get(past.part) is some(earlier) and history[earlier].part_afterward() != past.part {
      fail :already_taken_out(Clash { repair: at, earlier })
    }

    if past.fitted is some(name) and name != past.part {
      if latest.get(name) is some(earlier) and history[earlier].part_afterward() == name {
        fail :name_in_use(Clash { repair: at, earlier })
      }

      latest[name] = at
    }

    latest[past.part] = at
  }
}

// A name that's listed twice could have either rate, and an empty one leaves some work uncapped.
fn check_rates(terms: Terms) fails Problem {
  claim succeeds == has_sound_rates(terms)
  claim if fails problem { is_in_rates(problem, terms) }

  for payer in [Payer.maker, Payer.provider] {
    rates = terms.rates_of(payer)
    if find_bad_name(rates.parts) is some(index) {
      fail :bad_rate(RateEntry { payer, list: :parts, index })
    }

    if find_bad_name(rates.steps) is some(index) {
      fail :bad_rate(RateEntry { payer, list: :steps, index })
    }
  }
}

fn find_bad_name(rates: [Rate]) -> Size? {
  claim (result is none) == are_well_named(rates)
  claim if result is some(at) { is_first_bad_name(rates, at) }

  var seen = Set<Str>()
  for at, rate in rates {
    invariant every name in seen {
      any earlier in 0..at { rates[earlier].name == name }
    }

    invariant every earlier in 0..at { seen.has(rates[earlier].name) }

    if rate.name.is_empty() or seen.has(rate.name) { return at }
    seen.add(rate.name)
  }

  none
}

// A mistyped year could refuse a whole repair, as cover that hasn't started. The history isn't
// compared, since a machine can be repaired before it's sold.
fn check_purchase(machine: Machine, repair: Claim) fails Problem {
  if machine.purchased_on is some(day) and repair.reported_on < day { fail :purchase_after_report }
}

// Says what's wrong with the input, for a log.
export fn Problem.describe(self) -> Text { "{self}" }
