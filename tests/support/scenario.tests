// Draws a whole set of terms, history and claim. Names, dates and amounts come from small sets, so
// that parts meet their history, steps overlap, and days land on the edges of periods.

import random
import time { Date }
import ../../src/repair { Charge, Claim, Fault, Labor, Line, Machine, PastRepair }
import ../../src/terms { Cause, Conditions, Payer, Rate, Rates, Scope, Start, Terms, Warranty }
import ./clash_model { first_clash }

pub data Scenario { terms: Terms, machine: Machine, repair: Claim }

pub type Dice { rng: random.Rng }

pub fn Dice.new(seed: u64) -> Dice { Dice { rng: random.new(seed) } }

const names: List<Text> = ["motor", "pump", "motor 2", "pump 2"]

fn Dice.pick<T: Copy>(edit self, choices: [T]) -> T { choices[@rng.below(choices.size)] }

fn Dice.one_in(edit self, n: Int) -> Bool { @rng.below(n) == 0 }

fn Dice.amount(edit self) -> Int { @pick([0, 1, 10, 25, 60, 100]) }

fn Dice.months(edit self) -> u32 { @pick([u32(0), 1, 12, 24, 36, 120]) }

fn Dice.date(edit self, first_year: Int) -> Date {
  month = Date.of(first_year + @rng.below(3), 1 + @rng.below(3), 1) else panic("the 1st exists")
  month.with_day(@pick([1, 28, 29, 31]))
}

// Returns up to `most` of the choices, in any order and perhaps with repeats.
fn Dice.several<T: Copy>(edit self, choices: [T], most: Int) -> List<T> {
  var picked = List<T>()
  for _ in 0..@rng.below(most + 1) { picked.push(@pick(choices)) }
  picked
}

fn Dice.conditions(edit self) -> Conditions {
  left_out = @several(Cause.all, 5)
  Conditions {
    part_months: @months(),
    labor_months: @months(),
    travel_months: @months(),
    causes: Cause.all.filter(cause => not left_out.has(cause)),
    allows_commercial_use: @one_in(2),
    allows_any_technician: @one_in(2),
  }
}

fn Dice.warranty(edit self) -> Warranty {
  start: Start = if @one_in(3) {
    :on(@date(2020))
  } else {
    :months_after_purchase(@pick([u32(0), 0, 1, 12]))
  }

  scope: Scope = if @one_in(4) {
    :only(@several(names, 4))
  } else {
    :all_except(@several(names, 2))
  }

  Warranty { payer: @pick(Payer.all), start, scope, conditions: @conditions() }
}

fn Dice.rate_list(edit self, choices: [Text]) -> List<Rate> {
  var rates = List<Rate>()
  for name in Set.of(@several(choices, 4)) { rates.push(Rate { name, amount: @amount() }) }
  rates
}

fn Dice.rates(edit self) -> Rates {
  var rates = Rates {
    parts: @rate_list(names + ["open"]),
    steps: @rate_list(["open", "drain", "pump"]),
  }

  if @one_in(2) { rates.unlisted_step = @amount() }
  if @one_in(2) { rates.travel = @amount() }
  rates
}

fn Dice.terms(edit self) -> Terms {
  var terms = Terms { warranties: [], provider_deductible: @amount() }
  for _ in 0..@rng.below(5) { terms.warranties.push(@warranty()) }
  if not @one_in(4) { terms.replaced_part_cover = @conditions() }
  if @one_in(2) { terms.provider_limit_left = @amount() }
  if @one_in(2) { terms.replace_after_repairs = u32(@rng.below(3)) }
  if @one_in(2) { terms.replace_at_percent = u32(@amount()) }
  terms
}

fn Dice.repair_days(edit self, most: Int) -> List<Date> {
  var days = List<Date>()
  for _ in 0..@rng.below(most + 1) { days.push(@date(2020)) }
  days.sorted()
}

fn Dice.past_repair(edit self, on: Date) -> PastRepair {
  fitted: Text? = if @one_in(4) { none } else { @pick(names) }
  PastRepair { on, part: @pick(names), fitted, is_technician_authorized: not @one_in(4) }
}

// This is in order, but may well contradict itself.
pub fn Dice.any_history(edit self) -> List<PastRepair> {
  var history = List<PastRepair>()
  for on in @repair_days(8) { history.push(@past_repair(on)) }
  history
}

// This may be after the report.
pub fn Dice.any_purchase(edit self) -> Date { @date(2019) }

fn Dice.machine(edit self) -> Machine {
  var machine = Machine { purchased_on: none, is_used_commercially: @one_in(8) }
  if not @one_in(4) { machine.purchased_on = @any_purchase() }
  if not @one_in(4) { machine.price = 2 * @amount() }

  // A repair that clashes is drawn again, so that every scenario is decided and none is cut short.
  for on in @repair_days(4) {
    var past = @past_repair(on)
    while first_clash(machine.history + [past]) is not none { past = @past_repair(on) }
    machine.history.push(past)
  }

  machine
}

fn Dice.repair(edit self) -> Claim {
  var faults = List<Fault>(), lines = List<Line>()
  for _ in 0..1 + @rng.below(3) {
    cause = @pick(Cause.all)
    faults.push(Fault { part: @pick(names), cause, is_part_unavailable: @one_in(4) })
  }

  for _ in 0..@rng.below(8) {
    fault = @rng.below(faults.size)
    charge: Charge = match @rng.below(5) {
      0 => :part(fault)
      1 => :travel
      else => :labor(Labor { fault, step: if @one_in(3) { "open" } else { "drain" } })
    }

    lines.push(Line { charge, amount: @amount() })
  }

  Claim { reported_on: @date(2020), is_technician_authorized: not @one_in(8), faults, lines }
}

pub fn Dice.scenario(edit self) -> Scenario {
  var case = Scenario { terms: @terms(), machine: @machine(), repair: @repair() }

  // A purchase after the report is drawn again, so that every scenario is decided.
  while case.machine.purchased_on is some(day) and day > case.repair.reported_on {
    case.machine.purchased_on = @any_purchase()
  }

  case
}

// Rates only bear on covered lines, so each payer gets one more warranty. One part is also claimed
// under two faults, so that the payers sometimes share it.
pub fn Dice.scenario_with_rates(edit self) -> Scenario {
  var case = @scenario()
  if not @one_in(4) { case.terms.maker_rates = @rates() }
  if not @one_in(4) { case.terms.provider_rates = @rates() }

  for payer in Payer.all {
    conditions = Conditions { ..@conditions(), part_months: 120, labor_months: 120 }
    case.terms.warranties.push(Warranty { ..@warranty(), payer, conditions })
  }

  case.repair.faults.push(Fault { part: case.repair.faults[0].part, cause: @pick(Cause.all) })
  for fault in [0, case.repair.faults.size - 1] {
    case.repair.lines.push(Line { charge: :part(fault), amount: @amount() })
  }

  case
}

// The waiver's amount is often just what a few lines come to.
pub fn Dice.scenario_with_waiver(edit self) -> Scenario {
  var case = if @one_in(4) { @scenario() } else { @scenario_with_rates() }
  case.terms.waive_deductible_at = @amount() + @amount()
  case
}

// Returns 20 scenarios with no rates, 20 with them, and 20 with a waiver.
pub fn Dice.scenarios(edit self) -> List<Scenario> {
  var all = List<Scenario>()
  for _ in 0..20 {
    all.append([@scenario(), @scenario_with_rates(), @scenario_with_waiver()])
  }

  all
}
