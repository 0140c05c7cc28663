// Compares the library with a slow, plain model, which shares none of its functions. The model
// moves parts forward through the history, works out real end dates, and treats money a claim at a
// time.

import time { Date }
import ../warranty { Decision, decide }
import ../src/cover { Reason, Source }
import ../src/line { Objection, Outcome, Refusal }
import ../src/rates { WriteOff }
import ../src/repair { Line, Machine, PastRepair }
import ../src/replacement { Ground, RepeatedFailure }
import ../src/terms { Cost, Payer, Rates, Warranty }
import ./support/clash_model { first_clash, name_in_its_place }
import ./support/scenario { Dice, Scenario }

// What a part has inherited.
data Record {
  original: Text,
  fresh: List<(Source, Warranty)> = [],
  repair_days: List<Date> = [],
  was_replaced_before_report: Bool = false,
}

fn record_of(case: Scenario, name: Str) -> Record {
  var records = Map<Text, Record>()
  for at, past in case.machine.history {
    var record = copy records.get_or_insert(past.part, Record { original: past.part })
    if past.on < case.repair.reported_on {
      records.get_or_insert(past.part, record).was_replaced_before_report = true
    }

    record.was_replaced_before_report = false

    if past.is_technician_authorized and past.on <= case.repair.reported_on {
      record.repair_days.push_unique(past.on)
    }

    if past.fitted is not none and case.terms.replaced_part_cover is some(conditions) {
      fresh = Warranty { payer: :maker, start: :on(past.on), scope: :all_except([]), conditions }
      record.fresh.push((:replaced_part(at), fresh))
    }

    records[past.fitted else past.part] = record
  }

  records.get_or_insert(name, Record { original: name })
}

// If the month is too short for the day, this is the first of the next month.
fn anniversary(day: Date, months: Int) -> Date {
  later = day.plus_months(months) else panic("scenarios stay far from the year 9999")
  if later.day == day.day { later } else { later.plus_days(1) else panic("so does the next day") }
}

fn reasons(case: Scenario, warranty: Warranty, fault: Size, cost: Cost) -> List<Reason> {
  found = case.repair.faults[fault]
  record = record_of(case, found.part)
  terms = warranty.conditions
  var all = List<Reason>()

  match warranty.scope {
    :only(parts) => if not parts.has(record.original) { all.push(:part_not_covered) }
    :all_except(parts) => if parts.has(record.original) { all.push(:part_not_covered) }
  }

  if record.was_replaced_before_report { all.push(:part_no_longer_fitted) }
  if not terms.causes.has(found.cause) { all.push(:cause_not_covered) }
  if case.machine.is_used_commercially and not terms.allows_commercial_use {
    all.push(:commercial_use)
  }

  if not (case.repair.is_technician_authorized or terms.allows_any_technician) {
    all.push(:technician_not_authorized)
  }

  if warranty.payer == :provider and case.terms.provider_limit_left == 0 {
    all.push(:limit_used_up)
  }

  months = [terms.part_months, terms.labor_months, terms.travel_months][Int(cost)]
  var origin = case.machine.purchased_on, delay = 0
  match warranty.start {
    :on(day) => origin = day
    :months_after_purchase(n) => delay = n
  }

  if months == 0 {
    all.push(:cost_not_covered)
  } else if origin is some(day) {
    if case.repair.reported_on < anniversary(day, delay) { all.push(:not_started) }
    if case.repair.reported_on >= anniversary(day, delay + months) { all.push(:expired) }
  } else {
    all.push(:purchase_date_missing)
  }

  all
}

// Who would pay a cost and under which cover, who might with proof, and what's said against it.
data Verdict {
  payers: List<Payer> = [],
  first_cover: Map<Payer, Source> = Map(),
  with_proof: List<Payer> = [],
  against: List<Refusal> = [],
}

fn verdict(case: Scenario, faults: [Int], cost: Cost) -> Verdict {
  var verdict = Verdict {}
  for fault in faults {
    var covers = List<(Source, Warranty)>()
    for at, warranty in case.terms.warranties { covers.push((:warranty(at), warranty)) }
    covers.append(record_of(case, case.repair.faults[fault].part).fresh.reversed())

    for (source, warranty) in covers {
      var all = reasons(case, warranty, fault, cost)
      if source is :replaced_part(at) and not case.machine.history[at].is_technician_authorized {
        all.push(:fitted_by_unauthorized_technician)
      }

      if all.is_empty() and not verdict.payers.has(warranty.payer) {
        verdict.payers.push(warranty.payer)
        verdict.first_cover[warranty.payer] = source
      }

      if all == [:purchase_date_missing] { verdict.with_proof.push(warranty.payer) }
      for reason in all.sorted_by(each => Int(each)) {
        verdict.against.push(:cover(Objection { source, fault, reason }))
      }
    }
  }

  if verdict.payers.is_empty() and verdict.against.is_empty() { verdict.against.push(:no_warranty) }
  verdict
}

fn verdict_on(case: Scenario, line: Line) -> Verdict {
  match line.charge {
    :part(fault) => verdict(case, [fault], :part)
    :labor(labor) => verdict(case, [labor.fault], :labor)
    :travel => verdict(case, List.filled_by(case.repair.faults.size, at => at), :travel)
  }
}

// The cost of doing just these lines' work, with each step done once.
fn price_of(lines: [Line]) -> Int {
  var total = 0, steps = Map<Text, Int>()
  for line in lines {
    if line.charge is :labor(labor) {
      steps[labor.step] = max(steps.get(labor.step) else 0, line.amount)
    } else {
      total += line.amount
    }
  }

  total + steps.values().sum()
}

fn item_name(case: Scenario, line: Line) -> Text {
  match line.charge {
    :part(fault) => record_of(case, case.repair.faults[fault].part).original
    :labor(labor) => labor.step
    :travel => ""
  }
}

// A covered line that has had its turn.
data Turn { at: Size, payer: Payer, item: (Cost, Text), asked: Int, kept: Int, lost: WriteOff? }

// Cuts the covered lines as a clerk would, looking back over those that are done.
fn turns(case: Scenario) -> List<Turn> {
  var done = List<Turn>()
  for (payer, rates) in [
    (Payer.maker, case.terms.maker_rates),
    (Payer.provider, case.terms.provider_rates),
  ] {
    for at, line in case.repair.lines {
      if done.any(turn => turn.at == at) or not verdict_on(case, line).payers.has(payer) {
        continue
      }

      name = item_name(case, line)
      (cost, rate) = match line.charge {
        :part(_) => (Cost.part, rates.parts.first_where(entry => entry.name == name)?.amount)
        :labor(_) => (
          Cost.labor,
          rates.steps.first_where(entry => entry.name == name)?.amount else rates.unlisted_step,
        )
        :travel => (Cost.travel, rates.travel)
      }

      earlier = done.filter(turn => turn.item == (cost, name))
      dearest = if cost == :labor { earlier.map(turn => turn.asked).max() else 0 } else { 0 }
      left = max(line.amount - dearest, 0)

      var turn = Turn { at, payer, item: (cost, name), asked: line.amount, kept: left, lost: none }
      if rate is some(most) {
        while turn.kept > 0 and earlier.sum(each => each.kept) + turn.kept > most { turn.kept -= 1 }
        if turn.kept < left {
          turn.lost = WriteOff { amount: left - turn.kept, rate: most }
        }
      }

      done.push(turn)
    }
  }

  done
}

fn written_off(done: [Turn]) -> Int { done.sum(turn => turn.lost?.amount else 0) }

fn covered_price(case: Scenario) -> Int {
  price_of(case.repair.lines.filter(line => not verdict_on(case, line).payers.is_empty()))
    - written_off(turns(case))
}

fn makers_price(case: Scenario) -> Int {
  price_of(case.repair.lines.filter(line => verdict_on(case, line).payers.has(:maker)))
    - written_off(turns(case).filter(turn => turn.payer == :maker))
}

fn provider_share(case: Scenario, deductible: Int) -> Int {
  due = max(covered_price(case) - makers_price(case) - deductible, 0)
  min(due, case.terms.provider_limit_left else due)
}

// What becomes of the deductible. It's waived on a repair that's `big` or `big_but_for_rates`.
type Waiver = not_offered | nothing_to_waive | small | big | big_but_for_rates | no_saving

fn waiver(case: Scenario) -> Waiver {
  amount = case.terms.waive_deductible_at else return :not_offered
  deductible = case.terms.provider_deductible
  if min(covered_price(case) - makers_price(case), deductible) == 0 { return :nothing_to_waive }
  if covered_price(case) >= amount { return :big }

  var unrated = copy case
  unrated.terms.maker_rates = Rates {}
  unrated.terms.provider_rates = Rates {}
  if covered_price(unrated) < amount { return :small }
  if provider_share(case, 0) > provider_share(case, deductible) {
    :big_but_for_rates
  } else {
    :no_saving
  }
}

fn expect_totals(case: Scenario, decision: Decision) {
  done = turns(case)
  bill = price_of(case.repair.lines) - written_off(done)
  maker = makers_price(case)
  is_waived = waiver(case) is :big | :big_but_for_rates
  provider = provider_share(case, if is_waived { 0 } else { case.terms.provider_deductible })

  expect decision.is_deductible_waived == is_waived
  expect decision.bill == bill and decision.written_off == written_off(done)
  expect decision.removed == case.repair.lines.sum(line => line.amount) - bill - written_off(done)
  expect decision.shares.maker == maker and decision.shares.provider == provider
  expect decision.shares.customer == bill - maker - provider
}

fn may_gain(verdict: Verdict) -> Bool {
  if verdict.payers.is_empty() { return verdict.with_proof.size > 0 }
  verdict.with_proof.has(:maker) and not verdict.payers.has(:maker)
}

fn step_of(line: Line) -> Text? {
  if line.charge is :labor(labor) { labor.step } else { none }
}

table place_of(refusal: Refusal) -> Int {
  :cover(_) or :no_warranty => 0
  :overlap(_)               => 1
  :over_rate(_)             => 2
  :deductible(_)            => 3
  :over_limit(_)            => 4
}

fn expect_lines(case: Scenario, decision: Decision) {
  done = turns(case)
  for at, line in decision.lines {
    expected = verdict_on(case, case.repair.lines[at])
    is_covered = not expected.payers.is_empty()
    expect line.covered_by
      == (expected.first_cover.get(:maker) else expected.first_cover.get(:provider))

    against = line.refusals.filter(refusal => refusal is :cover(_) | :no_warranty)
    if expected.payers.has(:maker) {
      expect against.is_empty()
    } else {
      expect against == expected.against
    }

    write_off = done.first_where(turn => turn.at == at)?.lost
    listed: List<Refusal> = if write_off is some(found) { [:over_rate(found)] } else { [] }
    expect line.refusals.filter(refusal => refusal is :over_rate(_)) == listed
    expect line.written_off == (write_off?.amount else 0)
    expect line.refusals.map(refusal => place_of(refusal)).is_sorted()

    // Each cent that a covered line loses has a reason.
    lost = line.refusals.sum(refusal => match refusal {
      :overlap(overlap) => overlap.amount
      :over_rate(found) => found.amount
      :deductible(amount) | :over_limit(amount) => amount
      else => 0
    })

    expect lost
      == line.removed + line.written_off + if is_covered { line.shares.customer } else { 0 }

    // The date may help this line itself, or one that shares its step or the provider's money.
    own = case.repair.lines[at]
    proof_helps = case.repair.lines.any(
      other => may_gain(verdict_on(case, other))
        and (other == own
          or is_covered
          or step_of(own) is not none and step_of(own) == step_of(other))
    )

    if own.amount > 0 and line.removed + line.written_off == own.amount {
      expect line.outcome == :removed
    } else if is_covered and line.shares.customer == 0 {
      expect line.outcome == :covered
    } else if proof_helps {
      expect line.outcome == :awaiting_proof
    } else {
      expect line.outcome == if line.shares.provider == 0 { :refused } else { :partly_covered }
    }
  }
}

fn grounds(case: Scenario) -> List<Ground> {
  var all = List<Ground>(), has_failed = false
  for fault, found in case.repair.faults {
    if found.cause == :no_fault_found { continue }
    if Cost.all.any(cost => verdict(case, [fault], cost).payers.size > 0) { has_failed = true }
    if verdict(case, [fault], :part).payers.is_empty() { continue }
    earlier_repairs = record_of(case, found.part).repair_days.size
    if case.terms.replace_after_repairs is some(n) and n <= earlier_repairs {
      all.push(:repeated_failure(RepeatedFailure { fault, earlier_repairs }))
    }

    if found.is_part_unavailable { all.push(:part_unavailable(fault)) }
  }

  var cost = covered_price(case)
  for turn in turns(case) {
    fault = match case.repair.lines[turn.at].charge {
      :part(own) => own
      :labor(labor) => labor.fault
      :travel => continue
    }

    if case.repair.faults[fault].cause == :no_fault_found { cost -= turn.kept }
  }

  if case.machine.price is some(price) and case.terms.replace_at_percent is some(percent) {
    if has_failed and cost >= max((price * percent).ceil_div(100), 1) {
      all.push(:too_costly(cost))
    }
  }

  all
}

test "the library agrees with the model" (seed: u64) {
  var dice = Dice.new(seed)
  for case in dice.scenarios() {
    decision = decide(case.terms, case.machine, case.repair)
    expect_totals(case, decision)
    expect_lines(case, decision)
    expect decision.grounds_for_replacing == grounds(case)
  }
}

test "a history is refused just when the model finds a clash, and for that clash" (seed: u64) {
  var dice = Dice.new(seed)
  for _ in 0..20 {
    var case = dice.scenario()
    case.machine.history = dice.any_history()
    if first_clash(case.machine.history) is some(clash) {
      expect decide(case.terms, case.machine, case.repair) fails problem and problem == clash
    } else {
      expect_totals(case, decide(case.terms, case.machine, case.repair))
    }
  }
}

test "a purchase date is refused just when it's after the report" (seed: u64) {
  var dice = Dice.new(seed)
  for _ in 0..20 {
    var case = dice.scenario()
    day = dice.any_purchase()
    case.machine.purchased_on = day
    if day > case.repair.reported_on {
      expect decide(case.terms, case.machine, case.repair) fails :purchase_after_report
    } else {
      expect_totals(case, decide(case.terms, case.machine, case.repair))
    }
  }
}

test "the order of lines and warranties doesn't change what anyone pays" (seed: u64) {
  var dice = Dice.new(seed)
  for drawn in dice.scenarios() {
    var case = copy drawn
    before = decide(case.terms, case.machine, case.repair)
    case.repair.lines.reverse()
    case.terms.warranties.reverse()
    expect decide(case.terms, case.machine, case.repair).shares == before.shares
  }
}

test "a waiver gives the decision that no deductible would, and otherwise changes nothing" (
  seed: u64,
) {
  var dice = Dice.new(seed)
  for _ in 0..20 {
    var case = dice.scenario_with_waiver()
    offered = decide(case.terms, case.machine, case.repair)
    case.terms.waive_deductible_at = none
    plain = decide(case.terms, case.machine, case.repair)
    expect offered.grounds_for_replacing == plain.grounds_for_replacing

    if offered.is_deductible_waived {
      expect plain.lines.any(line => line.refusals.any(refusal => refusal is :deductible(_)))
      case.terms.provider_deductible = 0
      free = decide(case.terms, case.machine, case.repair)
      expect offered == Decision { ..free, is_deductible_waived: true }
    } else {
      expect offered == plain
    }
  }
}

test "replacing a faulty part beforehand never costs the customer more" (seed: u64) {
  var dice = Dice.new(seed)
  is_technician_authorized = each(true, false)
  for drawn in dice.scenarios() {
    var case = copy drawn

    // Only a part that's still in the machine can be replaced.
    old_name = name_in_its_place(case.machine.history, case.repair.faults[0].part)
    case.repair.faults[0].part = old_name
    before = decide(case.terms, case.machine, case.repair)

    on = case.machine.history.last()?.on else case.repair.reported_on
    case.machine.history.push(PastRepair {
      on,
      part: old_name,
      fitted: "new",
      is_technician_authorized,
    })

    for edit fault in case.repair.faults {
      if fault.part == old_name { fault.part = "new" }
    }

    after = decide(case.terms, case.machine, case.repair)
    expect after.bill + after.written_off == before.bill + before.written_off
    expect after.shares.customer <= before.shares.customer
    expect after.shares.maker >= before.shares.maker
  }
}

test "repairing the faulty parts, or their successors, afterward doesn't change the decision" (
  seed: u64,
) {
  var dice = Dice.new(seed)
  for drawn in dice.scenarios() {
    var case = copy drawn
    before = decide(case.terms, case.machine, case.repair)

    reported_on = case.repair.reported_on
    latest = max(reported_on, case.machine.history.last()?.on else reported_on)
    on = latest.plus_days(1) else panic("scenarios stay far from the year 9999")
    for at, fault in case.repair.faults {
      part = name_in_its_place(case.machine.history, fault.part)
      for fitted in [none, some(part), some("new {at}")] {
        past = PastRepair { on, part, fitted, is_technician_authorized: true }
        machine = Machine { ..case.machine, history: case.machine.history + [past] }
        after = decide(case.terms, machine, case.repair)
        expect after.lines.map(line => (line.outcome, line.shares, line.covered_by))
          == before.lines.map(line => (line.outcome, line.shares, line.covered_by))
        expect after.grounds_for_replacing == before.grounds_for_replacing
      }
    }
  }
}

test "the scenarios reach every outcome and every reason" {
  var dice = Dice.new(1), outcomes = Set<Text>(), seen = Set<Text>()
  for _ in 0..500 {
    case = dice.scenario()
    for line in decide(case.terms, case.machine, case.repair).lines {
      outcomes.add(line.outcome.name)
      for refusal in line.refusals {
        if refusal is :cover(objection) { seen.add(objection.reason.name) }
      }
    }
  }

  expect outcomes.size == Outcome.all.size and seen.size == Reason.all.size
}

test "the scenarios cap each kind of item for each payer, and items that both of them cover" {
  var dice = Dice.new(1), capped = Set<(Payer, Cost)>(), shared_items = Set<Cost>()
  for _ in 0..2000 {
    done = turns(dice.scenario_with_rates())
    for turn in done.filter(each => each.lost is not none) {
      capped.add((turn.payer, turn.item.0))
      if done.any(
        other => other.item == turn.item and other.payer != turn.payer and other.kept > 0
      ) {
        shared_items.add(turn.item.0)
      }
    }
  }

  expect capped.size == Payer.all.size * Cost.all.size
  expect shared_items == Set.of([Cost.part, Cost.labor])
}

test "the scenarios reach every way in which a waiver is given or isn't" {
  var dice = Dice.new(1), seen = Set<Text>()
  for _ in 0..50 {
    for case in dice.scenarios() { seen.add(waiver(case).name) }
  }

  expect seen.size == Waiver.all.size
}
