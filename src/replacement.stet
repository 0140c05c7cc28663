// Finds any case for replacing the whole machine. The caller decides whether to act on it, so it
// doesn't change the decision on any line.

import time { Date }
import ./cover { answers_for, first_to_pay }
import ./line { LineDecision }
import ./lineage { lineage_of }
import ./repair { Claim, Machine }
import ./rules/cover_rules { Case }
import ./rules/replacement_rules {
  cost_at, cost_of_failures, failed_under_cover, has_true_figure, is_repeated_failure,
  rests_on_a_covered_failure, was_repaired_on,
}
import ./terms { Cents, Cost, Terms }

// One of the claim's faults, by its index, and on how many different days that part had an
// authorized repair, up to and including the day of the report.
pub data RepeatedFailure { fault: Size, earlier_repairs: Size }

// A reason to replace the machine.
pub type Ground =
  | repeated_failure(RepeatedFailure)
  // The part for the fault with this index can't be had.
  | part_unavailable(Size)
  // The covered lines keep this much, which is too large a share of the machine's price. It
  // leaves out the parts and labor of work that found nothing.
  | too_costly(Cents)

// Only covered failures count, so that neither excluded misuse nor a visit that finds nothing earns
// a new machine.
pub fn grounds_for_replacing(
  terms: Terms,
  machine: Machine,
  repair: Claim,
  lines: [LineDecision],
) -> List<Ground> {
  require lines.size == repair.lines.size
  proved require every line in repair.lines { (line.charge.fault() else 0) < repair.faults.size }
  proved require lines.sum(line => line.shares.sum()) <= Int.max_value()
  spec case = Case { terms, machine, repair }
  claim every ground in result { rests_on_a_covered_failure(ground, case) }
  claim every ground in result { has_true_figure(ground, case, lines) }

  var grounds = List<Ground>()
  for fault, found in repair.faults {
    if not is_covered_failure(terms, machine, repair, fault, :part) { continue }

    if repeated_failure(terms, machine, repair, fault) is some(repeat) {
      grounds.push(:repeated_failure(repeat))
    }

    if found.is_part_unavailable { grounds.push(:part_unavailable(fault)) }
  }

  cost = cost_toward_replacing(repair, lines)
  if is_too_costly(cost, machine.price, terms.replace_at_percent)
      and has_covered_failure(terms, machine, repair) {
    grounds.push(:too_costly(cost))
  }

  grounds
}

// One visit can leave several records, so failures are counted by the day.
fn repeated_failure(
  terms: Terms,
  machine: Machine,
  repair: Claim,
  fault: Size,
) -> RepeatedFailure? {
  require fault < repair.faults.size
  spec case = Case { terms, machine, repair }
  claim if result is some(repeat) { repeat.fault == fault and is_repeated_failure(repeat, case) }

  enough = try terms.replace_after_repairs
  var days = Set<Date>()
  for at in lineage_of(machine.history, repair.faults[fault].part).repairs {
    past = machine.history[at]
    if past.is_technician_authorized and past.on <= repair.reported_on { days.add(past.on) }
  }

  prove every day: Date { days.has(day) == was_repaired_on(case, fault, day) }
  if days.size < enough { return none }
  RepeatedFailure { fault, earlier_repairs: days.size }
}

fn is_covered_failure(
  terms: Terms,
  machine: Machine,
  repair: Claim,
  fault: Size,
  cost: Cost,
) -> Bool {
  require fault < repair.faults.size
  spec case = Case { terms, machine, repair }
  claim result == failed_under_cover(case, fault, cost)

  repair.faults[fault].cause != :no_fault_found
    and first_to_pay(answers_for(terms, machine, repair, fault, cost)) is not none
}

fn has_covered_failure(terms: Terms, machine: Machine, repair: Claim) -> Bool {
  for fault in 0..repair.faults.size {
    if Cost.all.any(cost => is_covered_failure(terms, machine, repair, fault, cost)) { return true }
  }

  false
}

// This includes what the customer pays toward a deductible or past a limit. It leaves out work that
// found nothing, which says nothing against the machine.
fn cost_toward_replacing(repair: Claim, lines: [LineDecision]) -> Cents {
  require lines.size == repair.lines.size
  proved require every line in repair.lines { (line.charge.fault() else 0) < repair.faults.size }
  proved require lines.sum(line => line.shares.sum()) <= Int.max_value()
  claim result == cost_of_failures(repair, lines)

  var cost: Cents = 0
  for at, line in lines {
    invariant cost == range_list(0, at).sum(done => cost_at(repair, lines, done))
    invariant cost <= lines[..at].sum(each => each.shares.sum())

    found_nothing = repair.lines[at].charge.fault() is some(fault)
      and repair.faults[fault].cause == :no_fault_found
    if line.covered_by is not none and not found_nothing { cost += line.shares.total() }
  }

  cost
}

fn is_too_costly(cost: Cents, price: Cents?, percent: u32?) -> Bool {
  cost > 0
    and price is some(whole)
    and percent is some(share)
    and i128(cost) * 100 >= i128(whole) * i128(share)
}
