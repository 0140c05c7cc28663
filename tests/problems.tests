// Slips in the caller's records, and the problems that send a clerk to correct them. They come in
// the order in which they're given: the claim, the history, a clash, the rates and the purchase.

import ../warranty { Decision, decide }
import ../src/input { Clash, Listing, Problem }
import ../src/line { Shares }
import ../src/repair { Claim, Machine, PastRepair }
import ../src/replacement { RepeatedFailure }
import ../src/terms { Payer, Terms }
import ./support/washer {
  claim_on, date, defect, labor, mended, motor_b_claim, motor_claim, part, plain_terms, rate,
  rated_terms, replaced, replacing, sample_terms, travel, washer, washer_after, with_motor_b,
}

const reported_on = "2028-06-01"

fn decide_after(history: [PastRepair], repair: Claim) -> Decision {
  decide(sample_terms(), washer_after(history), repair)
}

fn claim_for(name: Str) -> Claim { claim_on(reported_on, [defect(name)], [part(0, 180_00)]) }

fn problem_after(history: [PastRepair], faulty_part: Str) -> Problem? {
  _ = decide_after(history, claim_for(faulty_part)) catch problem { return problem }
  none
}

test "a malformed claim isn't decided" {
  terms = plain_terms()
  day = "2023-01-01"
  expect decide(terms, washer(), claim_on(day, [], [travel(1)])) fails :no_faults
  expect decide(terms, washer(), claim_on(day, [defect("")], [])) fails :fault_without_part(0)

  stray = claim_on(day, [defect("pump")], [travel(1), each(part(1, 1), labor(1, "fit", 1))])
  expect decide(terms, washer(), stray) fails :line_without_fault(1)

  unnamed = claim_on(day, [defect("pump")], [labor(0, "", 1)])
  expect decide(terms, washer(), unnamed) fails :labor_without_step(0)
}

test "labor with no step is pointed at by its line, and not by its fault" {
  repair = claim_on(reported_on, [defect("motor")], [travel(40_00), labor(0, "", 90_00)])
  expect decide_after([], repair) fails :labor_without_step(1)
}

test "a bill may be as large as 64 bits hold" {
  most = Int.max_value()
  largest = claim_on("2023-01-01", [defect("pump")], [part(0, most - 1), travel(1)])
  expect decide(plain_terms(), washer(), largest).shares == Shares { maker: most }

  larger = claim_on("2023-01-01", [defect("pump")], [part(0, most), travel(1)])
  expect decide(plain_terms(), washer(), larger) fails :total_too_large
}

test "a malformed history isn't decided" {
  repair = replacing("pump", "2025-01-01")
  unsorted = washer_after([mended("pump", "2024-01-02"), mended("door", "2024-01-01")])
  expect decide(plain_terms(), unsorted, repair) fails :history_out_of_order(1)

  unnamed = washer_after([each(mended("", "2024-01-01"), replaced("pump", "", "2024-01-01"))])
  expect decide(plain_terms(), unnamed, repair) fails :past_repair_without_part(0)
}

test "a repair that's out of order is the one that's pointed at" {
  history = [
    replaced("pump", "pump B", "2023-01-10"),
    mended("pump", "2023-03-10"),  // This clashes, but the order is checked first.
    mended("door", "2023-02-10"),
  ]

  expect decide_after(history, claim_for("motor")) fails :history_out_of_order(2)
}

test "a repair with an unnamed part is the one that's pointed at" {
  history = [mended("pump", "2023-01-10"), replaced("pump", "", "2023-03-10")]
  expect decide_after(history, claim_for("motor")) fails :past_repair_without_part(1)
}

test "several slips are given one at a time: the faults, the lines in order, and the history" {
  history = [mended("pump", "2023-01-02"), mended("door", "2023-01-01")]
  var repair =
    claim_on("2026-11-30", [defect("motor"), defect("")], [labor(0, "", 90_00), part(2, 50_00)])
  expect decide_after(history, repair) fails :fault_without_part(1)

  repair.faults[1].part = "door"
  expect decide_after(history, repair) fails :labor_without_step(0)

  repair.lines[0] = labor(0, "fit motor", 90_00)
  expect decide_after(history, repair) fails :line_without_fault(1)

  repair.lines[1] = part(1, 50_00)
  expect decide_after(history, repair) fails :history_out_of_order(1)
}

test "two parts can't be given one name" {
  first = replaced("motor", "X", "2023-01-10")
  expect decide_after([first], claim_for("X")).shares == Shares { maker: 180_00 }

  second = replaced("pump", "X", "2023-06-10")
  expect problem_after([first, second], "X") == :name_in_use(Clash { repair: 1, earlier: 0 })
}

test "a part can't be taken out twice, even by an unauthorized technician" {
  var history = [replaced("pump", "pump B", "2028-01-10"), replaced("pump", "pump C", "2028-03-10")]
  history[1].is_technician_authorized = false
  expect problem_after(history, "pump C") == :already_taken_out(Clash { repair: 1, earlier: 0 })

  history[1].part = "pump B"
  decision = decide_after(history, claim_for("pump C"))
  expect decision.shares == Shares { maker: 180_00 }
  expect decision.lines[0].covered_by == :replaced_part(0)
}

test "a visit that's recorded twice has both problems, and is called already taken out" {
  visit = replaced("pump", "pump B", "2023-01-10")
  expect problem_after([visit, visit], "motor")
    == :already_taken_out(Clash { repair: 1, earlier: 0 })
}

test "a clash after the report counts, and is with the latest repair of that name" {
  history = [
    mended("door", "2023-01-10"),
    mended("door", "2024-01-10"),
    replaced("pump", "door", "2028-07-01"),
  ]

  expect problem_after(history, "motor") == :name_in_use(Clash { repair: 2, earlier: 1 })
}

test "a part that's out can't be mended or swapped like for like, and the first clash is given" {
  history = [
    mended("door", "2023-01-10"),
    replaced("pump", "pump B", "2023-01-10"),
    mended("pump B", "2023-01-10"),
    each(mended("pump", "2023-01-10"), replaced("pump", "pump", "2023-01-10")),
    replaced("motor", "door", "2023-01-10"),
  ]

  expect problem_after(history, "motor") == :already_taken_out(Clash { repair: 3, earlier: 1 })
}

test "a name may come back" {
  history = [
    replaced("motor", "motor B", "2023-01-10"),
    replaced("motor B", "motor", "2023-06-10"),
    replaced("motor", "motor", "2024-01-10"),
    mended("motor", "2024-02-10"),
  ]

  decision = decide_after(history, claim_for("motor"))
  expect decision.shares == Shares { maker: 180_00 }
  expect decision.grounds_for_replacing
    == [:repeated_failure(RepeatedFailure { fault: 0, earlier_repairs: 4 })]
}

test "a name that's out may be given to another part" {
  history = [
    replaced("pump", "X", "2023-01-10"),
    replaced("X", "pump C", "2023-06-10"),
    replaced("motor", "X", "2024-01-10"),
  ]

  decision = decide_after(history, claim_for("X"))
  expect decision.shares == Shares { maker: 180_00 }
  expect decision.lines[0].covered_by == :warranty(1)
}

test "a clash with a part that the history hasn't mentioned isn't guessed at" {
  history = [replaced("pump", "motor", "2023-01-10")]
  expect decide_after(history, claim_for("motor")).shares == Shares { customer: 180_00 }
}

test "a name that's used again after the report means the part that was given it last" {
  history = [replaced("motor", "motor B", "2028-07-01"), replaced("pump", "motor", "2028-08-01")]
  expect decide_after(history[..1], claim_for("motor")).shares == Shares { maker: 180_00 }
  expect decide_after(history, claim_for("motor")).shares == Shares { customer: 180_00 }
  expect decide_after(history, claim_for("motor B")).shares == Shares { maker: 180_00 }
}

test "any other problem is given before a clash" {
  visit = replaced("pump", "pump B", "2023-01-10")
  expect problem_after([visit, visit], "") == :fault_without_part(0)

  unnamed = mended("", "2023-01-10")
  expect problem_after([visit, visit, unnamed], "motor") == :past_repair_without_part(2)
}

fn bad_rate_in(terms: Terms) -> (Payer, Listing, Size)? {
  _ = decide(terms, with_motor_b(), motor_b_claim()) catch :bad_rate(entry) {
    return (entry.payer, entry.list, entry.index)
  }

  none
}

test "the first bad rate is given: the maker's before the provider's, and parts before steps" {
  var terms = rated_terms()
  terms.provider_rates.steps.append([rate("test", 1), rate("", 1)])
  expect bad_rate_in(terms) == (:provider, :steps, 3)

  terms.provider_rates.parts.insert(0, rate("", 10_00))
  expect bad_rate_in(terms) == (:provider, :parts, 0)

  terms.maker_rates.steps.push(rate("open cabinet", 20_00))
  expect bad_rate_in(terms) == (:maker, :steps, 2)

  terms.maker_rates.parts.push(rate("pump", 1))
  expect bad_rate_in(terms) == (:maker, :parts, 3)
}

test "a name is only repeated if it's exactly the same, and in the same list" {
  var terms = rated_terms()
  terms.maker_rates.steps.push(rate(each("Fit pump", "fit pump ", " ", "pump", "fit motor"), 1))
  expect bad_rate_in(terms) is none
}

test "a problem in the claim or the history is given before a bad rate" {
  var terms = rated_terms()
  terms.maker_rates.steps.push(rate("open cabinet", 20_00))
  terms.provider_rates.parts.insert(0, rate("", 10_00))
  expect decide(terms, with_motor_b(), Claim { ..motor_b_claim(), faults: [] }) fails :no_faults

  unsorted = washer_after([mended("pump", "2023-01-02"), mended("door", "2023-01-01")])
  expect decide(terms, unsorted, motor_b_claim()) fails :history_out_of_order(1)

  visit = replaced("pump", "pump B", "2023-01-10")
  expect decide(terms, washer_after([visit, visit]), motor_b_claim()) fails :already_taken_out(_)
}

fn bought_on(day: Str) -> Machine { Machine { purchased_on: date(day) } }

test "a purchase after the day of the report isn't believed" {
  machine = bought_on(each("2032-03-15", "2026-12-01", "9999-12-31"))
  expect decide(sample_terms(), machine, motor_claim()) fails :purchase_after_report
}

test "a machine may fail on the day that it's bought" {
  decision = decide(sample_terms(), bought_on("2026-11-30"), motor_claim())
  expect decision.shares == Shares { maker: 310_00 }
}

test "a machine may be repaired before it's sold" {
  machine = Machine { ..bought_on("2026-03-15"), history: [mended("pump", "2023-01-10")] }
  expect decide(sample_terms(), machine, motor_claim()).shares == Shares { maker: 310_00 }
}

test "even a bad rate is given before a purchase after the report" {
  var terms = sample_terms()
  terms.maker_rates.parts.push(rate("", 10_00))
  expect decide(terms, bought_on("2032-03-15"), motor_claim()) fails :bad_rate(_)
}
