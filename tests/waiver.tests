// Claims on which the provider's deductible may be waived.

import ../warranty { Decision, decide }
import ../src/line { Refusal, Shares }
import ../src/repair { Claim, Fault, Machine }
import ../src/terms { Cents, Terms }
import ./support/washer {
  claim_on, date, defect, labor, motor_claim, part, replaced, sample_terms, travel, washer,
  washer_after, with_sample_rates,
}

const reported_on = "2026-11-30"

fn waived_at(amount: Cents?) -> Terms { Terms { ..sample_terms(), waive_deductible_at: amount } }

// Returns what the lines list as the deductible or past the limit.
fn charges(decision: Decision) -> List<Refusal> {
  decision.lines.flat_map(
    line => line.refusals.filter(refusal => refusal is :deductible(_) | :over_limit(_))
  )
}

fn is_all_covered(decision: Decision) -> Bool {
  decision.lines.all(line => line.outcome == :covered)
}

test "a big repair has no deductible, if the terms give an amount" {
  decision = decide(waived_at(300_00), washer(), motor_claim())
  expect decision.shares == Shares { maker: 180_00, provider: 130_00 }
  expect decision.is_deductible_waived and is_all_covered(decision) and charges(decision) == []

  plain = decide(waived_at(none), washer(), motor_claim())
  expect plain.shares == Shares { maker: 180_00, provider: 105_00, customer: 25_00 }
  expect not plain.is_deductible_waived
}

test "a repair of just the amount is big enough, and one of a cent less isn't" {
  enough = decide(waived_at(300_00), washer(), motor_claim(trip: 30_00))
  expect enough.is_deductible_waived and enough.shares == Shares { maker: 180_00, provider: 120_00 }

  short = decide(waived_at(300_00), washer(), motor_claim(trip: 29_99))
  expect short.shares == Shares { maker: 180_00, provider: 94_99, customer: 25_00 }
  expect not short.is_deductible_waived and charges(short) == [:deductible(25_00)]
}

test "neither overlap nor a line that nobody covers counts toward the waiver" {
  opening = labor(0, "open cabinet", 60_00)
  lines = [part(0, 200_00), opening, opening, part(1, 90_00)]
  repair = claim_on(reported_on, [defect("door"), defect("filter")], lines)
  decision = decide(waived_at(300_00), washer(), repair)
  expect decision.bill == 350_00 and not decision.is_deductible_waived
  expect decision.shares == Shares { provider: 235_00, customer: 115_00 }

  expect decide(waived_at(260_00), washer(), repair).shares
    == Shares { provider: 260_00, customer: 90_00 }
}

test "covered work that found nothing counts toward the waiver" {
  var terms = waived_at(300_00)
  terms.warranties[2].conditions.causes.push(:no_fault_found)
  pump = Fault { part: "pump", cause: :no_fault_found }
  decision = decide(terms, washer(), claim_on(reported_on, [pump], [labor(0, "diagnose", 300_00)]))
  expect decision.is_deductible_waived and decision.shares == Shares { provider: 300_00 }
}

test "what's waived counts toward the provider's limit" {
  terms = Terms { ..waived_at(300_00), provider_limit_left: 120_00 }
  decision = decide(terms, washer(), motor_claim())
  expect decision.shares == Shares { maker: 180_00, provider: 120_00, customer: 10_00 }
  expect decision.is_deductible_waived and charges(decision) == [:over_limit(10_00)]
  expect decision.lines[3].outcome == :partly_covered
  expect decision.lines[3].refusals.last() == :over_limit(10_00)
}

test "a big repair lists no deductible even if the limit leaves the totals the same" {
  terms = Terms { ..waived_at(300_00), provider_limit_left: 90_00 }
  decision = decide(terms, washer(), motor_claim())
  expect decision.shares == Shares { maker: 180_00, provider: 90_00, customer: 40_00 }
  expect decision.is_deductible_waived and charges(decision) == [:over_limit(40_00)]
}

test "nothing is said to be waived if no deductible would have been listed" {
  by_maker = decide(waived_at(300_00), washer(), motor_claim(day: "2023-05-01"))
  expect by_maker.shares == Shares { maker: 310_00 } and not by_maker.is_deductible_waived

  free = decide(Terms { ..waived_at(300_00), provider_deductible: 0 }, washer(), motor_claim())
  expect free.shares == Shares { maker: 180_00, provider: 130_00 } and not free.is_deductible_waived

  // The provider covers this step, but its rate of 0 leaves nothing to take a deductible from.
  repair = claim_on(reported_on, [defect("motor")], [part(0, 180_00), labor(0, "test", 10_00)])
  expect not decide(with_sample_rates(waived_at(0)), washer(), repair).is_deductible_waived
}

test "an amount of 0 waives the deductible on any repair" {
  repair = claim_on(reported_on, [defect("door")], [part(0, 10_00)])
  decision = decide(waived_at(0), washer(), repair)
  expect decision.is_deductible_waived and is_all_covered(decision)
  expect decision.shares == Shares { provider: 10_00 }
}

test "the amount may be as large as 64 bits hold" {
  most = Int.max_value()
  cost = each(most - 1, most)
  repair = claim_on(reported_on, [defect("motor")], [part(0, cost - 1), travel(1)])
  expect decide(waived_at(most), washer(), repair).is_deductible_waived == (cost == most)
}

test "with rates, the provider pays the deductible of a big repair out of what's kept" {
  big = decide(with_sample_rates(waived_at(250_00)), washer(), motor_claim())
  expect big.shares == Shares { maker: 150_00, provider: 118_00 }
  expect big.is_deductible_waived and big.written_off == 42_00

  small = decide(with_sample_rates(waived_at(400_00)), washer(), motor_claim())
  expect small.shares == Shares { maker: 150_00, provider: 93_00, customer: 25_00 }
  expect not small.is_deductible_waived and small.written_off == 42_00
}

test "without a purchase date, only cover with its own start date counts toward the waiver" {
  var terms = waived_at(300_00)
  unproved = Machine { purchased_on: none }
  waiting = decide(terms, unproved, motor_claim())
  expect waiting.lines.all(line => line.outcome == :awaiting_proof)
  expect waiting.shares == Shares { customer: 310_00 } and not waiting.is_deductible_waived

  terms.warranties[2].start = :on(date("2024-03-15"))
  decision = decide(terms, unproved, motor_claim())
  expect decision.is_deductible_waived and decision.shares == Shares { provider: 310_00 }
  expect is_all_covered(decision) and decision.needs_proof_of_purchase
}

test "rates don't cost the customer the waiver" {
  terms = waived_at(each(268_01, 300_00, 310_00))
  expect decide(terms, washer(), motor_claim()).shares.customer == 0

  rated = decide(with_sample_rates(terms), washer(), motor_claim())
  expect rated.is_deductible_waived and rated.shares == Shares { maker: 150_00, provider: 118_00 }
  expect not decide(
    with_sample_rates(waived_at(310_01)),
    washer(),
    motor_claim(),
  ).is_deductible_waived
}

test "asking more than a rate can earn the waiver" {
  terms = with_sample_rates(waived_at(300_00))
  var repair = claim_on(reported_on, [defect("door")], [part(0, 40_00)])
  expect decide(terms, washer(), repair).shares == Shares { provider: 15_00, customer: 25_00 }

  repair.lines.push(labor(0, "test", 260_00))
  expect decide(terms, washer(), repair).shares == Shares { provider: 40_00 }
}

test "a new part doesn't cost the customer the waiver, though the maker's rates are lower" {
  terms = with_sample_rates(waived_at(140_00))
  lines = [part(0, 50_00), labor(0, "fit pump", 60_00), travel(40_00)]
  repair = claim_on(reported_on, [defect("pump")], lines)
  expect decide(terms, washer(), repair).shares == Shares { provider: 143_00 }

  renewed = washer_after([replaced("pump", "pump", "2026-06-01")])
  expect decide(terms, renewed, repair).shares == Shares { maker: 80_00, provider: 35_00 }
}

// Without rates this customer would pay 400.00 past the limit, so it isn't enough to compare with
// that.
test "proof of purchase doesn't cost the customer the waiver" {
  var terms = with_sample_rates(waived_at(230_00))
  terms.warranties[2].start = :on(date("2024-03-15"))
  repair =
    claim_on(reported_on, [defect("motor")], [part(0, 180_00), labor(0, "fit motor", 900_00)])
  expect decide(terms, Machine { purchased_on: none }, repair).shares == Shares { provider: 235_00 }
  expect decide(terms, washer(), repair).shares == Shares { maker: 150_00, provider: 55_00 }
}

test "a repair that rates make too small lists its deductible, if waiving it would save nothing" {
  var terms = with_sample_rates(waived_at(300_00))
  terms.provider_limit_left = 93_00
  no_saving = decide(terms, washer(), motor_claim())
  expect not no_saving.is_deductible_waived and charges(no_saving) == [:deductible(25_00)]

  terms.provider_limit_left = 93_01
  saving = decide(terms, washer(), motor_claim())
  expect saving.is_deductible_waived and charges(saving) == [:over_limit(24_99)]
}
