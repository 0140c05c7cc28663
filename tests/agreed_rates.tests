// Claims that are decided with agreed rates.

import ../warranty { Decision, decide }
import ../src/line { LineDecision, Refusal, Shares }
import ../src/overlap { Overlap }
import ../src/rates { WriteOff }
import ../src/repair { Claim, Fault, Machine }
import ../src/terms { Cents, Rates, Terms }
import ./support/washer {
  claim_on, date, defect, labor, motor_b_claim, outcomes, part, rated_terms, replaced, travel,
  washer, washer_after, with_motor_b,
}

const reported_on = "2026-11-30"

fn with_new_pump() -> Machine { washer_after([replaced("pump", "pump", "2026-06-01")]) }

fn kept(decision: Decision) -> List<Cents> { decision.lines.map(line => line.shares.total()) }

// Returns the reasons that follow those of the covers.
fn cuts(line: LineDecision) -> [Refusal] {
  line.refusals[line.refusals.count(refusal => refusal is :cover(_))..]
}

fn over_rate(amount: Cents, rate: Cents) -> Refusal { :over_rate(WriteOff { amount, rate }) }

test "a padded claim is cut to the rates, and then makes no case for a new machine" {
  machine = Machine { ..washer(), price: 600_00 }
  lines = [
    part(0, 50_00),
    part(0, 50_00),
    labor(0, "fit pump", 900_00),
    labor(0, "Fit pump", 40_00),
    travel(40_00),
    travel(40_00),
    travel(40_00),
  ]
  repair = claim_on("2023-05-01", [defect("pump")], lines)

  decision = decide(rated_terms(), machine, repair)
  expect decision.lines.map(line => line.shares.maker) == [45_00, 0, 35_00, 15_00, 30_00, 0, 0]
  expect outcomes(decision)
    == [:covered, :removed, :covered, :covered, :covered, :removed, :removed]
  expect decision.lines[1].refusals == [over_rate(50_00, 45_00)]
  expect decision.bill == 125_00 and decision.written_off == 1035_00 and decision.removed == 0
  expect decision.grounds_for_replacing == []

  unrated = Terms { ..rated_terms(), maker_rates: Rates {}, provider_rates: Rates {} }
  uncut = decide(unrated, machine, repair)
  expect uncut.shares == Shares { maker: 1160_00 } and uncut.written_off == 0
  expect uncut.grounds_for_replacing == [:too_costly(1160_00)]
}

test "each payer has its own rates, and a new part has the price of its original" {
  decision = decide(rated_terms(), with_motor_b(), motor_b_claim())
  expect kept(decision) == [150_00, 28_00, 55_00, 35_00]
  expect cuts(decision.lines[1]) == [over_rate(2_00, 28_00), :deductible(25_00)]
  expect decision.shares == Shares { maker: 150_00, provider: 93_00, customer: 25_00 }
  expect decision.written_off == 42_00
}

test "the limit applies to what the provider's lines keep" {
  terms = Terms { ..rated_terms(), provider_limit_left: 80_00 }
  decision = decide(terms, with_motor_b(), motor_b_claim())
  expect decision.shares == Shares { maker: 150_00, provider: 80_00, customer: 38_00 }
  expect cuts(decision.lines[3]) == [over_rate(5_00, 35_00), :over_limit(13_00)]
}

test "a used-up limit takes the provider's rates with it" {
  repair = claim_on(reported_on, [defect("pump")], [part(0, 400_00)])
  var terms = Terms { ..rated_terms(), provider_limit_left: 1 }
  expect decide(terms, washer(), repair).shares == Shares { provider: 1, customer: 47_99 }

  terms.provider_limit_left = 0
  expect decide(terms, washer(), repair).shares == Shares { customer: 400_00 }
}

test "a line that nobody covers isn't capped" {
  too_late = decide(rated_terms(), with_motor_b(), motor_b_claim("2028-06-01"))
  used_up =
    decide(Terms { ..rated_terms(), provider_limit_left: 0 }, with_motor_b(), motor_b_claim())
  for decision in [too_late, used_up] {
    expect decision.shares == Shares { maker: 150_00, customer: 130_00 }
    expect decision.written_off == 30_00
  }
}

fn cabinet_claim(amounts: [Cents]) -> Claim {
  lines = List.filled_by(amounts.size, at => labor(at, "open cabinet", amounts[at]))
  claim_on(reported_on, [defect("door"), defect("pump"), defect("filter")], lines)
}

test "a step that three payers share loses its overlap, and is then capped" {
  decision = decide(rated_terms(), with_new_pump(), cabinet_claim([40_00, 25_00, 45_00]))
  expect decision.lines.map(line => line.removed) == [25_00, 0, 40_00]
  expect decision.lines.map(line => line.written_off) == [7_00, 5_00, 0]
  expect decision.lines.map(line => line.shares)
    == [Shares { customer: 8_00 }, Shares { maker: 20_00 }, Shares { customer: 5_00 }]
  expect outcomes(decision) == [:refused, :covered, :refused] and decision.bill == 33_00
  expect cuts(decision.lines[0])
    == [:overlap(Overlap { line: 1, amount: 25_00 }), over_rate(7_00, 28_00), :deductible(8_00)]
}

test "what a maker with no rates pays still counts against the provider's rate" {
  terms = Terms { ..rated_terms(), maker_rates: Rates {} }
  decision = decide(terms, with_new_pump(), cabinet_claim([40_00, 30_00]))
  expect decision.shares == Shares { maker: 30_00 } and outcomes(decision) == [:removed, :covered]
  expect cuts(decision.lines[0])
    == [:overlap(Overlap { line: 1, amount: 30_00 }), over_rate(10_00, 28_00)]
}

fn decide_shared_step(for_pump: Cents) -> Decision {
  lines = [labor(0, "open cabinet", for_pump), labor(1, "open cabinet", 30_00)]
  decide(rated_terms(), washer(), claim_on("2023-05-01", [defect("pump"), defect("filter")], lines))
}

test "asking just the rate for a shared step can cost the customer" {
  over = decide_shared_step(for_pump: 30_00)
  expect over.shares == Shares { maker: 20_00 } and over.written_off == 10_00
  expect outcomes(over) == [:covered, :removed]

  exact = decide_shared_step(for_pump: 20_00)
  expect exact.lines.map(line => line.shares)
    == [Shares { maker: 20_00 }, Shares { customer: 10_00 }]
  expect exact.written_off == 0 and outcomes(exact) == [:covered, :refused]
}

fn pump_claimed_twice() -> Claim {
  faults = [Fault { part: "pump", cause: :accident }, defect("pump")]
  claim_on(reported_on, faults, [part(0, 50_00), part(1, 50_00)])
}

test "a part under two faults is one item" {
  decision = decide(rated_terms(), with_new_pump(), pump_claimed_twice())
  expect decision.lines.map(line => line.shares)
    == [Shares { customer: 3_00 }, Shares { maker: 45_00 }]
  expect cuts(decision.lines[0]) == [over_rate(47_00, 48_00), :deductible(3_00)]
  expect decision.written_off == 52_00
}

test "the maker's rate can leave room in the provider's that there wasn't without it" {
  terms = Terms { ..rated_terms(), maker_rates: Rates {} }
  expect kept(decide(terms, with_new_pump(), pump_claimed_twice())) == [0, 50_00]
  expect kept(decide(rated_terms(), with_new_pump(), pump_claimed_twice())) == [3_00, 45_00]
}

test "a part that's claimed under its old name and its new one is one item" {
  machine = washer_after([replaced("pump", "pump B", "2023-05-02")])
  repair =
    claim_on("2023-05-01", [defect("pump"), defect("pump B")], [part(0, 30_00), part(1, 30_00)])
  expect kept(decide(rated_terms(), machine, repair)) == [30_00, 15_00]
}

test "each unlisted step has the whole rate, and isn't the part or the travel of its name" {
  lines = [part(0, 50_00), labor(0, "pump", 50_00), labor(0, "travel", 50_00), travel(50_00)]
  decision = decide(rated_terms(), washer(), claim_on("2023-05-01", [defect("pump")], lines))
  expect kept(decision) == [45_00, 15_00, 15_00, 30_00]
}

test "without a purchase date, only cover with its own start date caps a line" {
  var terms = rated_terms()
  unproved = Machine { ..with_motor_b(), purchased_on: none }
  waiting = decide(terms, unproved, motor_b_claim())
  expect waiting.lines.all(line => line.outcome == :awaiting_proof)
  expect waiting.shares == Shares { customer: 310_00 } and waiting.written_off == 0

  terms.warranties[2].start = :on(date("2024-03-15"))
  decision = decide(terms, unproved, motor_b_claim())
  expect decision.shares == Shares { provider: 273_00, customer: 25_00 }
  expect decision.written_off == 12_00
  expect outcomes(decision) == [:awaiting_proof, :covered, :covered, :covered]
  expect decide(terms, with_motor_b(), motor_b_claim())
    == decide(rated_terms(), with_motor_b(), motor_b_claim())
}

test "a line loses just what's past its rate, which may be 0" {
  lines = [
    part(0, 90_00),
    labor(0, "open cabinet", 28_00),
    labor(0, "fit door", 70_00),
    labor(0, "test", 10_00),
    travel(20_00),
    travel(15_01),
  ]
  decision = decide(rated_terms(), washer(), claim_on(reported_on, [defect("door")], lines))
  expect decision.lines.map(line => line.written_off) == [0, 0, 0, 10_00, 0, 1]
  expect decision.lines.map(line => copy cuts(line))
    == [[:deductible(25_00)], [], [], [over_rate(10_00, 0)], [], [over_rate(1, 35_00)]]
  expect decision.lines[3].outcome == :removed and decision.lines[3].covered_by == :warranty(2)
  expect decision.shares == Shares { provider: 198_00, customer: 25_00 }
}

test "a free line loses nothing, even at a rate of 0" {
  repair = claim_on(reported_on, [defect("door")], [labor(0, "test", 0)])
  decision = decide(rated_terms(), washer(), repair)
  expect outcomes(decision) == [:covered] and cuts(decision.lines[0]).is_empty()
}

test "a rate, and what's written off, may be as large as 64 bits hold" {
  most = Int.max_value()
  allowed = each(0, most - 1, most)
  terms = Terms { ..rated_terms(), maker_rates: Rates { travel: allowed } }
  repair = claim_on("2023-05-01", [defect("pump")], [travel(most - 1), travel(1)])
  decision = decide(terms, washer(), repair)
  expect decision.shares == Shares { maker: allowed } and decision.written_off == most - allowed
}
