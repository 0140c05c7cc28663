import ./src/repair { Fault }
import ./tests/washer {
  claim_on, date, defect, extension, general, labor, motor, objection, outcomes, part, plain_terms,
  replacing, travel, washer,
}

test "the maker pays for everything under the general warranty" {
  decision = decide(plain_terms(), washer(), replacing("pump", "2024-03-14"))
  expect decision.bill == 310_00 and decision.shares == Shares { maker: 310_00 }
  expect decision.lines.all(line => line.covered_by == :warranty(0) and line.refusals.is_empty())
  expect not decision.needs_proof_of_purchase
}

test "the maker pays for the motor, and the extension for fitting it" {
  decision = decide(plain_terms(), washer(), replacing("motor", "2024-03-15"))
  expect decision.shares == Shares { maker: 180_00, provider: 130_00 }
  expect decision.lines.map(line => line.covered_by) == [:warranty(1), :warranty(2), :warranty(2)]
  expect decision.lines[1].refusals
    == [objection(:warranty(0), :expired), objection(:warranty(1), :cost_not_covered)]
}

test "the maker pays first, wherever its warranty is listed" {
  var early = extension()
  early.start = :months_after_purchase(0)
  terms = Terms { ..plain_terms(), warranties: [early, general()] }
  decision = decide(terms, washer(), replacing("pump", "2023-01-01"))
  expect decision.shares == Shares { maker: 310_00 }
  expect decision.lines.all(line => line.covered_by == :warranty(1))
}

test "a line names the first of its payer's warranties that accepts it" {
  terms = Terms { ..plain_terms(), warranties: [extension(), motor(), general(), extension()] }
  by_maker = decide(terms, washer(), replacing("motor", "2023-01-01"))
  expect by_maker.lines.map(line => line.covered_by) == [:warranty(1), :warranty(2), :warranty(2)]

  by_provider = decide(terms, washer(), replacing("pump", "2025-01-01"))
  expect by_provider.lines.all(line => line.covered_by == :warranty(0))
}

test "travel names the cover of the first fault that its payer covers" {
  var terms = Terms { warranties: [general(), general(), general()] }
  for at, name in ["door", "pump", "motor"] { terms.warranties[at].scope = :only([name]) }
  terms.warranties[2].payer = :provider

  faults = [defect("motor"), defect("pump"), defect("door")]
  decision = decide(terms, washer(), claim_on("2023-01-01", faults, [travel(40_00)]))
  expect decision.lines[0].covered_by == :warranty(1)
}

test "a refused line has every reason of every warranty" {
  repair = claim_on("2028-01-01", [Fault { part: "pump", cause: :accident }], [part(0, 50_00)])
  decision = decide(plain_terms(), washer(), repair)
  expect outcomes(decision) == [:refused] and decision.shares == Shares { customer: 50_00 }
  expect decision.lines[0].refusals == [
    objection(:warranty(0), :expired),
    objection(:warranty(0), :cause_not_covered),
    objection(:warranty(1), :part_not_covered),
    objection(:warranty(1), :cause_not_covered),
    objection(:warranty(2), :expired),
  ]
}

test "a machine with no warranty is told so" {
  terms = Terms { ..plain_terms(), warranties: [] }
  decision = decide(terms, washer(), replacing("pump", "2023-01-01"))
  expect decision.lines.all(line => line.outcome == :refused and line.refusals == [:no_warranty])
}

test "travel is covered if any fault is, and otherwise has the reasons of each" {
  terms = Terms { ..plain_terms(), warranties: [general()] }
  misused = Fault { part: "door", cause: :misuse }

  mixed = claim_on("2023-01-01", [misused, defect("pump")], [part(0, 30_00), travel(40_00)])
  expect decide(terms, washer(), mixed).shares == Shares { maker: 40_00, customer: 30_00 }

  neither = claim_on("2023-01-01", [misused, defect("filter")], [travel(40_00)])
  expect decide(terms, washer(), neither).lines[0].refusals == [
    objection(:warranty(0), :cause_not_covered, fault: 0),
    objection(:warranty(0), :part_not_covered, fault: 1),
  ]
}

test "a missing purchase date asks for proof, and holds only the lines that proof could help" {
  faults = [defect("pump"), Fault { part: "door", cause: :misuse }]
  repair = claim_on("2023-01-01", faults, [part(0, 50_00), part(1, 30_00)])
  decision = decide(plain_terms(), Machine { ..washer(), purchased_on: none }, repair)
  expect decision.needs_proof_of_purchase
  expect outcomes(decision) == [:awaiting_proof, :refused]
  expect decision.shares == Shares { customer: 80_00 }
}

test "cover with its own start date pays while proof is awaited" {
  var terms = plain_terms()
  terms.warranties[2].start = :on(date("2024-03-15"))
  machine = Machine { ..washer(), purchased_on: none }
  decision = decide(terms, machine, replacing("pump", "2025-01-01"))
  expect decision.needs_proof_of_purchase and decision.shares == Shares { provider: 310_00 }
}

test "a visit that finds nothing is paid for only by cover that lists it" {
  fault = Fault { part: "pump", cause: :no_fault_found }
  repair = claim_on("2023-01-01", [fault], [labor(0, "inspect", 30_00), travel(40_00)])
  var terms = plain_terms()
  expect decide(terms, washer(), repair).shares == Shares { customer: 70_00 }

  terms.warranties[0].conditions.causes.push(:no_fault_found)
  expect decide(terms, washer(), repair).shares == Shares { maker: 70_00 }
}

test "a claim with no lines has no bill" {
  decision = decide(plain_terms(), washer(), claim_on("2023-01-01", [defect("pump")], []))
  expect decision.lines.is_empty() and decision.bill == 0 and decision.shares == Shares {}
}

test "the deductible is taken once, from the first lines that the provider covers" {
  terms = Terms { ..plain_terms(), provider_deductible: 100_00 }
  decision = decide(terms, washer(), replacing("motor", "2025-01-01"))
  expect decision.shares == Shares { maker: 180_00, provider: 30_00, customer: 100_00 }
  expect outcomes(decision) == [:covered, :refused, :partly_covered]
  expect decision.lines[1].refusals.last() == :deductible(90_00)
  expect decision.lines[2].refusals.last() == :deductible(10_00)
}

test "the provider pays up to its limit, after the deductible" {
  terms = Terms { ..plain_terms(), provider_deductible: 50_00, provider_limit_left: 100_00 }
  decision = decide(terms, washer(), replacing("pump", "2025-01-01"))
  expect decision.shares == Shares { provider: 100_00, customer: 210_00 }
  expect outcomes(decision) == [:partly_covered, :refused, :refused]
  expect decision.lines[0].refusals.last_items(2) == [:deductible(50_00), :over_limit(30_00)]
}

test "a limit that's used up is listed beside other reasons, and doesn't bind the maker" {
  terms = Terms { ..plain_terms(), provider_limit_left: 0 }
  decision = decide(terms, washer(), replacing("motor", "2028-01-01"))
  expect decision.shares == Shares { maker: 180_00, customer: 130_00 }
  expect decision.lines[1].refusals.last_items(2)
    == [objection(:warranty(2), :expired), objection(:warranty(2), :limit_used_up)]
}

test "a deductible awaits proof if the maker might pay the line" {
  var terms = Terms { ..plain_terms(), provider_deductible: 50_00 }
  terms.warranties[2].start = :on(date("2024-03-15"))
  machine = Machine { ..washer(), purchased_on: none }
  decision = decide(terms, machine, replacing("pump", "2025-01-01"))
  expect outcomes(decision) == [:awaiting_proof, :covered, :covered]
}

test "a step isn't refused while proof could show that a covered repair needed it anyway" {
  faults = [Fault { part: "door", cause: :misuse }, defect("pump")]
  lines = [labor(0, "open", 20_00), labor(0, "fit door", 35_00), labor(1, "open", 20_00)]
  repair = claim_on("2023-01-01", faults, lines)
  expect outcomes(decide(plain_terms(), washer(), repair)) == [:removed, :refused, :covered]

  unproved = Machine { ..washer(), purchased_on: none }
  expect outcomes(decide(plain_terms(), unproved, repair)) == [:awaiting_proof, :refused, :removed]
}

test "a line isn't refused as over the limit while proof could free that limit" {
  var terms = Terms { ..plain_terms(), provider_limit_left: 180_00 }
  terms.warranties[2].start = :on(date("2022-03-15"))
  faults = [defect("motor"), Fault { part: "door", cause: :accident }]
  repair = claim_on("2023-01-01", faults, [part(0, 180_00), part(1, 50_00)])
  expect decide(terms, washer(), repair).shares == Shares { maker: 180_00, provider: 50_00 }

  unproved = Machine { ..washer(), purchased_on: none }
  expect outcomes(decide(terms, unproved, repair)) == [:covered, :awaiting_proof]
}

test "the customer isn't charged for a step that a covered repair needed anyway" {
  faults = [Fault { part: "door", cause: :misuse }, defect("pump")]
  lines = [labor(0, "open", 20_00), labor(0, "fit door", 35_00), labor(1, "open", 20_00)]
  decision = decide(plain_terms(), washer(), claim_on("2023-01-01", faults, lines))

  expect outcomes(decision) == [:removed, :refused, :covered]
  expect decision.removed == 20_00 and decision.bill == 55_00
  expect decision.shares == Shares { maker: 20_00, customer: 35_00 }
  expect decision.lines[0].refusals.first() == objection(:warranty(0), :cause_not_covered)
  expect decision.lines[0].refusals.last() == :overlap(Overlap { line: 2, amount: 20_00 })
}

test "removed labor uses none of the deductible or the limit" {
  terms = Terms { ..plain_terms(), provider_deductible: 30_00, provider_limit_left: 40_00 }
  lines = [labor(0, "open", 20_00), labor(0, "open", 20_00), part(0, 50_00)]
  decision = decide(terms, washer(), claim_on("2025-01-01", [defect("pump")], lines))
  expect decision.shares == Shares { provider: 40_00, customer: 30_00 }
}
