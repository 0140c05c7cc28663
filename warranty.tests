// Who pays for a line, and the reasons that it's given. Each other topic has a file in tests/.

import ./src/overlap { Overlap }
import ./src/repair { Fault }
import ./tests/support/washer {
  claim_on, defect, extension, general, labor, motor, objection, outcomes, part, plain_terms,
  replacing, travel, washer,
}

test "the maker pays for everything under the general warranty" {
  decision = decide(plain_terms(), washer(), replacing("pump", "2024-03-14"))
  expect decision.bill == 310_00 and decision.shares == Shares { maker: 310_00 }
  expect decision.lines.all(line => line.covered_by == :warranty(0) and line.refusals.is_empty())
  expect not decision.needs_proof_of_purchase
}

test "the maker pays for the motor, and the extension for fitting it" {
  decision = decide(plain_terms(), washer(), replacing("motor", "2024-03-15"))
  expect decision.shares == Shares { maker: 180_00, provider: 130_00 }
  expect decision.lines.map(line => line.covered_by) == [:warranty(1), :warranty(2), :warranty(2)]
  expect decision.lines[1].refusals
    == [objection(:warranty(0), :expired), objection(:warranty(1), :cost_not_covered)]
}

test "the maker pays first, wherever its warranty is listed" {
  var early = extension()
  early.start = :months_after_purchase(0)
  terms = Terms { ..plain_terms(), warranties: [early, general()] }
  decision = decide(terms, washer(), replacing("pump", "2023-01-01"))
  expect decision.shares == Shares { maker: 310_00 }
  expect decision.lines.all(line => line.covered_by == :warranty(1))
}

test "a line names the first of its payer's warranties that accepts it" {
  terms = Terms { ..plain_terms(), warranties: [extension(), motor(), general(), extension()] }
  by_maker = decide(terms, washer(), replacing("motor", "2023-01-01"))
  expect by_maker.lines.map(line => line.covered_by) == [:warranty(1), :warranty(2), :warranty(2)]

  by_provider = decide(terms, washer(), replacing("pump", "2025-01-01"))
  expect by_provider.lines.all(line => line.covered_by == :warranty(0))
}

test "travel names the cover of the first fault that its payer covers" {
  var terms = Terms { warranties: [general(), general(), general()] }
  for at, name in ["door", "pump", "motor"] { terms.warranties[at].scope = :only([name]) }
  terms.warranties[2].payer = :provider

  faults = [defect("motor"), defect("pump"), defect("door")]
  decision = decide(terms, washer(), claim_on("2023-01-01", faults, [travel(40_00)]))
  expect decision.lines[0].covered_by == :warranty(1)
}

test "a refused line has every reason of every warranty" {
  repair = claim_on("2028-01-01", [Fault { part: "pump", cause: :accident }], [part(0, 50_00)])
  decision = decide(plain_terms(), washer(), repair)
  expect outcomes(decision) == [:refused] and decision.shares == Shares { customer: 50_00 }
  expect decision.lines[0].refusals == [
    objection(:warranty(0), :expired),
    objection(:warranty(0), :cause_not_covered),
    objection(:warranty(1), :part_not_covered),
    objection(:warranty(1), :cause_not_covered),
    objection(:warranty(2), :expired),
  ]
}

test "a machine with no warranty is told so" {
  terms = Terms { ..plain_terms(), warranties: [] }
  decision = decide(terms, washer(), replacing("pump", "2023-01-01"))
  expect decision.lines.all(line => line.outcome == :refused and line.refusals == [:no_warranty])
}

test "travel is covered if any fault is, and otherwise has the reasons of each" {
  terms = Terms { ..plain_terms(), warranties: [general()] }
  misused = Fault { part: "door", cause: :misuse }

  mixed = claim_on("2023-01-01", [misused, defect("pump")], [part(0, 30_00), travel(40_00)])
  expect decide(terms, washer(), mixed).shares == Shares { maker: 40_00, customer: 30_00 }

  neither = claim_on("2023-01-01", [misused, defect("filter")], [travel(40_00)])
  expect decide(terms, washer(), neither).lines[0].refusals == [
    objection(:warranty(0), :cause_not_covered, fault: 0),
    objection(:warranty(0), :part_not_covered, fault: 1),
  ]
}

test "a visit that finds nothing is paid for only by cover that lists it" {
  fault = Fault { part: "pump", cause: :no_fault_found }
  repair = claim_on("2023-01-01", [fault], [labor(0, "inspect", 30_00), travel(40_00)])
  var terms = plain_terms()
  expect decide(terms, washer(), repair).shares == Shares { customer: 70_00 }

  terms.warranties[0].conditions.causes.push(:no_fault_found)
  expect decide(terms, washer(), repair).shares == Shares { maker: 70_00 }
}

test "a claim with no lines has no bill" {
  decision = decide(plain_terms(), washer(), claim_on("2023-01-01", [defect("pump")], []))
  expect decision.lines.is_empty() and decision.bill == 0 and decision.shares == Shares {}
}

test "the customer isn't charged for a step that a covered repair needed anyway" {
  faults = [Fault { part: "door", cause: :misuse }, defect("pump")]
  lines = [labor(0, "open", 20_00), labor(0, "fit door", 35_00), labor(1, "open", 20_00)]
  decision = decide(plain_terms(), washer(), claim_on("2023-01-01", faults, lines))

  expect outcomes(decision) == [:removed, :refused, :covered]
  expect decision.removed == 20_00 and decision.bill == 55_00
  expect decision.shares == Shares { maker: 20_00, customer: 35_00 }
  expect decision.lines[0].refusals.first() == objection(:warranty(0), :cause_not_covered)
  expect decision.lines[0].refusals.last() == :overlap(Overlap { line: 2, amount: 20_00 })
}
