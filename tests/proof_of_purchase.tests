// Claims with no purchase date, and which of their lines await proof.

import ../warranty { decide }
import ../src/line { Shares }
import ../src/repair { Fault, Machine }
import ../src/terms { Terms }
import ./support/washer {
  claim_on, date, defect, labor, outcomes, part, plain_terms, replacing, washer,
}

test "a missing purchase date asks for proof, and holds only the lines that proof could help" {
  faults = [defect("pump"), Fault { part: "door", cause: :misuse }]
  repair = claim_on("2023-01-01", faults, [part(0, 50_00), part(1, 30_00)])
  decision = decide(plain_terms(), Machine { ..washer(), purchased_on: none }, repair)
  expect decision.needs_proof_of_purchase
  expect outcomes(decision) == [:awaiting_proof, :refused]
  expect decision.shares == Shares { customer: 80_00 }
}

test "cover with its own start date pays while proof is awaited" {
  var terms = plain_terms()
  terms.warranties[2].start = :on(date("2024-03-15"))
  machine = Machine { ..washer(), purchased_on: none }
  decision = decide(terms, machine, replacing("pump", "2025-01-01"))
  expect decision.needs_proof_of_purchase and decision.shares == Shares { provider: 310_00 }
}

test "a deductible awaits proof if the maker might pay the line" {
  var terms = Terms { ..plain_terms(), provider_deductible: 50_00 }
  terms.warranties[2].start = :on(date("2024-03-15"))
  machine = Machine { ..washer(), purchased_on: none }
  decision = decide(terms, machine, replacing("pump", "2025-01-01"))
  expect outcomes(decision) == [:awaiting_proof, :covered, :covered]
}

test "a step isn't refused while proof could show that a covered repair needed it anyway" {
  faults = [Fault { part: "door", cause: :misuse }, defect("pump")]
  lines = [labor(0, "open", 20_00), labor(0, "fit door", 35_00), labor(1, "open", 20_00)]
  repair = claim_on("2023-01-01", faults, lines)
  expect outcomes(decide(plain_terms(), washer(), repair)) == [:removed, :refused, :covered]

  unproved = Machine { ..washer(), purchased_on: none }
  expect outcomes(decide(plain_terms(), unproved, repair)) == [:awaiting_proof, :refused, :removed]
}

test "a line isn't refused as over the limit while proof could free that limit" {
  var terms = Terms { ..plain_terms(), provider_limit_left: 180_00 }
  terms.warranties[2].start = :on(date("2022-03-15"))
  faults = [defect("motor"), Fault { part: "door", cause: :accident }]
  repair = claim_on("2023-01-01", faults, [part(0, 180_00), part(1, 50_00)])
  expect decide(terms, washer(), repair).shares == Shares { maker: 180_00, provider: 50_00 }

  unproved = Machine { ..washer(), purchased_on: none }
  expect outcomes(decide(terms, unproved, repair)) == [:covered, :awaiting_proof]
}
