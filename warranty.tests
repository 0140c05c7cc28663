import ./src/repair { Fault }
import ./src/replacement { RepeatedFailure }
import ./tests/washer {
  claim_on, date, defect, extension, general, labor, mended, motor, objection, outcomes, part,
  plain_terms, replaced, replacing, travel, unauthorized, washer, washer_after,
}

test "the maker pays for everything under the general warranty" {
  decision = decide(plain_terms(), washer(), replacing("pump", "2024-03-14"))
  expect decision.bill == 310_00 and decision.shares == Shares { maker: 310_00 }
  expect decision.lines.all(line => line.covered_by == :warranty(0) and line.refusals.is_empty())
  expect not decision.needs_proof_of_purchase
}

test "the maker pays for the motor, and the extension for fitting it" {
  decision = decide(plain_terms(), washer(), replacing("motor", "2024-03-15"))
  expect decision.shares == Shares { maker: 180_00, provider: 130_00 }
  expect decision.lines.map(line => line.covered_by) == [:warranty(1), :warranty(2), :warranty(2)]
  expect decision.lines[1].refusals
    == [objection(:warranty(0), :expired), objection(:warranty(1), :cost_not_covered)]
}

test "the maker pays first, wherever its warranty is listed" {
  var early = extension()
  early.start = :months_after_purchase(0)
  terms = Terms { ..plain_terms(), warranties: [early, general()] }
  decision = decide(terms, washer(), replacing("pump", "2023-01-01"))
  expect decision.shares == Shares { maker: 310_00 }
  expect decision.lines.all(line => line.covered_by == :warranty(1))
}

test "a line names the first of its payer's warranties that accepts it" {
  terms = Terms { ..plain_terms(), warranties: [extension(), motor(), general(), extension()] }
  by_maker = decide(terms, washer(), replacing("motor", "2023-01-01"))
  expect by_maker.lines.map(line => line.covered_by) == [:warranty(1), :warranty(2), :warranty(2)]

  by_provider = decide(terms, washer(), replacing("pump", "2025-01-01"))
  expect by_provider.lines.all(line => line.covered_by == :warranty(0))
}

test "fresh cover comes after the warranties, newest first" {
  machine =
    washer_after([replaced("pump", "pump", "2024-01-01"), replaced("pump", "pump", "2024-02-01")])
  named = ["2024-03-14", "2024-03-15", "2025-02-01"].map(
    day => decide(plain_terms(), machine, replacing("pump", day)).lines[0].covered_by
  )
  expect named == [:warranty(0), :replaced_part(1), :warranty(2)]

  too_late = decide(plain_terms(), machine, replacing("pump", "2028-01-01"))
  expect too_late.lines[0].refusals.last_items(2)
    == [objection(:replaced_part(1), :expired), objection(:replaced_part(0), :expired)]
}

test "travel names the cover of the first fault that its payer covers" {
  var terms = Terms { warranties: [general(), general(), general()] }
  for at, name in ["door", "pump", "motor"] { terms.warranties[at].scope = :only([name]) }
  terms.warranties[2].payer = :provider

  faults = [defect("motor"), defect("pump"), defect("door")]
  decision = decide(terms, washer(), claim_on("2023-01-01", faults, [travel(40_00)]))
  expect decision.lines[0].covered_by == :warranty(1)
}

test "a refused line has every reason of every warranty" {
  repair = claim_on("2028-01-01", [Fault { part: "pump", cause: :accident }], [part(0, 50_00)])
  decision = decide(plain_terms(), washer(), repair)
  expect outcomes(decision) == [:refused] and decision.shares == Shares { customer: 50_00 }
  expect decision.lines[0].refusals == [
    objection(:warranty(0), :expired),
    objection(:warranty(0), :cause_not_covered),
    objection(:warranty(1), :part_not_covered),
    objection(:warranty(1), :cause_not_covered),
    objection(:warranty(2), :expired),
  ]
}

test "a machine with no warranty is told so" {
  terms = Terms { ..plain_terms(), warranties: [] }
  decision = decide(terms, washer(), replacing("pump", "2023-01-01"))
  expect decision.lines.all(line => line.outcome == :refused and line.refusals == [:no_warranty])
}

test "travel is covered if any fault is, and otherwise has the reasons of each" {
  terms = Terms { ..plain_terms(), warranties: [general()] }
  misused = Fault { part: "door", cause: :misuse }

  mixed = claim_on("2023-01-01", [misused, defect("pump")], [part(0, 30_00), travel(40_00)])
  expect decide(terms, washer(), mixed).shares == Shares { maker: 40_00, customer: 30_00 }

  neither = claim_on("2023-01-01", [misused, defect("filter")], [travel(40_00)])
  expect decide(terms, washer(), neither).lines[0].refusals == [
    objection(:warranty(0), :cause_not_covered, fault: 0),
    objection(:warranty(0), :part_not_covered, fault: 1),
  ]
}

test "a missing purchase date asks for proof, and holds only the lines that proof could help" {
  faults = [defect("pump"), Fault { part: "door", cause: :misuse }]
  repair = claim_on("2023-01-01", faults, [part(0, 50_00), part(1, 30_00)])
  decision = decide(plain_terms(), Machine { ..washer(), purchased_on: none }, repair)
  expect decision.needs_proof_of_purchase
  expect outcomes(decision) == [:awaiting_proof, :refused]
  expect decision.shares == Shares { customer: 80_00 }
}

test "cover with its own start date pays while proof is awaited" {
  var terms = plain_terms()
  terms.warranties[2].start = :on(date("2024-03-15"))
  machine = Machine { ..washer(), purchased_on: none }
  decision = decide(terms, machine, replacing("pump", "2025-01-01"))
  expect decision.needs_proof_of_purchase and decision.shares == Shares { provider: 310_00 }
}

test "a visit that finds nothing is paid for only by cover that lists it" {
  fault = Fault { part: "pump", cause: :no_fault_found }
  repair = claim_on("2023-01-01", [fault], [labor(0, "inspect", 30_00), travel(40_00)])
  var terms = plain_terms()
  expect decide(terms, washer(), repair).shares == Shares { customer: 70_00 }

  terms.warranties[0].conditions.causes.push(:no_fault_found)
  expect decide(terms, washer(), repair).shares == Shares { maker: 70_00 }
}

test "a claim with no lines has no bill" {
  decision = decide(plain_terms(), washer(), claim_on("2023-01-01", [defect("pump")], []))
  expect decision.lines.is_empty() and decision.bill == 0 and decision.shares == Shares {}
}

test "the deductible is taken once, from the first lines that the provider covers" {
  terms = Terms { ..plain_terms(), provider_deductible: 100_00 }
  decision = decide(terms, washer(), replacing("motor", "2025-01-01"))
  expect decision.shares == Shares { maker: 180_00, provider: 30_00, customer: 100_00 }
  expect outcomes(decision) == [:covered, :refused, :partly_covered]
  expect decision.lines[1].refusals.last() == :deductible(90_00)
  expect decision.lines[2].refusals.last() == :deductible(10_00)
}

test "the provider pays up to its limit, after the deductible" {
  terms = Terms { ..plain_terms(), provider_deductible: 50_00, provider_limit_left: 100_00 }
  decision = decide(terms, washer(), replacing("pump", "2025-01-01"))
  expect decision.shares == Shares { provider: 100_00, customer: 210_00 }
  expect outcomes(decision) == [:partly_covered, :refused, :refused]
  expect decision.lines[0].refusals.last_items(2) == [:deductible(50_00), :over_limit(30_00)]
}

test "a limit that's used up is listed beside other reasons, and doesn't bind the maker" {
  terms = Terms { ..plain_terms(), provider_limit_left: 0 }
  decision = decide(terms, washer(), replacing("motor", "2028-01-01"))
  expect decision.shares == Shares { maker: 180_00, customer: 130_00 }
  expect decision.lines[1].refusals.last_items(2)
    == [objection(:warranty(2), :expired), objection(:warranty(2), :limit_used_up)]
}

test "a deductible awaits proof if the maker might pay the line" {
  var terms = Terms { ..plain_terms(), provider_deductible: 50_00 }
  terms.warranties[2].start = :on(date("2024-03-15"))
  machine = Machine { ..washer(), purchased_on: none }
  decision = decide(terms, machine, replacing("pump", "2025-01-01"))
  expect outcomes(decision) == [:awaiting_proof, :covered, :covered]
}

test "a step isn't refused while proof could show that a covered repair needed it anyway" {
  faults = [Fault { part: "door", cause: :misuse }, defect("pump")]
  lines = [labor(0, "open", 20_00), labor(0, "fit door", 35_00), labor(1, "open", 20_00)]
  repair = claim_on("2023-01-01", faults, lines)
  expect outcomes(decide(plain_terms(), washer(), repair)) == [:removed, :refused, :covered]

  unproved = Machine { ..washer(), purchased_on: none }
  expect outcomes(decide(plain_terms(), unproved, repair)) == [:awaiting_proof, :refused, :removed]
}

test "a line isn't refused as over the limit while proof could free that limit" {
  var terms = Terms { ..plain_terms(), provider_limit_left: 180_00 }
  terms.warranties[2].start = :on(date("2022-03-15"))
  faults = [defect("motor"), Fault { part: "door", cause: :accident }]
  repair = claim_on("2023-01-01", faults, [part(0, 180_00), part(1, 50_00)])
  expect decide(terms, washer(), repair).shares == Shares { maker: 180_00, provider: 50_00 }

  unproved = Machine { ..washer(), purchased_on: none }
  expect outcomes(decide(terms, unproved, repair)) == [:covered, :awaiting_proof]
}

test "a new motor keeps the rest of the old one's ten years, and no more" {
  machine = washer_after([
    replaced("motor", "motor 2", "2023-06-01"),
    replaced("motor 2", "motor 3", "2025-06-01"),
  ])

  last_day = decide(plain_terms(), machine, replacing("motor 3", "2032-03-14"))
  expect last_day.lines[0].covered_by == :warranty(1)
  expect decide(plain_terms(), machine, replacing("motor 3", "2032-03-15")).shares.maker == 0
}

test "a new part has fresh cover after the machine's has ended, even with no proof of purchase" {
  var machine = washer_after([replaced("pump", each("pump", "pump 2"), "2027-01-10")])
  if each(false, true) { machine.purchased_on = none }
  name = machine.history[0].part_afterward()

  decision = decide(plain_terms(), machine, replacing(name, "2028-01-09"))
  expect decision.shares == Shares { maker: 270_00, customer: 40_00 }
  expect decision.lines[0].covered_by == :replaced_part(0)

  too_late = decide(plain_terms(), machine, replacing(name, "2028-01-10"))
  expect too_late.lines[0].refusals.last() == objection(:replaced_part(0), :expired)
  expect decide(plain_terms(), machine, replacing("door", "2028-01-09")).shares.maker == 0
}

test "fresh cover may move the deductible to another line, but never raises the customer's share" {
  terms = Terms { ..plain_terms(), provider_deductible: 50_00 }
  repair = replacing("pump", "2025-01-01")
  before = decide(terms, washer(), repair)
  after = decide(terms, washer_after([replaced("pump", "pump", "2024-12-01")]), repair)
  expect before.lines.map(line => line.shares.customer) == [50_00, 0, 0]
  expect after.lines.map(line => line.shares.customer) == [0, 0, 40_00]
}

test "mending a part, or an unauthorized fitting, gives no fresh cover and takes none away" {
  fitting = unauthorized(replaced("motor", "motor", "2028-01-01"))
  machine = washer_after([each(fitting, mended("motor", "2028-01-01"))])
  decision = decide(plain_terms(), machine, replacing("motor", "2028-02-01"))
  expect decision.shares == Shares { maker: 180_00, customer: 130_00 }
}

test "a new name doesn't bring an excluded part under the general warranty" {
  machine = washer_after([replaced("filter", "filter 2", "2022-04-01")])
  expect decide(plain_terms(), machine, replacing("filter 2", "2023-06-01")).shares.maker == 0
}

test "a part that was already taken out isn't paid for again" {
  machine = washer_after([replaced("pump", "pump 2", "2023-01-01")])
  decision = decide(plain_terms(), machine, replacing("pump", each("2023-01-02", "2023-02-01")))
  expect decision.shares == Shares { customer: 310_00 }
  expect decision.lines[0].refusals[0] == objection(:warranty(0), :part_no_longer_fitted)
}

test "a part that was replaced after its fault was reported is still covered for that fault" {
  machine = washer_after([replaced("pump", "pump 2", each("2023-01-01", "2023-01-05"))])
  decision = decide(plain_terms(), machine, replacing("pump", "2023-01-01"))
  expect decision.shares == Shares { maker: 310_00 }
}

test "a repair after the fault was reported isn't an earlier repair" {
  terms = Terms { ..plain_terms(), replace_after_repairs: 1 }
  machine =
    washer_after([each(mended("pump", "2023-01-02"), replaced("pump", "pump", "2023-01-02"))])
  expect decide(terms, machine, replacing("pump", "2023-01-01")).grounds_for_replacing.is_empty()
  expect decide(terms, machine, replacing("pump", "2023-01-02")).grounds_for_replacing.size == 1
}

test "a repair that's dated far ahead doesn't displace earlier fresh cover" {
  machine =
    washer_after([replaced("pump", "pump", "2028-01-01"), replaced("pump", "pump", "9999-12-31")])
  decision = decide(plain_terms(), machine, replacing("pump", "2028-06-01"))
  expect decision.lines[0].covered_by == :replaced_part(0)
}

test "a repair on the day of the report gives fresh cover" {
  machine = washer_after([replaced("pump", "pump", "2029-01-01")])
  decision = decide(plain_terms(), machine, replacing("pump", "2029-01-01"))
  expect decision.lines[0].covered_by == :replaced_part(0)
}

test "the customer isn't charged for a step that a covered repair needed anyway" {
  faults = [Fault { part: "door", cause: :misuse }, defect("pump")]
  lines = [labor(0, "open", 20_00), labor(0, "fit door", 35_00), labor(1, "open", 20_00)]
  decision = decide(plain_terms(), washer(), claim_on("2023-01-01", faults, lines))

  expect outcomes(decision) == [:removed, :refused, :covered]
  expect decision.removed == 20_00 and decision.bill == 55_00
  expect decision.shares == Shares { maker: 20_00, customer: 35_00 }
  expect decision.lines[0].refusals.first() == objection(:warranty(0), :cause_not_covered)
  expect decision.lines[0].refusals.last() == :overlap(Overlap { line: 2, amount: 20_00 })
}

test "removed labor uses none of the deductible or the limit" {
  terms = Terms { ..plain_terms(), provider_deductible: 30_00, provider_limit_left: 40_00 }
  lines = [labor(0, "open", 20_00), labor(0, "open", 20_00), part(0, 50_00)]
  decision = decide(terms, washer(), claim_on("2025-01-01", [defect("pump")], lines))
  expect decision.shares == Shares { provider: 40_00, customer: 30_00 }
}

test "a covered part that keeps failing makes a case for a new machine, under any of its names" {
  terms = Terms { ..plain_terms(), replace_after_repairs: 2 }
  repair = replacing("pump 2", "2023-06-01")
  var machine = washer_after([
    mended("pump", "2022-09-01"),
    mended("door", "2022-10-01"),
    replaced("pump", "pump 2", "2023-01-01"),
  ])

  decision = decide(terms, machine, repair)
  expect decision.grounds_for_replacing
    == [:repeated_failure(RepeatedFailure { fault: 0, earlier_repairs: 2 })]
  expect decision.shares == Shares { maker: 310_00 }

  machine.history[0].is_technician_authorized = false
  expect decide(terms, machine, repair).grounds_for_replacing.is_empty()
}

test "a covered part that can't be had makes a case, even before anything is billed" {
  faults =
    [defect("filter"), defect("motor")].map(fault => Fault { ..fault, is_part_unavailable: true })
  decision = decide(plain_terms(), washer(), claim_on("2030-01-01", faults, []))
  expect decision.grounds_for_replacing == [:part_unavailable(1)]
}

test "covered work makes a case once it reaches the set share of the price" {
  terms = Terms { ..plain_terms(), replace_at_percent: 50, provider_deductible: 50_00 }
  repair = replacing("pump", "2025-01-01")
  expect decide(terms, Machine { ..washer(), price: 620_00 }, repair).grounds_for_replacing
    == [:too_costly(310_00)]

  dearer = Machine { ..washer(), price: each(620_01, Int.max_value()) }
  expect decide(terms, dearer, repair).grounds_for_replacing.is_empty()
  expect decide(terms, washer(), repair).grounds_for_replacing.is_empty()
}

test "misuse never makes a case for a new machine" {
  terms = Terms { ..plain_terms(), replace_after_repairs: 0, replace_at_percent: 0 }
  fault = Fault { part: "pump", cause: :misuse, is_part_unavailable: true }
  repair = claim_on("2023-01-01", [fault], [part(0, 900_00)])
  expect decide(terms, Machine { ..washer(), price: 1 }, repair).grounds_for_replacing.is_empty()
}

test "a visit that finds nothing wrong makes no case for a new machine" {
  var terms = Terms { ..plain_terms(), replace_after_repairs: 1, replace_at_percent: 50 }
  terms.warranties[0].conditions.causes.push(:no_fault_found)
  machine = Machine { ..washer_after([mended("pump", "2022-06-01")]), price: 120_00 }
  fault = Fault { part: "pump", cause: :no_fault_found, is_part_unavailable: true }
  var repair = claim_on("2023-01-01", [fault], [labor(0, "inspect", 30_00), travel(40_00)])

  decision = decide(terms, machine, repair)
  expect decision.shares == Shares { maker: 70_00 }
  expect decision.grounds_for_replacing == []

  // Nor does it help to add a fault that nobody covers.
  repair.faults.push(Fault { part: "door", cause: :misuse })
  expect decide(terms, machine, repair).grounds_for_replacing == []

  repair.faults[0].cause = :defect
  expect decide(terms, machine, repair).grounds_for_replacing.size == 3
}
