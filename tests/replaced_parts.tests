// The cover that a new part keeps and gains, and what changes if its fitter wasn't authorized.

import ../warranty { Decision, decide }
import ../src/line { Refusal, Shares }
import ../src/repair { PastRepair }
import ../src/terms { Terms }
import ./support/washer {
  claim_on, date, defect, mended, objection, outcomes, part, plain_terms, replaced, replacing,
  sample_terms, travel, unauthorized, washer, washer_after,
}

test "a new motor keeps the rest of the old one's ten years, and no more" {
  machine = washer_after([
    replaced("motor", "motor 2", "2023-06-01"),
    replaced("motor 2", "motor 3", "2025-06-01"),
  ])

  last_day = decide(plain_terms(), machine, replacing("motor 3", "2032-03-14"))
  expect last_day.lines[0].covered_by == :warranty(1)
  expect decide(plain_terms(), machine, replacing("motor 3", "2032-03-15")).shares.maker == 0
}

test "a new part has fresh cover after the machine's has ended, even with no proof of purchase" {
  var machine = washer_after([replaced("pump", each("pump", "pump 2"), "2027-01-10")])
  if each(false, true) { machine.purchased_on = none }
  name = machine.history[0].part_afterward()

  decision = decide(plain_terms(), machine, replacing(name, "2028-01-09"))
  expect decision.shares == Shares { maker: 270_00, customer: 40_00 }
  expect decision.lines[0].covered_by == :replaced_part(0)

  too_late = decide(plain_terms(), machine, replacing(name, "2028-01-10"))
  expect too_late.lines[0].refusals.last() == objection(:replaced_part(0), :expired)
  expect decide(plain_terms(), machine, replacing("door", "2028-01-09")).shares.maker == 0
}

test "fresh cover comes after the warranties, newest first" {
  machine =
    washer_after([replaced("pump", "pump", "2024-01-01"), replaced("pump", "pump", "2024-02-01")])
  named = ["2024-03-14", "2024-03-15", "2025-02-01"].map(
    day => decide(plain_terms(), machine, replacing("pump", day)).lines[0].covered_by
  )
  expect named == [:warranty(0), :replaced_part(1), :warranty(2)]

  too_late = decide(plain_terms(), machine, replacing("pump", "2028-01-01"))
  expect too_late.lines[0].refusals.last_items(2)
    == [objection(:replaced_part(1), :expired), objection(:replaced_part(0), :expired)]
}

test "fresh cover may move the deductible to another line, but never raises the customer's share" {
  terms = Terms { ..plain_terms(), provider_deductible: 50_00 }
  repair = replacing("pump", "2025-01-01")
  before = decide(terms, washer(), repair)
  after = decide(terms, washer_after([replaced("pump", "pump", "2024-12-01")]), repair)
  expect before.lines.map(line => line.shares.customer) == [50_00, 0, 0]
  expect after.lines.map(line => line.shares.customer) == [0, 0, 40_00]
}

test "a new name doesn't bring an excluded part under the general warranty" {
  machine = washer_after([replaced("filter", "filter 2", "2022-04-01")])
  expect decide(plain_terms(), machine, replacing("filter 2", "2023-06-01")).shares.maker == 0
}

test "a warranty that names a replacement still goes by the original's name" {
  var terms = sample_terms()
  terms.warranties[2].start = :on(date("2024-03-15"))
  machine = washer_after([replaced("pump", "pump B", "2023-01-10")])
  repair = claim_on("2026-11-30", [defect("pump B")], [part(0, 100_00)])

  terms.warranties[2].scope = :only(["pump B"])
  refused = decide(terms, machine, repair)
  expect outcomes(refused) == [:refused] and refused.shares == Shares { customer: 100_00 }
  expect refused.lines[0].refusals == [
    objection(:warranty(0), :expired),
    objection(:warranty(1), :part_not_covered),
    objection(:warranty(2), :part_not_covered),
    objection(:replaced_part(0), :expired),
  ]

  terms.warranties[2].scope = :all_except(["pump B"])
  expect decide(terms, machine, repair).shares == Shares { provider: 75_00, customer: 25_00 }
}

test "a part that was already taken out isn't paid for again" {
  machine = washer_after([replaced("pump", "pump 2", "2023-01-01")])
  decision = decide(plain_terms(), machine, replacing("pump", each("2023-01-02", "2023-02-01")))
  expect decision.shares == Shares { customer: 310_00 }
  expect decision.lines[0].refusals[0] == objection(:warranty(0), :part_no_longer_fitted)
}

test "a part that was replaced after its fault was reported is still covered for that fault" {
  machine = washer_after([replaced("pump", "pump 2", each("2023-01-01", "2023-01-05"))])
  decision = decide(plain_terms(), machine, replacing("pump", "2023-01-01"))
  expect decision.shares == Shares { maker: 310_00 }
}

test "a repair that's dated far ahead doesn't displace earlier fresh cover" {
  machine =
    washer_after([replaced("pump", "pump", "2028-01-01"), replaced("pump", "pump", "9999-12-31")])
  decision = decide(plain_terms(), machine, replacing("pump", "2028-06-01"))
  expect decision.lines[0].covered_by == :replaced_part(0)
}

test "a repair on the day of the report gives fresh cover" {
  machine = washer_after([replaced("pump", "pump", "2029-01-01")])
  decision = decide(plain_terms(), machine, replacing("pump", "2029-01-01"))
  expect decision.lines[0].covered_by == :replaced_part(0)
}

test "mending a part, or an unauthorized fitting, gives no fresh cover and takes none away" {
  fitting = unauthorized(replaced("motor", "motor", "2028-01-01"))
  machine = washer_after([each(fitting, mended("motor", "2028-01-01"))])
  decision = decide(plain_terms(), machine, replacing("motor", "2028-02-01"))
  expect decision.shares == Shares { maker: 180_00, customer: 130_00 }
}

fn bad_fitting() -> PastRepair { unauthorized(replaced("pump", "pump", "2028-03-01")) }

fn why_pump_is_refused(terms: Terms, past: PastRepair, day: Str = "2028-06-01") -> List<Refusal> {
  repair = claim_on(day, [defect("pump")], [part(0, 50_00)])
  decision = decide(terms, washer_after([past]), repair)
  expect decision.lines[0].outcome == :refused
  decision.lines[0].refusals
}

fn said_by_warranties() -> List<Refusal> {
  [
    objection(:warranty(0), :expired),
    objection(:warranty(1), :part_not_covered),
    objection(:warranty(2), :expired),
  ]
}

test "a customer is told why a new part has no fresh cover" {
  expect why_pump_is_refused(sample_terms(), bad_fitting())
    == said_by_warranties() + [objection(:replaced_part(0), :fitted_by_unauthorized_technician)]
}

test "an unauthorized fitting first lists the reasons that its cover would have had" {
  expect why_pump_is_refused(sample_terms(), bad_fitting(), "2029-03-01")
    == said_by_warranties() + [
      objection(:replaced_part(0), :expired),
      objection(:replaced_part(0), :fitted_by_unauthorized_technician),
    ]
}

test "nothing is said of a mend, or of fresh cover that the terms don't give" {
  mend = unauthorized(mended("pump", "2028-03-01"))
  expect why_pump_is_refused(sample_terms(), mend) == said_by_warranties()

  terms = Terms { ..sample_terms(), replaced_part_cover: none }
  expect why_pump_is_refused(terms, bad_fitting()) == said_by_warranties()
}

test "a line that lists an unauthorized fitting doesn't say that there's no warranty" {
  expect why_pump_is_refused(Terms { ..sample_terms(), warranties: [] }, bad_fitting())
    == [objection(:replaced_part(0), :fitted_by_unauthorized_technician)]
}

test "who fitted the part is judged apart from who makes the claim" {
  var terms = Terms { ..sample_terms(), warranties: [] }
  machine = washer_after([bad_fitting()])
  var repair = claim_on("2028-06-01", [defect("pump")], [part(0, 50_00)])
  repair.is_technician_authorized = false
  expect decide(terms, machine, repair).lines[0].refusals == [
    objection(:replaced_part(0), :technician_not_authorized),
    objection(:replaced_part(0), :fitted_by_unauthorized_technician),
  ]

  if edit terms.replaced_part_cover is some(fresh) { fresh.allows_any_technician = true }
  expect decide(terms, machine, repair).lines[0].refusals
    == [objection(:replaced_part(0), :fitted_by_unauthorized_technician)]
}

test "earlier fresh cover still pays, and is asked after the unauthorized fitting" {
  machine = washer_after([replaced("pump", "pump", "2028-01-10"), bad_fitting()])
  repair = claim_on("2028-06-01", [defect("pump")], [part(0, 50_00), travel(40_00)])
  decision = decide(sample_terms(), machine, repair)
  expect decision.shares == Shares { maker: 50_00, customer: 40_00 }
  expect decision.lines[0].covered_by == :replaced_part(0) and decision.lines[0].refusals == []

  expect decision.lines[1].outcome == :refused
  expect decision.lines[1].refusals == [
    objection(:warranty(0), :expired),
    objection(:warranty(1), :part_not_covered),
    objection(:warranty(1), :cost_not_covered),
    objection(:warranty(2), :expired),
    objection(:replaced_part(1), :cost_not_covered),
    objection(:replaced_part(1), :fitted_by_unauthorized_technician),
    objection(:replaced_part(0), :cost_not_covered),
  ]
}

fn decide_pump_fitted_on(day: Str) -> Decision {
  machine = washer_after([unauthorized(replaced("pump", "pump", day))])
  decide(sample_terms(), machine, claim_on("2026-11-30", [defect("pump")], [part(0, 50_00)]))
}

test "a line that the provider covers lists an unauthorized fitting before the deductible" {
  warranties: List<Refusal> = [
    objection(:warranty(0), :expired),
    objection(:warranty(1), :part_not_covered),
  ]
  fitting = objection(:replaced_part(0), :fitted_by_unauthorized_technician)

  earlier = decide_pump_fitted_on("2026-06-01")
  expect earlier.shares == Shares { provider: 25_00, customer: 25_00 }
  expect earlier.lines[0].refusals == warranties + [fitting, :deductible(25_00)]

  later = decide_pump_fitted_on("2026-12-01")
  expect later.shares == earlier.shares
  expect later.lines[0].refusals
    == warranties + [objection(:replaced_part(0), :not_started), fitting, :deductible(25_00)]
}
