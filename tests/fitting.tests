// Parts that an unauthorized technician fitted. The terms are those in hosts/c/.

import ../warranty { decide }
import ../src/line { Refusal, Shares }
import ../src/repair { PastRepair }
import ../src/terms { Terms }
import ./washer {
  claim_on, defect, mended, objection, part, replaced, sample_terms, travel, unauthorized,
  washer_after,
}

fn bad_fitting() -> PastRepair { unauthorized(replaced("pump", "pump", "2028-03-01")) }

fn why_pump_is_refused(terms: Terms, past: PastRepair, day: Str = "2028-06-01") -> List<Refusal> {
  repair = claim_on(day, [defect("pump")], [part(0, 50_00)])
  decision = decide(terms, washer_after([past]), repair)
  expect decision.lines[0].outcome == :refused
  decision.lines[0].refusals
}

fn said_by_warranties() -> List<Refusal> {
  [
    objection(:warranty(0), :expired),
    objection(:warranty(1), :part_not_covered),
    objection(:warranty(2), :expired),
  ]
}

test "a customer is told why a new part has no fresh cover" {
  expect why_pump_is_refused(sample_terms(), bad_fitting())
    == said_by_warranties() + [objection(:replaced_part(0), :fitted_by_unauthorized_technician)]
}

test "an unauthorized fitting first lists the reasons that its cover would have had" {
  expect why_pump_is_refused(sample_terms(), bad_fitting(), "2029-03-01")
    == said_by_warranties() + [
      objection(:replaced_part(0), :expired),
      objection(:replaced_part(0), :fitted_by_unauthorized_technician),
    ]
}

test "nothing is said of a mend, or of fresh cover that the terms don't give" {
  mend = unauthorized(mended("pump", "2028-03-01"))
  expect why_pump_is_refused(sample_terms(), mend) == said_by_warranties()

  terms = Terms { ..sample_terms(), replaced_part_cover: none }
  expect why_pump_is_refused(terms, bad_fitting()) == said_by_warranties()
}

test "a line that lists an unauthorized fitting doesn't say that there's no warranty" {
  expect why_pump_is_refused(Terms { ..sample_terms(), warranties: [] }, bad_fitting())
    == [objection(:replaced_part(0), :fitted_by_unauthorized_technician)]
}

test "who fitted the part is judged apart from who makes the claim" {
  var terms = Terms { ..sample_terms(), warranties: [] }
  machine = washer_after([bad_fitting()])
  var repair = claim_on("2028-06-01", [defect("pump")], [part(0, 50_00)])
  repair.is_technician_authorized = false
  expect decide(terms, machine, repair).lines[0].refusals == [
    objection(:replaced_part(0), :technician_not_authorized),
    objection(:replaced_part(0), :fitted_by_unauthorized_technician),
  ]

  if edit terms.replaced_part_cover is some(fresh) { fresh.allows_any_technician = true }
  expect decide(terms, machine, repair).lines[0].refusals
    == [objection(:replaced_part(0), :fitted_by_unauthorized_technician)]
}

test "earlier fresh cover still pays, and is asked after the unauthorized fitting" {
  machine = washer_after([replaced("pump", "pump", "2028-01-10"), bad_fitting()])
  repair = claim_on("2028-06-01", [defect("pump")], [part(0, 50_00), travel(40_00)])
  decision = decide(sample_terms(), machine, repair)
  expect decision.shares == Shares { maker: 50_00, customer: 40_00 }
  expect decision.lines[0].covered_by == :replaced_part(0) and decision.lines[0].refusals == []

  expect decision.lines[1].outcome == :refused
  expect decision.lines[1].refusals == [
    objection(:warranty(0), :expired),
    objection(:warranty(1), :part_not_covered),
    objection(:warranty(1), :cost_not_covered),
    objection(:warranty(2), :expired),
    objection(:replaced_part(1), :cost_not_covered),
    objection(:replaced_part(1), :fitted_by_unauthorized_technician),
    objection(:replaced_part(0), :cost_not_covered),
  ]
}
