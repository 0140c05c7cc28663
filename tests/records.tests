// Slips in the caller's records, and the problems that send a clerk to correct them. The terms are
// those in hosts/c/washer.h.

import ../warranty { Decision, decide }
import ../src/repair { Claim, Machine, PastRepair }
import ../src/terms { Terms }
import ./washer { claim_on, date, defect, labor, mended, part, replaced, travel, washer_terms }

const reported_on = "2028-06-01"

fn decide_after(history: [PastRepair], repair: Claim) -> Decision {
  terms = Terms {
    ..washer_terms(),
    provider_deductible: 25_00,
    provider_limit_left: 500_00,
    replace_after_repairs: 2,
    replace_at_percent: 60,
  }

  decide(terms, Machine { purchased_on: date("2022-03-15"), history }, repair)
}

fn claim_for(name: Str) -> Claim { claim_on(reported_on, [defect(name)], [part(0, 180_00)]) }

test "a repair that's out of order is the one that's pointed at" {
  history = [
    replaced("pump", "pump B", "2023-01-10"),
    mended("pump", "2023-03-10"),
    mended("door", "2023-02-10"),
  ]

  expect decide_after(history, claim_for("motor")) fails :history_out_of_order(2)
}

test "a repair with an unnamed part is the one that's pointed at" {
  history = [mended("pump", "2023-01-10"), replaced("pump", "", "2023-03-10")]
  expect decide_after(history, claim_for("motor")) fails :past_repair_without_part(1)
}

test "labor with no step is pointed at by its line, and not by its fault" {
  repair = claim_on(reported_on, [defect("motor")], [travel(40_00), labor(0, "", 90_00)])
  expect decide_after([], repair) fails :labor_without_step(1)
}
