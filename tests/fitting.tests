// Parts that an unauthorized technician fitted. The terms are those in hosts/c/.

import ../warranty { decide }
import ../src/line { LineDecision }
import ../src/repair { Machine, PastRepair }
import ../src/terms { Terms }
import ./washer { claim_on, date, defect, part, replaced, sample_terms, unauthorized }

fn bad_fitting() -> PastRepair { unauthorized(replaced("pump", "pump", "2028-03-01")) }

fn machine_after(history: [PastRepair]) -> Machine {
  Machine { purchased_on: date("2022-03-15"), history }
}

fn refused_pump(terms: Terms, past: PastRepair, day: Str = "2028-06-01") -> LineDecision {
  repair = claim_on(day, [defect("pump")], [part(0, 50_00)])
  decision = decide(terms, machine_after([past]), repair)
  expect decision.lines[0].outcome == :refused
  decision.lines[0]
}

test "a customer is told why a new part has no fresh cover" {
  expect refused_pump(sample_terms(), bad_fitting()).refusals.last() is some(:cover(said))
    and said.reason.describe() == "the part was fitted by an unauthorized technician"
}
