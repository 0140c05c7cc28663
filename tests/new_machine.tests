// What counts toward a case for replacing the machine. The terms are those in hosts/c/.

import ../warranty { Decision, decide }
import ../src/line { Shares }
import ../src/repair { Fault, Line, Machine, PastRepair }
import ../src/replacement { Ground, RepeatedFailure }
import ../src/terms { Terms }
import ./washer {
  claim_on, date, defect, general, labor, mended, part, replaced, sample_terms, travel,
  unauthorized, washer, washer_after,
}

fn grounds_after(history: [PastRepair], faulty_part: Str) -> List<Ground> {
  repair = claim_on("2026-11-30", [defect(faulty_part)], [part(0, 180_00)])
  decision = decide(sample_terms(), washer_after(history), repair)
  expect decision.shares == Shares { maker: 180_00 }
  decision.grounds_for_replacing
}

fn repeated(days: Size) -> Ground {
  :repeated_failure(RepeatedFailure { fault: 0, earlier_repairs: days })
}

fn one_visit() -> List<PastRepair> {
  [mended("motor", "2025-01-10"), replaced("motor", "motor B", "2025-01-10")]
}

test "a part that's mended and then replaced on one day has failed once" {
  expect grounds_after(one_visit(), "motor B") == []
}

test "a repair that's recorded twice counts once" {
  swap = replaced("motor", "motor", "2025-01-10")
  expect grounds_after([swap, swap], "motor") == []
}

test "the next day counts, if any of its repairs was authorized" {
  mend = mended("motor B", "2025-01-11")
  expect grounds_after(one_visit() + [mend], "motor B") == [repeated(2)]
  expect grounds_after(one_visit() + [unauthorized(mend)], "motor B") == []
  expect grounds_after(one_visit() + [unauthorized(mend), mend], "motor B") == [repeated(2)]
  expect grounds_after(one_visit() + [mend, unauthorized(mend)], "motor B") == [repeated(2)]
}

// Nothing is wrong with the pump, which is fault 0, and the knob is defective. The maker covers
// both, and 300.00 is too costly.
fn decide_pump_and_knob(lines: [Line]) -> Decision {
  var terms = Terms { ..sample_terms(), warranties: [general()] }
  terms.warranties[0].conditions.causes.push(:no_fault_found)
  machine = Machine { ..washer(), price: 500_00 }
  faults = [Fault { part: "pump", cause: :no_fault_found }, defect("knob")]
  decide(terms, machine, claim_on("2023-05-01", faults, lines))
}

test "work that found nothing makes no case, even beside a real fault" {
  decision = decide_pump_and_knob([each(labor(0, "diagnose", 300_00), part(0, 300_00))])
  expect decision.shares == Shares { maker: 300_00 } and decision.grounds_for_replacing == []
}

test "the cost is that of the real faults and the travel" {
  diagnose = labor(0, "diagnose", 300_00)
  decision = decide_pump_and_knob([diagnose, part(1, 260_00), travel(40_00)])
  expect decision.shares == Shares { maker: 600_00 }
  expect decision.grounds_for_replacing == [:too_costly(300_00)]

  cheaper = decide_pump_and_knob([diagnose, part(1, 259_99), travel(40_00)])
  expect cheaper.grounds_for_replacing == []
}

test "a step that a real fault shares counts for what that fault's line keeps" {
  for_pump = labor(0, "open cabinet", 30_00)
  for_knob = labor(1, "open cabinet", 30_00)
  knob = part(1, 270_00)
  expect decide_pump_and_knob([for_pump, for_knob, knob]).grounds_for_replacing == []
  expect decide_pump_and_knob([for_knob, for_pump, knob]).grounds_for_replacing
    == [:too_costly(300_00)]
}
