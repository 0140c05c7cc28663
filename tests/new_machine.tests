// When there's a case for replacing the machine, and what counts toward it.

import ../warranty { Decision, decide }
import ../src/line { Shares }
import ../src/repair { Fault, Line, Machine, PastRepair }
import ../src/replacement { Ground, RepeatedFailure }
import ../src/terms { Terms }
import ./support/washer {
  claim_on, date, defect, general, labor, mended, motor_claim, part, plain_terms, rated_terms,
  replaced, replacing, sample_terms, travel, unauthorized, washer, washer_after,
}

test "a covered part that keeps failing makes a case for a new machine, under any of its names" {
  terms = Terms { ..plain_terms(), replace_after_repairs: 2 }
  repair = replacing("pump 2", "2023-06-01")
  var machine = washer_after([
    mended("pump", "2022-09-01"),
    mended("door", "2022-10-01"),
    replaced("pump", "pump 2", "2023-01-01"),
  ])

  decision = decide(terms, machine, repair)
  expect decision.grounds_for_replacing
    == [:repeated_failure(RepeatedFailure { fault: 0, earlier_repairs: 2 })]
  expect decision.shares == Shares { maker: 310_00 }

  machine.history[0].is_technician_authorized = false
  expect decide(terms, machine, repair).grounds_for_replacing.is_empty()
}

test "a repair after the fault was reported isn't an earlier repair" {
  terms = Terms { ..plain_terms(), replace_after_repairs: 1 }
  machine =
    washer_after([each(mended("pump", "2023-01-02"), replaced("pump", "pump", "2023-01-02"))])
  expect decide(terms, machine, replacing("pump", "2023-01-01")).grounds_for_replacing.is_empty()
  expect decide(terms, machine, replacing("pump", "2023-01-02")).grounds_for_replacing.size == 1
}

fn grounds_after(history: [PastRepair], faulty_part: Str) -> List<Ground> {
  repair = claim_on("2026-11-30", [defect(faulty_part)], [part(0, 180_00)])
  decision = decide(sample_terms(), washer_after(history), repair)
  expect decision.shares == Shares { maker: 180_00 }
  decision.grounds_for_replacing
}

fn repeated(days: Size) -> Ground {
  :repeated_failure(RepeatedFailure { fault: 0, earlier_repairs: days })
}

fn one_visit() -> List<PastRepair> {
  [mended("motor", "2025-01-10"), replaced("motor", "motor B", "2025-01-10")]
}

test "a part that's mended and then replaced on one day has failed once" {
  expect grounds_after(one_visit(), "motor B") == []
}

test "a repair that's recorded twice counts once" {
  swap = replaced("motor", "motor", "2025-01-10")
  expect grounds_after([swap, swap], "motor") == []
}

test "the next day counts, if any of its repairs was authorized" {
  mend = mended("motor B", "2025-01-11")
  expect grounds_after(one_visit() + [mend], "motor B") == [repeated(2)]
  expect grounds_after(one_visit() + [unauthorized(mend)], "motor B") == []
  expect grounds_after(one_visit() + [unauthorized(mend), mend], "motor B") == [repeated(2)]
  expect grounds_after(one_visit() + [mend, unauthorized(mend)], "motor B") == [repeated(2)]
}

test "a covered part that can't be had makes a case, even before anything is billed" {
  faults =
    [defect("filter"), defect("motor")].map(fault => Fault { ..fault, is_part_unavailable: true })
  decision = decide(plain_terms(), washer(), claim_on("2030-01-01", faults, []))
  expect decision.grounds_for_replacing == [:part_unavailable(1)]
}

test "covered work makes a case once it reaches the set share of the price" {
  terms = Terms { ..plain_terms(), replace_at_percent: 50, provider_deductible: 50_00 }
  repair = replacing("pump", "2025-01-01")
  expect decide(terms, Machine { ..washer(), price: 620_00 }, repair).grounds_for_replacing
    == [:too_costly(310_00)]

  dearer = Machine { ..washer(), price: each(620_01, Int.max_value()) }
  expect decide(terms, dearer, repair).grounds_for_replacing.is_empty()
  expect decide(terms, washer(), repair).grounds_for_replacing.is_empty()
}

test "misuse never makes a case for a new machine" {
  terms = Terms { ..plain_terms(), replace_after_repairs: 0, replace_at_percent: 0 }
  fault = Fault { part: "pump", cause: :misuse, is_part_unavailable: true }
  repair = claim_on("2023-01-01", [fault], [part(0, 900_00)])
  expect decide(terms, Machine { ..washer(), price: 1 }, repair).grounds_for_replacing.is_empty()
}

test "a visit that finds nothing wrong makes no case for a new machine" {
  var terms = Terms { ..plain_terms(), replace_after_repairs: 1, replace_at_percent: 50 }
  terms.warranties[0].conditions.causes.push(:no_fault_found)
  machine = Machine { ..washer_after([mended("pump", "2022-06-01")]), price: 120_00 }
  fault = Fault { part: "pump", cause: :no_fault_found, is_part_unavailable: true }
  var repair = claim_on("2023-01-01", [fault], [labor(0, "inspect", 30_00), travel(40_00)])

  decision = decide(terms, machine, repair)
  expect decision.shares == Shares { maker: 70_00 }
  expect decision.grounds_for_replacing == []

  // Nor does it help to add a fault that nobody covers.
  repair.faults.push(Fault { part: "door", cause: :misuse })
  expect decide(terms, machine, repair).grounds_for_replacing == []

  repair.faults[0].cause = :defect
  expect decide(terms, machine, repair).grounds_for_replacing.size == 3
}

// Nothing is wrong with the pump, which is fault 0, and the knob is defective. The maker covers
// both, and 300.00 is too costly.
fn decide_pump_and_knob(lines: [Line]) -> Decision {
  var terms = Terms { ..sample_terms(), warranties: [general()] }
  terms.warranties[0].conditions.causes.push(:no_fault_found)
  machine = Machine { ..washer(), price: 500_00 }
  faults = [Fault { part: "pump", cause: :no_fault_found }, defect("knob")]
  decide(terms, machine, claim_on("2023-05-01", faults, lines))
}

test "work that found nothing makes no case, even beside a real fault" {
  decision = decide_pump_and_knob([each(labor(0, "diagnose", 300_00), part(0, 300_00))])
  expect decision.shares == Shares { maker: 300_00 } and decision.grounds_for_replacing == []
}

test "the cost is that of the real faults and the travel" {
  diagnose = labor(0, "diagnose", 300_00)
  decision = decide_pump_and_knob([diagnose, part(1, 260_00), travel(40_00)])
  expect decision.shares == Shares { maker: 600_00 }
  expect decision.grounds_for_replacing == [:too_costly(300_00)]

  cheaper = decide_pump_and_knob([diagnose, part(1, 259_99), travel(40_00)])
  expect cheaper.grounds_for_replacing == []
}

test "a step that a real fault shares counts for what that fault's line keeps" {
  for_pump = labor(0, "open cabinet", 30_00)
  for_knob = labor(1, "open cabinet", 30_00)
  knob = part(1, 270_00)
  expect decide_pump_and_knob([for_pump, for_knob, knob]).grounds_for_replacing == []
  expect decide_pump_and_knob([for_knob, for_pump, knob]).grounds_for_replacing
    == [:too_costly(300_00)]
}

test "all three grounds come in order" {
  history = List.filled_by(7, at => mended("motor", "2025-0{at + 1}-10"))
  machine = Machine { ..washer_after(history), price: 300_00 }
  fault = Fault { ..defect("motor"), is_part_unavailable: true }
  decision = decide(sample_terms(), machine, claim_on("2026-11-30", [fault], [part(0, 180_00)]))
  expect decision.shares == Shares { maker: 180_00 }
  expect decision.grounds_for_replacing == [repeated(7), :part_unavailable(0), :too_costly(180_00)]
}

test "a price or a threshold of 0 doesn't mean that it's unknown" {
  repair = claim_on("2023-05-01", [defect("knob")], [part(0, 1_00)])
  free = decide(sample_terms(), Machine { ..washer(), price: 0 }, repair)
  expect free.shares == Shares { maker: 1_00 } and free.grounds_for_replacing == [:too_costly(1_00)]

  at_once = decide(Terms { ..sample_terms(), replace_after_repairs: 0 }, washer(), repair)
  expect at_once.shares == Shares { maker: 1_00 } and at_once.grounds_for_replacing == [repeated(0)]
}

test "proof of purchase can take away the case, by bringing in the maker's rates" {
  var terms = rated_terms()
  terms.warranties[2].start = :on(date("2024-03-15"))
  machine = Machine { ..washer(), price: 480_00 }

  unproved = decide(terms, Machine { ..machine, purchased_on: none }, motor_claim())
  expect unproved.shares == Shares { provider: 273_00, customer: 25_00 }
  expect unproved.grounds_for_replacing == [:too_costly(298_00)]

  dated = decide(terms, machine, motor_claim())
  expect dated.shares == Shares { maker: 150_00, provider: 93_00, customer: 25_00 }
  expect dated.grounds_for_replacing == []
}
