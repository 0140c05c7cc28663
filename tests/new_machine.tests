// What counts toward a case for replacing the machine. The terms are those in hosts/c/.

import ../warranty { decide }
import ../src/line { Shares }
import ../src/repair { Machine, PastRepair }
import ../src/replacement { Ground, RepeatedFailure }
import ./washer { claim_on, date, defect, mended, part, replaced, sample_terms, unauthorized }

fn grounds_after(history: [PastRepair], faulty_part: Str) -> List<Ground> {
  machine = Machine { purchased_on: date("2022-03-15"), history }
  repair = claim_on("2026-11-30", [defect(faulty_part)], [part(0, 180_00)])
  decision = decide(sample_terms(), machine, repair)
  expect decision.shares == Shares { maker: 180_00 }
  decision.grounds_for_replacing
}

fn repeated(days: Size) -> Ground {
  :repeated_failure(RepeatedFailure { fault: 0, earlier_repairs: days })
}

fn one_visit() -> List<PastRepair> {
  [mended("motor", "2025-01-10"), replaced("motor", "motor B", "2025-01-10")]
}

test "a part that's mended and then replaced on one day has failed once" {
  expect grounds_after(one_visit(), "motor B") == []
}

test "a repair that's recorded twice counts once" {
  swap = replaced("motor", "motor", "2025-01-10")
  expect grounds_after([swap, swap], "motor") == []
}

test "the next day counts, if any of its repairs was authorized" {
  mend = mended("motor B", "2025-01-11")
  expect grounds_after(one_visit() + [mend], "motor B") == [repeated(2)]
  expect grounds_after(one_visit() + [unauthorized(mend)], "motor B") == []
  expect grounds_after(one_visit() + [unauthorized(mend), mend], "motor B") == [repeated(2)]
  expect grounds_after(one_visit() + [mend, unauthorized(mend)], "motor B") == [repeated(2)]
}
