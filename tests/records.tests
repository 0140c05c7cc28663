// Slips in the caller's records, and the problems that send a clerk to correct them. The terms are
// those in hosts/c/washer.h.

import ../warranty { Decision, decide }
import ../src/input { Clash, Problem }
import ../src/line { Shares }
import ../src/repair { Claim, Machine, PastRepair }
import ../src/replacement { RepeatedFailure }
import ../src/terms { Terms }
import ./washer {
  claim_on, date, defect, labor, mended, part, replaced, sample_terms, travel, washer_after,
}

const reported_on = "2028-06-01"

fn decide_after(history: [PastRepair], repair: Claim) -> Decision {
  decide(sample_terms(), washer_after(history), repair)
}

fn claim_for(name: Str) -> Claim { claim_on(reported_on, [defect(name)], [part(0, 180_00)]) }

fn problem_after(history: [PastRepair], faulty_part: Str) -> Problem? {
  _ = decide_after(history, claim_for(faulty_part)) catch problem { return problem }
  none
}

test "a repair that's out of order is the one that's pointed at" {
  history = [
    replaced("pump", "pump B", "2023-01-10"),
    mended("pump", "2023-03-10"),  // This clashes, but the order is checked first.
    mended("door", "2023-02-10"),
  ]

  expect decide_after(history, claim_for("motor")) fails :history_out_of_order(2)
}

test "a repair with an unnamed part is the one that's pointed at" {
  history = [mended("pump", "2023-01-10"), replaced("pump", "", "2023-03-10")]
  expect decide_after(history, claim_for("motor")) fails :past_repair_without_part(1)
}

test "labor with no step is pointed at by its line, and not by its fault" {
  repair = claim_on(reported_on, [defect("motor")], [travel(40_00), labor(0, "", 90_00)])
  expect decide_after([], repair) fails :labor_without_step(1)
}

test "two parts can't be given one name" {
  first = replaced("motor", "X", "2023-01-10")
  expect decide_after([first], claim_for("X")).shares == Shares { maker: 180_00 }

  second = replaced("pump", "X", "2023-06-10")
  expect problem_after([first, second], "X") == :name_in_use(Clash { repair: 1, earlier: 0 })
}

test "a part can't be taken out twice, even by an unauthorized technician" {
  var history = [replaced("pump", "pump B", "2028-01-10"), replaced("pump", "pump C", "2028-03-10")]
  history[1].is_technician_authorized = false
  expect problem_after(history, "pump C") == :already_taken_out(Clash { repair: 1, earlier: 0 })

  history[1].part = "pump B"
  decision = decide_after(history, claim_for("pump C"))
  expect decision.shares == Shares { maker: 180_00 }
  expect decision.lines[0].covered_by == :replaced_part(0)
}

test "a visit that's recorded twice has both problems, and is called already taken out" {
  visit = replaced("pump", "pump B", "2023-01-10")
  expect problem_after([visit, visit], "motor")
    == :already_taken_out(Clash { repair: 1, earlier: 0 })
}

test "a clash after the report counts, and is with the latest repair of that name" {
  history = [
    mended("door", "2023-01-10"),
    mended("door", "2024-01-10"),
    replaced("pump", "door", "2028-07-01"),
  ]

  expect problem_after(history, "motor") == :name_in_use(Clash { repair: 2, earlier: 1 })
}

test "a part that's out can't be mended or swapped like for like, and the first clash is given" {
  history = [
    mended("door", "2023-01-10"),
    replaced("pump", "pump B", "2023-01-10"),
    mended("pump B", "2023-01-10"),
    each(mended("pump", "2023-01-10"), replaced("pump", "pump", "2023-01-10")),
    replaced("motor", "door", "2023-01-10"),
  ]

  expect problem_after(history, "motor") == :already_taken_out(Clash { repair: 3, earlier: 1 })
}

test "a name may come back" {
  history = [
    replaced("motor", "motor B", "2023-01-10"),
    replaced("motor B", "motor", "2023-06-10"),
    replaced("motor", "motor", "2024-01-10"),
    mended("motor", "2024-02-10"),
  ]

  decision = decide_after(history, claim_for("motor"))
  expect decision.shares == Shares { maker: 180_00 }
  expect decision.grounds_for_replacing
    == [:repeated_failure(RepeatedFailure { fault: 0, earlier_repairs: 4 })]
}

test "a name that's out may be given to another part" {
  history = [
    replaced("pump", "X", "2023-01-10"),
    replaced("X", "pump C", "2023-06-10"),
    replaced("motor", "X", "2024-01-10"),
  ]

  decision = decide_after(history, claim_for("X"))
  expect decision.shares == Shares { maker: 180_00 }
  expect decision.lines[0].covered_by == :warranty(1)
}

test "a clash with a part that the history hasn't mentioned isn't guessed at" {
  history = [replaced("pump", "motor", "2023-01-10")]
  expect decide_after(history, claim_for("motor")).shares == Shares { customer: 180_00 }
}

test "a name that's used again after the report means the part that was given it last" {
  history = [replaced("motor", "motor B", "2028-07-01"), replaced("pump", "motor", "2028-08-01")]
  expect decide_after(history[..1], claim_for("motor")).shares == Shares { maker: 180_00 }
  expect decide_after(history, claim_for("motor")).shares == Shares { customer: 180_00 }
  expect decide_after(history, claim_for("motor B")).shares == Shares { maker: 180_00 }
}

test "any other problem is given before a clash" {
  visit = replaced("pump", "pump B", "2023-01-10")
  expect problem_after([visit, visit], "") == :fault_without_part(0)

  unnamed = mended("", "2023-01-10")
  expect problem_after([visit, visit, unnamed], "motor") == :past_repair_without_part(2)
}
