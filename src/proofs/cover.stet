// Proves that replacing a part never shortens cover.

part of cover

// Take a claim for any day, on a machine without one more repair in its history and with it. Each
// cover that would have paid for a part still pays for whatever is now in that part's place.
pub proof fn replacing_keeps_cover(
  terms: Terms,
  before: Machine,
  after: Machine,
  past: PastRepair,
  old_claim: Claim,
  new_claim: Claim,
  fault: Size,
  cost: Cost,
) {
  require after.history == before.history + [past]
  require after.purchased_on == before.purchased_on
  require after.is_used_commercially == before.is_used_commercially
  require fault < old_claim.faults.size and fault < new_claim.faults.size
  require new_claim.reported_on == old_claim.reported_on
  require new_claim.is_technician_authorized == old_claim.is_technician_authorized
  require new_claim.faults[fault].cause == old_claim.faults[fault].cause
  require becomes(
    old_claim.faults[fault].part,
    new_claim.faults[fault].part,
    past,
    old_claim.reported_on,
  )

  claim every answer in answers_for(terms, before, old_claim, fault, cost) {
    if answer.reasons.is_empty() {
      answers_for(terms, after, new_claim, fault, cost).has(answer)
    }
  }

  old_name = old_claim.faults[fault].part
  new_name = new_claim.faults[fault].part

  // The new part goes back to the same original, through all of the old part's repairs.
  prove after.history[..after.history.size - 1] == before.history
  prove original_of(after.history, new_name) == original_of(before.history, old_name)
  prove every at in repairs_of(before.history, old_name) {
    repairs_of(after.history, new_name).has(at) and after.history[at] == before.history[at]
  }

  // So it has each cover that the old one had, and no new reason to refuse it.
  prove every cover in covers_of(terms, before.history, old_name) {
    covers_of(terms, after.history, new_name).has(cover)
  }

  day = old_claim.reported_on
  prove if was_taken_out(after.history, new_name, day) {
    was_taken_out(before.history, old_name, day)
  }
}

// The repair is either to this part, or to another that has a different name before and after it.
// A part that was still there when the fault was reported may be claimed by its own name.
pub spec fn becomes(old_name: Str, new_name: Str, past: PastRepair, reported_on: Date) -> Bool {
  if past.part == old_name {
    new_name == (past.fitted else old_name) or new_name == old_name and past.on >= reported_on
  } else {
    new_name == old_name and past.fitted != old_name
  }
}
