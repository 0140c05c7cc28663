// Proves what takes two calls of `decide` to say.

import ./warranty { decide }
import ./src/bill { prices_grow_with_cover }
import ./src/cover { Reason, Source, becomes }
import ./src/lineage { is_gone, original_of, repairs_of }
import ./src/overlap { rank }
import ./src/repair { Charge, PastRepair }
import ./src/rules { Case }
import ./src/terms { Payer }

// Decide any claim on a machine without one more repair in its history, and again with it. The
// customer pays no more, the maker pays no less, and no line loses its cover.
pub proof fn replacing_never_costs_the_customer(before: Case, after: Case, past: PastRepair) {
  require differ_by(before, after, past)

  claim if decide(before.terms, before.machine, before.repair) returns was
      and decide(after.terms, after.machine, after.repair) returns now {
    now.bill == was.bill
      and now.shares.customer <= was.shares.customer
      and now.shares.maker >= was.shares.maker
      and every at, line in was.lines {
        line.covered_by is none or now.lines[at].covered_by is not none
      }
  }

  prove every line in before.repair.lines {
    rank(after.payer(line.charge)) <= rank(before.payer(line.charge))
  } by {
    line_keeps_cover(before, after, past, line.charge)
  }

  prices_grow_with_cover(before.repair.lines, before.payers(), after.payers())
}

// The second case has one more repair, and names each faulty part or whatever took its place.
// Nothing else that bears on cover differs, not even what's left of the provider's limit.
spec fn differ_by(before: Case, after: Case, past: PastRepair) -> Bool {
  after.terms == before.terms
    and after.machine.history == before.machine.history + [past]
    and after.machine.purchased_on == before.machine.purchased_on
    and after.machine.is_used_commercially == before.machine.is_used_commercially
    and after.repair.reported_on == before.repair.reported_on
    and after.repair.is_technician_authorized == before.repair.is_technician_authorized
    and after.repair.lines == before.repair.lines
    and after.repair.faults.size == before.repair.faults.size
    and every at, fault in before.repair.faults {
      after.repair.faults[at].cause == fault.cause
        and becomes(fault.part, after.repair.faults[at].part, past, before.repair.reported_on)
    }
}

proof fn line_keeps_cover(before: Case, after: Case, past: PastRepair, charge: Charge) {
  require differ_by(before, after, past)
  claim rank(after.payer(charge)) <= rank(before.payer(charge))

  // Each cover that accepted the line still does, so its payer can only get better.
  prove every fault in 0..before.repair.faults.size {
    every source: Source {
      every payer: Payer {
        if before.accepts(charge, fault, source, payer) {
          after.accepts(charge, fault, source, payer)
        }
      }
    }
  } by {
    cover_still_accepts(before, after, past, charge, fault, source, payer)
  }
}

// The prover doesn't need these steps, but they say why the rule holds.
proof fn cover_still_accepts(
  before: Case,
  after: Case,
  past: PastRepair,
  charge: Charge,
  fault: Int,
  source: Source,
  payer: Payer,
) {
  require differ_by(before, after, past)
  require before.accepts(charge, fault, source, payer)
  claim after.accepts(charge, fault, source, payer)

  shorter = before.machine.history
  longer = after.machine.history
  day = before.repair.reported_on
  old_name = before.repair.faults[fault].part
  new_name = after.repair.faults[fault].part

  // The new part goes back to the same original, through all of the old part's repairs.
  prove longer[..longer.size - 1] == shorter
  prove original_of(longer, new_name) == original_of(shorter, old_name)
  prove every at in repairs_of(shorter, old_name) {
    repairs_of(longer, new_name).has(at) and longer[at] == shorter[at]
  }

  // So it has the cover that the old one had, and no new reason to refuse it.
  prove after.cover(fault, source) == before.cover(fault, source)
  prove if is_gone(longer, new_name, day) { is_gone(shorter, old_name, day) }
  prove every reason: Reason {
    if after.refuses(charge, fault, source, reason) {
      before.refuses(charge, fault, source, reason)
    }
  }
}

// Decide any claim without a purchase date, and again with any date. A line that didn't await proof
// is no cheaper for the customer, so they're never billed for one that proof would have cleared.
// Sending proof never raises their total.
pub proof fn proof_clears_only_lines_that_await_it(before: Case, after: Case) {
  require differ_by_date(before, after)

  claim if decide(before.terms, before.machine, before.repair) returns was
      and decide(after.terms, after.machine, after.repair) returns now {
    now.shares.customer <= was.shares.customer and every at, line in was.lines {
      line.outcome == :awaiting_proof or now.lines[at].shares.customer >= line.shares.customer
    }
  }
}

// The first case has no purchase date. Nothing else that bears on cover differs.
spec fn differ_by_date(before: Case, after: Case) -> Bool {
  before.machine.purchased_on is none
    and after.terms == before.terms
    and after.repair == before.repair
    and after.machine.history == before.machine.history
    and after.machine.is_used_commercially == before.machine.is_used_commercially
}
