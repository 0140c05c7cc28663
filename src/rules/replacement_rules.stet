// Says what a case for a new machine has to rest on, and what it counts. This judges
// src/replacement.stet.

import time { Date }
import ../cover { Reason, Source }
import ../line { LineDecision }
import ../repair { Charge, Claim }
import ../replacement { Ground, RepeatedFailure }
import ../terms { Cost }
import ./cover_rules { Case }
import ./lineage_rules { repairs_of }

pub spec fn rests_on_a_covered_failure(ground: Ground, case: Case) -> Bool {
  match ground {
    :repeated_failure(repeat) => failed_under_cover(case, repeat.fault, :part)
    :part_unavailable(fault) => failed_under_cover(case, fault, :part)
    :too_costly(_) => any fault in 0..case.repair.faults.size {
      any cost: Cost { failed_under_cover(case, fault, cost) }
    }
  }
}

pub spec fn has_true_figure(ground: Ground, case: Case, decided: [LineDecision]) -> Bool {
  match ground {
    :repeated_failure(repeat) => is_repeated_failure(repeat, case)
    :part_unavailable(_) => true
    :too_costly(cost) => cost == cost_of_failures(case.repair, decided)
      and cost > 0
      and case.machine.price is some(price)
      and case.terms.replace_at_percent is some(percent)
      and cost * 100 >= price * percent
  }
}

// The figure is the number of different days on which the part was repaired, and that's enough.
pub spec fn is_repeated_failure(repeat: RepeatedFailure, case: Case) -> Bool {
  opaque
  case.terms.replace_after_repairs is some(enough)
    and repeat.earlier_repairs >= enough
    and any days: Set<Date> {
      days.size == repeat.earlier_repairs
        and every day: Date { days.has(day) == was_repaired_on(case, repeat.fault, day) }
    }
}

// Whether something was really found wrong, and some cover would pay this cost of putting it right.
pub spec fn failed_under_cover(case: Case, fault: Int, cost: Cost) -> Bool {
  case.repair.faults.get(fault) is some(found)
    and found.cause != :no_fault_found
    and any source: Source {
      case.cover(fault, source) is not none
        and every reason: Reason { not case.objects(fault, source, cost, reason) }
    }
}

// Whether an authorized technician worked on a fault's part, or on one that it replaced, on this
// day. Days after the report don't count.
pub spec fn was_repaired_on(case: Case, fault: Int, day: Date) -> Bool {
  found = case.repair.faults.get(fault) else return false
  day <= case.repair.reported_on and any at in repairs_of(case.machine.history, found.part) {
    case.machine.history[at].on == day and case.machine.history[at].is_technician_authorized
  }
}

// What the covered lines keep, apart from the parts and labor of work that found nothing.
pub spec fn cost_of_failures(repair: Claim, decided: [LineDecision]) -> Int {
  range_list(0, decided.size).sum(at => cost_at(repair, decided, at))
}

pub spec fn cost_at(repair: Claim, decided: [LineDecision], at: Int) -> Int {
  claimed = repair.lines.get(at) else return 0
  line = decided.get(at) else return 0
  if line.covered_by is none or is_for_no_fault(repair, claimed.charge) {
    0
  } else {
    line.shares.sum()
  }
}

// Whether a line is a part or labor for a fault in which nothing was found. Travel never is.
spec fn is_for_no_fault(repair: Claim, charge: Charge) -> Bool {
  match charge {
    :part(fault) => repair.faults.get(fault)?.cause == :no_fault_found
    :labor(labor) => repair.faults.get(labor.fault)?.cause == :no_fault_found
    :travel => false
  }
}
