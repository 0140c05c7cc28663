// The machine, its history, and the technician's claim for repairing it.
//
// A Claim is called `repair` in the code, since `claim` is Stet's word for a promise that's proved,
// and the two often meet on one line. A PastRepair is called `past`. `Clash.repair` is the index of
// one, and keeps that name because C callers use it.

import time { Date }
import ./terms { Cause, Cents, Cost }

// Work that was done on one part before this claim. No two parts that are in the machine together
// may have the same name.
pub data PastRepair {
  on: Date,
  part: Text,
  // The name of the new part, which may be the same. Leave it out if the part was only mended.
  fitted: Text?,
  is_technician_authorized: Bool,
}

pub data Machine {
  // Leave this out if the customer hasn't shown proof of purchase.
  purchased_on: Date?,
  // If this is left out, no repair is found too costly.
  price: Cents? = none,
  is_used_commercially: Bool = false,
  // Oldest first. Leave out the claim's own repair, which could be taken for an earlier one.
  history: List<PastRepair> = [],
}

// One thing that the technician found wrong. `part` names the part that was in the machine.
pub data Fault { part: Text, cause: Cause, is_part_unavailable: Bool = false }

// One step of work on a fault, such as "remove back panel". Steps with exactly the same name are
// the same work, and are billed once.
pub data Labor { fault: Size, step: Text }

// What a line is for. A part or a step of labor gives its fault's index in the claim, and travel
// serves all of the faults.
pub type Charge = part(Size) | labor(Labor) | travel

pub data Line { charge: Charge, amount: Cents }

pub data Claim {
  // The day that the customer reported the fault. Cover is judged on this day, however long the
  // repair then takes.
  reported_on: Date,
  is_technician_authorized: Bool,
  faults: List<Fault>,
  lines: List<Line>,
}

pub fn PastRepair.part_afterward(self) -> Str {
  claim result == (@fitted else @part)

  if @fitted is some(name) { name } else { @part }
}

pub fn Charge.cost(self) -> Cost {
  match self {
    :part(_) => :part
    :labor(_) => :labor
    :travel => :travel
  }
}

// Returns none for travel, which isn't for any one fault.
pub fn Charge.fault(self) -> Size? {
  match self {
    :part(fault) => fault
    :labor(labor) => labor.fault
    :travel => none
  }
}
