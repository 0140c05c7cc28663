// Finds mistakes in what the caller passed, which no decision could be right about.

import ./repair { Claim }
import ./terms { Cents }

// Why a claim can't be decided. Each case that has a number gives the index of the item at fault.
pub type Problem = no_faults | fault_without_part(Size) | line_without_fault(Size) | total_too_large

Problem is Shown {
  fn text(self) -> Text {
    match self {
      :no_faults => "the claim lists no faults"
      :fault_without_part(at) => "fault {at} doesn't name a part"
      :line_without_fault(at) => "line {at} is for a fault that the claim doesn't list"
      :total_too_large => "the claim's total doesn't fit in 64 bits"
    }
  }
}

pub fn check_claim(repair: Claim) fails Problem {
  if repair.faults.is_empty() { fail :no_faults }
  if repair.faults.find_where(fault => fault.part.is_empty()) is some(at) {
    fail :fault_without_part(at)
  }

  var total: Cents = 0
  for at, line in repair.lines {
    if line.charge.fault() is some(fault) and fault >= repair.faults.size {
      fail :line_without_fault(at)
    }

    total = total.checked_add(line.amount) else fail :total_too_large
  }
}

// Says what's wrong with the input, for a log.
export fn Problem.describe(self) -> Text { "{self}" }
