// Finds labor that a claim charges for more than once, as when two faults both need the back panel
// off.

import ./repair { Line }
import ./terms { Cents, Payer }

// An amount that comes off a line, because the line with this index charges for the same step.
pub data Overlap { line: Size, amount: Cents }

// Returns each line's overlap, given who covers each line. A step is billed once, at the most that
// any line asks for it.
//
// Covered lines keep their steps first, so that the customer isn't charged for work that a covered
// repair needed anyway.
pub fn find_overlaps(lines: [Line], payers: [Payer?]) -> List<Overlap?> {
  require payers.size == lines.size
  claim result.size == lines.size
  claim every at, overlap in result {
    if overlap is some(found) {
      lines[at].charge is :labor(_) and found.amount <= lines[at].amount
    }
  }

  var overlaps: List<Overlap?> = List.filled(lines.size, none)
  var dearest_line = Map<Text, Size>()
  for payer in priority {
    for at, line in lines {
      :labor(labor) = line.charge else continue
      if payers[at] != payer { continue }

      if dearest_line.get(labor.step) is some(other) {
        amount = min(line.amount, lines[other].amount)
        if amount > 0 { overlaps[at] = Overlap { line: other, amount } }
        if amount == line.amount { continue }
      }

      dearest_line[labor.step] = at
    }
  }

  overlaps
}

const priority: List<Payer?> = [:maker, :provider, none]
