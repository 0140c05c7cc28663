// Finds labor that a claim charges for more than once, as when two faults both need the back panel
// off.

import ./repair { Line }
import ./terms { Cents, Payer }

// An amount that comes off a line, because the line with this index charges for the same step.
pub data Overlap { line: Size, amount: Cents }

// Returns each line's overlap, given who covers each line. A step is billed once, at the most that
// any line asks for it.
//
// Covered lines keep their steps first, so that the customer isn't charged for work that a covered
// repair needed anyway.
pub fn find_overlaps(lines: [Line], payers: [Payer?]) -> List<Overlap?> {
  require payers.size == lines.size
  claim are_fair(result, lines)

  var overlaps: List<Overlap?> = List.filled(lines.size, none)
  var dearest_line = Map<Text, Size>()
  for round, payer in priority {
    invariant are_fair(overlaps, lines)
    invariant every step, kept in dearest_line {
      charges_for(lines, kept, step) and priority[..round].has(payers[kept])
    }

    for at, line in lines {
      invariant are_fair(overlaps, lines)
      invariant every step, kept in dearest_line {
        charges_for(lines, kept, step)
          and (priority[..round].has(payers[kept]) or payers[kept] == payer and kept < at)
      }

      :labor(labor) = line.charge else continue
      if payers[at] != payer { continue }

      if dearest_line.get(labor.step) is some(other) {
        amount = min(line.amount, lines[other].amount)
        if amount > 0 { overlaps[at] = Overlap { line: other, amount } }
        if amount == line.amount { continue }
      }

      dearest_line[labor.step] = at
    }
  }

  overlaps
}

const priority: List<Payer?> = [:maker, :provider, none]

// The technician only loses money for a step that another line charges at least that much for.
spec fn are_fair(overlaps: [Overlap?], lines: [Line]) -> Bool {
  overlaps.size == lines.size and every at, overlap in overlaps {
    if overlap is some(found) {
      lines[at].charge is :labor(labor)
        and found.line != at
        and charges_for(lines, found.line, labor.step)
        and found.amount <= min(lines[at].amount, lines[found.line].amount)
    }
  }
}

pub spec fn is_charged_elsewhere(lines: [Line], at: Int, amount: Int) -> Bool {
  0 <= at < lines.size and lines[at].charge is :labor(labor) and any other in 0..lines.size {
    other != at and charges_for(lines, other, labor.step) and amount <= lines[other].amount
  }
}

spec fn charges_for(lines: [Line], at: Int, step: Str) -> Bool {
  0 <= at < lines.size and lines[at].charge is :labor(labor) and labor.step == step
}
