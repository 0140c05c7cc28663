// Finds labor that a claim charges for more than once, as when two faults both need the back panel
// off.

part proofs/overlap

import ./repair { Line }
import ./rules/overlap_rules { ahead_of, charges_for, dearest, is_fair, overlap_of, rank }
import ./terms { Cents, Payer }

// An amount that comes off a line, because the line with this index charges for the same step.
pub data Overlap { line: Size, amount: Cents }

// Returns each line's overlap, given who covers each line. A step is billed once, at the most that
// any line asks for it.
//
// Covered lines keep their steps first, so that the customer isn't charged for work that a covered
// repair needed anyway.
pub fn find_overlaps(lines: [Line], payers: [Payer?]) -> List<Overlap?> {
  require payers.size == lines.size
  claim are_fair(result, lines)
  claim every at, overlap in result { (overlap?.amount else 0) == overlap_of(lines, payers, at) }

  var overlaps: List<Overlap?> = List.filled(lines.size, none)
  var dearest_line = Map<Text, Size>()
  for round, payer in priority {
    invariant are_fair(overlaps, lines)
    invariant every step, kept in dearest_line {
      charges_for(lines, kept, step) and priority[..round].has(payers[kept])
    }

    invariant are_settled(overlaps, lines, payers, ahead_of(payers, round, 0))
    invariant are_dearest(dearest_line, lines, ahead_of(payers, round, 0))

    prove rank(payer) == round
    for at, line in lines {
      invariant are_fair(overlaps, lines)
      invariant every step, kept in dearest_line {
        charges_for(lines, kept, step)
          and (priority[..round].has(payers[kept]) or payers[kept] == payer and kept < at)
      }

      invariant are_settled(overlaps, lines, payers, ahead_of(payers, round, at))
      invariant are_dearest(dearest_line, lines, ahead_of(payers, round, at))

      proof dearest_after_turn(lines, payers, round, at)
      :labor(labor) = line.charge else continue
      if payers[at] != payer { continue }

      if dearest_line.get(labor.step) is some(other) {
        amount = min(line.amount, lines[other].amount)
        if amount > 0 { overlaps[at] = Overlap { line: other, amount } }
        if amount == line.amount { continue }
      }

      dearest_line[labor.step] = at
    }

    prove ahead_of(payers, round, lines.size) == ahead_of(payers, round + 1, 0)
  }

  overlaps
}

const priority: List<Payer?> = [:maker, :provider, none]
