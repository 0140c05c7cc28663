// Finds labor that a claim charges for more than once, as when two faults both need the back panel
// off.

part proofs/overlap

import ./draft { Draft, lines_of, payers_of }
import ./repair { Line }
import ./rules/overlap_rules { ahead_of, charges_for, dearest, is_fair, overlap_of, rank }
import ./terms { Cents, Payer }

// An amount that comes off a line, because the line with this index charges for the same step.
pub data Overlap { line: Size, amount: Cents }

// Sets each draft's overlap. A step is billed once, at the most that any line asks for it.
//
// Covered lines keep their steps first, so that the customer isn't charged for work that a covered
// repair needed anyway.
pub fn remove_overlap(edit drafts: List<Draft>) {
  proved require every draft in drafts { draft.overlap is none and draft.write_off is none }
  spec lines = lines_of(old drafts)
  spec payers = payers_of(old drafts)
  claim differ_by_overlap(drafts, old drafts)
  claim are_fair(drafts, lines)
  claim every at, draft in drafts { draft.removed() == overlap_of(lines, payers, at) }

  var dearest_line = Map<Text, Size>()
  for round, payer in priority {
    invariant differ_by_overlap(drafts, old drafts) and are_fair(drafts, lines)
    invariant every step, kept in dearest_line {
      charges_for(lines, kept, step) and priority[..round].has(payers[kept])
    }

    invariant are_settled(drafts, lines, payers, ahead_of(payers, round, 0))
    invariant are_dearest(dearest_line, lines, ahead_of(payers, round, 0))

    prove rank(payer) == round
    for at in 0..drafts.size {
      invariant differ_by_overlap(drafts, old drafts) and are_fair(drafts, lines)
      invariant every step, kept in dearest_line {
        charges_for(lines, kept, step)
          and (priority[..round].has(payers[kept]) or payers[kept] == payer and kept < at)
      }

      invariant are_settled(drafts, lines, payers, ahead_of(payers, round, at))
      invariant are_dearest(dearest_line, lines, ahead_of(payers, round, at))

      proof dearest_after_turn(lines, payers, round, at)
      if drafts[at].payer != payer { continue }
      line = drafts[at].line
      :labor(labor) = line.charge else continue

      if dearest_line.get(labor.step) is some(other) {
        amount = min(line.amount, drafts[other].line.amount)
        if amount > 0 { drafts[at].overlap = Overlap { line: other, amount } }
        if amount == line.amount { continue }
      }

      dearest_line[labor.step] = at
    }

    prove ahead_of(payers, round, lines.size) == ahead_of(payers, round + 1, 0)
  }
}

const priority: List<Payer?> = [:maker, :provider, none]
