// Finds labor that a claim charges for more than once, as when two faults both need the back panel
// off.

part proofs/overlap

import ./repair { Line }
import ./terms { Cents, Payer }

// An amount that comes off a line, because the line with this index charges for the same step.
pub data Overlap { line: Size, amount: Cents }

// Returns each line's overlap, given who covers each line. A step is billed once, at the most that
// any line asks for it.
//
// Covered lines keep their steps first, so that the customer isn't charged for work that a covered
// repair needed anyway.
pub fn find_overlaps(lines: [Line], payers: [Payer?]) -> List<Overlap?> {
  require payers.size == lines.size
  claim are_fair(result, lines)
  claim every at, overlap in result { (overlap?.amount else 0) == overlap_of(lines, payers, at) }

  var overlaps: List<Overlap?> = List.filled(lines.size, none)
  var dearest_line = Map<Text, Size>()
  for round, payer in priority {
    invariant are_fair(overlaps, lines)
    invariant every step, kept in dearest_line {
      charges_for(lines, kept, step) and priority[..round].has(payers[kept])
    }

    invariant are_settled(overlaps, lines, payers, ahead_of(payers, round, 0))
    invariant are_dearest(dearest_line, lines, ahead_of(payers, round, 0))

    prove rank(payer) == round
    for at, line in lines {
      invariant are_fair(overlaps, lines)
      invariant every step, kept in dearest_line {
        charges_for(lines, kept, step)
          and (priority[..round].has(payers[kept]) or payers[kept] == payer and kept < at)
      }

      invariant are_settled(overlaps, lines, payers, ahead_of(payers, round, at))
      invariant are_dearest(dearest_line, lines, ahead_of(payers, round, at))

      proof dearest_after_turn(lines, payers, round, at)
      :labor(labor) = line.charge else continue
      if payers[at] != payer { continue }

      if dearest_line.get(labor.step) is some(other) {
        amount = min(line.amount, lines[other].amount)
        if amount > 0 { overlaps[at] = Overlap { line: other, amount } }
        if amount == line.amount { continue }
      }

      dearest_line[labor.step] = at
    }

    prove ahead_of(payers, round, lines.size) == ahead_of(payers, round + 1, 0)
  }

  overlaps
}

const priority: List<Payer?> = [:maker, :provider, none]

// The technician only loses money for a step that another line charges at least that much for.
spec fn are_fair(overlaps: [Overlap?], lines: [Line]) -> Bool {
  overlaps.size == lines.size and every at, overlap in overlaps {
    if overlap is some(found) { found.is_fair(lines, at) }
  }
}

pub spec fn Overlap.is_fair(self, lines: [Line], at: Int) -> Bool {
  0 <= at < lines.size
    and lines[at].charge is :labor(labor)
    and @line != at
    and charges_for(lines, @line, labor.step)
    and 0 < @amount <= min(lines[at].amount, lines[@line].amount)
}

pub spec fn charges_for(lines: [Line], at: Int, step: Str) -> Bool {
  0 <= at < lines.size and lines[at].charge is :labor(labor) and labor.step == step
}

// What comes off a line: as much of it as any line ahead of it asks for the same step.
pub spec fn overlap_of(lines: [Line], payers: [Payer?], at: Int) -> Int {
  line = lines.get(at) else return 0
  :labor(labor) = line.charge else return 0
  payer = payers.get(at) else return 0
  min(line.amount, dearest(lines, ahead_of(payers, rank(payer), at), labor.step))
}

// The maker's lines keep a step first, then the provider's, and then the customer's.
pub spec fn rank(payer: Payer?) -> Int {
  if payer == :maker { 0 } else if payer == :provider { 1 } else { 2 }
}

// Marks the lines of a better rank than this, and those of this rank that come before `at`.
pub spec fn ahead_of(payers: [Payer?], own_rank: Int, at: Int) -> [Bool] {
  claim result.size == payers.size
  claim every i, payer in payers {
    result[i] == (rank(payer) < own_rank or rank(payer) == own_rank and i < at)
  }

  range_list(0, payers.size)
    .map(i => rank(payers[i]) < own_rank or rank(payers[i]) == own_rank and i < at)
}

// The most that any of the marked lines asks for a step, or 0 if none does.
pub spec fn dearest(lines: [Line], marked: [Bool], step: Str) -> Int {
  claim result >= 0
  claim every at, line in lines {
    if marked.get(at) == true and charges_for(lines, at, step) { line.amount <= result }
  }

  claim result == 0 or any at, line in lines {
    marked.get(at) == true and charges_for(lines, at, step) and line.amount == result
  }

  last = lines.size - 1
  if last < 0 { return 0 }
  most = dearest(lines[..last], marked, step)
  if marked.get(last) == true and charges_for(lines, last, step) {
    max(most, lines[last].amount)
  } else {
    most
  }
}
