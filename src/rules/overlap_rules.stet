// Says how much of each line is labor that another line keeps. This judges src/overlap.stet.

import ../overlap { Overlap }
import ../repair { Line }
import ../terms { Payer }

// The technician only loses money for a step that another line charges at least that much for.
pub spec fn is_fair(overlap: Overlap, lines: [Line], at: Int) -> Bool {
  0 <= at < lines.size
    and lines[at].charge is :labor(labor)
    and overlap.line != at
    and charges_for(lines, overlap.line, labor.step)
    and 0 < overlap.amount <= min(lines[at].amount, lines[overlap.line].amount)
}

pub spec fn charges_for(lines: [Line], at: Int, step: Str) -> Bool {
  0 <= at < lines.size and lines[at].charge is :labor(labor) and labor.step == step
}

// What comes off a line: as much of it as any line ahead of it asks for the same step.
pub spec fn overlap_of(lines: [Line], payers: [Payer?], at: Int) -> Int {
  line = lines.get(at) else return 0
  :labor(labor) = line.charge else return 0
  payer = payers.get(at) else return 0
  min(line.amount, dearest(lines, ahead_of(payers, rank(payer), at), labor.step))
}

// The maker's lines keep a step first, then the provider's, and then the customer's.
pub spec fn rank(payer: Payer?) -> Int {
  if payer == :maker { 0 } else if payer == :provider { 1 } else { 2 }
}

// Marks the lines of a better rank than this, and those of this rank that come before `at`.
pub spec fn ahead_of(payers: [Payer?], own_rank: Int, at: Int) -> [Bool] {
  claim result.size == payers.size
  claim every i, payer in payers {
    result[i] == (rank(payer) < own_rank or rank(payer) == own_rank and i < at)
  }

  range_list(0, payers.size)
    .map(i => rank(payers[i]) < own_rank or rank(payers[i]) == own_rank and i < at)
}

// The most that any of the marked lines asks for a step, or 0 if none does.
pub spec fn dearest(lines: [Line], marked: [Bool], step: Str) -> Int {
  claim result >= 0
  claim every at, line in lines {
    if marked.get(at) == true and charges_for(lines, at, step) { line.amount <= result }
  }

  claim result == 0 or any at, line in lines {
    marked.get(at) == true and charges_for(lines, at, step) and line.amount == result
  }

  last = lines.size - 1
  if last < 0 { return 0 }
  most = dearest(lines[..last], marked, step)
  if marked.get(last) == true and charges_for(lines, last, step) {
    max(most, lines[last].amount)
  } else {
    most
  }
}
