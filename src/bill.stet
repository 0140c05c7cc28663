// Says what a claim's work should cost, for the claims to compare with what's paid.

part proofs/bill

import ./line { LineDecision }
import ./overlap { ahead_of, charges_for, dearest, dearest_after_turn, overlap_of, rank }
import ./repair { Line }
import ./terms { Payer }

// Between them, the payers pay for a step just what its dearest line asks. So nobody pays for it
// twice, and the technician isn't left unpaid.
pub spec fn is_paid_once(step: Str, lines: [Line], decided: [LineDecision]) -> Bool {
  everything = lines.map(_ => true)
  paid_for(step, lines, decided, everything) == dearest(lines, everything, step)
}

spec fn paid_for(step: Str, lines: [Line], decided: [LineDecision], marked: [Bool]) -> Int {
  range_list(0, lines.size)
    .sum(at => if charges_for(lines, at, step) { paid_on(decided, marked, at) } else { 0 })
}

spec fn paid_on(decided: [LineDecision], marked: [Bool], at: Int) -> Int {
  if marked.get(at) == true and decided.get(at) is some(line) { line.shares.sum() } else { 0 }
}

// Each line's shares come to what it asks, less just its overlap.
pub spec fn are_net_of_overlap(decided: [LineDecision], lines: [Line], payers: [Payer?]) -> Bool {
  decided.size == lines.size and payers.size == lines.size and every at, line in decided {
    line.shares.sum() == lines[at].amount - overlap_of(lines, payers, at)
  }
}
