// Proves that each step of labor is billed once.

part of overlap

spec fn differ_by_overlap(drafts: [Draft], before: [Draft]) -> Bool {
  drafts.size == before.size
    and every at, draft in drafts { draft.continues(before[at]) and draft.write_off is none }
}

pub spec fn are_fair(drafts: [Draft], lines: [Line]) -> Bool {
  every at, draft in drafts {
    if draft.overlap is some(found) { is_fair(found, lines, at) }
  }
}

// The lines that have had their turn have lost just what they should, and the rest have lost
// nothing.
spec fn are_settled(drafts: [Draft], lines: [Line], payers: [Payer?], done: [Bool]) -> Bool {
  every at, draft in drafts {
    draft.removed() == if done.get(at) == true { overlap_of(lines, payers, at) } else { 0 }
  }
}

spec fn are_dearest(dearest_line: Map<Text, Size>, lines: [Line], done: [Bool]) -> Bool {
  every step: Text {
    dearest(lines, done, step)
      == if dearest_line.get(step) is some(at) { lines.get(at)?.amount else 0 } else { 0 }
  }
}

// A line's turn changes only what's known of its own step.
pub proof fn dearest_after_turn(lines: [Line], payers: [Payer?], round: Int, at: Int) {
  require payers.size == lines.size and 0 <= at < lines.size

  spec before = ahead_of(payers, round, at)
  spec after = ahead_of(payers, round, at + 1)
  claim every step: Text {
    dearest(lines, after, step)
      == if rank(payers[at]) == round and charges_for(lines, at, step) {
        max(dearest(lines, before, step), lines[at].amount)
      } else {
        dearest(lines, before, step)
      }
  }
}
