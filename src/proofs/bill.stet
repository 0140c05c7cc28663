// Proves what the lines add up to, by taking them in the order in which they keep their steps.

part of bill

pub proof fn steps_are_paid_once(decided: [LineDecision], lines: [Line], payers: [Payer?]) {
  require are_net_of_overlap(decided, lines, payers)
  claim every step: Text { is_paid_once(step, lines, decided) } by {
    step_is_paid_so_far(step, decided, lines, payers, 3, 0)
    prove ahead_of(payers, 3, 0) == lines.map(_ => true)
  }
}

proof fn step_is_paid_so_far(
  step: Str,
  decided: [LineDecision],
  lines: [Line],
  payers: [Payer?],
  round: Int,
  at: Int,
) {
  require are_net_of_overlap(decided, lines, payers)
  require round >= 0 and 0 <= at <= lines.size
  decreases (round, at)

  spec done = ahead_of(payers, round, at)
  claim paid_for(step, lines, decided, done) == dearest(lines, done, step)

  if at > 0 {
    before = ahead_of(payers, round, at - 1)
    step_is_paid_so_far(step, decided, lines, payers, round, at - 1)
    dearest_after_turn(lines, payers, round, at - 1)
    sum_differs_at(
      range_list(0, lines.size),
      at - 1,
      i => if charges_for(lines, i, step) { paid_on(decided, before, i) } else { 0 },
      i => if charges_for(lines, i, step) { paid_on(decided, done, i) } else { 0 },
    )
  } else if round > 0 {
    step_is_paid_so_far(step, decided, lines, payers, round - 1, lines.size)
    prove done == ahead_of(payers, round - 1, lines.size)
  }
}
