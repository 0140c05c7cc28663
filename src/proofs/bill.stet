// Proves what the lines add up to, by taking them in the order in which they keep their steps.

import ../line { LineDecision }
import ../overlap { dearest_after_turn }
import ../repair { Line }
import ../rules/bill_rules {
  all_lines, are_net_of_overlap, covered_lines, first_line_for, is_paid_once, lists_no_deductible,
  makers_lines, paid_for, paid_on, price_at, price_of, prices_of, written_off_for_maker,
}
import ../rules/overlap_rules { ahead_of, charges_for, dearest, overlap_of, rank }
import ../terms { Payer }

// The lines take their turns in three rounds: the maker's, the provider's and the customer's. These
// are how many rounds it takes for the maker's lines, the covered lines and all lines to be done.
const makers_done = 1
const covered_done = 2
const all_done = 3

proof fn rounds_mark_their_lines(lines: [Line], payers: [Payer?]) {
  require payers.size == lines.size
  claim ahead_of(payers, makers_done, 0) == makers_lines(payers)
  claim ahead_of(payers, covered_done, 0) == covered_lines(payers)
  claim ahead_of(payers, all_done, 0) == all_lines(lines)
}

pub proof fn steps_are_paid_once(decided: [LineDecision], lines: [Line], payers: [Payer?]) {
  require are_net_of_overlap(decided, lines, payers)
  claim every step: Text { is_paid_once(step, lines, decided) } by {
    step_is_paid_so_far(step, decided, lines, payers, all_done, 0)
    rounds_mark_their_lines(lines, payers)
  }
}

proof fn step_is_paid_so_far(
  step: Str,
  decided: [LineDecision],
  lines: [Line],
  payers: [Payer?],
  round: Int,
  at: Int,
) {
  require are_net_of_overlap(decided, lines, payers)
  require round >= 0 and 0 <= at <= lines.size
  decreases (round, at)

  spec done = ahead_of(payers, round, at)
  claim paid_for(step, lines, decided, done) == dearest(lines, done, step)

  if at > 0 {
    before = ahead_of(payers, round, at - 1)
    step_is_paid_so_far(step, decided, lines, payers, round, at - 1)
    sum_differs_at(
      range_list(0, lines.size),
      at - 1,
      i => if charges_for(lines, i, step) { paid_on(decided, before, i) } else { 0 },
      i => if charges_for(lines, i, step) { paid_on(decided, done, i) } else { 0 },
    )
  } else if round > 0 {
    step_is_paid_so_far(step, decided, lines, payers, round - 1, lines.size)
  }
}

// Before the deductible and the limit, each payer's lines keep their price, less what rates took.
pub spec fn match_prices(decided: [LineDecision], lines: [Line], payers: [Payer?]) -> Bool {
  prices = prices_of(lines, payers)
  written_off = decided.sum(line => line.written_off)
  makers = decided.sum(line => line.shares.maker)
  makers + written_off_for_maker(decided, payers) == prices.makers
    and decided.sum(line => line.due_from_provider()) == prices.covered - written_off - makers
    and decided.sum(line => line.shares.sum()) + written_off == prices.whole
}

pub proof fn shares_match_prices(decided: [LineDecision], lines: [Line], payers: [Payer?]) {
  require are_net_of_overlap(decided, lines, payers)
  require every at, line in decided { line.is_paid_by(payers[at]) }
  require every at, line in decided { payers[at] is not none or line.written_off == 0 }
  claim match_prices(decided, lines, payers)

  rounds_mark_their_lines(lines, payers)
  price_is_paid_so_far(decided, lines, payers, makers_done, 0)
  price_is_paid_so_far(decided, lines, payers, covered_done, 0)
  price_is_paid_so_far(decided, lines, payers, all_done, 0)
  prove decided.sum(line => line.shares.maker) + written_off_for_maker(decided, payers)
    == paid_in_all(decided, makers_lines(payers))
  prove decided.sum(line => line.shares.maker + line.due_from_provider() + line.written_off)
    == paid_in_all(decided, covered_lines(payers))
  prove decided.sum(line => line.before_rates()) == paid_in_all(decided, all_lines(lines))
}

spec fn paid_in_all(decided: [LineDecision], marked: [Bool]) -> Int {
  range_list(0, decided.size).sum(at => paid_on(decided, marked, at))
}

proof fn price_is_paid_so_far(
  decided: [LineDecision],
  lines: [Line],
  payers: [Payer?],
  round: Int,
  at: Int,
) {
  require are_net_of_overlap(decided, lines, payers)
  require round >= 0 and 0 <= at <= lines.size
  decreases (round, at)

  spec done = ahead_of(payers, round, at)
  claim paid_in_all(decided, done) == price_of(lines, done)

  if at > 0 {
    before = ahead_of(payers, round, at - 1)
    price_is_paid_so_far(decided, lines, payers, round, at - 1)
    price_after_turn(lines, payers, round, at - 1)
    sum_differs_at(
      range_list(0, lines.size),
      at - 1,
      i => paid_on(decided, before, i),
      i => paid_on(decided, done, i),
    )
  } else if round > 0 {
    price_is_paid_so_far(decided, lines, payers, round - 1, lines.size)
    prove done == ahead_of(payers, round - 1, lines.size)
  }
}

// A line's turn adds to the price just what the line keeps.
proof fn price_after_turn(lines: [Line], payers: [Payer?], round: Int, at: Int) {
  require payers.size == lines.size and 0 <= at < lines.size

  spec before = ahead_of(payers, round, at)
  spec after = ahead_of(payers, round, at + 1)
  claim price_of(lines, after) - price_of(lines, before)
    == if rank(payers[at]) == round { lines[at].amount - overlap_of(lines, payers, at) } else { 0 }

  dearest_after_turn(lines, payers, round, at)
  counted_at = if lines[at].charge is :labor(labor) {
    first_line_for(lines, labor.step) else at
  } else {
    at
  }

  sum_differs_at(
    range_list(0, lines.size),
    counted_at,
    i => price_at(lines, before, i),
    i => price_at(lines, after, i),
  )
}

// If no line's cover gets worse, the covered work is worth at least as much.
pub proof fn prices_grow_with_cover(lines: [Line], before: [Payer?], after: [Payer?]) {
  require before.size == lines.size and after.size == lines.size
  require every at, payer in before { rank(after[at]) <= rank(payer) }

  spec was = prices_of(lines, before)
  spec now = prices_of(lines, after)
  claim now.whole == was.whole and now.makers >= was.makers and now.covered >= was.covered

  price_grows(lines, makers_lines(before), makers_lines(after))
  price_grows(lines, covered_lines(before), covered_lines(after))
}

proof fn price_grows(lines: [Line], fewer: [Bool], more: [Bool]) {
  require fewer.size == more.size and every at, is_marked in fewer { not is_marked or more[at] }
  claim price_of(lines, fewer) <= price_of(lines, more)
}

// The same holds of one step.
pub proof fn step_grows_with_cover(
  step: Str,
  lines: [Line],
  was: [LineDecision],
  now: [LineDecision],
  before: [Payer?],
  after: [Payer?],
) {
  require are_net_of_overlap(was, lines, before) and are_net_of_overlap(now, lines, after)
  require every at, payer in before { rank(after[at]) <= rank(payer) }
  claim paid_for(step, lines, was, makers_lines(before))
    <= paid_for(step, lines, now, makers_lines(after))
  claim paid_for(step, lines, was, covered_lines(before))
    <= paid_for(step, lines, now, covered_lines(after))

  rounds_mark_their_lines(lines, before)
  rounds_mark_their_lines(lines, after)
  step_is_paid_so_far(step, was, lines, before, makers_done, 0)
  step_is_paid_so_far(step, now, lines, after, makers_done, 0)
  step_is_paid_so_far(step, was, lines, before, covered_done, 0)
  step_is_paid_so_far(step, now, lines, after, covered_done, 0)
}

// No line lists a deductible of 0, so none is listed just when they come to 0.
pub proof fn no_deductible_is_listed(decided: [LineDecision], payers: [Payer?]) {
  require payers.size == decided.size and every at, line in decided { line.is_paid_by(payers[at]) }
  claim lists_no_deductible(decided) == (decided.sum(line => line.listed_deductible()) == 0)
}
