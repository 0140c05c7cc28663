// Says what a claim's work should cost, and what each payer owes of it. This judges the decided
// lines as a whole, and src/waiver.stet.

import ../line { Allowance, LineDecision, up_to }
import ../repair { Line }
import ../terms { Payer, Terms }
import ./overlap_rules { charges_for, dearest, overlap_of }

// The price of the work that the maker covers, of the work that anyone covers, and of all of it.
// These are before rates.
pub spec data Prices { makers: Int, covered: Int, whole: Int }

pub spec fn prices_of(lines: [Line], payers: [Payer?]) -> Prices {
  opaque
  Prices {
    makers: price_of(lines, makers_lines(payers)),
    covered: price_of(lines, covered_lines(payers)),
    whole: price_of(lines, all_lines(lines)),
  }
}

// Each of these three marks some of a claim's lines.
pub spec fn makers_lines(payers: [Payer?]) -> [Bool] { payers.map(payer => payer == :maker) }

pub spec fn covered_lines(payers: [Payer?]) -> [Bool] { payers.map(payer => payer is not none) }

pub spec fn all_lines(lines: [Line]) -> [Bool] { lines.map(_ => true) }

// What the marked lines would come to as a claim by themselves, with each step billed once.
pub spec fn price_of(lines: [Line], marked: [Bool]) -> Int {
  range_list(0, lines.size).sum(at => price_at(lines, marked, at))
}

// A step is counted where the claim first names it.
pub spec fn price_at(lines: [Line], marked: [Bool], at: Int) -> Int {
  line = lines.get(at) else return 0
  :labor(labor) = line.charge else return if marked.get(at) == true { line.amount } else { 0 }
  if first_line_for(lines, labor.step) == at { dearest(lines, marked, labor.step) } else { 0 }
}

pub spec fn first_line_for(lines: [Line], step: Str) -> Int? {
  lines.find_where(line => line.charge is :labor(labor) and labor.step == step)
}

pub spec fn written_off_for_maker(decided: [LineDecision], payers: [Payer?]) -> Int {
  claim 0 <= result <= decided.sum(line => line.written_off)

  range_list(0, decided.size)
    .sum(at => if payers.get(at) == some(:maker) { decided[at].written_off } else { 0 })
}

// What a claim's covered lines keep, how much of that is on the provider's, and what rates took.
pub spec data Covered { kept: Int, due: Int, written_off: Int }

pub spec fn covered_in(decided: [LineDecision]) -> Covered {
  due = decided.sum(line => line.due_from_provider())
  Covered {
    kept: decided.sum(line => line.shares.maker) + due,
    due,
    written_off: decided.sum(line => line.written_off),
  }
}

// A deductible is waived if there's one to list and the covered lines keep the amount. So it is if
// only rates stop them, and the provider would then pay more.
pub spec fn earns_waiver(terms: Terms, covered: Covered) -> Bool {
  amount = terms.waive_deductible_at else return false
  if covered.kept >= amount { return min(covered.due, terms.provider_deductible) > 0 }
  covered.kept + covered.written_off >= amount
    and provider_owes(allowance_for(terms, true), covered.due)
      > provider_owes(allowance_for(terms, false), covered.due)
}

pub spec fn lists_no_deductible(decided: [LineDecision]) -> Bool {
  opaque
  every line in decided { not line.refusals.any(refusal => refusal is :deductible(_)) }
}

// The deductible and the limit that a claim's first line meets.
pub spec fn allowance_for(terms: Terms, is_waived: Bool) -> Allowance {
  Allowance {
    deductible: if is_waived { 0 } else { terms.provider_deductible },
    limit: terms.provider_limit_left,
  }
}

// The provider owes all that's due from it, less the deductible, and up to what's left of its
// limit.
pub spec fn provider_owes(allowance: Allowance, due: Int) -> Int {
  up_to(allowance.limit, max(due - allowance.deductible, 0))
}

// These lines have taken all of the deductible that they can, and the provider pays what it owes.
pub spec fn are_drawn_in_full(decided: [LineDecision], allowance: Allowance) -> Bool {
  due = decided.sum(line => line.due_from_provider())
  decided.sum(line => line.listed_deductible()) == min(due, allowance.deductible)
    and decided.sum(line => line.shares.provider) == provider_owes(allowance, due)
}

// Between them, the payers pay for a step just what its dearest line asks, less what's written off.
// So nobody pays for it twice, and only a rate can leave the technician unpaid.
pub spec fn is_paid_once(step: Str, lines: [Line], decided: [LineDecision]) -> Bool {
  opaque
  paid_for(step, lines, decided, all_lines(lines)) == dearest(lines, all_lines(lines), step)
}

pub spec fn paid_for(step: Str, lines: [Line], decided: [LineDecision], marked: [Bool]) -> Int {
  range_list(0, lines.size)
    .sum(at => if charges_for(lines, at, step) { paid_on(decided, marked, at) } else { 0 })
}

// What's written off counts here as paid, by the technician.
pub spec fn paid_on(decided: [LineDecision], marked: [Bool], at: Int) -> Int {
  if marked.get(at) == true and decided.get(at) is some(line) { line.before_rates() } else { 0 }
}

// Each line's shares and what's written off it come to what it asks, less just its overlap.
pub spec fn are_net_of_overlap(decided: [LineDecision], lines: [Line], payers: [Payer?]) -> Bool {
  decided.size == lines.size and payers.size == lines.size and every at, line in decided {
    line.before_rates() == lines[at].amount - overlap_of(lines, payers, at)
  }
}
