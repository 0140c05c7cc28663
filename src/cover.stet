// Asks each cover whether it pays for a cost, and collects all of its reasons if it doesn't.

part proofs/cover

import time { Date }
import ./lineage { lineage_of, was_replaced_before }
import ./period { Timing, timing }
import ./repair { Charge, Claim, Fault, Machine, PastRepair }
import ./rules/cover_rules { Case, cost_of, is_asked_before }
import ./rules/lineage_rules { original_of, repairs_of }
import ./terms { Cause, Conditions, Cost, Payer, Start, Terms }

// Where cover comes from: a warranty, by its index in the terms, or the fitting of a new part, by
// its index in the history.
pub type Source = warranty(Size) | replaced_part(Size)

// Why one cover doesn't pay. C numbers the cases in this order, so a new one goes last.
pub type Reason =
  | part_not_covered
  // The history says that a part with another name took this one's place before the fault was
  // reported.
  | part_no_longer_fitted
  | cost_not_covered
  | purchase_date_missing
  | not_started
  | expired
  | cause_not_covered
  | commercial_use
  | technician_not_authorized
  // Earlier claims took all of the provider's limit.
  | limit_used_up
  // This fresh cover is from an unauthorized technician's repair, whoever makes the claim.
  | fitted_by_unauthorized_technician

// Words a reason for a customer. The text is a constant, so it needn't be freed.
export fn Reason.describe(self) -> Str {
  match self {
    :part_not_covered => "this part isn't covered"
    :part_no_longer_fitted => "this part was already taken out of the machine"
    :cost_not_covered => "this kind of cost isn't covered"
    :purchase_date_missing => "the purchase date is missing"
    :not_started => "cover hasn't started"
    :expired => "cover has ended"
    :cause_not_covered => "this cause of failure isn't covered"
    :commercial_use => "commercial use isn't covered"
    :technician_not_authorized => "the technician isn't authorized"
    :limit_used_up => "earlier claims have used up the limit"
    :fitted_by_unauthorized_technician => "the part was fitted by an unauthorized technician"
  }
}

// A source of cover, as it bears on one part.
data Cover {
  source: Source,
  payer: Payer,
  start: Start,
  conditions: Conditions,
  includes_part: Bool,
  is_used_up: Bool,
  is_fitting_unauthorized: Bool,
}

// What each cover is asked about one cost of one fault.
data Question {
  cost: Cost,
  cause: Cause,
  reported_on: Date,
  purchased_on: Date?,
  is_used_commercially: Bool,
  is_technician_authorized: Bool,
  was_replaced_before_report: Bool,
}

// One cover's answer about one fault. It pays if it has no reasons.
pub data Answer { source: Source, payer: Payer, fault: Size, reasons: List<Reason> }

// Returns the answer of every cover that could pay this cost for one of the claim's faults.
pub fn answers_for(
  terms: Terms,
  machine: Machine,
  repair: Claim,
  fault: Size,
  cost: Cost,
) -> List<Answer> {
  require fault < repair.faults.size
  spec covers = covers_of(terms, machine.history, repair.faults[fault].part)
  spec asked = question_for(machine, repair, repair.faults[fault], cost)

  // Each cover answers, with exactly the reasons that apply to it.
  claim result.size == covers.size
  claim every at, answer in result {
    answer.source == covers[at].source
      and answer.payer == covers[at].payer
      and answer.fault == fault
      and every reason: Reason {
        answer.reasons.has(reason) == applies(reason, covers[at], asked)
      }
  }

  // The same, by the rules and not by this module's helpers.
  spec case = Case { terms, machine, repair }
  claim every answer in result { answer.is_true(case, cost) }
  claim every source: Source {
    if case.cover(fault, source) is not none {
      any answer in result { answer.source == source }
    }
  }

  claim every j in 0..result.size {
    every i in 0..j { is_asked_before(result[i].source, result[j].source) }
  }

  // A missing purchase date is never guessed, for the customer or against them.
  claim if machine.purchased_on is none {
    every at, warranty in terms.warranties {
      if warranty.start is :months_after_purchase(_) {
        result[at].reasons.size > 0
          and not result[at].reasons.has(:expired)
          and not result[at].reasons.has(:not_started)
      }
    }
  }

  found = repair.faults[fault]
  question = question_for(machine, repair, found, cost)
  covers_of(terms, machine.history, found.part).map(cover => Answer {
    source: cover.source,
    payer: cover.payer,
    fault,
    reasons: Reason.all.filter(reason => applies(reason, cover, question)),
  })
}

// This reads the history, so call it once for a fault, and not for each of its fresh covers.
fn question_for(machine: Machine, repair: Claim, fault: Fault, cost: Cost) -> Question {
  Question {
    cost,
    cause: fault.cause,
    reported_on: repair.reported_on,
    purchased_on: machine.purchased_on,
    is_used_commercially: machine.is_used_commercially,
    is_technician_authorized: repair.is_technician_authorized,
    was_replaced_before_report: was_replaced_before(
      machine.history, fault.part, repair.reported_on,
    ),
  }
}

// A new part keeps all of the cover that the old one had, and its fresh cover is added to that.
fn covers_of(terms: Terms, history: [PastRepair], part: Str) -> List<Cover> {
  // The warranties come first, in order.
  claim result.size >= terms.warranties.size
  claim every at, warranty in terms.warranties {
    result[at].source == :warranty(at)
      and result[at].payer == warranty.payer
      and result[at].start == warranty.start
      and result[at].conditions == warranty.conditions
  }

  claim every at, warranty in terms.warranties {
    result[at].includes_part == warranty.scope.includes(original_of(history, part))
      and result[at].is_used_up == (warranty.payer == :provider and terms.provider_limit_left == 0)
      and not result[at].is_fitting_unauthorized
  }

  // The rest are the fresh covers of this part and of those that it replaced.
  claim every at in repairs_of(history, part) {
    if terms.replaced_part_cover is some(conditions) and history[at].fitted is not none {
      result.has(fresh_cover(at, history[at], conditions))
    }
  }

  claim every i in terms.warranties.size..result.size {
    result[i].source is :replaced_part(at)
      and repairs_of(history, part).has(at)
      and history[at].fitted is not none
      and terms.replaced_part_cover is some(conditions)
      and result[i] == fresh_cover(at, history[at], conditions)
  }

  claim every j in 0..result.size {
    every i in 0..j { is_asked_before(result[i].source, result[j].source) }
  }

  lineage = lineage_of(history, part)

  var covers = List.filled_by(terms.warranties.size, at => {
    warranty = terms.warranties[at]
    Cover {
      source: :warranty(at),
      payer: warranty.payer,
      start: warranty.start,
      conditions: warranty.conditions,
      includes_part: warranty.scope.includes(lineage.original),
      is_used_up: warranty.payer == :provider and terms.provider_limit_left == 0,
      is_fitting_unauthorized: false,
    }
  })

  conditions = terms.replaced_part_cover else return covers
  for at in lineage.repairs {
    if history[at].fitted is not none { covers.push(fresh_cover(at, history[at], conditions)) }
  }

  covers
}

// An unauthorized fitting never pays, but is asked so that the customer is told why.
fn fresh_cover(at: Size, past: PastRepair, conditions: Conditions) -> Cover {
  Cover {
    source: :replaced_part(at),
    payer: :maker,
    start: :on(past.on),
    conditions,
    includes_part: true,
    is_used_up: false,
    is_fitting_unauthorized: not past.is_technician_authorized,
  }
}

// Each reason is judged by itself, so that one never hides another.
fn applies(reason: Reason, cover: Cover, question: Question) -> Bool {
  conditions = cover.conditions
  match reason {
    :part_not_covered => not cover.includes_part
    :part_no_longer_fitted => question.was_replaced_before_report
    :cost_not_covered => conditions.months_for(question.cost) == 0
    :purchase_date_missing => timing_of(cover, question) == :unknown
    :not_started => timing_of(cover, question) == :early
    :expired => timing_of(cover, question) == :late
    :cause_not_covered => not conditions.causes.has(question.cause)
    :commercial_use => question.is_used_commercially and not conditions.allows_commercial_use
    :technician_not_authorized =>
      not question.is_technician_authorized and not conditions.allows_any_technician
    :limit_used_up => cover.is_used_up
    :fitted_by_unauthorized_technician => cover.is_fitting_unauthorized
  }
}

// Returns none for a cost that's never covered, since that has no period to be outside of.
fn timing_of(cover: Cover, question: Question) -> Timing? {
  months = cover.conditions.months_for(question.cost)
  if months == 0 { return none }
  timing(cover.start, months, question.purchased_on, question.reported_on)
}

// Returns every answer about a line. Travel is covered if it's covered for any of the faults.
pub fn answers_for_line(
  terms: Terms,
  machine: Machine,
  repair: Claim,
  charge: Charge,
) -> List<Answer> {
  proved require (charge.fault() else 0) < repair.faults.size
  claim every fault in 0..repair.faults.size {
    if charge is :travel or charge.fault() == fault {
      every answer in answers_for(terms, machine, repair, fault, charge.cost()) {
        result.has(answer)
      }
    }
  }

  spec case = Case { terms, machine, repair }
  claim are_answers_to(result, case, charge)

  if charge.fault() is some(fault) {
    return answers_for(terms, machine, repair, fault, charge.cost())
  }

  var answers = List<Answer>()
  for fault in 0..repair.faults.size {
    invariant every answer in answers { answer.fault < fault and answer.is_true(case, :travel) }

    answers.append(answers_for(terms, machine, repair, fault, charge.cost()))
  }

  answers
}

// Returns the answer that pays, if any does. The maker's cover comes before the provider's.
pub fn first_to_pay(answers: [Answer]) -> read Answer? {
  answers.first_where(answer => answer.payer == :maker and answer.reasons.is_empty())
    else answers.first_where(answer => answer.reasons.is_empty())
}
