// Holds what's known of a line while a claim is being decided.

part proofs/draft

import ./awaiting { answers_find_the_gain, may_gain_cover }
import ./cover { Answer, answers_for_line, are_answers_to, first_to_pay }
import ./line { answers_find_the_payer }
import ./overlap { Overlap }
import ./rates { WriteOff }
import ./repair { Claim, Line, Machine }
import ./rules/cover_rules { Case }
import ./rules/input_rules { is_sound_claim }
import ./terms { Cents, Payer, Terms }

// One of the claim's lines. It starts with what the covers answer, and each later step of `decide`
// fills in one of the last three fields.
pub data Draft {
  line: read Line,
  answers: List<Answer>,
  // This is none if nobody covers the line.
  payer: Payer?,
  // A purchase date could bring this line itself under better cover.
  may_gain_cover: Bool,
  overlap: Overlap? = none,
  write_off: WriteOff? = none,
  // A purchase date could lower the customer's share, through this line's cover or another's.
  proof_may_help: Bool = false,
} where (overlap?.amount else 0) + (write_off?.amount else 0) <= line.amount

pub fn Draft.removed(self) -> Cents { @overlap?.amount else 0 }

pub fn Draft.written_off(self) -> Cents { @write_off?.amount else 0 }

// What overlap leaves of the line.
pub fn Draft.before_rates(self) -> Cents { @line.amount - @removed() }

// What overlap and rates leave of it, which is what's billed.
pub fn Draft.kept(self) -> Cents { @before_rates() - @written_off() }

// Starts a draft for each of the claim's lines, by putting it to every cover.
pub fn ask_covers(terms: Terms, machine: Machine, repair: Claim) -> List<Draft> {
  proved require is_sound_claim(repair)
  spec case = Case { terms, machine, repair }
  claim are_drafts_of(result, case)
  claim lines_of(result) == repair.lines and payers_of(result) == case.payers()
  claim every draft in result { draft.overlap is none and draft.write_off is none }

  var drafts = List<Draft>()
  drafts.reserve(repair.lines.size)
  for line in repair.lines {
    invariant every i, draft in drafts {
      draft.line == repair.lines[i]
        and draft.has_true_cover(case)
        and draft.overlap is none
        and draft.write_off is none
    }

    answers = answers_for_line(terms, machine, repair, line.charge)
    proof answers_find_the_payer(answers, case, line.charge)
    proof answers_find_the_gain(answers, case, line.charge)
    payer = first_to_pay(answers)?.payer
    drafts.push(Draft { line, payer, may_gain_cover: may_gain_cover(payer, answers), answers })
  }

  drafts
}
