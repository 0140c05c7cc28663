// Proves `decide`'s promises from what each of its steps claims.

import ../awaiting { are_marked, help_is_found }
import ../draft { Draft, are_drafts_of }
import ../line { LineDecision, first_cover_is_named, reasons_are_true, removal_is_explained }
import ../overlap { are_fair }
import ../rules/bill_rules { covered_in }
import ../rules/cover_rules { Case }
import ../rules/decision_rules { bills_each_step_once, explains_each_line, keeps_to_the_rates }
import ../rules/overlap_rules { overlap_of }
import ../rules/rate_rules { work_of, write_off_of }
import ../waiver { covered_among, total_is_what_lines_keep }
import ./bill { match_prices, shares_match_prices, steps_are_paid_once }
import ./items { rates_are_kept_to }

pub proof fn lines_keep_the_rules(lines: [LineDecision], drafts: [Draft], case: Case) {
  spec claimed = case.repair.lines
  spec payers = case.payers()
  spec work = work_of(case)

  require are_drafts_of(drafts, case) and are_fair(drafts, claimed) and are_marked(drafts)
  require every at, draft in drafts {
    draft.removed() == overlap_of(claimed, payers, at)
      and draft.write_off == write_off_of(case.terms, work, at)
  }

  require lines.size == drafts.size and every at, line in lines { line.settles(drafts[at]) }

  claim explains_each_line(lines, case)
  claim bills_each_step_once(lines, case)
  claim keeps_to_the_rates(lines, case)
  claim match_prices(lines, claimed, payers)
  claim covered_in(lines) == covered_among(drafts)

  prove every at, line in lines {
    line.has_true_reasons(case, claimed[at].charge)
      and line.names_its_cover(case, claimed[at].charge)
      and line.has_true_outcome(case, claimed[at].charge)
      and line.explains_removal(claimed, at)
  } by {
    reasons_are_true(line, drafts[at].answers, case, claimed[at].charge)
    first_cover_is_named(line, drafts[at].answers, case, claimed[at].charge)
    help_is_found(drafts, case, at)
    removal_is_explained(line, drafts[at].overlap, claimed, at)
  }

  rates_are_kept_to(lines, case.terms, work)
  steps_are_paid_once(lines, claimed, payers)
  shares_match_prices(lines, claimed, payers)
  total_is_what_lines_keep(lines, drafts)
}
