// Tests what only a caller in C can show: values that are out of range, memory and a large claim.
#include <stdio.h>
#include <string.h>
#include <time.h>

#include "check.h"
#include "washer.h"

// Callers may have stored these numbers, so they never change.
_Static_assert(warranty_Problem_no_faults == 0 && warranty_Problem_fault_without_part == 1 &&
                   warranty_Problem_line_without_fault == 2 &&
                   warranty_Problem_labor_without_step == 3 &&
                   warranty_Problem_total_too_large == 4 &&
                   warranty_Problem_past_repair_without_part == 5 &&
                   warranty_Problem_history_out_of_order == 6 &&
                   warranty_Problem_already_taken_out == 7 && warranty_Problem_name_in_use == 8 &&
                   warranty_Problem_bad_rate == 9 && warranty_Problem_purchase_after_report == 10,
               "a problem's value has changed");
_Static_assert(warranty_Refusal_cover == 0 && warranty_Refusal_no_warranty == 1 &&
                   warranty_Refusal_overlap == 2 && warranty_Refusal_deductible == 3 &&
                   warranty_Refusal_over_limit == 4 && warranty_Refusal_over_rate == 5,
               "a refusal's value has changed");
_Static_assert(warranty_Reason_part_not_covered == 0 && warranty_Reason_part_no_longer_fitted == 1 &&
                   warranty_Reason_cost_not_covered == 2 &&
                   warranty_Reason_purchase_date_missing == 3 && warranty_Reason_not_started == 4 &&
                   warranty_Reason_expired == 5 && warranty_Reason_cause_not_covered == 6 &&
                   warranty_Reason_commercial_use == 7 &&
                   warranty_Reason_technician_not_authorized == 8 &&
                   warranty_Reason_limit_used_up == 9 &&
                   warranty_Reason_fitted_by_unauthorized_technician == 10,
               "a reason's value has changed");

// A valid claim for a pump under the general warranty, which each test spoils in one way.
typedef struct {
  warranty_Rates provider_rates;
  warranty_IntOrNone waive_deductible_at;
  warranty_Machine machine;
  warranty_Fault fault;
  warranty_Line line;
} Case;

static const Case valid = {
    .machine = {.purchased_on = SOME({2022, 3, 15})},
    .fault = {.part = TEXT("pump"), .cause = warranty_Cause_defect},
    .line = {{.kind = warranty_Charge_part, .part = 0}, 5000},
};

static warranty_TryStatus decide(warranty_Heap *heap, Case input, warranty_DecisionOrProblem *result) {
  warranty_Claim claim = {.reported_on = {2023, 1, 1}, .is_technician_authorized = true,
                          .faults = {&input.fault, 1, 0}, .lines = {&input.line, 1, 0}};
  warranty_Terms terms = washer_terms;
  terms.provider_rates = input.provider_rates;
  terms.waive_deductible_at = input.waive_deductible_at;
  return warranty_try_decide(heap, &terms, &input.machine, &claim, result);
}

static bool is_stopped(Case input) {
  warranty_Heap heap = {0};
  warranty_DecisionOrProblem result;
  warranty_TryStatus status = decide(&heap, input, &result);
  warranty_free_heap(&heap);
  return status == warranty_PANICKED;
}

// next_claim_test.c tests what such a stop does to the heap.
static void test_a_value_out_of_range_stops_the_call(void) {
  Case input = valid;
  input.line.amount = -1;
  CHECK(is_stopped(input));

  input = valid;
  input.machine.purchased_on.value = (warranty_Date){2023, 2, 29};
  CHECK(is_stopped(input));

  input = valid;
  input.line.charge.part = -1;
  CHECK(is_stopped(input));

  input = valid;
  input.fault.cause = 200;
  CHECK(is_stopped(input));

  input = valid;
  input.fault.part = (warranty_Text)TEXT("\xff");
  CHECK(is_stopped(input));

  input = valid;
  input.provider_rates = (warranty_Rates){.travel = SOME(-1)};
  CHECK(is_stopped(input));

  warranty_Rate negative[] = {{TEXT("pump"), -1}};
  input.provider_rates = (warranty_Rates){.parts = LIST(negative)};
  CHECK(is_stopped(input));

  input = valid;
  input.waive_deductible_at = (warranty_IntOrNone)SOME(-1);
  CHECK(is_stopped(input));

  CHECK(!is_stopped(valid));
}

static void test_a_problem_has_an_index_and_words(void) {
  Case input = valid;
  input.line.charge.part = 1;
  warranty_DecisionOrProblem result;
  CHECK(decide(NULL, input, &result) == warranty_RETURNED);
  CHECK(result.kind == warranty_DecisionOrProblem_failed);
  CHECK(result.failed.kind == warranty_Problem_line_without_fault);
  CHECK(result.failed.line_without_fault == 0);

  const char *expected = "line 0 is for a fault that the claim doesn't list";
  warranty_Text words = warranty_Problem_describe(&result.failed);
  CHECK(words.size == strlen(expected) && memcmp(words.data, expected, words.size) == 0);
  warranty_drop_Text(&words);
}

static void test_a_zeroed_machine_asks_for_proof(void) {
  Case input = valid;
  input.machine = (warranty_Machine){0};
  warranty_DecisionOrProblem result;
  CHECK(decide(NULL, input, &result) == warranty_RETURNED);
  CHECK(result.kind == warranty_DecisionOrProblem_ok && result.ok.needs_proof_of_purchase);
  CHECK(result.ok.lines.data[0].outcome == warranty_Outcome_awaiting_proof);
  warranty_drop_Decision(&result.ok);
}

// This is far beyond any real claim. Each step is listed under two faults.
static void test_a_large_claim(void) {
  enum { FAULTS = 1000, STEPS = 50000, LINES = 2 * STEPS + 1 };
  static char names[STEPS][8];
  static warranty_PastRepair history[FAULTS];
  static warranty_Fault faults[FAULTS];
  static warranty_Line lines[LINES];

  for (int i = 0; i < STEPS; i++) {
    warranty_Text name = {names[i], (size_t)sprintf(names[i], "%d", i), 0};
    if (i < FAULTS) {
      history[i] = (warranty_PastRepair){{2030, 1, 1}, name, SOME(name), true};
      faults[i] = (warranty_Fault){.part = name, .cause = warranty_Cause_defect};
    }
    for (int twin = 0; twin < 2; twin++) {
      warranty_Labor labor = {(i + twin) % FAULTS, name};
      lines[2 * i + twin] = (warranty_Line){{.kind = warranty_Charge_labor, .labor = labor}, 100};
    }
  }
  lines[LINES - 1] = (warranty_Line){{.kind = warranty_Charge_travel}, 4000};

  warranty_Machine machine = {.purchased_on = SOME({2022, 3, 15}), .history = LIST(history)};
  warranty_Claim claim = {.reported_on = {2030, 6, 1}, .is_technician_authorized = true,
                          .faults = LIST(faults), .lines = LIST(lines)};
  warranty_DecisionOrProblem result = warranty_decide(&washer_terms, &machine, &claim);

  CHECK(result.kind == warranty_DecisionOrProblem_ok && result.ok.lines.size == LINES);
  CHECK(result.ok.removed == 100 * STEPS && result.ok.bill == 100 * STEPS + 4000);
  CHECK(result.ok.shares.maker == 100 * STEPS && result.ok.shares.customer == 4000);
  warranty_drop_Decision(&result.ok);
}

enum { LISTED_STEPS = 50000 };

// Fills the maker's list with steps at 0.10, and returns a claim that asks 0.25 for each, twice.
static warranty_Claim claim_whole_price_list(warranty_Terms *terms, warranty_Date reported_on) {
  static char names[LISTED_STEPS][8];
  static warranty_Rate steps[LISTED_STEPS];
  static warranty_Line lines[2 * LISTED_STEPS];
  static warranty_Fault faults[] = {{.part = TEXT("pump"), .cause = warranty_Cause_defect}};

  for (int i = 0; i < LISTED_STEPS; i++) {
    warranty_Text name = {names[i], (size_t)sprintf(names[i], "%d", i), 0};
    steps[i] = (warranty_Rate){name, 10};
    lines[i] = (warranty_Line){{.kind = warranty_Charge_labor, .labor = {0, name}}, 25};
    lines[LISTED_STEPS + i] = lines[i];
  }

  terms->maker_rates.steps = (warranty_RateList)LIST(steps);
  return (warranty_Claim){.reported_on = reported_on, .is_technician_authorized = true,
                          .faults = LIST(faults), .lines = LIST(lines)};
}

static void test_a_whole_price_list(void) {
  warranty_Terms terms = washer_terms_with_rates();
  warranty_Claim claim = claim_whole_price_list(&terms, (warranty_Date){2023, 5, 1});
  clock_t start = clock();
  warranty_DecisionOrProblem result = warranty_decide(&terms, &valid.machine, &claim);
  CHECK(clock() - start < 10 * CLOCKS_PER_SEC);

  CHECK(result.kind == warranty_DecisionOrProblem_ok);
  CHECK(result.ok.shares.maker == 500000 && result.ok.bill == 500000);
  CHECK(result.ok.removed == 1250000 && result.ok.written_off == 750000);
  warranty_drop_Decision(&result.ok);
}

static void test_a_bad_rate_at_the_end_of_a_price_list(void) {
  warranty_Terms terms = washer_terms_with_rates();
  warranty_Claim claim = claim_whole_price_list(&terms, (warranty_Date){2026, 11, 30});
  warranty_Rate *steps = terms.maker_rates.steps.data;
  steps[LISTED_STEPS - 1].name = steps[0].name;

  warranty_DecisionOrProblem result = warranty_decide(&terms, &valid.machine, &claim);
  CHECK(result.kind == warranty_DecisionOrProblem_failed);
  CHECK(result.failed.kind == warranty_Problem_bad_rate);
  warranty_RateEntry entry = result.failed.bad_rate;
  CHECK(entry.payer == warranty_Payer_maker && entry.list == warranty_Listing_steps);
  CHECK(entry.index == LISTED_STEPS - 1);
}

// The extension covers this claim, and it takes every one of the steps to reach the amount.
static void test_a_waiver_counts_all_of_a_large_claim(void) {
  warranty_Terms terms = washer_terms_with_rates();
  warranty_Claim claim = claim_whole_price_list(&terms, (warranty_Date){2026, 11, 30});
  terms.provider_limit_left.is_some = false;
  for (int short_by = 0; short_by < 2; short_by++) {
    terms.waive_deductible_at = (warranty_IntOrNone)SOME(25 * LISTED_STEPS + short_by);
    warranty_DecisionOrProblem result = warranty_decide(&terms, &valid.machine, &claim);
    CHECK(result.kind == warranty_DecisionOrProblem_ok);
    CHECK(result.ok.is_deductible_waived == !short_by);
    CHECK(result.ok.shares.customer == (short_by ? 2500 : 0));
    warranty_drop_Decision(&result.ok);
  }
}

// Each repair gives the pump a new name, and then the last one is spoiled in each way.
static void test_a_clash_at_the_end_of_a_long_history(void) {
  enum { REPAIRS = 200000, LAST = REPAIRS - 1 };
  static char names[REPAIRS][8];
  static warranty_PastRepair history[REPAIRS];

  warranty_Text part = TEXT("pump");
  for (int i = 0; i < REPAIRS; i++) {
    warranty_Text fitted = {names[i], (size_t)sprintf(names[i], "%d", i), 0};
    history[i] = (warranty_PastRepair){{2022, 6, 1}, part, SOME(fitted), false};
    part = fitted;
  }

  Case input = valid;
  input.machine.history = (warranty_PastRepairList)LIST(history);
  input.fault.part = part;
  warranty_DecisionOrProblem result;
  CHECK(decide(NULL, input, &result) == warranty_RETURNED);
  CHECK(result.kind == warranty_DecisionOrProblem_ok && result.ok.shares.maker == 5000);
  warranty_drop_Decision(&result.ok);

  history[LAST].part = history[3].part;
  CHECK(decide(NULL, input, &result) == warranty_RETURNED);
  CHECK(result.kind == warranty_DecisionOrProblem_failed);
  CHECK(result.failed.kind == warranty_Problem_already_taken_out);
  CHECK(result.failed.already_taken_out.repair == LAST);
  CHECK(result.failed.already_taken_out.earlier == 3);

  history[LAST].part = (warranty_Text)TEXT("door");
  history[LAST].fitted = history[LAST - 1].fitted;
  CHECK(decide(NULL, input, &result) == warranty_RETURNED);
  CHECK(result.kind == warranty_DecisionOrProblem_failed);
  CHECK(result.failed.kind == warranty_Problem_name_in_use);
  CHECK(result.failed.name_in_use.repair == LAST && result.failed.name_in_use.earlier == LAST - 1);
}

// Each fitting of the pump is asked, and none of them should read the door's later repairs again.
static void test_many_unauthorized_fittings(void) {
  enum { FITTINGS = 100000 };
  static warranty_PastRepair history[2 * FITTINGS];
  for (int i = 0; i < FITTINGS; i++) {
    history[i] = (warranty_PastRepair){{2022, 6, 1}, TEXT("pump"), SOME(TEXT("pump")), false};
    history[FITTINGS + i] = (warranty_PastRepair){.on = {2022, 6, 2}, .part = TEXT("door")};
  }

  Case input = valid;
  input.machine = (warranty_Machine){.purchased_on = SOME({2012, 3, 15}), .history = LIST(history)};
  warranty_DecisionOrProblem result;
  clock_t start = clock();
  CHECK(decide(NULL, input, &result) == warranty_RETURNED);
  CHECK(clock() - start < 10 * CLOCKS_PER_SEC);

  CHECK(result.kind == warranty_DecisionOrProblem_ok && result.ok.shares.customer == 5000);
  CHECK(result.ok.lines.data[0].refusals.size == 4 + FITTINGS);  // The warranties give four.
  warranty_drop_Decision(&result.ok);
}

int main(void) {
  test_a_value_out_of_range_stops_the_call();
  test_a_problem_has_an_index_and_words();
  test_a_zeroed_machine_asks_for_proof();
  test_a_large_claim();
  test_a_whole_price_list();
  test_a_bad_rate_at_the_end_of_a_price_list();
  test_a_waiver_counts_all_of_a_large_claim();
  test_a_clash_at_the_end_of_a_long_history();
  test_many_unauthorized_fittings();
}
