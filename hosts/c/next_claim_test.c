// Tests that a job can go on after a bad claim, and still read the decisions that it has kept.
#include "check.h"
#include "washer.h"

// test/hosts.sh copies this from "Going on after a bad claim" in README.md.
#include "readme_attempt.h"

static const warranty_Machine machine = {.purchased_on = SOME({2022, 3, 15})};
static warranty_Fault motor[] = {{.part = TEXT("motor"), .cause = warranty_Cause_defect}};

static warranty_Claim motor_claim(warranty_Line *lines, size_t count) {
  return (warranty_Claim){.reported_on = {2026, 11, 30}, .is_technician_authorized = true,
                          .faults = LIST(motor), .lines = {lines, count, 0}};
}

static int64_t makers_share_of_part(const warranty_DecisionOrProblem *result) {
  CHECK(result->kind == warranty_DecisionOrProblem_ok);
  return result->ok.lines.data[0].shares.maker;
}

static void test_a_bad_date_spoils_no_other_decision(void) {
  warranty_Line repair[] = {
      {{.kind = warranty_Charge_part, .part = 0}, 18000},
      {{.kind = warranty_Charge_labor, .labor = {0, TEXT("open cabinet")}}, 3000},
      {{.kind = warranty_Charge_labor, .labor = {0, TEXT("fit motor")}}, 6000},
      {{.kind = warranty_Charge_travel}, 4000},
  };
  warranty_Line part = {{.kind = warranty_Charge_part, .part = 0}, 777};
  warranty_Claim claims[] = {motor_claim(repair, 4), motor_claim(repair, 4), motor_claim(&part, 1)};
  claims[1].reported_on.day = 31;

  Attempt attempts[3];
  for (int i = 0; i < 3; i++) attempt_claim(&attempts[i], 0, &washer_terms, &machine, &claims[i]);

  CHECK(attempts[0].status == warranty_RETURNED);
  CHECK(attempts[1].status == warranty_PANICKED);
  CHECK(attempts[2].status == warranty_RETURNED);
  CHECK(makers_share_of_part(&attempts[0].result) == 18000);
  CHECK(makers_share_of_part(&attempts[2].result) == 777);
  for (int i = 0; i < 3; i++) free_attempt(&attempts[i]);
}

typedef enum { GOOD, NO_FAULTS, BAD_DATE, BAD_AMOUNT, BAD_TEXT, PAST_LIMIT, KINDS } Kind;

static void attempt_kind(Attempt *attempt, Kind kind, int64_t amount) {
  static warranty_Line many_lines[10000];
  warranty_Line part = {{.kind = warranty_Charge_part, .part = 0}, amount};
  warranty_Fault garbled[] = {{.part = TEXT("\xff"), .cause = warranty_Cause_defect}};
  warranty_Claim claim = motor_claim(&part, 1);
  if (kind == NO_FAULTS) claim.faults.size = 0;
  if (kind == BAD_DATE) claim.reported_on.day = 31;
  if (kind == BAD_AMOUNT) part.amount = -1;
  if (kind == BAD_TEXT) claim.faults = (warranty_FaultList)LIST(garbled);
  if (kind == PAST_LIMIT) claim.lines = (warranty_LineList)LIST(many_lines);
  attempt_claim(attempt, 100000, &washer_terms, &machine, &claim);
}

static void check_kind(const Attempt *attempt, Kind kind, int64_t amount) {
  if (kind == GOOD) {
    CHECK(attempt->status == warranty_RETURNED);
    CHECK(makers_share_of_part(&attempt->result) == amount);
  } else if (kind == NO_FAULTS) {
    CHECK(attempt->status == warranty_RETURNED);
    CHECK(attempt->result.kind == warranty_DecisionOrProblem_failed);
    CHECK(attempt->result.failed.kind == warranty_Problem_no_faults);
  } else {
    CHECK(attempt->status == (kind == PAST_LIMIT ? warranty_OUT_OF_MEMORY : warranty_PANICKED));
  }
}

// Tries every run of four kinds of claim. Each run uses the attempts that the last one freed.
static void test_each_claim_keeps_its_own_answer(void) {
  enum { CLAIMS = 4 };
  Attempt attempts[CLAIMS];
  for (int run = 0; run < KINDS * KINDS * KINDS * KINDS; run++) {
    Kind kinds[CLAIMS];
    for (int i = CLAIMS - 1, digits = run; i >= 0; i--, digits /= KINDS) kinds[i] = digits % KINDS;

    for (int i = 0; i < CLAIMS; i++) attempt_kind(&attempts[i], kinds[i], 100 + i);
    for (int i = 0; i < CLAIMS; i++) {
      check_kind(&attempts[i], kinds[i], 100 + i);
      free_attempt(&attempts[i]);
      CHECK(attempts[i].heap.size == 0);
    }
  }
}

static warranty_TryStatus decide_on(warranty_Heap *heap, warranty_Claim claim) {
  warranty_DecisionOrProblem result;
  return warranty_try_decide(heap, &washer_terms, &machine, &claim, &result);
}

static void test_a_stop_loses_its_whole_heap_and_a_problem_loses_nothing(void) {
  warranty_Line part = {{.kind = warranty_Charge_part, .part = 0}, 18000};
  warranty_Claim good = motor_claim(&part, 1), no_faults = good, bad_date = good;
  no_faults.faults.size = 0;
  bad_date.reported_on.day = 31;

  warranty_Heap heap = {0};
  warranty_DecisionOrProblem first;
  CHECK(warranty_try_decide(&heap, &washer_terms, &machine, &good, &first) == warranty_RETURNED);
  CHECK(decide_on(&heap, no_faults) == warranty_RETURNED);
  CHECK(heap.size > 0 && makers_share_of_part(&first) == 18000);

  CHECK(decide_on(&heap, bad_date) == warranty_PANICKED);
  CHECK(heap.size == 0);
  CHECK(decide_on(&heap, good) == warranty_HEAP_LOST);
  warranty_free_heap(&heap);
  CHECK(decide_on(&heap, good) == warranty_HEAP_LOST);

  heap = (warranty_Heap){0};
  CHECK(decide_on(&heap, good) == warranty_RETURNED);
  warranty_free_heap(&heap);
}

int main(void) {
  test_a_bad_date_spoils_no_other_decision();
  test_each_claim_keeps_its_own_answer();
  test_a_stop_loses_its_whole_heap_and_a_problem_loses_nothing();
}
