// Tests that a job can go on after a bad claim, and still read the decisions that it has kept.
#include "check.h"
#include "washer.h"

// README.md says only that a bad value stops the call, so this job has one heap for all its claims.
typedef struct {
  warranty_TryStatus status;
  warranty_DecisionOrProblem result;
} Attempt;

static warranty_Heap job_heap;

void attempt_claim(Attempt *attempt, size_t limit, const warranty_Terms *terms,
                   const warranty_Machine *machine, const warranty_Claim *claim) {
  job_heap.limit = limit;
  attempt->status = warranty_try_decide(&job_heap, terms, machine, claim, &attempt->result);
  if (attempt->status != warranty_RETURNED) job_heap = (warranty_Heap){0};
}

void free_attempt(Attempt *attempt) { (void)attempt; }

static const warranty_Machine machine = {.purchased_on = SOME({2022, 3, 15})};
static warranty_Fault motor[] = {{.part = TEXT("motor"), .cause = warranty_Cause_defect}};

static warranty_Claim motor_claim(warranty_Line *lines, size_t count) {
  return (warranty_Claim){.reported_on = {2026, 11, 30}, .is_technician_authorized = true,
                          .faults = LIST(motor), .lines = {lines, count, 0}};
}

static int64_t makers_share_of_part(const warranty_DecisionOrProblem *result) {
  CHECK(result->kind == warranty_DecisionOrProblem_ok);
  return result->ok.lines.data[0].shares.maker;
}

static void test_a_bad_date_spoils_no_other_decision(void) {
  warranty_Line repair[] = {
      {{.kind = warranty_Charge_part, .part = 0}, 18000},
      {{.kind = warranty_Charge_labor, .labor = {0, TEXT("open cabinet")}}, 3000},
      {{.kind = warranty_Charge_labor, .labor = {0, TEXT("fit motor")}}, 6000},
      {{.kind = warranty_Charge_travel}, 4000},
  };
  warranty_Line part = {{.kind = warranty_Charge_part, .part = 0}, 777};
  warranty_Claim claims[] = {motor_claim(repair, 4), motor_claim(repair, 4), motor_claim(&part, 1)};
  claims[1].reported_on.day = 31;

  Attempt attempts[3];
  for (int i = 0; i < 3; i++) attempt_claim(&attempts[i], 0, &washer_terms, &machine, &claims[i]);

  CHECK(attempts[0].status == warranty_RETURNED);
  CHECK(attempts[1].status == warranty_PANICKED);
  CHECK(attempts[2].status == warranty_RETURNED);
  CHECK(makers_share_of_part(&attempts[0].result) == 18000);
  CHECK(makers_share_of_part(&attempts[2].result) == 777);
  for (int i = 0; i < 3; i++) free_attempt(&attempts[i]);
}

int main(void) {
  test_a_bad_date_spoils_no_other_decision();
}
