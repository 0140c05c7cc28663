// A small claims job. It decides one repair without proof of purchase, then with it, then with agreed
// rates too, and last under a plan that waives the deductible.
#include <inttypes.h>
#include <stdio.h>

#include "washer.h"

#define MONEY "%" PRId64 ".%02" PRId64
#define CENTS(amount) (amount) / 100, (amount) % 100

static const char *const outcomes[] = {
    [warranty_Outcome_covered] = "covered",
    [warranty_Outcome_partly_covered] = "partly covered",
    [warranty_Outcome_refused] = "refused",
    [warranty_Outcome_awaiting_proof] = "awaiting proof",
    [warranty_Outcome_removed] = "removed",
};

static void print_text(warranty_Text text) { fwrite(text.data, 1, text.size, stdout); }

static void print_shares(warranty_Shares shares) {
  printf("maker " MONEY ", provider " MONEY ", customer " MONEY "\n", CENTS(shares.maker),
         CENTS(shares.provider), CENTS(shares.customer));
}

static void print_charge(const warranty_Claim *claim, warranty_Charge charge) {
  switch (charge.kind) {
    case warranty_Charge_part: print_text(claim->faults.data[charge.part].part); break;
    case warranty_Charge_labor: print_text(charge.labor.step); break;
    case warranty_Charge_travel: printf("travel"); break;
  }
}

static void print_objection(const warranty_Claim *claim, warranty_Objection objection) {
  if (objection.source.kind == warranty_Source_warranty) {
    printf("warranty %" PRId64 ", ", objection.source.warranty);
  } else {
    printf("fresh cover from repair %" PRId64 ", ", objection.source.replaced_part);
  }
  print_text(claim->faults.data[objection.fault].part);

  warranty_Str reason = warranty_Reason_describe(objection.reason);
  printf(": %.*s\n", (int)reason.size, reason.data);
}

static void print_refusal(const warranty_Claim *claim, warranty_Refusal refusal) {
  printf("    ");
  switch (refusal.kind) {
    case warranty_Refusal_cover: print_objection(claim, refusal.cover); break;
    case warranty_Refusal_no_warranty: puts("there's no warranty"); break;
    case warranty_Refusal_overlap:
      printf(MONEY " overlaps line %" PRId64 "\n", CENTS(refusal.overlap.amount),
             refusal.overlap.line);
      break;
    case warranty_Refusal_over_rate:
      printf(MONEY " is written off, at a rate of " MONEY "\n", CENTS(refusal.over_rate.amount),
             CENTS(refusal.over_rate.rate));
      break;
    case warranty_Refusal_deductible:
      printf(MONEY " goes to the deductible\n", CENTS(refusal.deductible));
      break;
    case warranty_Refusal_over_limit:
      printf(MONEY " is over the limit\n", CENTS(refusal.over_limit));
      break;
  }
}

static void print_ground(warranty_Ground ground) {
  printf("Case for a new machine: ");
  switch (ground.kind) {
    case warranty_Ground_repeated_failure:
      printf("fault %" PRId64 " follows repairs of the same part on %" PRId64 " days\n",
             ground.repeated_failure.fault, ground.repeated_failure.earlier_repairs);
      break;
    case warranty_Ground_part_unavailable:
      printf("the part for fault %" PRId64 " can't be had\n", ground.part_unavailable);
      break;
    case warranty_Ground_too_costly:
      printf("covered work comes to " MONEY "\n", CENTS(ground.too_costly));
      break;
  }
}

static void print_decision(const warranty_Claim *claim, const warranty_Decision *decision) {
  for (size_t at = 0; at < decision->lines.size; at++) {
    const warranty_LineDecision *line = &decision->lines.data[at];
    printf("Line %zu, ", at);
    print_charge(claim, claim->lines.data[at].charge);
    printf(": %s; ", outcomes[line->outcome]);
    print_shares(line->shares);
    bool is_cut = line->removed > 0 || line->written_off > 0;
    if (line->outcome == warranty_Outcome_covered && !is_cut) continue;
    for (size_t i = 0; i < line->refusals.size; i++) print_refusal(claim, line->refusals.data[i]);
  }

  printf("Bill " MONEY ", after " MONEY " of overlap", CENTS(decision->bill),
         CENTS(decision->removed));
  if (decision->written_off > 0) printf(" and " MONEY " written off", CENTS(decision->written_off));
  printf(": ");
  print_shares(decision->shares);
  if (decision->is_deductible_waived) puts("The deductible is waived.");
  if (decision->needs_proof_of_purchase) puts("Please send proof of purchase.");
  for (size_t i = 0; i < decision->grounds_for_replacing.size; i++) {
    print_ground(decision->grounds_for_replacing.data[i]);
  }
}

// Returns false if the claim couldn't be decided. The `try` form of a call reports a value that's
// out of range, such as a negative amount, where the plain form would abort the whole job.
static bool process(const warranty_Terms *terms, const warranty_Machine *machine,
                    const warranty_Claim *claim) {
  warranty_Heap heap = {0};  // Each claim has its own, since a stop loses all that is on it.
  warranty_DecisionOrProblem result;
  if (warranty_try_decide(&heap, terms, machine, claim, &result) != warranty_RETURNED) {
    fprintf(stderr, "Not decided: %s\n", warranty_stopped());
    return false;
  }

  bool is_decided = result.kind == warranty_DecisionOrProblem_ok;
  if (is_decided) {
    print_decision(claim, &result.ok);
  } else {
    warranty_Text problem = warranty_Problem_describe(&result.failed);
    fprintf(stderr, "Not decided: %.*s\n", (int)problem.size, problem.data);
    warranty_drop_Text(&problem);
  }

  warranty_free_heap(&heap);  // This frees the decision.
  return is_decided;
}

int main(void) {
  warranty_PastRepair history[] = {
      {.on = {2023, 5, 2}, .part = TEXT("motor"), .is_technician_authorized = true},
      {.on = {2024, 9, 20}, .part = TEXT("motor"), .fitted = SOME(TEXT("motor B")),
       .is_technician_authorized = true},
  };
  warranty_Machine machine = {.price = SOME(69900), .history = LIST(history)};

  warranty_Fault faults[] = {
      {.part = TEXT("motor B"), .cause = warranty_Cause_defect},
      {.part = TEXT("filter"), .cause = warranty_Cause_wear},
  };
  warranty_Line lines[] = {
      {{.kind = warranty_Charge_part, .part = 0}, 18000},
      {{.kind = warranty_Charge_labor, .labor = {0, TEXT("open cabinet")}}, 3000},
      {{.kind = warranty_Charge_labor, .labor = {0, TEXT("fit motor")}}, 6000},
      {{.kind = warranty_Charge_part, .part = 1}, 1250},
      {{.kind = warranty_Charge_labor, .labor = {1, TEXT("open cabinet")}}, 3000},
      {{.kind = warranty_Charge_travel}, 4000},
  };
  warranty_Claim claim = {.reported_on = {2026, 11, 30}, .is_technician_authorized = true,
                          .faults = LIST(faults), .lines = LIST(lines)};

  puts("Without a purchase date");
  if (!process(&washer_terms, &machine, &claim)) return 1;

  puts("\nBought on 2022-03-15");
  machine.purchased_on = (warranty_DateOrNone)SOME({2022, 3, 15});
  if (!process(&washer_terms, &machine, &claim)) return 1;

  puts("\nAt the agreed rates");
  warranty_Terms with_rates = washer_terms_with_rates();
  if (!process(&with_rates, &machine, &claim)) return 1;

  puts("\nWith the deductible waived at 300.00");
  warranty_Terms with_waiver = washer_terms;
  with_waiver.waive_deductible_at = (warranty_IntOrNone)SOME(30000);
  if (!process(&with_waiver, &machine, &claim)) return 1;

  // A write may have failed earlier, or may only fail now, when the buffer is written out.
  if (ferror(stdout) || fclose(stdout) != 0) {
    fputs("Couldn't write the output\n", stderr);
    return 1;
  }

  return 0;
}
