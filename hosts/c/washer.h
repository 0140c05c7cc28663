// The terms of one washing machine, which a real claims job would load from its records.
#ifndef WASHER_H
#define WASHER_H

#include "warranty.h"

// A capacity of 0 tells the library that the memory is the caller's.
#define TEXT(literal) {literal, sizeof literal - 1, 0}
#define LIST(array) {array, sizeof array / sizeof array[0], 0}
#define SOME(...) {.is_some = true, .value = __VA_ARGS__}

static warranty_Cause defects[] = {warranty_Cause_defect};
static warranty_Cause defects_and_accidents[] = {warranty_Cause_defect, warranty_Cause_accident};
static warranty_Text wear_parts[] = {TEXT("filter")};
static warranty_Text motor_parts[] = {TEXT("motor")};

static warranty_Warranty washer_warranties[] = {
    // The general warranty is for two years.
    {.payer = warranty_Payer_maker,
     .start = {.kind = warranty_Start_months_after_purchase, .months_after_purchase = 0},
     .scope = {.kind = warranty_Scope_all_except, .all_except = LIST(wear_parts)},
     .conditions = {.part_months = 24, .labor_months = 24, .travel_months = 24,
                    .causes = LIST(defects)}},
    // The motor has ten years, on the part alone.
    {.payer = warranty_Payer_maker,
     .start = {.kind = warranty_Start_months_after_purchase, .months_after_purchase = 0},
     .scope = {.kind = warranty_Scope_only, .only = LIST(motor_parts)},
     .conditions = {.part_months = 120, .causes = LIST(defects)}},
    // The extension adds three years to the general warranty.
    {.payer = warranty_Payer_provider,
     .start = {.kind = warranty_Start_months_after_purchase, .months_after_purchase = 24},
     .scope = {.kind = warranty_Scope_all_except, .all_except = LIST(wear_parts)},
     .conditions = {.part_months = 36, .labor_months = 36, .travel_months = 36,
                    .causes = LIST(defects_and_accidents)}},
};

static const warranty_Terms washer_terms = {
    .warranties = LIST(washer_warranties),
    .replaced_part_cover = SOME({.part_months = 12, .labor_months = 12, .causes = LIST(defects)}),
    .provider_deductible = 2500,
    .provider_limit_left = SOME(50000),
    .replace_after_repairs = SOME(2),
    .replace_at_percent = SOME(60),
};

// The same terms, with the rates that the maker and the provider have agreed to pay.
static inline warranty_Terms washer_terms_with_rates(void) {
  static warranty_Rate maker_parts[] = {
      {TEXT("motor"), 15000}, {TEXT("pump"), 4500}, {TEXT("motor B"), 17000}};
  static warranty_Rate maker_steps[] = {{TEXT("open cabinet"), 2000}, {TEXT("fit pump"), 3500}};
  static warranty_Rate provider_parts[] = {{TEXT("pump"), 4800}};
  static warranty_Rate provider_steps[] = {
      {TEXT("open cabinet"), 2800}, {TEXT("fit motor"), 5500}, {TEXT("test"), 0}};

  warranty_Terms terms = washer_terms;
  terms.maker_rates = (warranty_Rates){.parts = LIST(maker_parts), .steps = LIST(maker_steps),
                                       .unlisted_step = SOME(1500), .travel = SOME(3000)};
  terms.provider_rates = (warranty_Rates){.parts = LIST(provider_parts),
                                          .steps = LIST(provider_steps), .travel = SOME(3500)};
  return terms;
}

#endif
