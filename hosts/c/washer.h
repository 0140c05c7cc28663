// The terms of one washing machine, which a real claims job would load from its records.
#ifndef WASHER_H
#define WASHER_H

#include "warranty.h"

// A capacity of 0 tells the library that the memory is the caller's.
#define TEXT(literal) {literal, sizeof literal - 1, 0}
#define LIST(array) {array, sizeof array / sizeof array[0], 0}
#define SOME(...) {.is_some = true, .value = __VA_ARGS__}

static warranty_Cause defects[] = {warranty_Cause_defect};
static warranty_Cause defects_and_accidents[] = {warranty_Cause_defect, warranty_Cause_accident};
static warranty_Text wear_parts[] = {TEXT("filter")};
static warranty_Text motor_parts[] = {TEXT("motor")};

static warranty_Warranty washer_warranties[] = {
    // The general warranty is for two years.
    {.payer = warranty_Payer_maker,
     .start = {.kind = warranty_Start_months_after_purchase, .months_after_purchase = 0},
     .scope = {.kind = warranty_Scope_all_except, .all_except = LIST(wear_parts)},
     .conditions = {.part_months = 24, .labor_months = 24, .travel_months = 24,
                    .causes = LIST(defects)}},
    // The motor has ten years, on the part alone.
    {.payer = warranty_Payer_maker,
     .start = {.kind = warranty_Start_months_after_purchase, .months_after_purchase = 0},
     .scope = {.kind = warranty_Scope_only, .only = LIST(motor_parts)},
     .conditions = {.part_months = 120, .causes = LIST(defects)}},
    // The extension adds three years to the general warranty.
    {.payer = warranty_Payer_provider,
     .start = {.kind = warranty_Start_months_after_purchase, .months_after_purchase = 24},
     .scope = {.kind = warranty_Scope_all_except, .all_except = LIST(wear_parts)},
     .conditions = {.part_months = 36, .labor_months = 36, .travel_months = 36,
                    .causes = LIST(defects_and_accidents)}},
};

static const warranty_Terms washer_terms = {
    .warranties = LIST(washer_warranties),
    .replaced_part_cover = SOME({.part_months = 12, .labor_months = 12, .causes = LIST(defects)}),
    .provider_deductible = 2500,
    .provider_limit_left = SOME(50000),
    .replace_after_repairs = SOME(2),
    .replace_at_percent = SOME(60),
};

#endif
