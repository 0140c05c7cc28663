// What the warranties on one machine promise.

import time { Date }

// Money, in the currency's smallest unit.
pub type Cents = Int where it >= 0

// The maker, or the provider of a purchased extension.
pub type Payer = maker | provider

// The kinds of cost on a repair bill.
pub type Cost = part | labor | travel

// Why a part failed, in the technician's judgment.
pub type Cause = defect | wear | accident | misuse | installation | power_surge | no_fault_found

// When a warranty begins: some months after the purchase (0 for the day itself), or on a set date.
pub type Start = months_after_purchase(u32) | on(Date)

// The parts that a warranty is for, by the names that they had when the machine was new.
pub type Scope = all_except(List<Text>) | only(List<Text>)

// What a cover pays for, and for how long. A cost with 0 months isn't covered.
pub data Conditions {
  part_months: u32 = 0,
  labor_months: u32 = 0,
  travel_months: u32 = 0,
  // The causes of failure that are covered.
  causes: List<Cause> = [],
  allows_commercial_use: Bool = false,
  allows_any_technician: Bool = false,
}

pub data Warranty { payer: Payer, start: Start, scope: Scope, conditions: Conditions }

// The most that a payer allows for the part or the step of labor with exactly this name.
pub data Rate { name: Text, amount: Cents }

// What one payer has agreed to pay, under all of its covers. Work that has no rate isn't capped.
pub data Rates {
  // Parts go by the names that they had when the machine was new.
  parts: List<Rate> = [],
  steps: List<Rate> = [],
  // This applies separately to each step that isn't in `steps`.
  unlisted_step: Cents? = none,
  // This is for all of a claim's travel, however many trips it has.
  travel: Cents? = none,
}

// The deductible and the limit are for all of the provider's warranties together. The maker's have
// neither.
pub data Terms {
  warranties: List<Warranty>,
  // The maker's fresh cover on any part that an authorized technician fits, from the day it's
  // fitted.
  replaced_part_cover: Conditions? = none,
  // What the customer pays on each claim before the provider pays anything.
  provider_deductible: Cents = 0,
  // The provider's limit, less what it has paid on earlier claims. Leave it out if there's no
  // limit.
  provider_limit_left: Cents? = none,
  // There's a case for a new machine when a covered part fails after authorized repairs on this
  // many different days.
  replace_after_repairs: u32? = none,
  // There's also one when the covered lines keep at least this percentage of the machine's price.
  // The parts and labor of work that found nothing don't count.
  replace_at_percent: u32? = none,
  maker_rates: Rates = Rates {},
  provider_rates: Rates = Rates {},
  // The deductible is waived when the covered lines keep at least this much, or when they would
  // without rates and that saves the customer money. Leave it out if it's never waived.
  waive_deductible_at: Cents? = none,
}

pub fn Terms.rates_of(self, payer: Payer) -> read Rates {
  match payer {
    :maker => @maker_rates
    :provider => @provider_rates
  }
}

pub fn Scope.includes(self, part: Str) -> Bool {
  match self {
    :all_except(parts) => not parts.any(each => each == part)
    :only(parts) => parts.any(each => each == part)
  }
}

pub fn Conditions.months_for(self, cost: Cost) -> u32 {
  match cost {
    :part => @part_months
    :labor => @labor_months
    :travel => @travel_months
  }
}
