// Says what cover a machine has and what each cover refuses, from the caller's input alone. The
// claims judge the code by this, so it mustn't call the code's helpers.

import ./cover { Reason, Source }
import ./lineage { is_gone, original_of, repairs_of }
import ./period { is_after_period, is_before_period }
import ./repair { Charge, Claim, Machine }
import ./terms { Cost, Payer, Terms, Warranty }

// All that one decision depends on.
pub spec data Case { terms: Terms, machine: Machine, repair: Claim }

// Returns the cover that a source gives to a fault's part, if it gives any. Fresh cover is one more
// warranty of the maker's, for a part that an authorized technician fitted and for its successors.
pub spec fn Case.cover(self, fault: Int, source: Source) -> Warranty? {
  found = try @repair.faults.get(fault)
  match source {
    :warranty(at) => @terms.warranties.get(at)
    :replaced_part(at) => {
      conditions = try @terms.replaced_part_cover
      past = try @machine.history.get(at)
      if not repairs_of(@machine.history, found.part).has(at) { return none }
      if past.fitted is none or not past.is_technician_authorized { return none }
      Warranty { payer: :maker, start: :on(past.on), scope: :all_except([]), conditions }
    }
  }
}

// Whether this is a true reason for a cover not to pay a cost of a fault.
pub spec fn Case.objects(self, cover: Warranty, fault: Int, cost: Cost, reason: Reason) -> Bool {
  found = @repair.faults.get(fault) else return false
  original = original_of(@machine.history, found.part)
  conditions = cover.conditions
  purchase = @machine.purchased_on
  months = match cost {
    :part => conditions.part_months
    :labor => conditions.labor_months
    :travel => conditions.travel_months
  }

  match reason {
    :part_not_covered => match cover.scope {
      :all_except(names) => any name in names { name == original }
      :only(names) => every name in names { name != original }
    }
    :part_no_longer_fitted => is_gone(@machine.history, found.part)
    :cost_not_covered => months == 0
    :purchase_date_missing => months > 0 and purchase is none and cover.start is not :on(_)
    :not_started => months > 0 and is_before_period(cover.start, purchase, @repair.reported_on)
    :expired => months > 0 and is_after_period(cover.start, months, purchase, @repair.reported_on)
    :cause_not_covered => every cause in conditions.causes { cause != found.cause }
    :commercial_use => @machine.is_used_commercially and not conditions.allows_commercial_use
    :technician_not_authorized =>
      not (@repair.is_technician_authorized or conditions.allows_any_technician)
    :limit_used_up => cover.payer == :provider and @terms.provider_limit_left == 0
  }
}

// Warranties are asked in the order of the terms, and then fresh covers, newest first.
pub spec fn is_asked_before(first: Source, second: Source) -> Bool {
  match first {
    :warranty(at) => second is :replaced_part(_) or second is :warranty(later) and at < later
    :replaced_part(at) => second is :replaced_part(older) and older < at
  }
}
