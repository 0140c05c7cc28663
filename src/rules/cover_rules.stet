// Says what cover a machine has and what each cover refuses, from the caller's input alone. This
// judges src/cover.stet and src/awaiting.stet.

import ../cover { Reason, Source }
import ../repair { Charge, Claim, Machine }
import ../terms { Cost, Payer, Terms, Warranty }
import ./lineage_rules { is_replaced_before, original_of, repairs_of }
import ./period_rules { is_after_period, is_before_period }

// All that one decision depends on.
pub spec data Case { terms: Terms, machine: Machine, repair: Claim }

// Returns the cover that a source gives to a fault's part, if it gives any. Fresh cover is one more
// warranty of the maker's, for a new part and its successors. It's asked whoever fitted the part.
pub spec fn Case.cover(self, fault: Int, source: Source) -> Warranty? {
  found = try @repair.faults.get(fault)
  match source {
    :warranty(at) => @terms.warranties.get(at)
    :replaced_part(at) => {
      conditions = try @terms.replaced_part_cover
      past = try @machine.history.get(at)
      if not repairs_of(@machine.history, found.part).has(at) { return none }
      if past.fitted is none { return none }
      Warranty { payer: :maker, start: :on(past.on), scope: :all_except([]), conditions }
    }
  }
}

// Whether this is a true reason for a cover not to pay a cost of a fault.
pub spec fn Case.objects(self, fault: Int, source: Source, cost: Cost, reason: Reason) -> Bool {
  cover = @cover(fault, source) else return false
  found = @repair.faults.get(fault) else return false
  original = original_of(@machine.history, found.part)
  conditions = cover.conditions
  purchase = @machine.purchased_on
  months = match cost {
    :part => conditions.part_months
    :labor => conditions.labor_months
    :travel => conditions.travel_months
  }

  match reason {
    :part_not_covered => match cover.scope {
      :all_except(names) => any name in names { name == original }
      :only(names) => every name in names { name != original }
    }
    :part_no_longer_fitted => is_replaced_before(@machine.history, found.part, @repair.reported_on)
    :cost_not_covered => months == 0
    :purchase_date_missing => months > 0 and purchase is none and cover.start is not :on(_)
    :not_started => months > 0 and is_before_period(cover.start, purchase, @repair.reported_on)
    :expired => months > 0 and is_after_period(cover.start, months, purchase, @repair.reported_on)
    :cause_not_covered => every cause in conditions.causes { cause != found.cause }
    :commercial_use => @machine.is_used_commercially and not conditions.allows_commercial_use
    :technician_not_authorized =>
      not (@repair.is_technician_authorized or conditions.allows_any_technician)
    :limit_used_up => cover.payer == :provider and @terms.provider_limit_left == 0
    :fitted_by_unauthorized_technician =>
      source is :replaced_part(at) and @machine.history.get(at)?.is_technician_authorized == false
  }
}

// Whether a line is for this fault, and the fault's part has cover from this source.
pub spec fn Case.asks(self, charge: Charge, fault: Int, source: Source) -> Bool {
  is_for_fault = match charge {
    :part(own) => own == fault
    :labor(labor) => labor.fault == fault
    :travel => true
  }

  is_for_fault and @cover(fault, source) is not none
}

pub spec fn cost_of(charge: Charge) -> Cost {
  match charge {
    :part(_) => :part
    :labor(_) => :labor
    :travel => :travel
  }
}

// Whether a cover that a line asks has this reason not to pay it.
pub spec fn Case.refuses(self, charge: Charge, fault: Int, source: Source, reason: Reason) -> Bool {
  @asks(charge, fault, source) and @objects(fault, source, cost_of(charge), reason)
}

// Whether a cover that a line asks is this payer's, and has no reason not to pay it.
pub spec fn Case.accepts(self, charge: Charge, fault: Int, source: Source, payer: Payer) -> Bool {
  @asks(charge, fault, source)
    and @cover(fault, source)?.payer == payer
    and every reason: Reason { not @refuses(charge, fault, source, reason) }
}

pub spec fn Case.is_first_to_accept(
  self,
  charge: Charge,
  fault: Int,
  source: Source,
  payer: Payer,
) -> Bool {
  @accepts(charge, fault, source, payer) and every earlier in 0..=fault {
    every other: Source {
      if @accepts(charge, earlier, other, payer) {
        earlier == fault and not is_asked_before(other, source)
      }
    }
  }
}

pub spec fn Case.is_covered_by(self, charge: Charge, payer: Payer) -> Bool {
  opaque
  any fault in 0..@repair.faults.size {
    any source: Source { @accepts(charge, fault, source, payer) }
  }
}

// Whether the missing purchase date is all that one of this payer's covers has against a line.
pub spec fn Case.lacks_only_proof(self, charge: Charge, payer: Payer) -> Bool {
  opaque
  any fault in 0..@repair.faults.size {
    any source: Source {
      @cover(fault, source)?.payer == payer and every reason: Reason {
        @refuses(charge, fault, source, reason) == (reason == :purchase_date_missing)
      }
    }
  }
}

// Whether a purchase date could bring a line under the cover of a better payer.
pub spec fn Case.may_gain_cover(self, charge: Charge) -> Bool {
  opaque
  @payer(charge) != :maker and @lacks_only_proof(charge, :maker)
    or @payer(charge) is none and @lacks_only_proof(charge, :provider)
}

// Whether a purchase date could help a line, or another that it shares something with. That's a
// step of labor or, if the provider covers this one, the deductible and the limit.
pub spec fn Case.proof_may_help(self, charge: Charge) -> Bool {
  opaque
  @may_gain_cover(charge) or any other in @repair.lines {
    @may_gain_cover(other.charge)
      and (@payer(charge) == :provider or is_same_step(charge, other.charge))
  }
}

pub spec fn is_same_step(first: Charge, second: Charge) -> Bool {
  first is :labor(one) and second is :labor(other) and one.step == other.step
}

// Who covers a line. The maker comes before the provider.
pub spec fn Case.payer(self, charge: Charge) -> Payer? {
  if @is_covered_by(charge, :maker) {
    :maker
  } else if @is_covered_by(charge, :provider) {
    :provider
  } else {
    none
  }
}

pub spec fn Case.payers(self) -> [Payer?] { @repair.lines.map(line => @payer(line.charge)) }

// Warranties are asked in the order of the terms, and then fresh covers, newest first.
pub spec fn is_asked_before(first: Source, second: Source) -> Bool {
  match first {
    :warranty(at) => second is :replaced_part(_) or second is :warranty(later) and at < later
    :replaced_part(at) => second is :replaced_part(older) and older < at
  }
}
