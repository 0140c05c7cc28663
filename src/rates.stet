// Caps covered work at its payer's agreed rates.

part proofs/rates

import ./draft { Draft }
import ./lineage { lineage_of }
import ./repair { Charge, Claim, Machine }
import ./rules/cover_rules { Case }
import ./rules/input_rules { are_well_named, has_sound_rates, is_sound_claim }
import ./rules/overlap_rules { overlap_of }
import ./rules/rate_rules { Work, asked_of, excess, fit, listed_in, rate_in, work_of, write_off_of }
import ./terms { Cents, Payer, Rates, Terms }

// What a rate is for. A part goes by the name that it had when the machine was new.
pub type Item = part(Text) | step(Text) | travel

// An amount that the technician bears, because it doesn't fit in this rate of the line's payer.
// That's the full rate, which other lines for the same item may have used.
pub data WriteOff { amount: Cents, rate: Cents }

// Sets what's written off each draft, from what overlap has left of it.
pub fn cap_at_rates(terms: Terms, machine: Machine, repair: Claim, edit drafts: List<Draft>) {
  spec case = Case { terms, machine, repair }
  spec work = work_of(case)
  proved require is_sound_claim(repair) and has_sound_rates(terms)
  proved require are_ready_for_rates(drafts, case)
  proved require every draft in drafts { draft.write_off is none }

  claim differ_by_write_offs(drafts, old drafts)
  claim every at, draft in drafts { draft.write_off == write_off_of(terms, work, at) }

  if terms.maker_rates == Rates {} and terms.provider_rates == Rates {} { return }

  prove work.sum(line => line.amount) <= repair.lines.sum(line => line.amount)
  prove every item: Item {
    asked_of(work, :maker, item) + asked_of(work, :provider, item) <= work.sum(line => line.amount)
  }

  // The maker's lines go first, so what they keep counts against the provider's rates.
  var kept = Map<Item, Cents>()
  cap_lines(terms, machine, repair, :maker, edit kept, edit drafts)
  cap_lines(terms, machine, repair, :provider, edit kept, edit drafts)
}

fn item_of(machine: Machine, repair: Claim, charge: Charge) -> Item {
  proved require (charge.fault() else 0) < repair.faults.size

  match charge {
    :part(fault) => :part(lineage_of(machine.history, repair.faults[fault].part).original)
    :labor(labor) => :step(labor.step)
    :travel => :travel
  }
}

// Takes one payer's lines in order. Each keeps what fits in the rate, after all that's been kept
// for its item.
fn cap_lines(
  terms: Terms,
  machine: Machine,
  repair: Claim,
  payer: Payer,
  edit kept: Map<Item, Cents>,
  edit drafts: List<Draft>,
) {
  spec case = Case { terms, machine, repair }
  spec work = work_of(case)
  spec agreed = terms.rates_of(payer)
  proved require is_sound_claim(repair) and has_sound_rates(terms)
  proved require are_ready_for_rates(drafts, case)
  proved require every draft in drafts { draft.payer != payer or draft.write_off is none }
  proved require every item: Item {
    (kept.get(item) else 0) + asked_of(work, payer, item) <= Int.max_value()
  }

  claim has_added(kept, old kept, work, payer, agreed)
  claim differ_by_write_offs(drafts, old drafts)
  claim every at, draft in drafts {
    draft.write_off
      == if draft.payer == payer {
        loss_at(old kept, work, payer, agreed, at)
      } else {
        (old drafts)[at].write_off
      }
  }

  rates = terms.rates_of(payer)
  listed = listed_rates(rates)
  for at in 0..drafts.size {
    invariant has_added(kept, old kept, work[..at], payer, rates)
    invariant every i, each in drafts {
      each.write_off
        == if i < at and each.payer == payer {
          loss_at(old kept, work, payer, rates, i)
        } else {
          (old drafts)[i].write_off
        }
    }

    prove every item: Item {
      asked_of(work[..at + 1], payer, item)
        == asked_of(work[..at], payer, item)
          + if work[at].payer == payer and work[at].item == item { work[at].amount } else { 0 }
    }

    prove asked_of(work[..at + 1], payer, work[at].item) <= asked_of(work, payer, work[at].item)
    edit draft = drafts[at]
    if draft.payer != payer { continue }

    item = item_of(machine, repair, draft.line.charge)
    prove item == work[at].item and draft.before_rates() == work[at].amount
    earlier = kept.get(item) else 0
    if (listed.get(item) else unlisted_rate(rates, item)) is some(rate) {
      amount = draft.before_rates() - max(rate - earlier, 0)
      if amount > 0 { draft.write_off = WriteOff { amount, rate } }
    }

    kept[item] = earlier + draft.kept()
  }
}

fn listed_rates(rates: Rates) -> Map<Item, Cents> {
  proved require are_well_named(rates.parts) and are_well_named(rates.steps)
  claim every name: Text { result.get(:part(name)) == listed_in(rates.parts, name) }
  claim every name: Text { result.get(:step(name)) == listed_in(rates.steps, name) }
  claim not result.has(:travel)

  var listed = Map<Item, Cents>()
  for rate in rates.parts { listed[:part(rate.name)] = rate.amount }
  for rate in rates.steps { listed[:step(rate.name)] = rate.amount }
  listed
}

fn unlisted_rate(rates: Rates, item: Item) -> Cents? {
  match item {
    :part(_) => none
    :step(_) => rates.unlisted_step
    :travel => rates.travel
  }
}
