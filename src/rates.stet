// Caps covered work at its payer's agreed rates.

part proofs/rates

import ./lineage { lineage_of }
import ./overlap { Overlap }
import ./repair { Charge, Claim, Machine }
import ./rules/cover_rules { Case }
import ./rules/input_rules { are_well_named, has_sound_rates, is_sound_claim }
import ./rules/overlap_rules { overlap_of }
import ./rules/rate_rules { asked_of, excess, fit, listed_in, rate_in, work_of, write_off_of }
import ./terms { Cents, Payer, Rates, Terms }

// What a rate is for. A part goes by the name that it had when the machine was new.
pub type Item = part(Text) | step(Text) | travel

// An amount that the technician bears, because it doesn't fit in this rate of the line's payer.
// That's the full rate, which other lines for the same item may have used.
pub data WriteOff { amount: Cents, rate: Cents }

// A line as rates see it, with the amount that overlap leaves.
pub data Work { item: Item, payer: Payer?, amount: Cents }

// Returns what's written off each line, given who covers it and its overlap.
pub fn find_write_offs(
  terms: Terms,
  machine: Machine,
  repair: Claim,
  payers: [Payer?],
  overlaps: [Overlap?],
) -> List<WriteOff?> {
  require payers.size == repair.lines.size and overlaps.size == repair.lines.size
  spec case = Case { terms, machine, repair }
  proved require is_sound_claim(repair) and has_sound_rates(terms) and payers == case.payers()
  proved require every at, overlap in overlaps {
    (overlap?.amount else 0) == overlap_of(repair.lines, payers, at)
  }

  claim result.size == repair.lines.size
  claim every at, write_off in result { write_off == write_off_of(terms, work_of(case), at) }
  claim every at, write_off in result {
    (overlaps[at]?.amount else 0) + (write_off?.amount else 0) <= repair.lines[at].amount
  }

  var write_offs: List<WriteOff?> = List.filled(repair.lines.size, none)
  if terms.maker_rates == Rates {} and terms.provider_rates == Rates {} { return write_offs }

  work = List.filled_by(repair.lines.size, at => Work {
    item: item_of(machine, repair, repair.lines[at].charge),
    payer: payers[at],
    amount: repair.lines[at].amount - (overlaps[at]?.amount else 0),
  })

  prove work == work_of(case)
  prove work.sum(line => line.amount) <= repair.lines.sum(line => line.amount)
  prove every item: Item {
    asked_of(work, :maker, item) + asked_of(work, :provider, item) <= work.sum(line => line.amount)
  }

  // The maker's lines go first, so what they keep counts against the provider's rates.
  var kept = Map<Item, Cents>()
  cap_lines(work, :maker, terms.maker_rates, edit kept, edit write_offs)
  cap_lines(work, :provider, terms.provider_rates, edit kept, edit write_offs)
  write_offs
}

fn item_of(machine: Machine, repair: Claim, charge: Charge) -> Item {
  proved require (charge.fault() else 0) < repair.faults.size

  match charge {
    :part(fault) => :part(lineage_of(machine.history, repair.faults[fault].part).original)
    :labor(labor) => :step(labor.step)
    :travel => :travel
  }
}

// Takes one payer's lines in order. Each keeps what fits in the rate, after all that's been kept
// for its item.
fn cap_lines(
  work: [Work],
  payer: Payer,
  rates: Rates,
  edit kept: Map<Item, Cents>,
  edit write_offs: List<WriteOff?>,
) {
  require write_offs.size == work.size
  proved require are_well_named(rates.parts) and are_well_named(rates.steps)
  proved require every at, line in work { line.payer != payer or write_offs[at] is none }
  proved require every item: Item {
    (kept.get(item) else 0) + asked_of(work, payer, item) <= Int.max_value()
  }

  claim has_added(kept, old kept, work, payer, rates)
  claim write_offs.size == work.size
  claim every at, line in work {
    write_offs[at]
      == if line.payer == payer {
        loss_at(old kept, work, payer, rates, at)
      } else {
        (old write_offs)[at]
      }
  }

  listed = index_of(rates)
  for at, line in work {
    invariant has_added(kept, old kept, work[..at], payer, rates)
    invariant every i, each in work {
      write_offs[i]
        == if i < at and each.payer == payer {
          loss_at(old kept, work, payer, rates, i)
        } else {
          (old write_offs)[i]
        }
    }

    prove every item: Item {
      asked_of(work[..at + 1], payer, item)
        == asked_of(work[..at], payer, item)
          + if line.payer == payer and line.item == item { line.amount } else { 0 }
    }

    prove asked_of(work[..at + 1], payer, line.item) <= asked_of(work, payer, line.item)
    if line.payer != payer { continue }

    earlier = kept.get(line.item) else 0
    var keeps = line.amount
    if (listed.get(line.item) else unlisted_rate(rates, line.item)) is some(rate) {
      keeps = min(line.amount, max(rate - earlier, 0))
      if keeps < line.amount {
        write_offs[at] = WriteOff { amount: line.amount - keeps, rate }
      }
    }

    kept[line.item] = earlier + keeps
  }
}

fn index_of(rates: Rates) -> Map<Item, Cents> {
  proved require are_well_named(rates.parts) and are_well_named(rates.steps)
  claim every name: Text { result.get(:part(name)) == listed_in(rates.parts, name) }
  claim every name: Text { result.get(:step(name)) == listed_in(rates.steps, name) }
  claim not result.has(:travel)

  var listed = Map<Item, Cents>()
  for rate in rates.parts { listed[:part(rate.name)] = rate.amount }
  for rate in rates.steps { listed[:step(rate.name)] = rate.amount }
  listed
}

fn unlisted_rate(rates: Rates, item: Item) -> Cents? {
  match item {
    :part(_) => none
    :step(_) => rates.unlisted_step
    :travel => rates.travel
  }
}
