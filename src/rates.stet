// Caps covered work at its payer's agreed rates.

import ./lineage { lineage_of }
import ./overlap { Overlap }
import ./repair { Charge, Claim, Machine }
import ./terms { Cents, Payer, Rates, Terms }

// What a rate is for. A part goes by the name that it had when the machine was new.
pub type Item = part(Text) | step(Text) | travel

// An amount that the technician bears, because it doesn't fit in this rate of the line's payer.
// That's the full rate, which other lines for the same item may have used.
pub data WriteOff { amount: Cents, rate: Cents }

// A line as rates see it, with the amount that overlap leaves.
data Work { item: Item, payer: Payer?, amount: Cents }

// Returns what's written off each line, given who covers it and its overlap.
pub fn find_write_offs(
  terms: Terms,
  machine: Machine,
  repair: Claim,
  payers: [Payer?],
  overlaps: [Overlap?],
) -> List<WriteOff?> {
  require payers.size == repair.lines.size and overlaps.size == repair.lines.size

  var write_offs: List<WriteOff?> = List.filled(repair.lines.size, none)
  if terms.maker_rates == Rates {} and terms.provider_rates == Rates {} { return write_offs }

  work = List.filled_by(repair.lines.size, at => Work {
    item: item_of(machine, repair, repair.lines[at].charge),
    payer: payers[at],
    amount: repair.lines[at].amount - (overlaps[at]?.amount else 0),
  })

  // The maker's lines go first, so what they keep counts against the provider's rates.
  var kept = Map<Item, Cents>()
  cap_lines(work, :maker, terms.maker_rates, edit kept, edit write_offs)
  cap_lines(work, :provider, terms.provider_rates, edit kept, edit write_offs)
  write_offs
}

fn item_of(machine: Machine, repair: Claim, charge: Charge) -> Item {
  match charge {
    :part(fault) => :part(lineage_of(machine.history, repair.faults[fault].part).original)
    :labor(labor) => :step(labor.step)
    :travel => :travel
  }
}

// Takes one payer's lines in order. Each keeps what fits in the rate, after all that's been kept
// for its item.
fn cap_lines(
  work: [Work],
  payer: Payer,
  rates: Rates,
  edit kept: Map<Item, Cents>,
  edit write_offs: List<WriteOff?>,
) {
  listed = index_of(rates)
  for at, line in work {
    if line.payer != payer { continue }

    earlier = kept.get(line.item) else 0
    var keeps = line.amount
    if (listed.get(line.item) else unlisted_rate(rates, line.item)) is some(rate) {
      keeps = min(line.amount, max(rate - earlier, 0))
      if keeps < line.amount {
        write_offs[at] = WriteOff { amount: line.amount - keeps, rate }
      }
    }

    kept[line.item] = earlier + keeps
  }
}

fn index_of(rates: Rates) -> Map<Item, Cents> {
  var listed = Map<Item, Cents>()
  for rate in rates.parts { listed[:part(rate.name)] = rate.amount }
  for rate in rates.steps { listed[:step(rate.name)] = rate.amount }
  listed
}

fn unlisted_rate(rates: Rates, item: Item) -> Cents? {
  match item {
    :part(_) => none
    :step(_) => rates.unlisted_step
    :travel => rates.travel
  }
}
