// Says what the agreed rates allow, from the caller's input alone. This judges src/rates.stet.

import ../line { LineDecision }
import ../rates { Item, WriteOff }
import ../repair { Charge }
import ../terms { Cents, Payer, Rate, Rates, Terms }
import ./cover_rules { Case }
import ./lineage_rules { original_of }
import ./overlap_rules { overlap_of }

// A line as rates see it, with the amount that overlap leaves.
pub spec data Work { item: Item, payer: Payer?, amount: Cents }

pub spec fn item_for(case: Case, charge: Charge) -> Item {
  match charge {
    :part(fault) => {
      found = case.repair.faults.get(fault) else return :part("")  // Such a claim isn't decided.
      :part(original_of(case.machine.history, found.part))
    }
    :labor(labor) => :step(labor.step)
    :travel => :travel
  }
}

// Each line's item and payer, and what overlap leaves of it.
pub spec fn work_of(case: Case) -> [Work] {
  opaque

  claim result.size == case.repair.lines.size
  claim every at, line in case.repair.lines {
    result[at].item == item_for(case, line.charge)
      and result[at].payer == case.payer(line.charge)
      and result[at].amount == line.amount - overlap_of(case.repair.lines, case.payers(), at)
  }

  lines = case.repair.lines
  range_list(0, lines.size).map(at => Work {
    item: item_for(case, lines[at].charge),
    payer: case.payer(lines[at].charge),
    amount: lines[at].amount - overlap_of(lines, case.payers(), at),
  })
}

// Work that nobody covers has no rate.
pub spec fn rate_for(terms: Terms, payer: Payer?, item: Item) -> Cents? {
  match payer {
    some(:maker) => rate_in(terms.maker_rates, item)
    some(:provider) => rate_in(terms.provider_rates, item)
    none => none
  }
}

pub spec fn rate_in(rates: Rates, item: Item) -> Cents? {
  opaque
  match item {
    :part(name) => listed_in(rates.parts, name)
    :step(name) => listed_in(rates.steps, name) else rates.unlisted_step
    :travel => rates.travel
  }
}

pub spec fn listed_in(rates: [Rate], name: Str) -> Cents? {
  rates.first_where(rate => rate.name == name)?.amount
}

// How much of an amount fits in a rate, when some of that rate is already used.
pub spec fn fit(amount: Int, rate: Cents?, used: Int) -> Int {
  if rate is some(most) { min(amount, max(most - used, 0)) } else { amount }
}

// What a payer's lines for an item come to, before rates.
pub spec fn asked_of(work: [Work], payer: Payer, item: Item) -> Int {
  claim result >= 0

  work.sum(line => if line.payer == payer and line.item == item { line.amount } else { 0 })
}

// What the lines ahead of this one keep for its item. All of the maker's are ahead of the
// provider's.
pub spec fn kept_ahead(terms: Terms, work: [Work], at: Int) -> Int {
  line = work.get(at) else return 0
  makers_rate = rate_in(terms.maker_rates, line.item)
  if line.payer == :maker {
    return fit(asked_of(work[..at], :maker, line.item), makers_rate, 0)
  }

  makers = fit(asked_of(work, :maker, line.item), makers_rate, 0)
  makers + fit(
    asked_of(work[..at], :provider, line.item),
    rate_in(terms.provider_rates, line.item),
    makers,
  )
}

// What comes off a line: all that doesn't fit in its own payer's rate, after the lines ahead of it.
pub spec fn write_off_of(terms: Terms, work: [Work], at: Int) -> WriteOff? {
  opaque
  line = try work.get(at)
  excess(line.amount, rate_for(terms, line.payer, line.item), kept_ahead(terms, work, at))
}

pub spec fn excess(amount: Cents, rate: Cents?, used: Int) -> WriteOff? {
  lost = amount - fit(amount, rate, used)
  if lost > 0 { WriteOff { amount: lost, rate: try rate } } else { none }
}

// Each line has lost just what it should to rates, and says so.
pub spec fn are_capped(decided: [LineDecision], terms: Terms, work: [Work]) -> Bool {
  decided.size == work.size and every at, line in decided {
    line.before_rates() == work[at].amount and line.writes_off(write_off_of(terms, work, at))
  }
}

// What a payer's lines keep for an item. The provider's keep it before the deductible and the
// limit.
pub spec fn kept_for(decided: [LineDecision], work: [Work], payer: Payer, item: Item) -> Int {
  range_list(0, work.size)
    .sum(
      at => if work[at].payer == payer and work[at].item == item and decided.get(at) is some(line) {
        line.shares.sum()
      } else {
        0
      }
    )
}

// Neither payer pays more for the item than its rate, over all of the claim's lines.
pub spec fn is_within_rates(
  item: Item,
  decided: [LineDecision],
  terms: Terms,
  work: [Work],
) -> Bool {
  opaque
  every payer: Payer {
    if rate_for(terms, payer, item) is some(rate) { paid_by(payer, item, decided, work) <= rate }
  }
}

pub spec fn paid_by(payer: Payer, item: Item, decided: [LineDecision], work: [Work]) -> Int {
  range_list(0, work.size).sum(at => if work[at].item == item and decided.get(at) is some(line) {
    if payer == :maker { line.shares.maker } else { line.shares.provider }
  } else {
    0
  })
}

// The line's payer has a rate for its item, and the lines that count against it keep all of it.
pub spec fn has_no_room(at: Int, decided: [LineDecision], terms: Terms, work: [Work]) -> Bool {
  opaque
  line = work.get(at) else return false
  rate = rate_for(terms, line.payer, line.item) else return false
  makers = kept_for(decided, work, :maker, line.item)
  if line.payer == :maker {
    makers >= rate
  } else {
    makers + kept_for(decided, work, :provider, line.item) >= rate
  }
}
