// Proves what each item's lines keep between them, and compares two decisions item by item.

import ../line { LineDecision }
import ../rates { Item }
import ../rules/bill_rules { are_net_of_overlap, covered_lines, makers_lines, paid_for }
import ../rules/cover_rules { Case }
import ../rules/overlap_rules { charges_for, rank }
import ../rules/rate_rules {
  Work, are_capped, asked_of, fit, has_no_room, is_within_rates, item_for, kept_for, paid_by,
  rate_for, rate_in, work_of,
}
import ../terms { Payer, Terms }
import ./bill { step_grows_with_cover }

// All that a payer's lines ask for an item is capped as if it were one line.
proof fn item_is_capped_so_far(
  decided: [LineDecision],
  terms: Terms,
  work: [Work],
  payer: Payer,
  item: Item,
  count: Int,
) {
  require are_capped(decided, terms, work) and 0 <= count <= work.size

  spec used = if payer == :maker {
    0
  } else {
    fit(asked_of(work, :maker, item), rate_in(terms.maker_rates, item), 0)
  }

  claim kept_for(decided, work[..count], payer, item)
    == fit(asked_of(work[..count], payer, item), rate_for(terms, payer, item), used)

  if count > 0 {
    last = count - 1
    item_is_capped_so_far(decided, terms, work, payer, item, last)
    counts = work[last].payer == payer and work[last].item == item
    prove asked_of(work[..count], payer, item)
      == asked_of(work[..last], payer, item) + if counts { work[last].amount } else { 0 }
    prove kept_for(decided, work[..count], payer, item)
      == kept_for(decided, work[..last], payer, item)
        + if counts { decided[last].shares.sum() } else { 0 }
  }
}

pub proof fn rates_are_kept_to(decided: [LineDecision], terms: Terms, work: [Work]) {
  require are_capped(decided, terms, work)
  require every at, line in decided { line.is_paid_by(work[at].payer) }

  claim every item: Item { is_within_rates(item, decided, terms, work) } by {
    item_is_capped_so_far(decided, terms, work, :maker, item, work.size)
    item_is_capped_so_far(decided, terms, work, :provider, item, work.size)
    prove paid_by(:maker, item, decided, work) <= kept_for(decided, work, :maker, item)
    prove paid_by(:provider, item, decided, work) <= kept_for(decided, work, :provider, item)
  }

  claim every at, line in decided {
    line.written_off == 0 or has_no_room(at, decided, terms, work)
  } by {
    item_is_capped_so_far(decided, terms, work, :maker, work[at].item, work.size)
    item_is_capped_so_far(decided, terms, work, :provider, work[at].item, work.size)
  }
}

// The cases have the same terms, lines and items, and no line has a worse payer in the second.
pub spec fn has_no_less_cover(before: Case, after: Case) -> Bool {
  after.terms == before.terms
    and after.repair.lines == before.repair.lines
    and every line in before.repair.lines {
      item_for(after, line.charge) == item_for(before, line.charge)
        and rank(after.payer(line.charge)) <= rank(before.payer(line.charge))
    }
}

// What `decide` claims of its lines' money, before the deductible and the limit.
pub spec fn are_shared_out(decided: [LineDecision], case: Case) -> Bool {
  are_net_of_overlap(decided, case.repair.lines, case.payers())
    and are_capped(decided, case.terms, work_of(case))
    and every at, line in decided { line.is_paid_by(case.payer(case.repair.lines[at].charge)) }
}

// With better cover, the maker pays no less. Nor do the maker and the technician bear less between
// them, so no more is left for the provider and the customer.
pub proof fn better_cover_leaves_less(
  before: Case,
  after: Case,
  was: [LineDecision],
  now: [LineDecision],
) {
  require has_no_less_cover(before, after)
  require are_shared_out(was, before) and are_shared_out(now, after)
  claim was.sum(line => line.shares.maker) <= now.sum(line => line.shares.maker)
  claim was.sum(line => line.shares.maker) + was.sum(line => line.written_off)
    <= now.sum(line => line.shares.maker) + now.sum(line => line.written_off)

  items = items_of(before)
  prove items_of(after) == items
  prove every item: Item {
    total_for(item, items, makers_of(was)) <= total_for(item, items, makers_of(now))
      and total_for(item, items, borne_of(was)) <= total_for(item, items, borne_of(now))
  } by {
    item_is_borne(was, before, item)
    item_is_borne(now, after, item)
    item_grows_with_cover(before, after, was, now, item)
  }

  compare_by_item(items, makers_of(was), makers_of(now))
  compare_by_item(items, borne_of(was), borne_of(now))
}

spec fn items_of(case: Case) -> [Item] { work_of(case).map(line => line.item) }

spec fn makers_of(decided: [LineDecision]) -> [Int] { decided.map(line => Int(line.shares.maker)) }

// What the maker and the technician bear of each line.
spec fn borne_of(decided: [LineDecision]) -> [Int] {
  decided.map(line => line.shares.maker + line.written_off)
}

spec fn total_for(item: Item, items: [Item], amounts: [Int]) -> Int {
  range_list(0, items.size).sum(at => if items[at] == item { amounts.get(at) else 0 } else { 0 })
}

proof fn item_is_borne(decided: [LineDecision], case: Case, item: Item) {
  require are_shared_out(decided, case)

  spec work = work_of(case)
  spec of_maker = asked_of(work, :maker, item)
  spec of_provider = asked_of(work, :provider, item)
  spec makers = fit(of_maker, rate_in(case.terms.maker_rates, item), 0)
  spec providers = fit(of_provider, rate_in(case.terms.provider_rates, item), makers)
  claim total_for(item, items_of(case), makers_of(decided)) == makers
  claim total_for(item, items_of(case), borne_of(decided)) == of_maker + of_provider - providers

  item_is_capped_so_far(decided, case.terms, work, :maker, item, work.size)
  item_is_capped_so_far(decided, case.terms, work, :provider, item, work.size)
  prove every at, line in decided { line.is_paid_by(work[at].payer) }
  prove every at, line in decided { work[at].payer is not none or line.written_off == 0 }
  prove total_for(item, items_of(case), makers_of(decided)) == kept_for(decided, work, :maker, item)
  prove total_for(item, items_of(case), borne_of(decided))
      + kept_for(decided, work, :provider, item)
    == of_maker + of_provider
}

// Before rates, no less of an item is asked of the maker, or of the two payers together.
proof fn item_grows_with_cover(
  before: Case,
  after: Case,
  was: [LineDecision],
  now: [LineDecision],
  item: Item,
) {
  require has_no_less_cover(before, after)
  require are_net_of_overlap(was, before.repair.lines, before.payers())
  require are_net_of_overlap(now, after.repair.lines, after.payers())

  spec worse = work_of(before)
  spec better = work_of(after)
  claim asked_of(worse, :maker, item) <= asked_of(better, :maker, item)
  claim asked_of(worse, :maker, item) + asked_of(worse, :provider, item)
    <= asked_of(better, :maker, item) + asked_of(better, :provider, item)

  if item is :step(step) {
    lines = before.repair.lines
    step_is_asked(was, before, step)
    step_is_asked(now, after, step)
    step_grows_with_cover(step, lines, was, now, before.payers(), after.payers())
  } else {
    prove every at, line in worse {
      better[at].item == line.item and rank(better[at].payer) <= rank(line.payer)
    }

    prove every at, line in worse { line.item != item or better[at].amount == line.amount }
  }
}

proof fn step_is_asked(decided: [LineDecision], case: Case, step: Text) {
  require are_net_of_overlap(decided, case.repair.lines, case.payers())

  spec work = work_of(case)
  spec lines = case.repair.lines
  spec of_maker = asked_of(work, :maker, :step(step))
  claim of_maker == paid_for(step, lines, decided, makers_lines(case.payers()))
  claim of_maker + asked_of(work, :provider, :step(step))
    == paid_for(step, lines, decided, covered_lines(case.payers()))

  prove every at, line in work { (line.item == :step(step)) == charges_for(lines, at, step) }
  prove every at, line in work { line.amount == decided[at].before_rates() }
}

// If no item's total is larger, the whole isn't.
proof fn compare_by_item(items: [Item], less: [Int], more: [Int]) {
  require less.size == items.size and more.size == items.size
  require every item: Item { total_for(item, items, less) <= total_for(item, items, more) }
  claim less.sum() <= more.sum()

  compare_among(items, items, less, more)
  prove total_among(items, items, less) == less.sum()
  prove total_among(items, items, more) == more.sum()
}

spec fn total_among(chosen: [Item], items: [Item], amounts: [Int]) -> Int {
  range_list(0, items.size)
    .sum(at => if chosen.has(items[at]) { amounts.get(at) else 0 } else { 0 })
}

proof fn compare_among(chosen: [Item], items: [Item], less: [Int], more: [Int]) {
  require every item: Item { total_for(item, items, less) <= total_for(item, items, more) }
  claim total_among(chosen, items, less) <= total_among(chosen, items, more)

  if chosen.last() is some(item) {
    fewer = chosen[..chosen.size - 1]
    compare_among(fewer, items, less, more)
    prove every other in items { chosen.has(other) == (fewer.has(other) or other == item) }
    if not fewer.has(item) {
      prove total_among(chosen, items, less)
        == total_among(fewer, items, less) + total_for(item, items, less)
      prove total_among(chosen, items, more)
        == total_among(fewer, items, more) + total_for(item, items, more)
    }
  }
}
