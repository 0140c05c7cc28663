// Claims that are decided with agreed rates. The terms and the rates are those in hosts/c/.

import ../warranty { Decision, decide }
import ../src/input { Listing, Problem, RateEntry }
import ../src/repair { Claim, Machine, PastRepair }
import ../src/terms { Cents, Payer, Rate, Rates, Terms }
import ./washer { claim_on, date, defect, labor, mended, part, replaced, travel, washer_terms }

const reported_on = "2026-11-30"

fn rate(name: Str, amount: Cents) -> Rate { Rate { name, amount } }

fn rated_terms() -> Terms {
  Terms {
    ..washer_terms(),
    provider_deductible: 25_00,
    provider_limit_left: 500_00,
    replace_after_repairs: 2,
    replace_at_percent: 60,
    maker_rates: Rates {
      parts: [rate("motor", 150_00), rate("pump", 45_00), rate("motor B", 170_00)],
      steps: [rate("open cabinet", 20_00), rate("fit pump", 35_00)],
      unlisted_step: 15_00,
      travel: 30_00,
    },
    provider_rates: Rates {
      parts: [rate("pump", 48_00)],
      steps: [rate("open cabinet", 28_00), rate("fit motor", 55_00), rate("test", 0)],
      travel: 35_00,
    },
  }
}

fn machine_after(history: [PastRepair]) -> Machine {
  Machine { purchased_on: date("2022-03-15"), history }
}

fn with_motor_b() -> Machine { machine_after([replaced("motor", "motor B", "2023-01-10")]) }

fn motor_claim(day: Str = reported_on) -> Claim {
  lines = [
    part(0, 180_00),
    labor(0, "open cabinet", 30_00),
    labor(0, "fit motor", 60_00),
    travel(40_00),
  ]
  claim_on(day, [defect("motor B")], lines)
}

fn bad_rate_in(terms: Terms) -> (Payer, Listing, Size)? {
  _ = decide(terms, with_motor_b(), motor_claim()) catch :bad_rate(entry) {
    return (entry.payer, entry.list, entry.index)
  }

  none
}

test "the first bad rate is given: the maker's before the provider's, and parts before steps" {
  var terms = rated_terms()
  terms.provider_rates.steps.append([rate("test", 1), rate("", 1)])
  expect bad_rate_in(terms) == (:provider, :steps, 3)

  terms.provider_rates.parts.insert(0, rate("", 10_00))
  expect bad_rate_in(terms) == (:provider, :parts, 0)

  terms.maker_rates.steps.push(rate("open cabinet", 20_00))
  expect bad_rate_in(terms) == (:maker, :steps, 2)

  terms.maker_rates.parts.push(rate("pump", 1))
  expect bad_rate_in(terms) == (:maker, :parts, 3)
}

test "a name is only repeated if it's exactly the same, and in the same list" {
  var terms = rated_terms()
  terms.maker_rates.steps.push(rate(each("Fit pump", "fit pump ", " ", "pump", "fit motor"), 1))
  expect bad_rate_in(terms) is none
}

test "any other problem is given before a bad rate" {
  var terms = rated_terms()
  terms.maker_rates.steps.push(rate("open cabinet", 20_00))
  terms.provider_rates.parts.insert(0, rate("", 10_00))
  expect decide(terms, with_motor_b(), Claim { ..motor_claim(), faults: [] }) fails :no_faults

  unsorted = machine_after([mended("pump", "2023-01-02"), mended("door", "2023-01-01")])
  expect decide(terms, unsorted, motor_claim()) fails :history_out_of_order(1)

  visit = replaced("pump", "pump B", "2023-01-10")
  expect decide(terms, machine_after([visit, visit]), motor_claim()) fails :already_taken_out(_)
}
