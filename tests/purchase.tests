// Purchase dates that can't be right, and those that can. The terms are those in hosts/c/.

import ../warranty { decide }
import ../src/line { Shares }
import ../src/repair { Machine }
import ./washer { date, mended, motor_claim, rate, sample_terms }

fn bought_on(day: Str) -> Machine { Machine { purchased_on: date(day) } }

test "a purchase after the day of the report isn't believed" {
  machine = bought_on(each("2032-03-15", "2026-12-01", "9999-12-31"))
  expect decide(sample_terms(), machine, motor_claim()) fails :purchase_after_report
}

test "a machine may fail on the day that it's bought" {
  decision = decide(sample_terms(), bought_on("2026-11-30"), motor_claim())
  expect decision.shares == Shares { maker: 310_00 }
}

test "a machine may be repaired before it's sold" {
  machine = Machine { ..bought_on("2026-03-15"), history: [mended("pump", "2023-01-10")] }
  expect decide(sample_terms(), machine, motor_claim()).shares == Shares { maker: 310_00 }
}

test "even a bad rate is given before a purchase after the report" {
  var terms = sample_terms()
  terms.maker_rates.parts.push(rate("", 10_00))
  expect decide(terms, bought_on("2032-03-15"), motor_claim()) fails :bad_rate(_)
}
