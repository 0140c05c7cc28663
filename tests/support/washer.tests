// The washing machine that the example tests share, and short ways to write their claims and
// answers. It was bought on 2022-03-15.

import time { Date }
import ../../warranty { Decision }
import ../../src/cover { Reason, Source }
import ../../src/line { Objection, Outcome, Refusal }
import ../../src/repair { Claim, Fault, Labor, Line, Machine, PastRepair }
import ../../src/terms { Cents, Conditions, Rate, Rates, Terms, Warranty }

pub fn date(text: Str) -> Date { Date.parse(text) else panic("{text} isn't a date") }

// Warranty 0 is for two years, on everything but the filter.
pub fn general() -> Warranty {
  Warranty {
    payer: :maker,
    start: :months_after_purchase(0),
    scope: :all_except(["filter"]),
    conditions: Conditions {
      part_months: 24,
      labor_months: 24,
      travel_months: 24,
      causes: [:defect],
    },
  }
}

// Warranty 1 is for ten years, on the motor itself and not the work of fitting it.
pub fn motor() -> Warranty {
  Warranty {
    payer: :maker,
    start: :months_after_purchase(0),
    scope: :only(["motor"]),
    conditions: Conditions { part_months: 120, causes: [:defect] },
  }
}

// Warranty 2 is for the three years after the general one, and includes accidents.
pub fn extension() -> Warranty {
  Warranty {
    payer: :provider,
    start: :months_after_purchase(24),
    scope: :all_except(["filter"]),
    conditions: Conditions {
      part_months: 36,
      labor_months: 36,
      travel_months: 36,
      causes: [:defect, :accident],
    },
  }
}

// These have no deductible, limit or thresholds. A new part has a year's cover, on the part and the
// labor.
pub fn plain_terms() -> Terms {
  Terms {
    warranties: [general(), motor(), extension()],
    replaced_part_cover: Conditions { part_months: 12, labor_months: 12, causes: [:defect] },
  }
}

// These terms, and the rates below, are those in hosts/c/.
pub fn sample_terms() -> Terms {
  Terms {
    ..plain_terms(),
    provider_deductible: 25_00,
    provider_limit_left: 500_00,
    replace_after_repairs: 2,
    replace_at_percent: 60,
  }
}

pub fn rate(name: Str, amount: Cents) -> Rate { Rate { name, amount } }

pub fn with_sample_rates(terms: Terms) -> Terms {
  Terms {
    ..terms,
    maker_rates: Rates {
      parts: [rate("motor", 150_00), rate("pump", 45_00), rate("motor B", 170_00)],
      steps: [rate("open cabinet", 20_00), rate("fit pump", 35_00)],
      unlisted_step: 15_00,
      travel: 30_00,
    },
    provider_rates: Rates {
      parts: [rate("pump", 48_00)],
      steps: [rate("open cabinet", 28_00), rate("fit motor", 55_00), rate("test", 0)],
      travel: 35_00,
    },
  }
}

pub fn rated_terms() -> Terms { with_sample_rates(sample_terms()) }

pub fn washer() -> Machine { Machine { purchased_on: date("2022-03-15") } }

pub fn washer_after(history: [PastRepair]) -> Machine { Machine { ..washer(), history } }

pub fn replaced(old_part: Str, new_part: Str, day: Str) -> PastRepair {
  PastRepair { on: date(day), part: old_part, fitted: new_part, is_technician_authorized: true }
}

pub fn mended(name: Str, day: Str) -> PastRepair {
  PastRepair { on: date(day), part: name, fitted: none, is_technician_authorized: true }
}

pub fn unauthorized(past: PastRepair) -> PastRepair {
  PastRepair { ..past, is_technician_authorized: false }
}

pub fn defect(part: Str) -> Fault { Fault { part, cause: :defect } }

pub fn claim_on(day: Str, faults: [Fault], lines: [Line]) -> Claim {
  Claim { reported_on: date(day), is_technician_authorized: true, faults, lines }
}

pub fn part(fault: Size, amount: Cents) -> Line { Line { charge: :part(fault), amount } }

pub fn labor(fault: Size, step: Str, amount: Cents) -> Line {
  Line { charge: :labor(Labor { fault, step }), amount }
}

pub fn travel(amount: Cents) -> Line { Line { charge: :travel, amount } }

// Replaces one defective part, with 180.00 for the part, 90.00 for labor and 40.00 for travel.
pub fn replacing(name: Str, day: Str) -> Claim {
  claim_on(day, [defect(name)], [part(0, 180_00), labor(0, "fit {name}", 90_00), travel(40_00)])
}

// A motor repair of 310.00, with two steps of labor.
pub fn motor_claim(trip: Cents = 40_00, day: Str = "2026-11-30") -> Claim {
  lines = [
    part(0, 180_00),
    labor(0, "open cabinet", 30_00),
    labor(0, "fit motor", 60_00),
    travel(trip),
  ]
  claim_on(day, [defect("motor")], lines)
}

pub fn with_motor_b() -> Machine { washer_after([replaced("motor", "motor B", "2023-01-10")]) }

// The same repair, on the washer whose motor is now motor B.
pub fn motor_b_claim(day: Str = "2026-11-30") -> Claim {
  Claim { ..motor_claim(day: day), faults: [defect("motor B")] }
}

pub fn outcomes(decision: Decision) -> List<Outcome> { decision.lines.map(line => line.outcome) }

pub fn objection(source: Source, reason: Reason, fault: Size = 0) -> Refusal {
  :cover(Objection { source, fault, reason })
}
