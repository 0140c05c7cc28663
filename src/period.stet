// Places a day before, inside or after a period of cover.

import time { Date }
import ./rules/period_rules { is_after_period, is_before_period }
import ./terms { Start }

// It's `unknown` if the period runs from a purchase whose date is missing.
pub type Timing = early | inside | late | unknown

// A period includes its first day, and ends on the day before the same date `months` later. If that
// month has no such date, the period includes the whole month.
pub fn timing(start: Start, months: u32, purchased_on: Date?, day: Date) -> Timing {
  claim (result == :unknown) == (start is :months_after_purchase(_) and purchased_on is none)
  claim (result == :early) == is_before_period(start, purchased_on, day)
  claim (result == :late) == is_after_period(start, months, purchased_on, day)

  match start {
    :on(first_day) => timing_from(first_day, 0, months, day)
    :months_after_purchase(delay) => {
      purchase = purchased_on else return :unknown
      timing_from(purchase, delay, months, day)
    }
  }
}

// Both ends are counted from `origin`, so that a period which begins as another ends leaves no gap
// at the end of a short month. No end date is built, since it could be past the year 9999.
fn timing_from(origin: Date, delay: u32, months: u32, day: Date) -> Timing {
  if day < origin { return :early }

  elapsed = origin.months_until(day)
  if elapsed < delay { :early } else if elapsed < Int(delay) + months { :inside } else { :late }
}
