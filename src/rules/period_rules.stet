// Says which days are before a period of cover, and which are after it. This judges
// src/period.stet.

import time { Date }
import ../terms { Start }

// A period that runs from a missing date has no days before it or after it.
pub spec fn is_before_period(start: Start, purchased_on: Date?, day: Date) -> Bool {
  match start {
    :on(first_day) => not has_reached(day, first_day, 0)
    :months_after_purchase(delay) =>
      purchased_on is some(purchase) and not has_reached(day, purchase, delay)
  }
}

pub spec fn is_after_period(start: Start, months: Int, purchased_on: Date?, day: Date) -> Bool {
  match start {
    :on(first_day) => has_reached(day, first_day, months)
    :months_after_purchase(delay) =>
      purchased_on is some(purchase) and has_reached(day, purchase, delay + months)
  }
}

// Whether `day` is on or after the date that's this many months from `origin`. It reads the
// calendar as a person would, so a date such as February 30 is first reached on March 1.
spec fn has_reached(day: Date, origin: Date, months: Int) -> Bool {
  months_apart = 12 * (day.year - origin.year) + day.month - origin.month
  months_apart > months or months_apart == months and day.day >= origin.day
}
