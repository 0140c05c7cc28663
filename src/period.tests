import ../tests/support/washer { date }

fn first_year(purchase: Str, day: Str) -> Timing {
  timing(:months_after_purchase(0), 12, date(purchase), date(day))
}

test "a year's cover runs from the purchase to the day before its anniversary" {
  expect first_year("2024-03-15", "2024-03-14") == :early
  expect first_year("2024-03-15", "2024-03-15") == :inside
  expect first_year("2024-03-15", "2025-03-14") == :inside
  expect first_year("2024-03-15", "2025-03-15") == :late
}

test "cover from a leap day lasts through February" {
  expect first_year("2024-02-29", "2025-02-28") == :inside
  expect first_year("2024-02-29", "2025-03-01") == :late
}

test "cover may run past the last date there is" {
  expect first_year("9999-06-01", "9999-12-31") == :inside
  expect timing(:on(date("0000-01-01")), u32.max_value(), none, date("9999-12-31")) == :inside
}

test "only cover that runs from the purchase needs its date" {
  day = date("2025-01-01")
  expect timing(:months_after_purchase(each(0, 24)), 12, none, day) == :unknown
  expect timing(:on(day), 12, none, day) == :inside
}

test "an extension begins on the day that the warranty before it has ended" {
  purchase = date(each("2023-01-31", "2023-02-28", "2024-02-29", "2023-12-01"))
  months = each(u32(1), 12, 13)
  for day in purchase.through(date("2025-06-01")) {
    has_ended = timing(:months_after_purchase(0), months, purchase, day) == :late
    expect has_ended == (timing(:months_after_purchase(months), 60, purchase, day) == :inside)
  }
}
