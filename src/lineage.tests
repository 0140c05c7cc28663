import ../tests/support/washer { date, mended, replaced }

const day = "2021-01-01"

fn next_day() -> Date { date("2021-01-02") }

test "a part with no history is the original" {
  history = [replaced("pump", "pump 2", day)]
  expect lineage_of(history, "motor") == Lineage { original: "motor", repairs: [] }
  expect not was_replaced_before(history, "motor", next_day())
}

test "a part is followed through renames, like-for-like swaps and repairs on the same day" {
  history = [
    replaced("motor", "motor 2", day),
    replaced("pump", "pump 2", day),
    mended("motor 2", day),
    replaced("motor 2", "motor 2", day),
    replaced("motor 2", "motor 3", day),
  ]

  expect lineage_of(history, "motor 3") == Lineage { original: "motor", repairs: [4, 3, 2, 0] }
  expect was_replaced_before(history, each("motor", "motor 2", "pump"), next_day())
  expect not was_replaced_before(history, each("motor 3", "pump 2"), next_day())
}

test "a name may come back" {
  history = [replaced("a", "b", day), replaced("b", "a", day)]
  expect lineage_of(history, "a") == Lineage { original: "a", repairs: [1, 0] }
  expect was_replaced_before(history, "b", next_day())
    and not was_replaced_before(history, "a", next_day())
}
