import ../tests/support/washer { labor, part, travel }

// Returns each line's overlap, given who covers each line.
fn overlaps_of(lines: [Line], payers: [Payer?]) -> List<Overlap?> {
  var drafts = List.filled_by(lines.size, at => Draft {
    line: lines[at],
    answers: [],
    payer: payers[at],
    may_gain_cover: false,
  })

  remove_overlap(edit drafts)
  drafts.map(draft => draft.overlap)
}

test "the first of equally covered lines keeps a step" {
  lines = [labor(0, "open", 20), labor(0, "fit", 50), labor(1, "open", 20), labor(2, "open", 15)]
  expect overlaps_of(lines, [none, none, none, none])
    == [none, none, Overlap { line: 0, amount: 20 }, Overlap { line: 0, amount: 15 }]
}

test "the best covered line keeps a step, and a dearer one keeps only the difference" {
  lines = [labor(0, "open", 30), labor(1, "open", 25), labor(2, "open", 20)]
  expect overlaps_of(lines, [none, :provider, :maker])
    == [Overlap { line: 1, amount: 25 }, Overlap { line: 2, amount: 20 }, none]
}

test "a free step takes nothing from another line" {
  expect overlaps_of([labor(0, "open", 0), labor(1, "open", 20)], [none, none]) == [none, none]
}

test "parts and travel never overlap" {
  lines = [part(0, 10), part(0, 10), travel(40), travel(40)]
  expect overlaps_of(lines, [none, none, none, none]).all(overlap => overlap is none)
}
