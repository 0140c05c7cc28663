import ../tests/washer { claim_on, defect, washer, washer_terms }

// Returns the reasons of each cover in turn, for the claim's first fault.
fn reasons(terms: Terms, machine: Machine, repair: Claim, cost: Cost) -> List<List<Reason>> {
  answers_for(terms, machine, repair, 0, cost).map(answer => answer.reasons)
}

test "the motor's own warranty outlasts the others, but only for the part" {
  repair = claim_on("2027-01-07", [defect("motor")], [])
  expect reasons(washer_terms(), washer(), repair, :part) == [[:expired], [], [:expired]]
  expect reasons(washer_terms(), washer(), repair, each(Cost.labor, Cost.travel))
    == [[:expired], [:cost_not_covered], [:expired]]
}

test "a warranty is only for the parts in its scope" {
  repair = claim_on("2021-01-01", [defect("filter")], [])
  expect reasons(washer_terms(), washer(), repair, :part)
    == [[:part_not_covered], [:part_not_covered], [:part_not_covered, :not_started]]
}

test "one reason doesn't hide another" {
  var repair = claim_on("2031-01-01", [Fault { part: "filter", cause: :misuse }], [])
  repair.is_technician_authorized = false
  machine = Machine { ..washer(), is_used_commercially: true }

  expect reasons(washer_terms(), machine, repair, :part)[0] == [
    :part_not_covered,
    :expired,
    :cause_not_covered,
    :commercial_use,
    :technician_not_authorized,
  ]
}

test "a warranty may allow commercial use and any technician" {
  var terms = washer_terms()
  terms.warranties[0].conditions.allows_commercial_use = true
  terms.warranties[1].conditions.allows_any_technician = true
  repair = Claim {
    ..claim_on("2021-01-01", [defect("motor")], []),
    is_technician_authorized: false,
  }

  machine = Machine { ..washer(), is_used_commercially: true }

  expect reasons(terms, machine, repair, :part)[..2]
    == [[:technician_not_authorized], [:commercial_use]]
}

test "without a purchase date, no warranty is called expired" {
  repair = claim_on("2099-01-01", [defect("motor")], [])
  machine = Machine { ..washer(), purchased_on: none }
  expect reasons(washer_terms(), machine, repair, :labor)
    == [[:purchase_date_missing], [:cost_not_covered], [:purchase_date_missing]]
}
