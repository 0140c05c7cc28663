import ../tests/support/washer { claim_on, defect, general, plain_terms, washer }
import ./terms { Cause }

// Returns the reasons of each cover in turn, for the claim's first fault.
fn reasons(terms: Terms, machine: Machine, repair: Claim, cost: Cost) -> List<List<Reason>> {
  answers_for(terms, machine, repair, 0, cost).map(answer => answer.reasons)
}

test "the motor's own warranty outlasts the others, but only for the part" {
  repair = claim_on("2029-01-07", [defect("motor")], [])
  expect reasons(plain_terms(), washer(), repair, :part) == [[:expired], [], [:expired]]
  expect reasons(plain_terms(), washer(), repair, each(Cost.labor, Cost.travel))
    == [[:expired], [:cost_not_covered], [:expired]]
}

test "a warranty is only for the parts in its scope" {
  repair = claim_on("2023-01-01", [defect("filter")], [])
  expect reasons(plain_terms(), washer(), repair, :part)
    == [[:part_not_covered], [:part_not_covered], [:part_not_covered, :not_started]]
}

test "every name in a scope counts, wherever it's listed" {
  listed: List<Text> = ["drum", "motor", "pump"]
  var terms = Terms { warranties: [general(), general()] }
  terms.warranties[0].scope = :only(listed)
  terms.warranties[1].scope = :all_except(listed)

  named = claim_on("2023-01-01", [defect(each(listed))], [])
  expect reasons(terms, washer(), named, :part) == [[], [:part_not_covered]]

  unnamed = claim_on("2023-01-01", [defect(each("door", "Motor", "motor 2", "moto"))], [])
  expect reasons(terms, washer(), unnamed, :part) == [[:part_not_covered], []]
}

test "a cover accepts the causes that it lists, and no others" {
  cause = each(Cause.all)
  var terms = Terms { warranties: [general(), general(), general(), general()] }
  terms.warranties[0].conditions.causes = [cause]
  terms.warranties[1].conditions.causes = Cause.all
  terms.warranties[2].conditions.causes = Cause.all.filter(other => other != cause)
  terms.warranties[3].conditions.causes = []

  repair = claim_on("2023-01-01", [Fault { part: "pump", cause }], [])
  expect reasons(terms, washer(), repair, each(Cost.all))
    == [[], [], [:cause_not_covered], [:cause_not_covered]]
}

test "one reason doesn't hide another" {
  var repair = claim_on("2033-01-01", [Fault { part: "filter", cause: :misuse }], [])
  repair.is_technician_authorized = false
  machine = Machine { ..washer(), is_used_commercially: true }

  expect reasons(plain_terms(), machine, repair, :part)[0] == [
    :part_not_covered,
    :expired,
    :cause_not_covered,
    :commercial_use,
    :technician_not_authorized,
  ]
}

test "a warranty may allow commercial use and any technician" {
  var terms = plain_terms()
  terms.warranties[0].conditions.allows_commercial_use = true
  terms.warranties[1].conditions.allows_any_technician = true
  repair = Claim {
    ..claim_on("2023-01-01", [defect("motor")], []),
    is_technician_authorized: false,
  }

  machine = Machine { ..washer(), is_used_commercially: true }

  expect reasons(terms, machine, repair, :part)[..2]
    == [[:technician_not_authorized], [:commercial_use]]
}

test "without a purchase date, no warranty is called expired" {
  repair = claim_on("2099-01-01", [defect("motor")], [])
  machine = Machine { ..washer(), purchased_on: none }
  expect reasons(plain_terms(), machine, repair, :labor)
    == [[:purchase_date_missing], [:cost_not_covered], [:purchase_date_missing]]
}

test "each reason has its own words for the customer" {
  expect Reason.all.map(reason => "{reason.name}: {reason.describe()}") == [
    "part_not_covered: this part isn't covered",
    "part_no_longer_fitted: this part was already taken out of the machine",
    "cost_not_covered: this kind of cost isn't covered",
    "purchase_date_missing: the purchase date is missing",
    "not_started: cover hasn't started",
    "expired: cover has ended",
    "cause_not_covered: this cause of failure isn't covered",
    "commercial_use: commercial use isn't covered",
    "technician_not_authorized: the technician isn't authorized",
    "limit_used_up: earlier claims have used up the limit",
    "fitted_by_unauthorized_technician: the part was fitted by an unauthorized technician",
  ]
}
