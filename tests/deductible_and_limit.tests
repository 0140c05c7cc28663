// How the lines use up the provider's deductible and limit.

import ../warranty { decide }
import ../src/line { Shares }
import ../src/terms { Terms }
import ./support/washer {
  claim_on, defect, labor, objection, outcomes, part, plain_terms, replacing, washer,
}

test "the deductible is taken once, from the first lines that the provider covers" {
  terms = Terms { ..plain_terms(), provider_deductible: 100_00 }
  decision = decide(terms, washer(), replacing("motor", "2025-01-01"))
  expect decision.shares == Shares { maker: 180_00, provider: 30_00, customer: 100_00 }
  expect outcomes(decision) == [:covered, :refused, :partly_covered]
  expect decision.lines[1].refusals.last() == :deductible(90_00)
  expect decision.lines[2].refusals.last() == :deductible(10_00)
}

test "the provider pays up to its limit, after the deductible" {
  terms = Terms { ..plain_terms(), provider_deductible: 50_00, provider_limit_left: 100_00 }
  decision = decide(terms, washer(), replacing("pump", "2025-01-01"))
  expect decision.shares == Shares { provider: 100_00, customer: 210_00 }
  expect outcomes(decision) == [:partly_covered, :refused, :refused]
  expect decision.lines[0].refusals.last_items(2) == [:deductible(50_00), :over_limit(30_00)]
}

test "a limit that's used up is listed beside other reasons, and doesn't bind the maker" {
  terms = Terms { ..plain_terms(), provider_limit_left: 0 }
  decision = decide(terms, washer(), replacing("motor", "2028-01-01"))
  expect decision.shares == Shares { maker: 180_00, customer: 130_00 }
  expect decision.lines[1].refusals.last_items(2)
    == [objection(:warranty(2), :expired), objection(:warranty(2), :limit_used_up)]
}

test "removed labor uses none of the deductible or the limit" {
  terms = Terms { ..plain_terms(), provider_deductible: 30_00, provider_limit_left: 40_00 }
  lines = [labor(0, "open", 20_00), labor(0, "open", 20_00), part(0, 50_00)]
  decision = decide(terms, washer(), claim_on("2025-01-01", [defect("pump")], lines))
  expect decision.shares == Shares { provider: 40_00, customer: 30_00 }
}
