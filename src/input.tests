test Problem.describe {
  :no_faults                   => "the claim lists no faults"
  :fault_without_part(1)       => "fault 1 doesn't name a part"
  :line_without_fault(2)       => "line 2 is for a fault that the claim doesn't list"
  :labor_without_step(3)       => "line 3 doesn't name its step of labor"
  :total_too_large             => "the claim's total doesn't fit in 64 bits"
  :past_repair_without_part(4) => "past repair 4 has a part with no name"
  :history_out_of_order(5)     => "past repair 5 is older than the one before it"
  :purchase_after_report       => "the purchase date is after the day of the report"
}

test "a clash is described by both of its repairs" {
  clash = Clash { repair: 7, earlier: 6 }
  expect Problem.already_taken_out(clash).describe()
    == "past repair 7 works on a part that past repair 6 already took out"
  expect Problem.name_in_use(clash).describe()
    == "past repair 7 fits a part whose name past repair 6 left in use"
}

test "a bad rate is described by its payer, its list and its index" {
  expect Problem.bad_rate(RateEntry { payer: :maker, list: :steps, index: 2 }).describe()
    == "entry 2 of the maker's rates for steps has an empty or repeated name"
  expect Problem.bad_rate(RateEntry { payer: :provider, list: :parts, index: 0 }).describe()
    == "entry 0 of the provider's rates for parts has an empty or repeated name"
}
