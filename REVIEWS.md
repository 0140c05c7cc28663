# Reviews

## 2027-01-07, at 40d5b6e
**No bug was found.**

### What was tried
All of it went through the C interface of a `stet build`, from callers that aren't committed. A release build wasn't tried.
- 200,000 drawn claims agreed with a separate model on every share, outcome, cover, reason, waiver and case for replacing. They had month ends, leap days, the years 0 and 9999, ties, amounts of 0 and near 64 bits, reused names, and names with a zero byte or an accent.
- Shuffling the lines and reversing the warranties changed no total. A like-for-like replacement anywhere in the history never cost the customer more.
- Bad dates, negative amounts and unknown kinds stopped only their own call, as did reaching the heap's limit. The address sanitizer found no leak, and four threads that shared one input gave the same provider's share.
- A claim of 1,000,000 lines took 1.4 s. 1,000 faults with 1,000 trips took 200 to 380 MB, where README.md said about 200.
- A history of 100,000 authorized replacements of the faulty part, and then 100,000 repairs of another, took 106 s for one line. No machine has such a history, and 100 of each took 0.06 s for 100 lines and 10 faults.

### For the owner to decide
Each of these follows README.md or NOTES.md, but could cost someone money with no warning. The likeliest come first. They use the sample washer, bought on 2022-03-15, with a defect that's reported on 2026-11-30 unless another day is given.

1. **Padding a claim earns the waiver.** This bears on the open question in NOTES.md. With the sample rates and a waiver at 300.00, a door at 40.00 costs the provider 15.00 and the customer 25.00. Add "test" at 260.00, which its rate of 0 writes off whole. The bill is still 40.00, but the deductible is waived and the provider pays it all. The ticket says that a smaller repair pays the deductible.
2. **A used-up limit takes the provider's rates with it.** With the sample rates, a pump at 400.00 costs the customer 47.99 if a cent of the limit is left, and 400.00 if none is.
3. **Sending proof costs the customer, unless the caller restores the limit.** Start the extension on 2024-03-15, with 285.00 left of its limit. On the ticket's motor repair of 310.00 with no purchase date, the provider pays 285.00 and the customer 25.00. Decided again with the date and the 0 that's now left, the customer pays 130.00.
4. **A name that's spelled another way is another part.** On 2028-06-01, a "Motor" at 180.00 is refused, though the maker owes it. On 2023-06-01, the maker pays for a "Filter", which is excluded.
5. **What's entered twice counts twice.** With no rates, the motor's line of 180.00 twice costs the maker 360.00, and makes a case for replacing a machine of 600.00. One motor → motor repair that's recorded twice makes a case of repeated failure, and gives no `Problem`.
6. **Steps are known by name alone.** On 2023-05-01 with the sample rates, "fit pump" at 900.00 costs the maker 35.00, but 60 unlisted steps at 15.00 cost it 900.00. With no rates, "fit part" at 35.00 for a pump and at 70.00 for a door is one step, and the technician loses 35.00.
7. **A reused name takes cover away.** A motor at 180.00 that's reported on 2028-06-01 is refused if the history has only pump → motor. So it is if motor → motor B and pump → motor both come after the report.
8. **A repair that's in its own history pays for itself.** A pump and its fitting, at 85.00 on 2028-06-01, move from the customer to the maker if the history has pump → pump on that day.
9. **A purchase date isn't checked against the other dates.** If it's mistyped as 2032-03-15, the motor repair of 310.00 is refused, with no `Problem` and no request for proof.
10. **Work that found nothing can make a case for a new machine.** Take a warranty that covers `no_fault_found`, and a machine of 500.00. Labor of 300.00 that finds nothing makes no case. It does if the claim also lists a defective knob, with no line for it.
11. **A waiver may save nothing.** With 50.00 left of the limit and a waiver at 300.00, the motor repair of 310.00 is said to be waived. The customer pays 80.00 either way.

## 2027-01-07, at fd4c681
**No bug was found.** This review looked where the one above didn't.

### What was tried
All of it went through the C interface of a `stet release`, from callers that aren't committed.
- On 60,000 drawn claims, the release gave the same whole decision as a `stet build`. It also did with garbage in the padding and in unset optional values, with equal lists sharing their memory, and with every name and list ending at an unreadable page. It changed no input. claims_job and boundary_test pass on it too.
- Each of those claims was decided again with one thing changed. Another warranty, more limit, a lower deductible, a lower amount for the waiver, or a replacement under a new name anywhere in the history never cost the customer more. Giving every new part its original's name changed nothing. Splitting the part and travel lines, and doubling the labor lines, changed no share or case for replacing.
- The sample's periods of 2, 5 and 10 years ended on the right day, for each day of purchase from 2020 through 2023.
- All 1,023 combinations of the ten problems gave one that was there, with the right index and words. 4,323 names with good or bad UTF-8 at each offset were accepted or stopped as they should be.
- Failing each allocation of a call in turn gave a status and leaked nothing. A million calls stayed near 2 MB with no heap, with one shared heap, and on eight threads with stacks of 96 KB and a bad date in every other claim. Valgrind found nothing in a shorter run.
- Each of these took under a second: 3,000 warranties, a warranty that lists 50,000 parts against 10,000 lines, 200,000 tied lines, and 200,000 rates and lines whose long names differ only in the middle.

### For the owner to decide
Each of these follows README.md, NOTES.md or the C headers, but could hurt someone with no warning. Those that matter most come first. They use the sample washer, bought on 2022-03-15, with a defect that's reported on 2026-11-30 unless another day is given. "The motor repair" is the ticket's, of 310.00.

1. **One bad claim destroys the earlier decisions on its heap.** Decide the motor repair with the sample rates, and then, with the same heap, a claim that's dated November 31. The first decision's lines are freed, and the next good claim on that heap gives `warranty_HEAP_LOST`. After a claim for 7.77 on a new heap, the first decision's maker's share of the part read 7.77, where it had been 150.00. warranty_rt.h warns of this, but README.md says only that a bad value "stops the call". The sample job is safe, since it has a heap for each claim.
2. **A warranty that names a replacement part doesn't apply to it.** The history has pump → pump B on 2023-01-10, and an extension starts on 2024-03-15. If that's for only "pump B", a pump B at 100.00 is refused. If it's for all except "pump B", the provider pays 75.00. Neither gives a `Problem`.
3. **A fault with no line moves the travel to the maker.** On 2023-05-01, a filter at 12.50 and a trip at 40.00 are both the customer's. List a defective knob too, with no part or labor, and the maker pays the 40.00.
4. **Sending proof can take away the case for a new machine.** Take the motor repair with the sample rates, a machine of 480.00, and an extension that starts on 2024-03-15. With no purchase date it's too costly, at 298.00. With the date, the maker's rate brings it to 268.00, and there's no case. "open cabinet", which was called covered, then costs the customer 25.00, though their total is the same.
5. **The customer can be charged for a step that the covered repair needed anyway.** On 2023-05-01 with the sample rates, "open cabinet" at 30.00 for both a pump and a filter costs the customer nothing. Ask just the maker's rate of 20.00 on the pump's line, and the customer pays the 10.00 that was written off. Ask 30.00 for the pump and 90.00 for the filter, and they pay 60.00.
6. **A missing record takes cover away.** If the history has motor B → motor C, but lacks motor → motor B, a motor C at 180.00 on 2028-06-01 is refused, though the maker owes it.
7. **One visit can count as two failures.** A motor that's mended and then replaced, both on 2025-01-10, makes a case of repeated failure at its next fault.
8. **A purchase that's dated after a past repair is believed.** With a repair on 2023-01-10 and the purchase given as 2026-03-15, the maker pays all of the motor repair, and not 180.00. This is the maker's side of case 9 above.
9. **A new extension shares the old one's limit.** Add a second extension from 2027-03-15, and leave the limit at the 0 that's left of the first. A door at 200.00 on 2028-06-01 is refused.
10. **A 0 that stands for "unknown" makes a case for a new machine.** With a price of 0, a covered knob at 1.00 is too costly. With `replace_after_repairs` set to 0, it's a repeated failure after 0 repairs.
