# Reviews

## 2027-01-07, at 40d5b6e
**No bug was found.**

### What was tried
All of it went through the C interface of a `stet build`, from callers that aren't committed. A release build wasn't tried.
- 200,000 drawn claims agreed with a separate model on every share, outcome, cover, reason, waiver and case for replacing. They had month ends, leap days, the years 0 and 9999, ties, amounts of 0 and near 64 bits, reused names, and names with a zero byte or an accent.
- Shuffling the lines and reversing the warranties changed no total. A like-for-like replacement anywhere in the history never cost the customer more.
- Bad dates, negative amounts and unknown kinds stopped only their own call, as did reaching the heap's limit. The address sanitizer found no leak, and four threads that shared one input gave the same provider's share.
- A claim of 1,000,000 lines took 1.4 s. 1,000 faults with 1,000 trips took 200 to 380 MB, where README.md said about 200.
- A history of 100,000 authorized replacements of the faulty part, and then 100,000 repairs of another, took 106 s for one line. No machine has such a history, and 100 of each took 0.06 s for 100 lines and 10 faults.

### For the owner to decide
Each of these follows README.md or NOTES.md, but could cost someone money with no warning. The likeliest come first. They use the sample washer, bought on 2022-03-15, with a defect that's reported on 2026-11-30 unless another day is given.

1. **Padding a claim earns the waiver.** This bears on the open question in NOTES.md. With the sample rates and a waiver at 300.00, a door at 40.00 costs the provider 15.00 and the customer 25.00. Add "test" at 260.00, which its rate of 0 writes off whole. The bill is still 40.00, but the deductible is waived and the provider pays it all. The ticket says that a smaller repair pays the deductible.
2. **A used-up limit takes the provider's rates with it.** With the sample rates, a pump at 400.00 costs the customer 47.99 if a cent of the limit is left, and 400.00 if none is.
3. **Sending proof costs the customer, unless the caller restores the limit.** Start the extension on 2024-03-15, with 285.00 left of its limit. On the ticket's motor repair of 310.00 with no purchase date, the provider pays 285.00 and the customer 25.00. Decided again with the date and the 0 that's now left, the customer pays 130.00.
4. **A name that's spelled another way is another part.** On 2028-06-01, a "Motor" at 180.00 is refused, though the maker owes it. On 2023-06-01, the maker pays for a "Filter", which is excluded.
5. **What's entered twice counts twice.** With no rates, the motor's line of 180.00 twice costs the maker 360.00, and makes a case for replacing a machine of 600.00. One motor → motor repair that's recorded twice makes a case of repeated failure, and gives no `Problem`.
6. **Steps are known by name alone.** On 2023-05-01 with the sample rates, "fit pump" at 900.00 costs the maker 35.00, but 60 unlisted steps at 15.00 cost it 900.00. With no rates, "fit part" at 35.00 for a pump and at 70.00 for a door is one step, and the technician loses 35.00.
7. **A reused name takes cover away.** A motor at 180.00 that's reported on 2028-06-01 is refused if the history has only pump → motor. So it is if motor → motor B and pump → motor both come after the report.
8. **A repair that's in its own history pays for itself.** A pump and its fitting, at 85.00 on 2028-06-01, move from the customer to the maker if the history has pump → pump on that day.
9. **A purchase date isn't checked against the other dates.** If it's mistyped as 2032-03-15, the motor repair of 310.00 is refused, with no `Problem` and no request for proof.
10. **Work that found nothing can make a case for a new machine.** Take a warranty that covers `no_fault_found`, and a machine of 500.00. Labor of 300.00 that finds nothing makes no case. It does if the claim also lists a defective knob, with no line for it.
11. **A waiver may save nothing.** With 50.00 left of the limit and a waiver at 300.00, the motor repair of 310.00 is said to be waived. The customer pays 80.00 either way.
