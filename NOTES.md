# Notes

## Rules that must always hold
1. The maker's, the provider's and the customer's shares add up to the bill, and none is negative. With the overlap and what's written off, they add up to the claim. Both hold to the cent, on each line and in total.
2. Replacing a part never shortens its remaining cover. So under the same terms, it never raises the customer's share of a claim or lowers the maker's.
3. A refused line lists every reason that applies, always at least one, and none that doesn't. A customer who's denied fresh cover because of who fitted the part is always told so.
4. A missing purchase date brings a request for proof, and a date is never guessed. A line awaits proof, and isn't refused, if a date that brings no problem could make it cheaper for the customer. Sending such a date never raises the customer's total.
5. The customer never pays for a line that the maker covers. The provider pays for what it covers and the maker doesn't, less what its rates write off and any deductible that isn't waived, and never more than is left of its limit.
6. Nobody pays twice for the same step of labor, and the technician is always paid for it once, less what rates write off.
7. No payer pays more for an item than its rate, and nothing is written off that the rate has room for.
8. Rates never raise the maker's, the provider's or the customer's total above what it is with no rates for either payer.
9. A claim whose covered lines keep the waiver's amount or more pays no deductible. Nor does one that falls short only by what rates write off, unless the limit leaves the customer the same total either way.
10. The waiver only ever moves money from the customer's total to the provider's. It has no effect on the maker's share, the bill, a line's cover, overlap or amount written off, or the case for a new machine.
11. No case is made for a new machine unless something failed that a cover accepts. A case never counts one day's repairs of a part twice, or the parts and labor of work that found nothing.
12. No claim is decided on a history that contradicts itself, as README.md defines that, or on a purchase date that's after its report.
13. A problem's index always points at a record that really has that problem.

## Other rules
### Cover
- Twelve months from March 15 run through the next March 14, and from February 29 through February 28. A cost with 0 months is "not covered", and gets no reason about dates.
- Travel is covered if it's covered for any of the claim's faults. A visit that finds nothing still lists a fault, with the cause `no_fault_found`.
- Covers are asked in the order of the terms' warranties, and then the part's fresh covers, newest first. For travel, that's done for each fault in turn. A line lists their reasons in that order, and then its overlap, its rate, the deductible and the limit.

### Replaced parts
- Fresh cover is always the maker's, whoever paid for the part. A part that a warranty excludes stays excluded after it's replaced, but gets fresh cover like any other.
- A part that an unauthorized technician fitted keeps the old part's cover, including any earlier fresh cover. Its own fresh cover lists whatever reasons it would have had, and then `fitted_by_unauthorized_technician`, for its successors and for travel too. Such a line doesn't say that there's no warranty. A mend lists nothing, and `technician_not_authorized` and `allows_any_technician` are only about the claim's own technician.
- A repair on the day of the report is an earlier one, so its fresh cover has started. A later repair still links a new part to its original, but its fresh cover hasn't started.
- A claim for a part that was replaced before the day of the report, by one with another name, is refused.

### Overlap and rates
- Of one payer's lines for a step, the earlier keeps it first. Repeated part or travel lines aren't overlap, and finding a claim that was sent twice is the caller's job.
- Overlap isn't given back, so what the maker's rate writes off a step never passes to the provider's or the customer's line for it.
- What a provider's line keeps uses up its rate, even if the customer pays it as the deductible or past the limit.
- A part and a step with the same name are different items, and a name may be in both lists of rates.
- A line that asks for 0 loses nothing, so it isn't called removed, even at a rate of 0.

### The deductible and the limit
- Only the provider has a deductible or a limit, and all of its warranties share them and the waiver. The deductible doesn't count toward the limit, and a line that it takes whole is refused, with that reason.
- Using up the limit doesn't count as shortening cover. A replaced part keeps its periods, but what the provider paid for it comes off the limit for later claims.
- Any line that a cover accepts counts toward the waiver, even if it awaits proof or its work found nothing. A repair whose covered lines keep the waiver's amount is told of the waiver even if the limit leaves the customer the same total.

### Proof of purchase
- A line awaits proof if no cover accepts it or the customer would pay some of it, and the date could bring it, or a line with the same step, under better cover. If the provider covers it, any line that could gain cover is enough, since they share the deductible and the limit. One that overlap and rates leave nothing of is just called removed.
- Until the date arrives, what no cover accepts is in the customer's share. Cover that has its own start date still pays, so the provider may be given a line that turns out to be the maker's.

### A new machine
- An extension whose limit is used up covers nothing, so it makes no case for a new machine, though one with a cent left does.
