# warranty

A library for C that decides which parts, labor and travel on an appliance's repair are covered by its overlapping warranties. One call takes the terms, the machine's history and a technician's claim. It returns a decision for each line, the maker's, extension provider's and customer's shares, what's written off at the agreed rates, whether the deductible is waived, every reason for a refusal, and any case for replacing the machine. It keeps no state and does no input or output, so the caller keeps the records and pays.

## Build and run
    stet build --lib c warranty.stet -o dist/c
    cc -O2 -iquote dist/c hosts/c/claims_job.c dist/c/warranty_rt.c dist/c/warranty_try.c dist/c/libwarranty.a -pthread -o dist/claims_job
    dist/claims_job

To ship it, write `release` in place of `build`. dist/c/warranty.h describes each field. [claims_job.c](hosts/c/claims_job.c) prints a whole decision, without rates, with them, and with the deductible waived. If its output can't be written, it says so on standard error and exits with 1. [washer.h](hosts/c/washer.h) has a washing machine's terms and rates. This is about the shortest caller, which builds in the same way from hosts/c/:

```c
#include <stdio.h>
#include "washer.h"

int main(void) {
  warranty_Machine machine = {.purchased_on = SOME({2022, 3, 15})};
  warranty_Fault faults[] = {{.part = TEXT("motor"), .cause = warranty_Cause_defect}};
  warranty_Line lines[] = {
      {{.kind = warranty_Charge_part, .part = 0}, 18000},  // The part for fault 0, in cents.
      {{.kind = warranty_Charge_labor, .labor = {0, TEXT("fit motor")}}, 9000},
  };
  warranty_Claim claim = {.reported_on = {2026, 11, 30}, .is_technician_authorized = true,
                          .faults = LIST(faults), .lines = LIST(lines)};

  warranty_Heap heap = {0};  // Give each claim its own heap.
  warranty_DecisionOrProblem result;
  if (warranty_try_decide(&heap, &washer_terms, &machine, &claim, &result) != warranty_RETURNED) return 1;
  if (result.kind != warranty_DecisionOrProblem_ok) return 1;

  warranty_Shares shares = result.ok.shares;  // 18000, 6500 and 2500
  printf("%lld %lld %lld\n", (long long)shares.maker, (long long)shares.provider, (long long)shares.customer);
  warranty_free_heap(&heap);

  if (ferror(stdout) || fclose(stdout) != 0) {
    fputs("Couldn't write the output\n", stderr);
    return 1;
  }
}
```

## What to pass
- **Terms.** Each warranty has a payer, a start, the parts that it's for, the causes that it covers, and its months of cover for parts, labor and travel. The terms also have the fresh cover on a replaced part, the provider's deductible and any [amount at which it's waived](#waiving-the-deductible), what's left of its limit, the thresholds for replacing the machine, and each payer's [agreed rates](#agreed-rates).
- **The machine.** Its purchase date and price, if they're known, and the repairs before this one, oldest first. A part's name can be a part number, a serial or a word, but has to tell it from the machine's other parts. Warranties name the part that the machine came with, a claim names the one that's in it now, and the history links the two. **Leave the claim's own repair out of the history.** If it's included with the day of the report, it's taken for an earlier repair. Where the claim names the part that it left in the machine, it then counts toward repeated failure, and a new part's fresh cover pays for its own fitting.
- **The claim.** The faults that were found, and the lines of the bill, in cents. Each labor line is one named step, and lines with the same step overlap.

A claim that doesn't hold together, a history that's out of order or contradicts itself, or a bad rate gives a `Problem` and no decision, so that a clerk can correct the record at its index. A purchase date that's after the day of the report gives `purchase_after_report`, which has no index, and is only given if there's no other problem. A machine can be repaired before it's sold, so **a purchase that's dated after a past repair is believed,** as is any other wrong date up to the day of the report.

A value that's outside its type, such as a negative amount, February 30 or text that isn't UTF-8, stops the call. `warranty_try_decide` returns that as a status, and **plain `warranty_decide` aborts the process.** A call that stops also [loses the earlier decisions on its heap](#going-on-after-a-bad-claim).

Each travel line is put to every cover of every fault, so 1,000 trips and 1,000 faults take 200 to 400 MB under the sample terms. If claims can be any size, set the heap's `limit`.

### Going on after a bad claim
A decision's lines, their reasons and its case for replacing are stored in the heap that the call was given. **When a call stops, every decision on that heap is lost at once,** including those of earlier calls. That happens for a value that's outside its type, and on reaching the heap's `limit` or running out of memory. A lost decision may still look right, and later show another claim's amounts, so never read or drop one. Later calls on that heap give `warranty_HEAP_LOST`, even after `warranty_free_heap`, until it's zeroed again. That brings no decision back.

A `Problem` isn't a stop, and loses nothing. Decisions on other heaps are safe too, so **give each claim its own heap:**

```c
// Don't move or copy an attempt until it's freed, since a heap that's in use has to stay in place.
typedef struct {
  warranty_Heap heap;
  warranty_TryStatus status;
  warranty_DecisionOrProblem result;  // Read this only if the status is warranty_RETURNED.
} Attempt;

// The attempt has to be new or freed. The limit is in bytes, or 0 for none.
void attempt_claim(Attempt *attempt, size_t limit, const warranty_Terms *terms,
                   const warranty_Machine *machine, const warranty_Claim *claim) {
  attempt->heap = (warranty_Heap){.limit = limit};
  attempt->status = warranty_try_decide(&attempt->heap, terms, machine, claim, &attempt->result);
}

// This frees the decision, so call it once you've paid or recorded that.
void free_attempt(Attempt *attempt) { warranty_free_heap(&attempt->heap); }
```

If a claim stops, log `warranty_stopped()`, which says why, and go on to the next. Free each attempt when you've finished with it, whatever its status. Copying a `warranty_Decision` doesn't copy its lists, so keep the attempt for as long as you read them.

### Agreed rates
The terms have `maker_rates` and `provider_rates`. A payer's rates apply under all of its covers, including fresh cover, whoever the technician is. Each field may be left zeroed, and work that its payer has no rate for isn't capped.

| Field | What it caps |
|-|-|
| `parts` | Each listed part, by its original name, as in a warranty |
| `steps` | Each listed step of labor |
| `unlisted_step` | Each other step, separately |
| `travel` | All of the claim's travel, however many trips it has |

Names are compared exactly, and a rate may be 0. Lines for one *item* share its rate. An item is a step, the travel, or an original part, even if several faults name it.

1. Each line's payer and overlap are found from the amounts asked.
2. Rates cap what's left of the covered lines: the maker's first and then the provider's, each in the claim's order. A line keeps as much as fits in its own payer's rate, after all that the lines before it kept for that item. So what the maker pays counts against the provider's rate. A line that nobody covers is never capped.
3. The rest is `written_off`, on each line and in total, apart from the overlap that's `removed`. The technician bears it, and it isn't part of the bill. The line lists `over_rate`, with the amount and its payer's full rate, after any overlap and before the deductible.
4. The deductible, the limit, the line's outcome and the case that a repair is too costly all go by what's kept. So **a line that's called `covered` may have lost some.** If overlap and rates leave nothing of what it asked, it's called `removed`, and still names its cover.

An entry whose name is empty, or repeats an earlier one in its list, gives the `Problem` `bad_rate`, even if the claim doesn't use it. That has the payer, the list and the index of the first such entry, taking the maker's before the provider's and parts before steps. Any other problem but `purchase_after_report` is given before it. Every call reads the whole of each list, which takes about 4 ms for 50,000 entries.

**One job that's split into many unlisted steps can't be seen.** Each step gets the whole of `unlisted_step`, and a listed step that's spelled another way is an unlisted one.

**A used-up limit takes the provider's rates with it,** since the provider then covers nothing. With the sample rates, a pump at 400.00 costs the customer 47.99 if a cent of the limit is left, and 400.00 if none is.

### Waiving the deductible
Set `waive_deductible_at` in the terms if a big repair has no deductible. It may be 0. If it's left zeroed, which is no amount, nothing is waived.

When a claim's covered lines keep at least that amount between them, no deductible is taken, and no line lists one. The maker's lines count as well as the provider's, before the deductible and the limit. Overlap that's removed doesn't count, and nor does a line that nobody covers.

**Rates never cost the customer the waiver.** If the covered lines only fall short by what's written off, the deductible is still waived, unless the limit would leave the customer the same total anyway. So a repair of 310.00 that rates cut to 268.00 is waived at 300.00. Any other repair pays the deductible.

So **asking more than a rate can earn the waiver.** With the sample rates and a waiver at 300.00, the customer pays 25.00 of a door at 40.00. Add the step "test" at 260.00, which its rate of 0 writes off whole, and the provider pays all 40.00.

The provider pays what the deductible would have taken, and that counts toward its limit. The customer still pays for anything past the limit, and for lines that nobody covers. The decision's `is_deductible_waived` is true only if the claim would otherwise have listed a deductible.

### A part that an unauthorized technician fitted
It keeps the old part's cover, including any earlier fresh cover. If the terms give fresh cover, its own is asked in its place among the others, but never accepts a line. That lists whatever reasons it would have had, and then `fitted_by_unauthorized_technician`. This is separate from `technician_not_authorized` and `allows_any_technician`, which are about the claim's own technician. A mend lists nothing.

### The case for a new machine
**Repeated failure** counts the different days on which the part, or one that it replaced, had an authorized repair, up to and including the day of the report. That number is compared with `replace_after_repairs`, and given as `earlier_repairs`. So a repair that's recorded twice counts once, but **two real visits on one day count once too.**

**A repair that's too costly** goes by what the covered lines keep after overlap and rates, before the deductible and the limit. Both for `replace_at_percent` and in the figure, that leaves out the part and labor lines of each fault whose cause is `no_fault_found`. So a step that a real fault shares with such a fault counts only for what the real fault's line keeps, and **the order of those two lines can decide the case.** Covered travel always counts, and a cost of 0 makes no case. Covered work that found nothing still counts toward the waiver.

### A history that contradicts itself
The whole history is read in order, including unauthorized repairs and those after the report. A name is *in* once a repair mends or fits a part of that name, and *out* once a repair replaces it with a part of another name. The latest such repair decides, so a name that's out may be fitted again. There are two kinds of clash:
- **`already_taken_out`:** a repair works on a part whose name is out.
- **`name_in_use`:** a repair replaces a part with one of another name, and that name is in.

The `Problem` is for the first repair that has either, and is `already_taken_out` if it has both. Its `repair` is that repair's index, and its `earlier` is the index of the latest one before it that left the name out or in. Any other problem but `bad_rate` and `purchase_after_report` is given before a clash.

**A clash with a part that the history hasn't yet mentioned can't be seen,** since the library has no list of the machine's parts. If a new pump is recorded as "motor", and no earlier repair names the motor, then "motor" means that pump from then on, and the real motor loses its own cover.

A fault's name means the part that was last given it. So if the faulty part came out after the report, and its name then went to another part, the claim has to name the faulty part's replacement.

## What's proved
These hold of what `decide` returns, for every input, with or without rates and a waiver. They have two limits.
- **Names are taken as they're given.** A part or a step that's spelled another way is another one, and a part that's recorded under the wrong name can lose its cover.
- **A rule that compares two decisions needs all else to stay the same,** including what's left of the provider's limit. So nothing is proved about a later claim, once a payment has come off that limit. Where such a rule says that the customer's total is no higher, one line may still cost them more, as when the deductible moves to it.

**Money**
- The three shares add up to the bill exactly, and none is negative. The shares, the overlap and what's written off add up to the claim. Both hold on each line and in total.
- Each step of labor is paid for exactly once, at the most that any line asks, less what's written off. The maker's lines keep it first, then the provider's, then the customer's.
- Only repeated labor is removed as overlap. A line that loses some names another that asks at least the lost amount for the same step.
- If any of the maker's cover accepts a line, the maker pays all that overlap and rates leave of it. It pays for no other line.
- The provider pays what's left of the other lines that its cover accepts, less one deductible unless that's waived, and up to what's left of its limit. The deductible and the limit are used in the order of the lines, and the customer pays nothing else on those lines.

**Rates**
- Each line loses exactly what [Agreed rates](#agreed-rates) says, and lists that amount with its payer's full rate. One that loses nothing lists no reason about rates.
- On one claim, no payer pays more for an item than its rate.
- Nothing is written off a line unless its payer has a rate for the item, and that rate is used up. So with no rates, nothing is written off.
- Compared with no rates for either payer, nobody's total is higher: not the maker's, the provider's or the customer's. The overlap is the same. But adding the maker's rates to the provider's can raise what the provider or the customer pays, by leaving more room in the provider's rate.

**The waiver**
- The deductible is waived exactly when [Waiving the deductible](#waiving-the-deductible) says. No line lists one if it's said to be waived, or if the covered lines keep the waiver's amount or more.
- Compared with terms that have no waiver, the customer's total is no higher. The maker's share and the bill are the same, and so are each line's cover, overlap and amount written off.
- The decision says that it's waived exactly when it lists no deductible, and would have listed one without the waiver. If it doesn't say so, the three shares are the same as with no waiver.

**Cover and reasons**
- A cover accepts a line exactly when it has no reason to refuse it. That takes in its parts and causes, the first and last day of its period, and which repairs earn fresh cover.
- Unless the maker covers a line, it lists every reason that any warranty or fresh cover has. It lists no reason that's untrue, and the deductible and the limit are listed at their true amounts. The customer is never left to pay with no reason given.
- Fresh cover never pays if an unauthorized technician fitted the part. If the terms give fresh cover, each line for that part or its successors, including travel, says so unless the maker covers it. Such a line doesn't say that there's no warranty.
- `covered_by` names the payer's first cover that accepts the line, and is empty only if none does. The line's outcome agrees with its shares and its reasons.

**Proof of purchase**
- It's asked for exactly when the date is missing. A warranty that runs from the purchase then accepts nothing, and isn't called ended or not started. A line that lacks only that date isn't called refused.
- With proof of any date up to the day of the report, the claim is still decided, and the customer's total is no higher. **When you decide the claim again, first add back to the limit what the provider paid on it,** or the customer may pay more.
- Only a line that awaited proof can get cheaper for the customer, though not every such line does.

**Replacing a part**
- It never shortens cover. Add a repair to the end of the history, and give the claim's fault the new part's name. No line loses its cover, the maker pays no less, and the customer's total is no higher. The bill changes only if what's written off does.
- If that repair was on or after the day of the report, the same holds when the claim keeps the old name.
- Both need the new part not to take the name of another part in the claim. They say nothing of a repair that's put earlier in the history, or of one that brings a `Problem`.

**Replacing the machine**
- No case is made unless some cover accepts a real fault in the claim, which is any but `no_fault_found`. A case that names a fault has cover for that fault's part.
- A case of repeated failure gives exactly the number of different days of repair, and that's at least what the terms ask.
- A repair that's called too costly gives exactly what the covered lines keep, less the parts and labor of work that found nothing. That's more than 0, and at least the terms' share of the price.
- That a case is made when it should be is only tested.

**Bad input**
- A `Problem` comes exactly when the claim has no faults, a part or step in the claim or the history has no name, a line's fault isn't listed, the total doesn't fit in 64 bits, the history is out of order or has a clash, a rate's name is empty or repeated, or the purchase is dated after the report. Other slips bring none, such as a purchase that's dated after a past repair.
- The input really has the `Problem` that's given, in the fault, line, repair or rate that its index points at.
- Any other problem is given before a clash, a clash before a bad rate, and a bad rate before a purchase that's after the report. The clash or the rate that's given is the first one, with the kind and the indexes that are described above.
- If a claim is decided, every past repair counts for the part that's now in that place, and no two parts in the machine go back to the same original.
- No sum overflows, and no index is out of range.

The claims are at the top of `decide` in [warranty.stet](warranty.stet), and in [proved.stet](proved.stet). They judge the code by the rules in [src/rules/](src/rules/), which never run, and don't call the code that they judge. The proofs don't show that those rules are what the owner means. NOTES.md gives them in words.

## What's only tested
Examples test the words of each reason and problem. Apart from clashes, bad rates and the purchase date, nothing checks which `Problem` is given if there are several. Examples and a comparison with an independent model on drawn claims test that a case for replacing the machine is made when it should be, and that a line's reasons come in order and aren't repeated. The model also checks the proved rules from another side. Drawn claims test that repairing a faulty part after the day of the report changes no share, outcome or case for replacing. They also test that a waiver changes no case for replacing, and that the whole decision is the same as with no amount if nothing is waived. test/hosts.sh tests the C interface, including bad values, the number of each `Problem`, `Reason` and `Refusal`, a claim of 100,000 lines, the time that one takes with 50,000 rates, and histories of 200,000 repairs. It also runs claims_job and the first caller above, with their output sent to a file and to a full disk. It tests what a bad value does to its heap, and runs the code in [Going on after a bad claim](#going-on-after-a-bad-claim) on good and bad claims in every order.

## What's checked at run time
Each call from C checks that its values are within their types, as "What to pass" describes.
