# warranty

This library decides who pays for the repair of an appliance that has several overlapping warranties. A program in C passes it the terms, the machine's history and a technician's claim. It splits each line of the claim between the maker, the provider of an extension and the customer, and gives every reason for a refusal. It also says if there's a case for replacing the machine. It keeps no state and does no input or output, so the caller keeps the records and pays.

## Deciding a claim
First build the library. To ship it, write `release` in place of `build`.

    stet build --lib c warranty.stet -o dist/c

Then save this caller as dist/example.c. It claims for a new motor in a washer that's four years old, under the sample terms in [washer.h](hosts/c/washer.h).

```c
#include <stdio.h>
#include "washer.h"

int main(void) {
  warranty_Machine machine = {.purchased_on = SOME({2022, 3, 15})};
  warranty_Fault faults[] = {{.part = TEXT("motor"), .cause = warranty_Cause_defect}};
  warranty_Line lines[] = {
      {{.kind = warranty_Charge_part, .part = 0}, 18000},  // The part for fault 0, in cents.
      {{.kind = warranty_Charge_labor, .labor = {0, TEXT("fit motor")}}, 9000},
  };
  warranty_Claim claim = {.reported_on = {2026, 11, 30}, .is_technician_authorized = true,
                          .faults = LIST(faults), .lines = LIST(lines)};

  warranty_Heap heap = {0};  // Give each claim its own heap.
  warranty_DecisionOrProblem result;
  if (warranty_try_decide(&heap, &washer_terms, &machine, &claim, &result) != warranty_RETURNED) return 1;
  if (result.kind != warranty_DecisionOrProblem_ok) return 1;

  warranty_Shares shares = result.ok.shares;  // 18000, 6500 and 2500
  printf("%lld %lld %lld\n", (long long)shares.maker, (long long)shares.provider, (long long)shares.customer);
  warranty_free_heap(&heap);

  if (ferror(stdout) || fclose(stdout) != 0) {
    fputs("Couldn't write the output\n", stderr);
    return 1;
  }
}
```

Compile it and run it:

```sh
cc -O2 -iquote dist/c -iquote hosts/c dist/example.c dist/c/warranty_rt.c dist/c/warranty_try.c \
  dist/c/libwarranty.a -pthread -o dist/example
dist/example
```

It prints `18000 6500 2500`. The maker pays 180.00 for the motor, which has ten years of cover. The extension covers the labor, so its provider pays 65.00 and the customer pays the deductible of 25.00.

[claims_job.c](hosts/c/claims_job.c) is a longer caller, which builds in the same way and prints whole decisions. Both exit with 1 and say so if their output can't be written. dist/c/warranty.h describes every field.

### What you pass
- **The terms** list the warranties. Each has a payer, a start, the parts and causes that it covers, and its months of cover for parts, labor and travel. The terms also give the fresh cover on a replaced part, the provider's deductible, and what's left of its limit. They may give [agreed rates](#agreed-rates), a [waiver](#waiving-the-deductible) and thresholds for [a new machine](#the-case-for-a-new-machine).
- **The machine** has its purchase date and price, if they're known, and its earlier repairs, oldest first. Each part needs a name that tells it from the others. Warranties name the part that the machine came with, a claim names the one that's in it now, and the history links the two.
- **The claim** lists the faults that were found, and the lines of the bill in cents. A line is for a part, for one named step of labor, or for travel.

**Leave the claim's own repair out of the history.** If it's there with the day of the report, it's taken for an earlier repair. It can then count toward repeated failure, and a new part's fresh cover can pay for its own fitting.

### What you get back
The decision gives the three shares, for each line and in total. Each line also has an outcome, the cover that pays, and its reasons. The library gets there in four steps.

1. It asks every cover about every line, as of the day that the fault was reported. The maker pays if any of its cover accepts the line, and otherwise the provider does if any of its cover does. The other lines are the customer's.
2. It removes overlap, so that a step of labor is billed once, at the most that any line asks. The maker's lines keep the step first, then the provider's, and then the customer's.
3. It writes off what's past the agreed rates. The technician bears that and the overlap, and the rest is the bill.
4. It takes one deductible from the provider's lines in order, unless that's waived, and stops at the provider's limit. The customer pays the difference.

If the purchase date is missing, the decision asks for proof, and marks each line that a date might make cheaper as `awaiting_proof`. Decide the claim again when the date arrives. **First add back to the limit what the provider paid on that claim,** or the customer may pay more.

### When there's no decision
You get a `Problem` if the claim doesn't hold together, the history is out of order or [contradicts itself](#a-history-that-contradicts-itself), a rate is badly named, or the purchase is dated after the report. It points at the record that a clerk should correct, if there is one. Any other wrong date goes unnoticed, and **a purchase that's dated after a past repair is believed,** since a machine can be repaired before it's sold.

Each call also checks that its values are within their types. A negative amount, February 30 or text that isn't UTF-8 stops the call. `warranty_try_decide` returns that as a status, but **plain `warranty_decide` aborts the process.** A call that stops [loses every decision on its heap](#going-on-after-a-bad-claim), so **give each claim its own heap.**

If claims can be any size, set the heap's `limit`. Under the sample terms, 1,000 trips for 1,000 faults take 200 to 400 MB.

## What's proved
These hold of `decide` for every input. The proofs compare the code with the rules in [src/rules/](src/rules/), which never run, and they can't show that those rules are what the owner means. The claims are at the top of `decide` in [warranty.stet](warranty.stet), and in [proved.stet](proved.stet). They have two limits.

- **Names are taken as they're given.** A part or a step that's spelled another way is another one, and a part that's recorded under the wrong name can lose its cover.
- **A rule that compares two decisions needs all else to stay the same,** including the provider's limit. So nothing is proved about a later claim, once a payment has come off that limit. And where the customer's total is no higher, one line may still cost them more.

### Money
- The three shares add up to the bill, and none is negative. With the overlap and what's written off, they add up to the claim. Both hold on each line and in total.
- Each amount is exactly what the [four steps](#what-you-get-back) give, with the rates and the waiver as they're described below.
- Only repeated labor is removed as overlap, and a line that loses some names another that asks at least that much for the step.
- On one claim, no payer pays more for an item than its rate, and nothing is written off unless that rate is used up.
- Nobody's total is higher with rates than with none for either payer, and the overlap is the same. But adding the maker's rates to the provider's can raise what the provider or the customer pays, by leaving more room in the provider's rate.
- A waiver never raises the customer's total. It doesn't change the maker's share, the bill, or any line's cover, overlap or amount written off.
- A decision says that the deductible is waived exactly when it lists none, and would have listed one without the waiver. Otherwise the waiver hasn't changed the totals.

### Cover and reasons
- A cover accepts a line exactly when it has no reason to refuse it. A line names its payer's first cover that does, and its outcome agrees with its shares and its reasons.
- Unless the maker covers a line, it lists every reason that any cover has. No reason or listed amount is untrue, and the customer is never left to pay with no reason given.
- Fresh cover never pays if an unauthorized technician fitted the part. If the terms give fresh cover, each line for that part says so, unless the maker covers it.
- Proof of purchase is asked for exactly when the date is missing. A warranty that runs from the purchase then accepts nothing, and isn't called ended or not started. A line that lacks only the date isn't called refused.
- With proof of any date up to the report, the claim is still decided, and the customer's total is no higher. Only a line that awaited proof can get cheaper for them, though not every such line does.

### Replacing a part or the machine
- Replacing a part never shortens its cover. Add a repair to the end of the history, and give the fault the new part's name. No line loses its cover, the maker pays no less, the customer's total is no higher, and the bill changes only if what's written off does. The fault may keep its old name if that repair wasn't before the day of the report.
- That isn't proved if the new part takes the name of another part in the claim, or if the repair is put earlier in the history or brings a `Problem`.
- No case is made for a new machine unless some cover accepts a real fault, which is any but `no_fault_found`. A case that names a fault has cover for that fault's part.
- A case of repeated failure or of cost gives its exact figure, and that meets the threshold in the terms.

### Bad input
- A `Problem` comes exactly when the claim has no faults, a part or a step has no name, a line's fault isn't listed, the total doesn't fit in 64 bits, the history is out of order or has a clash, a rate's name is empty or repeated, or the purchase is dated after the report.
- The input really has that problem, in the record that it points at.
- The last problems to be given are the first clash, then the first bad rate, and then the purchase date.
- If a claim is decided, every past repair counts for the part that's now in its place, and no two parts go back to the same original.
- No sum overflows, and no index is out of range.

## What's only tested
- Examples, and an independent model on drawn claims, test that a case for a new machine is made when it should be, and that a line's reasons come in order and aren't repeated. The model also checks the proved rules from another side.
- Examples test the words of each reason and problem, and which of the other problems comes first when there are several.
- Drawn claims test that repairing a part after the day of the report changes no share, outcome or case for a new machine. They test that a waiver changes no such case, and changes nothing at all unless something is waived.
- test/hosts.sh tests the C interface. That includes bad values and what they do to a heap, the number of each `Problem`, `Reason` and `Refusal`, a claim of 100,000 lines, the time that 50,000 rates take, histories of 200,000 repairs, and output to a full disk. It runs the C on this page too.

## The rules in more detail
NOTES.md has the smaller rules that this page leaves out.

### Agreed rates
The terms have `maker_rates` and `provider_rates`. Each applies under all of that payer's covers, whoever the technician is. Any field may be left zeroed, and work that has no rate isn't capped.

| Field | What it caps |
|-|-|
| `parts` | Each listed part, by its original name |
| `steps` | Each listed step of labor |
| `unlisted_step` | Each other step, separately |
| `travel` | All of the claim's travel, however many trips it has |

A rate may be 0, and all of the lines for one *item* share it. An item is a step, the travel, or an original part. Rates cap what overlap leaves of the covered lines, the maker's first and then the provider's, each in the claim's order. A line keeps what fits in its own payer's rate, after all that the lines before it kept for that item, so what the maker pays counts against the provider's rate. The rest is `written_off`, and the line lists `over_rate` with that amount and the full rate. A line that nobody covers is never capped.

- **A line that's called `covered` may have lost some,** since its outcome goes by what it keeps. If overlap and rates take all of it, it's called `removed`, and still names its cover.
- **A job that's split into many unlisted steps can't be seen.** Each step gets the whole of `unlisted_step`, as does a listed step that's spelled another way.
- **A used-up limit takes the provider's rates with it,** since the provider then covers nothing. With the sample rates, a pump at 400.00 costs the customer 47.99 if a cent of the limit is left, and 400.00 if none is.
- **Asking just the rate can cost the customer.** If a covered and an uncovered line both ask 30.00 for a step whose rate is 20.00, the technician loses 10.00, but if the covered line asks 20.00, the customer pays that 10.00.

An empty or repeated name gives the problem `bad_rate`, even if the claim doesn't use it. The maker's lists are checked first, and parts before steps. Every call reads them all, which takes about 4 ms for 50,000 entries.

### Waiving the deductible
Set `waive_deductible_at` if a big repair has no deductible. The amount may be 0, but a field that's left zeroed has no amount, and waives nothing. The deductible is waived when the covered lines keep at least that amount between them, before the deductible and the limit. The maker's lines count as well as the provider's. The provider then pays what the deductible would have taken, as far as its limit allows.

**Rates never cost the customer the waiver.** If the covered lines only fall short by what's written off, the deductible is still waived, unless the limit would leave the customer the same total anyway. Any other repair pays it.

So **asking more than a rate can earn the waiver.** With the sample rates and a waiver at 300.00, the customer pays 25.00 of a door at 40.00. Add the step "test" at 260.00, which its rate of 0 writes off, and the provider pays all 40.00.

### The case for a new machine
There's a case if a covered part keeps failing or can't be had, or if the covered work costs too much of the machine's price. It changes no line.

**Repeated failure** compares `replace_after_repairs` with the number of days on which the part, or one that it replaced, had an authorized repair, up to and including the day of the report. So a repair that's recorded twice counts once, but **two real visits on one day count once too.**

**The cost** is compared with `replace_at_percent` of the price. It's what the covered lines keep, before the deductible and the limit. It includes travel, but leaves out the parts and labor of a fault whose cause is `no_fault_found`. If such a fault shares a step with a real one, only what the real fault's line keeps is counted, so **the order of those two lines can decide the case.** A cost of 0 makes no case.

- **A 0 doesn't mean "unknown".** With a price of 0, a covered knob at 1.00 is too costly, and with `replace_after_repairs` at 0, it's a repeated failure, so leave out a value that you don't have.
- **Proof of purchase can take the case away,** since it may move a line to the maker, whose lower rate brings the cost under the threshold.

### A history that contradicts itself
The whole history is read in order, including unauthorized repairs and those after the report. A name is *in* once a repair mends or fits a part of that name, and *out* once a repair replaces it with a part of another name. The latest such repair decides, so a name that's out may be fitted again.

A repair that works on a name that's out gives `already_taken_out`. Otherwise, one that replaces a part with another whose name is in gives `name_in_use`. The problem gives the index of the first such repair, and of the latest one before it that left the name out or in.

**A clash with a part that the history hasn't yet mentioned can't be seen,** since the library has no list of the machine's parts. If a new pump is recorded as "motor", and no earlier repair names the motor, then "motor" means that pump from then on, and the real motor loses its own cover.

A fault's name means the part that was last given it. So if the faulty part came out after the report, and its name then went to another part, the claim has to name the faulty part's replacement.

### Going on after a bad claim
A decision's lists are stored in the heap that the call was given. **When a call stops, every decision on that heap is lost at once,** including those of earlier calls. That happens for a value that's outside its type, and on reaching the heap's `limit` or running out of memory. A lost decision may still look right, and later show another claim's amounts, so never read or drop one. Later calls on that heap give `warranty_HEAP_LOST`, even after `warranty_free_heap`, until it's zeroed again. That brings no decision back.

A `Problem` isn't a stop, and loses nothing. Decisions on other heaps are safe too, so this code gives each claim its own:

```c
// Don't move or copy an attempt until it's freed, since a heap that's in use has to stay in place.
typedef struct {
  warranty_Heap heap;
  warranty_TryStatus status;
  warranty_DecisionOrProblem result;  // Read this only if the status is warranty_RETURNED.
} Attempt;

// The attempt has to be new or freed. The limit is in bytes, or 0 for none.
void attempt_claim(Attempt *attempt, size_t limit, const warranty_Terms *terms,
                   const warranty_Machine *machine, const warranty_Claim *claim) {
  attempt->heap = (warranty_Heap){.limit = limit};
  attempt->status = warranty_try_decide(&attempt->heap, terms, machine, claim, &attempt->result);
}

// This frees the decision, so call it once you've paid or recorded that.
void free_attempt(Attempt *attempt) { warranty_free_heap(&attempt->heap); }
```

If a claim stops, log `warranty_stopped()`, which says why, and go on to the next. Free each attempt when you've finished with it, whatever its status. Copying a `warranty_Decision` doesn't copy its lists, so keep the attempt for as long as you read them.
