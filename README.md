# warranty

A library for C that decides which parts, labor and travel on an appliance's repair are covered by its overlapping warranties. One call takes the terms, the machine's history and a technician's claim. It returns a decision for each line, the maker's, extension provider's and customer's shares, every reason for a refusal, and any case for replacing the machine. It keeps no state and does no input or output, so the caller keeps the records and pays.

## Build and run
    stet build --lib c warranty.stet -o dist/c
    cc -O2 -iquote dist/c hosts/c/claims_job.c dist/c/warranty_rt.c dist/c/warranty_try.c dist/c/libwarranty.a -pthread -o dist/claims_job
    dist/claims_job

To ship it, write `release` in place of `build`. dist/c/warranty.h describes each field. [claims_job.c](hosts/c/claims_job.c) prints a whole decision. If its output can't be written, it says so on standard error and exits with 1. [washer.h](hosts/c/washer.h) has a washing machine's terms. This is about the shortest caller, which builds in the same way from hosts/c/:

```c
#include <stdio.h>
#include "washer.h"

int main(void) {
  warranty_Machine machine = {.purchased_on = SOME({2022, 3, 15})};
  warranty_Fault faults[] = {{.part = TEXT("motor"), .cause = warranty_Cause_defect}};
  warranty_Line lines[] = {
      {{.kind = warranty_Charge_part, .part = 0}, 18000},  // The part for fault 0, in cents.
      {{.kind = warranty_Charge_labor, .labor = {0, TEXT("fit motor")}}, 9000},
  };
  warranty_Claim claim = {.reported_on = {2026, 11, 30}, .is_technician_authorized = true,
                          .faults = LIST(faults), .lines = LIST(lines)};

  warranty_Heap heap = {0};
  warranty_DecisionOrProblem result;
  if (warranty_try_decide(&heap, &washer_terms, &machine, &claim, &result) != warranty_RETURNED) return 1;
  if (result.kind != warranty_DecisionOrProblem_ok) return 1;

  warranty_Shares shares = result.ok.shares;  // 18000, 6500 and 2500
  printf("%lld %lld %lld\n", (long long)shares.maker, (long long)shares.provider, (long long)shares.customer);
  warranty_free_heap(&heap);

  if (ferror(stdout) || fclose(stdout) != 0) {
    fputs("Couldn't write the output\n", stderr);
    return 1;
  }
}
```

## What to pass
- **Terms.** Each warranty has a payer, a start, the parts that it's for, the causes that it covers, and its months of cover for parts, labor and travel. The terms also have the fresh cover on a replaced part, the provider's deductible, what's left of its limit, and the thresholds for replacing the machine.
- **The machine.** Its purchase date and price, if they're known, and the repairs before this one, oldest first. A part's name can be a part number, a serial or a word, but has to tell it from the machine's other parts. Warranties name the part that the machine came with, a claim names the one that's in it now, and the history links the two. **Leave the claim's own repair out of the history.** If it's included with the day of the report, it's taken for an earlier repair. Where the claim names the part that it left in the machine, it then counts toward repeated failure, and a new part's fresh cover pays for its own fitting.
- **The claim.** The faults that were found, and the lines of the bill, in cents. Each labor line is one named step, and lines with the same step overlap.

A claim that doesn't hold together, or a history that's out of order or contradicts itself, gives a `Problem` and no decision, so that a clerk can correct the record at its index. A value that's outside its type, such as a negative amount, February 30 or text that isn't UTF-8, stops the call. `warranty_try_decide` returns that as a status, and **plain `warranty_decide` aborts the process.**

Each travel line is put to every cover of every fault, so 1,000 of each take about 200 MB. If claims can be any size, set the heap's `limit`.

### A history that contradicts itself
The whole history is read in order, including unauthorized repairs and those after the report. A name is *in* once a repair mends or fits a part of that name, and *out* once a repair replaces it with a part of another name. The latest such repair decides, so a name that's out may be fitted again. There are two kinds of clash:
- **`already_taken_out`:** a repair works on a part whose name is out.
- **`name_in_use`:** a repair replaces a part with one of another name, and that name is in.

The `Problem` is for the first repair that has either, and is `already_taken_out` if it has both. Its `repair` is that repair's index, and its `earlier` is the index of the latest one before it that left the name out or in. Any other problem is given before a clash.

**A clash with a part that the history hasn't yet mentioned can't be seen,** since the library has no list of the machine's parts. If a new pump is recorded as "motor", and no earlier repair names the motor, then "motor" means that pump from then on, and the real motor loses its own cover.

A fault's name means the part that was last given it. So if the faulty part came out after the report, and its name then went to another part, the claim has to name the faulty part's replacement.

## What's proved
These hold of what `decide` returns, for every input. The claims are at the top of `decide` in [warranty.stet](warranty.stet), and in [proved.stet](proved.stet). They judge the code by [rules.stet](src/rules.stet), which says from the input alone what each cover accepts, [bill.stet](src/bill.stet), which says what the work should cost, and [names.stet](src/names.stet), which says when a history contradicts itself.

**Money**
- The three shares add up to the bill exactly, on each line and in total, and none is negative. The bill and the removed labor add up to the claim.
- Each step of labor is paid for exactly once, at the most that any line asks. The maker's lines keep it first, then the provider's, then the customer's. Nothing else is removed, and a line that loses some lists another that asks at least that much for the same step.
- If any of the maker's cover accepts a line, the maker pays all that's left of it. It pays for no other line.
- The provider pays for the other lines that its cover accepts, less one deductible and up to what's left of its limit, to the cent. Both are used in the order of the lines. With neither, the customer pays nothing on those lines.

**Cover and reasons**
- A cover accepts a line exactly when none of the reasons applies. That includes its parts and causes, the first and last day of its period, and which repairs earn fresh cover.
- Unless the maker covers a line, it lists every reason that any warranty or fresh cover has. It lists no reason that's untrue, and the deductible and the limit are listed at their true amounts. The customer is never left to pay with no reason given.
- `covered_by` names the payer's first cover that accepts the line, and is empty only if none does. The line's outcome agrees with its shares and its reasons.
- Proof of purchase is asked for exactly when the date is missing. A warranty that runs from the purchase then accepts nothing, and isn't called ended or not started. A line that lacks only that date isn't called refused.
- Decide any claim without the date, and again with any date. Only a line that awaited proof can get cheaper for the customer, and their total is no higher. A line may await proof and then not change, and one may cost more, as when the deductible moves to it.

**Replacing a part**
- It never shortens cover. Decide any claim, and decide it again with one more repair in the history and the new part's name in the old one's place. If the repair was on or after the day of the report, the claim may keep the old name. No line loses its cover, the maker pays no less, and the customer's total is no higher. One line may cost the customer more, as when the deductible moves to it.
- That's for the same terms, so it doesn't cover a repair's using up the provider's limit. It also takes for granted that the new part doesn't take the name of another part in the claim. A repair that clashes with the history brings a `Problem`, so there's no second decision to compare.

**Replacing the machine**
- No case is made unless the claim has a real fault, not `no_fault_found`, that some cover accepts. A case that names a fault has cover for that fault's part. That a case is made when it should be is only tested, as are its thresholds and figures.

**Bad input**
- A `Problem` comes exactly when the claim has no faults, a part or step has no name, a line's fault isn't listed, the total doesn't fit in 64 bits, or the history is out of order or has a clash.
- The input really has the `Problem` that's given, in the fault, line or repair that its index points at.
- A clash is only given if there's no other problem. It's the first one, with the kind and the two indexes that are described above.
- If a claim is decided, every past repair is linked to the part that the history leaves in its place, and no two names that aren't out go back to the same original.
- No sum overflows, and no index is out of range.

The proofs stop at the rules, which include how the history links a part to its original (`original_of` and `repairs_of` in [lineage.stet](src/lineage.stet)). They don't show that those rules are what the owner means. NOTES.md gives them in words.

## What's only tested
Examples test the words of each reason and problem. Apart from clashes, nothing checks which `Problem` is given if there are several. Examples and a comparison with an independent model on drawn claims test the case for replacing the machine, and that the covers' reasons come in order and aren't repeated. The model also checks the proved rules from another side. Drawn claims test that repairing a faulty part after the day of the report changes no share, outcome or case for replacing. test/hosts.sh tests the C interface, including bad values, the number of each `Problem`, a claim of 100,000 lines and a history of 200,000 repairs. It also runs claims_job and the caller above, with their output sent to a file and to a full disk.

## What's checked at run time
Each call from C checks that its values are within their types, as "What to pass" describes.
