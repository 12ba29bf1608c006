# Reviews

## 2027-01-09, at f55a6b6
One bug, and five gaps for the owner to decide.

### Bug: adding `sent` makes the application that was sent untrue, with no warning

    charity: C
    cost: Rent
      project: Core
      2027-01: 500
    cost: Worker
      project: Core
      2027-01: 600
    funder: Alder
      period: 2027-01
      ceiling: 100
      heading: Costs = Rent, Worker
    funder: Birch
      period: 2027-01
      ceiling: 600
      heading: Costs = Rent, Worker
    funder: Cedar
      period: 2027-01
      ceiling: 600
      heading: Costs = Rent

**Input.** Run this with `--out round-1`, and send Cedar its page. Add `sent: round-1` to Cedar, change
nothing else, and run it with `--out round-2`. Alder's and Birch's pages are then sent from there.

**The right answer.** Alder and Birch are asked for what Cedar was told, since nothing has changed.
Failing that, the private sheet says that Cedar needs an update. SPEC.md says "Every application's figures
for other funding match the other applications exactly", and README.md said that "Funders to update" has
what a funder hasn't heard.

**What it did.** The two swap costs, though their totals stay the same:

| Toward Rent | Cedar's page in round-1 says | The funder's own page in round-2 asks |
|-|-|-|
| Alder | 0.00 | 100.00 |
| Birch | 100.00 | none of it |

It exits with 0, and the private sheet has no "Funders to update", then or once all three are marked as
sent. Nothing is requested twice, and the pages within each folder agree.

Of 2,000 random budgets with two to five funders, marking one as sent moved the others' shares in 195. In
111, that changed the sent funder's own page, in one case by 2,150.01 of a salary. None listed an update.
The example budget doesn't show it.

### For the owner to decide
Each of these follows a ticket, README.md or NOTES.md. I tried each, and it could hurt.
1. **Updates compare only totals,** as the ticket for `sent` asked. Send Alder its page from the example,
   and raise Rent to 700 a month. Alder was told that Hartley is asked for 110.00 of Session leaders and
   1,540.00 of Insurance. Those become nothing and 1,200.00, and no update is listed. Should any changed
   figure on a sent page be listed?
2. **A minimum can push out the likeliest funder for very little.** With 1,000 of rent, Alder first with a
   ceiling of 999, and Birch with a minimum of 1,000, Alder is asked for nothing, to cover 1.00 more. The
   sheet says "Check its terms, list it earlier, or remove it", though Alder is first and Birch's minimum
   is the cause. This is the far end of the first open question in NOTES.md.
3. **Removing a funder frees its award.** With 1,000 of rent and 300 awarded by Alder, delete Alder's
   lines, as one might when its grant is finished. Birch is asked for all 1,000.00, with no warning.
   Should a run notice an award that has gone from the budget?
4. **A part award can't be raised once `sent` names a later folder.** Alder is asked for 600 and awards
   300. Pass on its updated page and name that folder, as README.md suggests. If the award then becomes
   500, it's refused as "more than the 300.00" that the folder asks. README.md's advice for a funder that
   "really gave more", `decision: awarded`, keeps it at 300.00, so Birch is asked for the other 200 too.
   She has to know to name the first folder again.
5. **Without a list of categories, "Salarys" still gets round `excludes: Salaries`.** The owner has
   accepted this, and README.md warns of it.

### What else I tried, and found nothing
- 10,000 tiny budgets with minimums and limits on overhead, against every possible plan. The coverage and
  all of the preferences in NOTES.md matched.
- 400,000 budgets with five funders, most with a minimum. None panicked or took over 0.2 s. The search was
  cut short in 58, with at most 0.03 in doubt. I gave 66 other budgets that were cut short minimums that a
  known plan meets exactly, and none lost more than 0.10.
- test/audit.py's four rounds on 400 new budgets with minimums.
- Eight to twenty funders with minimums, which took at most 8 s. With fifteen or twenty grants of a fixed
  size, the sheet often doubted 250.00, but all 26 plans that I checked were the best.
- 45,000 costs for ten years, and a part award from their record of 115 MB: 11 s each.
- The largest amount, the years 0000 and 9999, a byte order mark, CR LF, UTF-16, and names with quotes,
  slashes, emoji and spreadsheet formulas.
- A budget from a pipe, through a link or given twice, and the program's own output as a budget. A record
  cut short, odd paths in `sent`, `--out` through a link or inside a sent folder, and six runs saving to
  one folder at once.
