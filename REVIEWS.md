# Reviews

## 2027-01-09, at f55a6b6
One bug, and five gaps for the owner to decide.

### Bug: adding `sent` makes the application that was sent untrue, with no warning

    charity: C
    cost: Rent
      project: Core
      2027-01: 500
    cost: Worker
      project: Core
      2027-01: 600
    funder: Alder
      period: 2027-01
      ceiling: 100
      heading: Costs = Rent, Worker
    funder: Birch
      period: 2027-01
      ceiling: 600
      heading: Costs = Rent, Worker
    funder: Cedar
      period: 2027-01
      ceiling: 600
      heading: Costs = Rent

**Input.** Run this with `--out round-1`, and send Cedar its page. Add `sent: round-1` to Cedar, change
nothing else, and run it with `--out round-2`. Alder's and Birch's pages are then sent from there.

**The right answer.** Alder and Birch are asked for what Cedar was told, since nothing has changed.
Failing that, the private sheet says that Cedar needs an update. SPEC.md says "Every application's figures
for other funding match the other applications exactly", and README.md said that "Funders to update" has
what a funder hasn't heard.

**What it did.** The two swap costs, though their totals stay the same:

| Toward Rent | Cedar's page in round-1 says | The funder's own page in round-2 asks |
|-|-|-|
| Alder | 0.00 | 100.00 |
| Birch | 100.00 | none of it |

It exits with 0, and the private sheet has no "Funders to update", then or once all three are marked as
sent. Nothing is requested twice, and the pages within each folder agree.

Of 2,000 random budgets with two to five funders, marking one as sent moved the others' shares in 195. In
111, that changed the sent funder's own page, in one case by 2,150.01 of a salary. None listed an update.
The example budget doesn't show it.

### For the owner to decide
Each of these follows a ticket, README.md or NOTES.md. I tried each, and it could hurt.
1. **Updates compare only totals,** as the ticket for `sent` asked. Send Alder its page from the example,
   and raise Rent to 700 a month. Alder was told that Hartley is asked for 110.00 of Session leaders and
   1,540.00 of Insurance. Those become nothing and 1,200.00, and no update is listed. Should any changed
   figure on a sent page be listed?
2. **A minimum can push out the likeliest funder for very little.** With 1,000 of rent, Alder first with a
   ceiling of 999, and Birch with a minimum of 1,000, Alder is asked for nothing, to cover 1.00 more. The
   sheet says "Check its terms, list it earlier, or remove it", though Alder is first and Birch's minimum
   is the cause. This is the far end of the first open question in NOTES.md.
3. **Removing a funder frees its award.** With 1,000 of rent and 300 awarded by Alder, delete Alder's
   lines, as one might when its grant is finished. Birch is asked for all 1,000.00, with no warning.
   Should a run notice an award that has gone from the budget?
4. **A part award can't be raised once `sent` names a later folder.** Alder is asked for 600 and awards
   300. Pass on its updated page and name that folder, as README.md suggests. If the award then becomes
   500, it's refused as "more than the 300.00" that the folder asks. README.md's advice for a funder that
   "really gave more", `decision: awarded`, keeps it at 300.00, so Birch is asked for the other 200 too.
   She has to know to name the first folder again.
5. **Without a list of categories, "Salarys" still gets round `excludes: Salaries`.** The owner has
   accepted this, and README.md warns of it.

### What else I tried, and found nothing
- 10,000 tiny budgets with minimums and limits on overhead, against every possible plan. The coverage and
  all of the preferences in NOTES.md matched.
- 400,000 budgets with five funders, most with a minimum. None panicked or took over 0.2 s. The search was
  cut short in 58, with at most 0.03 in doubt. I gave 66 other budgets that were cut short minimums that a
  known plan meets exactly, and none lost more than 0.10.
- test/audit.py's four rounds on 400 new budgets with minimums.
- Eight to twenty funders with minimums, which took at most 8 s. With fifteen or twenty grants of a fixed
  size, the sheet often doubted 250.00, but all 26 plans that I checked were the best.
- 45,000 costs for ten years, and a part award from their record of 115 MB: 11 s each.
- The largest amount, the years 0000 and 9999, a byte order mark, CR LF, UTF-16, and names with quotes,
  slashes, emoji and spreadsheet formulas.
- A budget from a pipe, through a link or given twice, and the program's own output as a budget. A record
  cut short, odd paths in `sent`, `--out` through a link or inside a sent folder, and six runs saving to
  one folder at once.

## 2027-01-09, at c1cd683
A second look at the same code, where the first review didn't go. No new bug, and five more gaps for the
owner to decide. The bug above is still open.

### For the owner to decide
Each of these follows a ticket, README.md or NOTES.md. I tried each, and it could hurt.
1. **README.md's steps for redoing an award can give up money that's been won.** Rent is 1,000. Alder is
   first and planned, with a ceiling of 600. Birch has a ceiling of 400, and has awarded it in full. Rent
   then becomes 300 of Rent and 500 of Hall hire, which both can pay for, and that's rightly refused.
   After the steps, Birch's new page asks for 200.00, since Alder is asked first. With `decision: awarded`
   put back, the page says "You have awarded 200.00", and nothing warns that it was 400.00. Listing Birch
   first keeps all 400.00 here, but the steps don't say to. Should they?
2. **A cost that's named like a category gets round a limit on overhead, even with the lists.** Minibus,
   for 100, is in the category Travel. The trustees' cost, for 900, is called Travel and is in Governance.
   Alder has `heading: Activities = Travel`, `overhead heading: Running costs = Governance` and a limit of
   10% of direct costs. It's asked for 1,000.00, and told that overhead "comes to 0.00". With that cost
   called "Trustee travel", it's asked for 110.00. Should a cost be refused if it has the name of a
   category that it isn't in?
3. **An exclusion can't be written down before there's a cost for it.** `excludes: Equipment` is refused
   while no cost is in that category, even if it's listed, as the ticket for the lists asked. So she has
   to take the line out. When she later adds a laptop in Equipment, a funder whose heading covers its
   project is asked for all of it. Should a listed name be allowed in `excludes`?
4. **A late comment with no space after its # goes to the funders.** With `funder: Birch #longshot`,
   Alder's page says "We're asking Birch #longshot for 100.00". A note that ends in "#TODO may be leaving"
   is printed whole. README.md says only that a comment can't follow anything else on a line.
5. **A heading whose = was forgotten is accepted.** With `heading: Salaries, Fees` and
   `heading: Other = Core`, the table has 0.00 under "Salaries, Fees", and all of the salaries and fees
   under "Other". The private sheet doesn't point out a heading that covers nothing.

### What else I tried, and found nothing
- 6,000 small budgets through seven rounds each, against a model of my own. Between rounds I reordered,
  cut and raised costs, removed months, changed terms, named any earlier folder and took decisions back.
  Names were shared by costs, categories and projects, and were respelled in each round. The 4,618
  refusals, and every fixed share, odd cent, financial year and update, were as the model said.
- The build from before minimums (1d7c206) against this one, on 6,000 budgets with no minimum. The files
  were the same to the byte, also in the 11 where the search was cut short. I gave half of them
  `minimum: 0` too, and a second round from the old build's record, with the same result.
- 6,000 budgets with scarce direct costs, plenty of overhead, rates such as 12.34% and costs up to
  billions, half with minimums. None took a second, or had more than 0.05 in doubt.
- Five planned funders behind 10 to 100 that had declined, in 672 budgets. The requests were the same as
  without them, and took under a second.
- 40,000 copies of the example, with a pending funder and an award, and with lines dropped, repeated, cut
  short or garbled. Each was either saved, or refused with 1 and nothing written.
- Ctrl-C, SIGTERM and SIGKILL during a save, and a limit on file size. The folder was whole or absent.
  A signal can leave a hidden `.partial-tree-of-…`, which the next save to that name clears.
- A part award of the largest amount over 120,000 months, other ways to write a month, and a budget in a
  folder whose name has a line break or isn't UTF-8.
- Funders' names in Hindi, Thai, Korean, Turkish and Japanese, and names whose files clash. Each got its
  own page and found its record. Hindi and Thai file names lose their vowel signs, so they're hard to read.
