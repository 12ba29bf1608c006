# recast: one budget, many funders

Recasts a small charity's budget into each funder's headings and financial years. It shares the costs
out so that nothing is requested twice, and as little as possible is left uncovered.

    stet build -o tmp/recast
    tmp/recast example/budget.txt                     # prints the private sheet of gaps
    tmp/recast example/budget.txt --out tmp/round-1   # writes everything to a new folder

In that folder, `applications/` has a page for each funder that you've yet to apply to, with its budget
table, the other funding applied for, and notes. `sent/` has the pages of those that are pending or have
made an award. `private/` has the gaps, why each remains, and a record of the shares. Every page comes as
`.txt` to read and `.csv` for a spreadsheet. Nothing is ever replaced, so name a new folder each time.
**When you send an application, add a `sent` line to its funder, and keep that folder.** Otherwise a
change to the budget can move its shares to another funder, and they'd be requested twice.
The folder needs a name of its own: `--out .`, or any path that ends in `.` or `..`, is refused even if
it's empty.

**A funder can work out your gaps by subtracting.** No application lists them, but each gives the full
cost of what its funder can pay for, and what's requested toward that. In the example, Alder's page
gives away the whole gap of 8,828.00.

It exits with 1 for a mistake in the budget or in what was sent, 2 for a wrong option or an unreadable
budget, and 3 if it can't write. If only the summary couldn't be printed, it says that the folder was
saved in full.

## The budget file
It's plain UTF-8 text. [example/budget.txt](example/budget.txt) has five funders.

    charity: Riverside Community Trust
    currency: GBP
    categories: Salaries, Rent, Travel
    projects: Youth club, Core

    # A line that begins with # is a comment. It can't follow anything else on a line.
    cost: Youth worker
      project: Youth club
      category: Salaries
      note: Two days a week.
      2027-04 to 2028-03: 1,100 a month
      2028-04: 1,150

    cost: Rent
      project: Core
      2027-04 to 2028-03: 7,800 in total

    cost: Minibus
      project: Youth club
      category: Travel
      2027-08: 900

    funder: Alder Foundation
      period: 2027-04 to 2028-03
      year starts: January
      ceiling: 15,000
      minimum: 500
      projects: Youth club, Core
      heading: Staff and activities = Salaries, Youth club
      overhead heading: Running costs = Rent
      overhead limit: 15% of direct costs
      excludes: Minibus

A cost needs a project and at least one month. Its `note` is shown to funders. A funder needs a
period, a ceiling and a heading.

**List your `categories` and `projects`** before the first cost or funder, on as many lines as you like.
A cost whose category or project isn't listed is then refused. A cost with no `category` is its own
category, so its name has to be listed, as Rent's is above. Each list is optional, but **without it, any
name is accepted**: "Salarys" on one cost is a new category, and so is a cost whose `category` you forgot.
A funder that excludes Salaries can then be charged for it.

| In a funder | Means |
|-|-|
| `heading`, `overhead heading` | A line of its form, then the costs, categories or projects that go there. A cost's own name counts first, then its category, then its project. A cost with no heading isn't charged to this funder. |
| `excludes` | Costs, categories or projects that it won't pay for, whatever the headings say. |
| `projects` | The only projects that it funds. Without this, it funds any. |
| `minimum` | The least that it can be asked for, over the whole grant. It's asked for that much or more, or else for nothing. It can't be above the ceiling, and 0 is the same as none. An award may be smaller. |
| `overhead limit` | `15% of direct costs`, `15% of the request`, or an amount. Without this, there's no limit. |
| `year starts` | The first month of its financial year. Without this, it's the grant's first month. |
| `sent` | The folder that you sent its application from, relative to the budget file. It's only read. |
| `decision` | `awarded`, or `awarded 9,000` for a part, both of which need `sent`. Or `declined`. |

A name in a funder's list that matches no cost is refused, so a misspelled exclusion can't go unnoticed.
But **`excludes` may name any category or project that you listed at the top,** so you can record an
exclusion before you have such a cost. Two names that differ only in spacing, punctuation or accents are
refused, and so is excluding a listed name that differs in that way from one that a cost has.

**A heading can't use a name that could mean different costs,** in its list or as a title with no list.
That's a name shared by a cost and a category or project that the cost isn't in, or by a category and a
project if the category has a cost outside that project. Rename one of them, or list other names under the
heading. If a cost has been sent, leave its name and its project's as they are. Costs may share a name with
each other, even if one has no category.

Where there's a choice, funders that are listed earlier are asked for more, so list the likeliest first.
One that's asked for nothing still gets a page, but isn't named on anyone else's. Covering the most
comes first, so an earlier funder may be asked for less if that lets a later one reach its minimum.

## From one round to the next
| A funder with | Is | Its shares | Its page |
|-|-|-|-|
| neither line | planned | come from what the others leave | `applications/` |
| `sent` | pending | are exactly those that you sent, even if costs or its ceiling rise | `sent/` |
| `sent` and `decision: awarded` | awarded | are those that you sent, scaled down for a part award | `sent/` |
| `decision: declined` | declined | are free for others | none |

A part award scales each share by award ÷ request, rounded down. The odd cents go one each to shares that
were rounded: direct costs before overhead, then in the costs' order when sent, earliest month first.

**Round 1.** Copy the example to `budget.txt`, and run `recast budget.txt --out round-1`. Send
`round-1/applications/alder-foundation.txt`, which requests 25,000.00, and say so in the budget:

    funder: Alder Foundation
      sent: round-1

**Round 2.** Raise the Lottery's ceiling to 25,000, and run `recast budget.txt --out round-2`:

    Of 74,328.00 in costs, 0.00 is awarded, 25,000.00 is pending, 44,696.68 is still to request and
    4,631.32 is uncovered. No other division covers more.

Alder's shares haven't moved, so none of them is requested again. Send the Lottery its page from
`round-2/applications/`, and give it `sent: round-2`. Under "Funders to update", the private sheet has
the totals that Alder hasn't heard, such as "Tell Alder Foundation that Community Lottery has gone from
20,000.00 to 25,000.00." Then it names each cost of which another funder's share, summed over the months
of Alder's grant, has changed: "Send Alder Foundation its new page. Other funding has changed for Rent
(Core), …". That page is in `round-2/sent/`. If you pass it on, change Alder's line to `sent: round-2`,
and its updates start again from there.

**A cost is named only if it's still in the budget, and the funder's present terms let it pay for it.**
So one that you've removed, renamed or moved out of the grant's months isn't named, and nor is one that
the funder now excludes, even if the page that you sent gave other funding for it.

**Marking funders as sent moves nobody's shares,** if that's all that you've done since saving their
folder, unless a search was cut short. The plan in a `sent` folder is kept for as long as it fits and is
as good as any other. After that, the planned funders' shares are all worked out afresh.

When Alder awards 9,000, add `decision: awarded 9,000` and run again. The other 16,000 is then free for
the funders that are still planned.

### If it's refused
It exits with 1 and writes nothing. A share is never trimmed to fit.

| The message says | To put it right |
|-|-|
| The record is missing, can't be read or is damaged | Check the folder's name, which starts from the budget file's folder. Restore `private/shares.jsonl` from a backup, and never edit it. If you can't, or the folder is from before there were records, run the budget as it was then into a new folder. Check that its page has the figures that you sent, and name that folder. |
| The record asks nothing of this funder | Name the folder that its application came from. If you've renamed the funder, change the name back. If you haven't applied, remove `sent`. If you're redoing an award, see below. |
| An award is zero | Write `decision: declined`. |
| An award is more than the request | Check the amount, and name the folder that you applied from, since a later one has only what was awarded by then. If it really gave more than you first applied for, write `decision: awarded`, since the extra isn't toward anything that you requested. **Never do that when you're redoing an award,** but see below. |
| An award needs `sent` | Add the folder that you applied from. |
| Fixed shares come to more than a cost | If you cut, moved, renamed or removed the cost, put it back as it was for that month. If it really has fallen, or you sent from folders that overlap, agree a new application with one of the funders named, as below. |
| A fixed share breaks a term, or a pending request is under its minimum | If you changed the term by mistake, change it back. If the funder changed it, agree a new application, as below. |

To redo an application that's pending, remove that funder's `sent`, run into a new folder, send the new
page in place of the old one, and name the new folder in `sent`. To withdraw one, write
`decision: declined`.

**To redo an award,** such as one of 400, follow these steps instead. If several no longer fit, take them
through the steps together.
1. Remove that funder's `sent`, `decision` and `minimum`, and make its ceiling what it gave: 400.
2. Give every other planned funder `decision: declined` for now. Otherwise they can take the costs that
   the award needs, even if they're listed later.
3. Run into a new folder, such as `redone`. Send nothing from it, as it leaves those funders out.
4. Remove the lines that you added in step 2, and put the ceiling and any minimum back. Give the funder
   `sent: redone` and `decision: awarded 400`. **Always write the amount,** even for an award in full.
5. Run into another new folder. Agree the funder's page in `sent/` with it, and name that folder in `sent`.

If less than 400 fits, step 5 is refused, since `redone` asks for less than the award, or for nothing. Then
make room, by adding a cost or withdrawing a pending application, and start again. Or else agree a smaller
award with the funder, and write that amount.

## How far it can be trusted
These rules are about one run, and the funders that are in its budget. **Pages from different folders may
disagree** about other funding, and a funder that you remove no longer holds its shares.

**Checked on every run,** before anything is written. The run stops if one of these fails.
- The awarded, pending and planned shares of a cost never add up to more than the cost, in any month.
- No funder is charged for something it excludes, a project it doesn't fund, or a month outside its grant.
- No request is over its ceiling or its limit on overhead.
- No planned or pending request is under its minimum, unless it's for nothing.
- No gap is left that a planned funder has room for. This check skips a funder that has a minimum and is
  asked for nothing.

The checks are proved to let no breach through. It's only tested that the program's plans always pass
them, and that it refuses what you sent only when that no longer fits.

**Proved,** for any run that finishes. The checks and the proofs all stop at the same two places:
- **What a line means is only tested.** That's its label, amounts, months and decision, a cost's category
  and project, and which spellings count as the same name.
- **The words on a page are only tested.** That's its sentences and messages, the names of its columns
  and years, and the words for each status and reason.

| What's proved | What else is only tested |
|-|-|
| **Reading.** No line is skipped but blanks and comments. A funder gets every term that its lines give, and its `sent` and `decision`. If it limits overhead, none of its overhead headings is empty. | What a heading with no list covers, and what a funder gets for a line that you leave out, such as `year starts`. |
| **Costs.** Each month that's read for a cost is in the budget exactly once. An amount "in total" is spread without gaining or losing a cent. | That each amount goes to the right month. |
| **Lists.** If you list your categories or projects, no cost gets in under one that isn't listed. The lists can't change a cost, or a funder that's accepted without them. | That the files are the same with and without the lists, and which exclusions are refused. |
| **What you sent.** A pending funder, or one that awarded in full, has exactly the shares in its folder's record, month by month. A funder that declined has none. | Writing the record, finding it, reading the funder's shares back, and noticing damage. |
| **Part awards.** The shares add up to exactly the award, and none is more than was recorded. Scaling leaves each less than a cent from its exact proportion. | Which shares get the odd cents, and that the plan uses the scaled figures unchanged. |
| **Funders to update.** A funder's updates name exactly the others whose totals have changed, with the old and the new. Of the costs that it can pay for, they name exactly those of which another funder's share has changed. | Working out those totals, adding up the earlier shares from its folder's record, and putting the updates on the sheet. |
| **Headings.** A cost goes under the heading that names it, or else its category, or else its project. It's overhead exactly when that's an overhead heading. No name is under two headings. | Refusing a name that could mean different costs. |
| **Budget tables.** Each cell is the funder's shares for that heading and financial year. The table adds up across and down, to the request. "Full cost" and "Asked of others" count just the costs that this funder can pay for. | |
| **Other funding.** The table lists exactly the other funders that are asked for something, once each. "Requested" is what that funder's own table adds up to. "Toward the costs above" is the part of it that's for costs that this funder can pay for. | Each one's grant period, and that no other funder is named elsewhere on the page. |
| **Notes.** Each cost that a funder can pay for has its own figures, even if another project has a cost of the same name. Another funder's figure is its share of that cost, in the months that this funder can pay for. | That each note shows those figures. |
| **Gaps.** Every cent is awarded, requested or uncovered. The private sheet's gaps add up to the uncovered total, by cost, by month and by reason. | The amount on each row, the summary, and the rest of the sheet. |
| **Reasons.** Each uncovered month of each cost has a true reason for each funder. A minimum is given as the reason only for a funder that has one and is asked for nothing. | That meeting that minimum wouldn't cover more. |
| **Your files.** A run changes no file except by saving one folder, and never asks to replace one that has anything in it. | The saving itself, which Stet's library does. |

**Only tested:**
- That as little as possible is uncovered, beside the fixed shares. Tiny budgets are compared with every
  possible plan, and real-sized ones with a separate solver. The search for the last few cents is cut
  short if it runs long, as it did for 6 of 2,000 random budgets with five funders. The private sheet
  then says how much more might be covered, which was at most 0.02 in those. With more than twelve
  minimums, the search for which of them to meet may be cut short too. The sheet says so in the same way,
  and the amount can be larger.
- That marking funders as sent moves nobody's shares. Tiny budgets and real-sized ones are taken through
  four rounds, and marked in each.
- That the steps for redoing one award keep all of it if it fits, and otherwise end in a refusal.
- Writing the pages as text and CSV, each to its funder's file. test/audit.py draws budgets, takes
  some through four rounds, and rechecks the rules from the written files alone. It checks the record
  against the pages. The pages don't give each month's shares, so for some of their figures it checks
  the least and the most that the figure could be.
- That the folder appears whole or not at all, despite a crash, a failing disk or a second run, and
  that only you can read what's in it.

With five funders, 250 costs that are paid monthly for ten years take under a second, and 30,000 take about
seven seconds and 1.3 GB, with a record of 60 MB. Planning around that record takes about a quarter longer.
Thirty funders with tight limits on overhead can take over a minute. Minimums add little time for five funders,
but fifteen that all have one can take twenty seconds, and thirty can take five minutes or more.
