# recast: one budget, many funders

`recast` is for a small charity that is applying to several funders at once. You describe your costs and
each funder's terms in one text file. It shares the costs out so that nothing is requested twice, and as
little as possible is left uncovered. Then it writes each funder a budget in that funder's own headings
and financial years, and writes you a private sheet of the gaps that remain.

## A small example
Build the program with `stet build -o tmp/recast`, and run the commands below from this folder. This
budget has two costs and two funders, and only Alder pays for rent.

    $ cat example/small.txt
    charity: Oak Youth Club

    cost: Youth worker
      project: Club
      2027-04 to 2027-06: 1,000 a month

    cost: Rent
      project: Club
      2027-04 to 2027-06: 300 a month

    funder: Alder Trust
      period: 2027-04 to 2027-06
      ceiling: 2,000
      heading: Staff = Youth worker
      heading: Premises = Rent

    funder: Birch Fund
      period: 2027-04 to 2027-06
      ceiling: 1,500
      heading: Salaries = Youth worker

One command works out the shares, and saves every page in a new folder.

    $ tmp/recast example/small.txt --out tmp/first
    Of 3,900.00 in costs, 3,500.00 is requested and 400.00 is uncovered. No other division covers more.

This is the page to send to Alder. Birch has one like it.

    $ cat tmp/first/applications/alder-trust.txt
    Oak Youth Club: budget for Alder Trust
    --------------------------------------
    We request 2,000.00 for Apr 2027 to Jun 2027. Financial years (FY) begin in April.

    Heading   Full cost  Asked of others  Asked of you  FY 2027/28
    Staff      3,000.00         1,500.00      1,500.00    1,500.00
    Premises     900.00             0.00        500.00      500.00
    Total      3,900.00         1,500.00      2,000.00    2,000.00

    Other funding applied for
    -------------------------
    Funder      Grant period          Status   Requested  Toward the costs above
    Birch Fund  Apr 2027 to Jun 2027  Planned   1,500.00                1,500.00
    Total                                       1,500.00                1,500.00

    Notes
    -----
    - The table has the costs that you can fund, in the months of the grant. No part of a cost
      is requested from more than one funder.
    - The request is within your ceiling of 2,000.00.

    Staff:
    - Youth worker (Club): 3,000.00 for Apr 2027 to Jun 2027. We ask you for 1,500.00, toward
      Apr 2027 to May 2027. We're asking Birch Fund for 1,500.00.

    Premises:
    - Rent (Club): 900.00 for Apr 2027 to Jun 2027. We ask you for 500.00, toward Apr 2027 to
      May 2027.

The private sheet ends by saying why the last 400.00 isn't requested.

    $ tail -n 4 tmp/first/private/gaps.txt
    Why each gap remains
    --------------------
    - Rent (Club): 400.00 in May 2027 to Jun 2027. Alder Trust is at its ceiling. Birch Fund
      has no heading for it.

## Applying with your own budget
These steps call the program `recast`, so copy `tmp/recast` to a folder on your PATH, or type its path.

1. Write your costs and funders in a file such as `budget.txt`, with the likeliest funder first. You can
   start from [example/budget.txt](example/budget.txt), which has five funders.
   [The budget file](#the-budget-file) explains each line.
2. Run `recast budget.txt`. It prints the private sheet and saves nothing, so you can change the budget
   and try again.
3. Run `recast budget.txt --out round-1` to save the pages. Each comes as `.txt` to read and as `.csv` for
   a spreadsheet. Send the pages in `round-1/applications/`, and keep `round-1/private/` to yourself.
4. When you send an application, add the line `sent: round-1` to its funder, and keep that folder. Later
   runs then leave its shares where they are, so that they aren't requested from anyone else.
5. When a funder answers, add `decision: awarded`, `decision: awarded 9,000` for a part, or
   `decision: declined`. Then run again into a new folder, such as `round-2`, since nothing is ever
   replaced. What wasn't awarded goes to the funders that you have yet to apply to, where they can take it.

Read the [limits](#limits) before you send anything.

## What is proved and what is only tested
A rule that is proved holds for every budget, in any run that finishes. A rule that is only tested has
held for the budgets that were tried. All of these rules are about one run, and the funders in its budget.

### Checked on every run
The program checks these rules before it writes anything, and stops if one of them fails.
- The awarded, pending and planned shares of a cost never add up to more than the cost, in any month.
- No funder is charged for something it excludes, a project it doesn't fund, or a month outside its grant.
- No request is over its ceiling or its limit on overhead.
- No planned or pending request is under its minimum, unless it's for nothing.
- No gap is left that a planned funder has room for. This check skips a funder that has a minimum and is
  asked for nothing.

The checks are proved to let no breach through. It's only tested that the program's plans always pass
them, and that it refuses what you sent only when that no longer fits.

### Proved
The checks and the proofs all stop at the same two places. What a line of the budget means is only tested.
That covers its label, amounts, months and decision, a cost's category and project, and which spellings
count as the same name. The words on a page are only tested too. That covers its sentences and messages,
the names of its columns and years, and the words for each status and reason.

| Subject | What is proved | What else is only tested |
|-|-|-|
| Reading | No line is skipped but blanks and comments. A funder gets every term that its lines give, and its `sent` and `decision`. If it limits overhead, none of its overhead headings is empty. | Tests check what a heading with no list covers, and what a funder gets for a line that you leave out, such as `year starts`. |
| Costs | Each month that's read for a cost is in the budget exactly once. An amount "in total" is spread without gaining or losing a cent. | Tests check that each amount goes to the right month. |
| Lists | If you list your categories or projects, no cost gets in under one that isn't listed. The lists can't change a cost, or a funder that's accepted without them. | Tests check that the files are the same with and without the lists, and which exclusions are refused. |
| What you sent | A pending funder, or one that awarded in full, has exactly the shares in its folder's record, month by month. A funder that declined has none. | Tests check that the record is written and found, that the funder's shares are read back, and that damage is noticed. |
| Part awards | The shares add up to exactly the award, and none is more than was recorded. Scaling leaves each less than a cent from its exact proportion. | Tests check which shares get the odd cents, and that the plan uses the scaled figures unchanged. |
| Funders to update | A funder's updates name exactly the others whose totals have changed, with the old and the new. Of the costs that it can pay for, they name exactly those of which another funder's share has changed. | Tests check how those totals are worked out, how the earlier shares are added up from its folder's record, and that the updates reach the sheet. |
| Headings | A cost goes under the heading that names it, or else its category, or else its project. It's overhead exactly when that's an overhead heading. No name is under two headings. | Tests check that a name that could mean different costs is refused. |
| Budget tables | Each cell is the funder's shares for that heading and financial year. The table adds up across and down, to the request. "Full cost" and "Asked of others" count just the costs that this funder can pay for. | |
| Other funding | The table lists exactly the other funders that are asked for something, once each. "Requested" is what that funder's own table adds up to. "Toward the costs above" is the part of it that's for costs that this funder can pay for. | Tests check each one's grant period, and that no other funder is named elsewhere on the page. |
| Notes | Each cost that a funder can pay for has its own figures, even if another project has a cost of the same name. Another funder's figure is its share of that cost, in the months that this funder can pay for. | Tests check that each note shows those figures. |
| Gaps | Every cent is awarded, requested or uncovered. The private sheet's gaps add up to the uncovered total, by cost, by month and by reason. | Tests check the amount on each row, the summary, and the rest of the sheet. |
| Reasons | Each uncovered month of each cost has a true reason for each funder. A minimum is given as the reason only for a funder that has one and is asked for nothing. | Tests check that meeting that minimum wouldn't cover more. |
| Your files | A run changes no file except by saving one folder, and never asks to replace one that has anything in it. | Stet's library does the saving itself, and tests check that. |

### Only tested
- As little as possible is uncovered, beside the fixed shares. Tiny budgets are compared with every
  possible plan, and real-sized ones with a separate solver.
- Marking funders as sent moves nobody's shares. Tiny budgets and real-sized ones are taken through
  four rounds, and marked in each.
- The steps for redoing one award keep all of it if it fits, and otherwise end in a refusal.
- The pages are written as text and CSV, each to its funder's file. test/audit.py draws budgets, takes
  some through four rounds, and rechecks the rules from the written files alone. It checks the record
  against the pages. The pages don't give each month's shares, so for some of their figures it checks
  the least and the most that the figure could be.
- The folder appears whole or not at all, despite a crash, a failing disk or a second run, and only you
  can read what's in it.

## Limits
### A run only knows what's in the budget
- If you send an application and don't add its `sent` line, a change to the budget can move its shares to
  another funder, and they'd be requested twice.
- Deleting an awarded funder frees its award, and other funders are then asked for the same costs. So a
  finished grant has to stay in the budget. Deleting a pending funder frees its shares in the same way.
- Pages from different folders may disagree about other funding.
- "Funders to update" names a cost only if it's still in the budget, and the funder's present terms let it
  pay for it. So one that you've removed, renamed or moved out of the grant's months isn't named, and nor
  is one that the funder now excludes, even if the page that you sent gave other funding for it.

### Funders may see more than you meant
- A funder can work out your gaps by subtracting. No application lists them, but each gives the full cost
  of what its funder can pay for, and what's requested toward that. Alder's page above gives away the
  whole gap of 400.00.
- A late comment with no space after its #, as in `funder: Birch #longshot`, is taken for part of the
  line, and is printed for funders. Put each comment on a line of its own.

### Some slips aren't caught
- Without the lists of `categories` and `projects`, any name is accepted. "Salarys" on one cost is then a
  new category, and so is a cost whose `category` you forgot. A funder that excludes Salaries can be
  charged for either.
- A heading whose = was forgotten, as in `heading: Salaries, Fees`, covers nothing, with no warning. Its
  costs go under another heading, or aren't requested from that funder.
- A heading that names a listed category with no costs takes any cost of that name. If Travel is such a
  category, `heading: Activities = Travel` takes a cost called Travel, even from a category that's under
  an overhead heading.

### The plan may not be the one that you'd choose
- Covering the most comes before the order of your funders. So a later funder's minimum can leave the
  first one asked for nothing, to cover 1.00 more. The sheet's advice to "list it earlier" doesn't help
  then.
- The search for the last few cents is cut short if it runs long, as it did for 6 of 2,000 random budgets
  with five funders. The private sheet then says how much more might be covered, which was at most 0.02 in
  those. With more than twelve minimums, the search for which of them to meet may be cut short too. The
  sheet says so in the same way, and the amount can be larger.

### Large budgets take time
These timings are rough, and depend on the computer.
- With five funders, 250 costs that are paid monthly for ten years take under a second.
- Five funders and 30,000 such costs have taken 16 to 18 seconds and 1.3 GB of memory, with a record of
  about 60 MB. Planning around that record takes about a quarter longer.
- Thirty funders with tight limits on overhead can take over a minute.
- Minimums add little time for five funders. But fifteen that all have one can take twenty seconds, and
  thirty can take five minutes or more.

## Reference
### The command
`recast BUDGET` prints the private sheet. `recast BUDGET --out FOLDER` saves these in a new folder, and
prints a summary.

| In the folder | What it has |
|-|-|
| `applications/` | There's a page for each funder that you've yet to apply to, with its budget table, the other funding applied for, and notes. |
| `sent/` | There's a page for each funder that's pending or has made an award. |
| `private/` | The sheet has the gaps and why each remains, and `shares.jsonl` is the record of the shares. |

The folder needs a name of its own, so `--out .`, or any path that ends in `.` or `..`, is refused even if
it's empty.

The program exits with 1 for a mistake in the budget or in what was sent, 2 for a wrong option or an
unreadable budget, and 3 if it can't write. If only the summary couldn't be printed, it says that the folder
was saved in full.

### The budget file
The budget is plain UTF-8 text.

    charity: Riverside Community Trust
    currency: GBP
    categories: Salaries, Rent, Travel
    projects: Youth club, Core

    # A line that begins with # is a comment. It can't follow anything else on a line.
    cost: Youth worker
      project: Youth club
      category: Salaries
      note: Two days a week.
      2027-04 to 2028-03: 1,100 a month
      2028-04: 1,150

    cost: Rent
      project: Core
      2027-04 to 2028-03: 7,800 in total

    cost: Minibus
      project: Youth club
      category: Travel
      2027-08: 900

    funder: Alder Foundation
      period: 2027-04 to 2028-03
      year starts: January
      ceiling: 15,000
      minimum: 500
      projects: Youth club, Core
      heading: Staff and activities = Salaries, Youth club
      overhead heading: Running costs = Rent
      overhead limit: 15% of direct costs
      excludes: Minibus

A cost needs a project and at least one month. Its `note` is shown to funders. A funder needs a
period, a ceiling and a heading.

List your `categories` and `projects` before the first cost or funder, on as many lines as you like. A cost
whose category or project isn't listed is then refused. A cost with no `category` is its own category, so
its name has to be listed, as Rent's is above. Each list is optional.

| In a funder | Means |
|-|-|
| `heading`, `overhead heading` | A line of its form, then the costs, categories or projects that go there. A cost's own name counts first, then its category, then its project. A cost with no heading isn't charged to this funder. |
| `excludes` | Costs, categories or projects that it won't pay for, whatever the headings say. |
| `projects` | The only projects that it funds. Without this, it funds any. |
| `minimum` | The least that it can be asked for, over the whole grant. It's asked for that much or more, or else for nothing. It can't be above the ceiling, and 0 is the same as none. An award may be smaller. |
| `overhead limit` | `15% of direct costs`, `15% of the request`, or an amount. Without this, there's no limit. |
| `year starts` | The first month of its financial year. Without this, it's the grant's first month. |
| `sent` | The folder that you sent its application from, relative to the budget file. It's only read. |
| `decision` | `awarded`, or `awarded 9,000` for a part, both of which need `sent`. Or `declined`. |

A name in a funder's list that matches no cost is refused, so a misspelled exclusion can't go unnoticed.
But `excludes` may name any category or project that you listed at the top, so you can record an
exclusion before you have such a cost. Two names that differ only in spacing, punctuation or accents are
refused, and so is excluding a listed name that differs in that way from one that a cost has.

A heading can't use a name that could mean different costs, in its list or as a title with no list.
That's a name shared by a cost and a category or project that the cost isn't in, or by a category and a
project if the category has a cost outside that project. Rename one of them, or list other names under the
heading. If a cost has been sent, leave its name and its project's as they are. Costs may share a name with
each other, even if one has no category.

Where there's a choice, funders that are listed earlier are asked for more, so list the likeliest first.
One that's asked for nothing still gets a page, but isn't named on anyone else's. An earlier funder is
asked for less if that lets a later one reach its minimum, and so covers more.

### From one round to the next
| A funder with | Is | Its shares | Its page |
|-|-|-|-|
| neither line | planned | come from what the others leave | `applications/` |
| `sent` | pending | are exactly those that you sent, even if costs or its ceiling rise | `sent/` |
| `sent` and `decision: awarded` | awarded | are those that you sent, scaled down for a part award | `sent/` |
| `decision: declined` | declined | are free for others | none |

A part award scales each share by award ÷ request, rounded down. The odd cents go one each to shares that
were rounded: direct costs before overhead, then in the costs' order when sent, earliest month first.

For a first round, copy example/budget.txt to `budget.txt`, and run `recast budget.txt --out round-1`. Send
`round-1/applications/alder-foundation.txt`, which requests 25,000.00, and say so in the budget:

    funder: Alder Foundation
      sent: round-1

For a second round, raise the Lottery's ceiling to 25,000, and run `recast budget.txt --out round-2`:

    Of 74,328.00 in costs, 0.00 is awarded, 25,000.00 is pending, 44,696.68 is still to request and
    4,631.32 is uncovered. No other division covers more.

Alder's shares haven't moved, so none of them is requested again. Send the Lottery its page from
`round-2/applications/`, and give it `sent: round-2`. Under "Funders to update", the private sheet has
the totals that Alder hasn't heard, such as "Tell Alder Foundation that Community Lottery has gone from
20,000.00 to 25,000.00." Then it names each cost of which another funder's share, summed over the months
of Alder's grant, has changed: "Send Alder Foundation its new page. Other funding has changed for Rent
(Core), …". That page is in `round-2/sent/`. If you pass it on, change Alder's line to `sent: round-2`,
and its updates start again from there.

Marking funders as sent moves nobody's shares, if that's all that you've done since saving their
folder, unless a search was cut short. The plan in a `sent` folder is kept for as long as it fits and is
as good as any other. After that, the planned funders' shares are all worked out afresh.

When Alder awards 9,000, add `decision: awarded 9,000` and run again. The other 16,000 is then free for
the funders that are still planned.

### If what you sent is refused
The program exits with 1 and writes nothing. A share is never trimmed to fit.

| The message says | To put it right |
|-|-|
| The record is missing, can't be read or is damaged | Check the folder's name, which starts from the budget file's folder. Restore `private/shares.jsonl` from a backup, and never edit it. If you can't, or the folder is from before there were records, run the budget as it was then into a new folder. Check that its page has the figures that you sent, and name that folder. |
| The record asks nothing of this funder | Name the folder that its application came from. If you've renamed the funder, change the name back. If you haven't applied, remove `sent`. If you're redoing an award, see below. |
| An award is zero | Write `decision: declined`. |
| An award is more than the request | Check the amount, and name the folder that you applied from, since a later one has only what was awarded by then. If it really gave more than you first applied for, write `decision: awarded`, since the extra isn't toward anything that you requested. Never do that when you're redoing an award, but see below. |
| An award needs `sent` | Add the folder that you applied from. |
| Fixed shares come to more than a cost | If you cut, moved, renamed or removed the cost, put it back as it was for that month. If it really has fallen, or you sent from folders that overlap, agree a new application with one of the funders named, as below. |
| A fixed share breaks a term, or a pending request is under its minimum | If you changed the term by mistake, change it back. If the funder changed it, agree a new application, as below. |

### Redoing an application or an award
To redo an application that's pending, remove that funder's `sent`, run into a new folder, send the new
page in place of the old one, and name the new folder in `sent`. To withdraw one, write
`decision: declined`.

To redo an award, such as one of 400, follow these steps instead. If several no longer fit, take them
through the steps together.
1. Remove that funder's `sent`, `decision` and `minimum`, and make its ceiling what it gave: 400.
2. Give every other planned funder `decision: declined` for now. Otherwise they can take the costs that
   the award needs, even if they're listed later.
3. Run into a new folder, such as `redone`. Send nothing from it, as it leaves those funders out.
4. Remove the lines that you added in step 2, and put the ceiling and any minimum back. Give the funder
   `sent: redone` and `decision: awarded 400`. Always write the amount, even for an award in full.
5. Run into another new folder. Agree the funder's page in `sent/` with it, and name that folder in `sent`.

If less than 400 fits, step 5 is refused, since `redone` asks for less than the award, or for nothing. Then
make room, by adding a cost or withdrawing a pending application, and start again. Or else agree a smaller
award with the funder, and write that amount.

## For programmers
NOTES.md has the rules that must always hold. A run goes through these modules in src/, in this order.

| Module | Its job |
|-|-|
| `budget_file` | It reads the text into a `budget.Budget`, with a module in `budget_file/` for each step. |
| `record`, `fixed_shares`, `award` | They work out the shares that were sent or awarded, from earlier folders. |
| `sharing` | It divides the rest among the planned funders, with the search and its parts in `sharing/`. |
| `plan` | It checks the division against every funder's terms. All of the output comes from a checked plan. |
| `application`, `application_page` | They work out each funder's figures, and word its page. |
| `gaps_page`, `updates` | They word the private sheet. |
| `document`, `outputs` | They turn the pages into text and CSV files, which `main` saves. |

Each module's tests are beside it, and the tests of whole runs are in src/main.tests and src/runs/. The
scripts in test/ try the built program. To check everything, run `stet prove --thorough` and then
`stet test --thorough --scripts`.
