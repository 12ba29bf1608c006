# recast: one budget, many funders

Recasts a small charity's budget into each funder's headings and financial years. It shares the costs
out so that nothing is requested twice, and as little as possible is left uncovered.

    stet build -o tmp/recast
    tmp/recast example/budget.txt                     # prints the private sheet of gaps
    tmp/recast example/budget.txt --out tmp/round-1   # writes everything to a new folder

In that folder, `applications/` has a page for each funder, with its budget table, the other funding
applied for, and notes. `private/` has the gaps, and why each remains. Every page comes as `.txt` to
read and `.csv` for a spreadsheet. Nothing is ever replaced, so name a new folder each time, and
**send applications from one folder only**: a change to the budget can move shares between funders.

It exits with 1 for a mistake in the budget, 2 for a wrong option or an unreadable budget, and 3 if it
can't write.

## The budget file
It's plain UTF-8 text. [example/budget.txt](example/budget.txt) has five funders.

    charity: Riverside Community Trust
    currency: GBP

    # A line that begins with # is a comment.
    cost: Youth worker
      project: Youth club
      category: Salaries
      note: Two days a week.
      2027-04 to 2028-03: 1,100 a month
      2028-04: 1,150

    cost: Rent
      project: Core
      2027-04 to 2028-03: 7,800 in total

    cost: Minibus
      project: Youth club
      2027-08: 900

    funder: Alder Foundation
      period: 2027-04 to 2028-03
      year starts: January
      ceiling: 15,000
      projects: Youth club, Core
      heading: Staff and activities = Salaries, Youth club
      overhead heading: Running costs = Rent
      overhead limit: 15% of direct costs
      excludes: Minibus

A cost needs a project and at least one month. Its `note` is shown to funders. A funder needs a
period, a ceiling and a heading.

| In a funder | Means |
|-|-|
| `heading`, `overhead heading` | A line of its form, then the costs, categories or projects that go there. A cost's own name counts first, then its category, then its project. A cost with no heading isn't charged to this funder. |
| `excludes` | Costs, categories or projects that it won't pay for, whatever the headings say. |
| `projects` | The only projects that it funds. Without this, it funds any. |
| `overhead limit` | `15% of direct costs`, `15% of the request`, or an amount. Without this, there's no limit. |
| `year starts` | The first month of its financial year. Without this, it's the grant's first month. |

A name that matches no cost is refused, so a misspelled exclusion can't go unnoticed. Where there's a
choice, funders that are listed earlier are asked for more, so list the likeliest first.

## How far it can be trusted
**Checked on every run,** before anything is written, by a check that's proved to let no breach through:
- The shares of a cost never add up to more than the cost.
- No funder is charged for something it excludes, a project it doesn't fund, or a month outside its grant.
- No request is over its ceiling or its limit on overhead.

**Proved:**
- The amount worked out for another funder's request is exactly what that funder's own table adds up to.
- Each year's cell in a table is the funder's shares for that heading and financial year, and the cells
  add up to the request.
- A cost that's given "in total" is spread over its months without gaining or losing a cent.

**Only tested:**
- That as little as possible is uncovered. Tiny budgets are compared with every possible plan, and
  real-sized ones with a separate solver. The search for the last few cents is cut short if it runs
  long, as it did for 6 of 2,000 random budgets with five funders. The private sheet then says how
  much more might be covered, which was at most 0.02 in those.
- Reading the budget file, and choosing between two headings that both match a cost, which decides
  whether it counts as overhead.
- The full costs, what others are asked toward them, the notes, the sheet of gaps, and putting all of
  the figures on the page. test/audit.py rechecks the rules from the written files.
- That the folder appears whole or not at all, despite a crash, a failing disk or a second run.

With five funders, 30,000 costs over ten years take about two seconds. Thirty funders with tight limits on
overhead can take most of a minute.
