# Notes

## Open questions about the spec
- **What is a limit on overhead measured against?** Funders differ, so the budget file says which
  it is: a percentage of the direct costs requested, a percentage of the whole request, or an amount.
  Each funder's own headings say what counts as overhead.
- **Who is asked when several funders could pay?** Covering the most comes first. Among plans that
  cover as much, funders that are listed earlier are asked for more, so the last may be asked for
  nothing.
- **What about an application that has already been sent?** Every run plans all of the applications
  afresh. The rules below hold among the applications of one run, and not between two runs.
- **How private are the gaps?** No application lists them. But each gives the full cost of what its
  funder can pay for, and what's been requested toward that, so a reader can subtract.

## Rules that must always hold
1. Nothing is requested twice: the shares of a cost never add up to more than the cost, to the cent.
2. No funder is charged for something that it excludes, or for a month outside its grant.
3. What one application says I've asked of another funder is exactly what that application asks for.
4. No funder is asked for more than its ceiling, or for more overhead than it allows.
5. Every budget table adds up, across its years and down its headings.
6. No money is left on the table: as little is uncovered as the funders' terms allow, and the
   private sheet accounts for every cent of the rest.
7. I never end up with a mix of old and new applications, or lose a file of my own.
