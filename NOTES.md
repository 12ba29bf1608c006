# Notes

## Open questions about the spec
- **Is a cost named in a funder's updates if it's still in the budget, but has no month left in that
  grant?** No. The period is one of the funder's terms, and its new page doesn't show that cost.
- **What counts as a category, when a heading uses a name that a cost has too?** A name on some cost's
  `category:` line, even if that cost has the same name. One that's only on my list doesn't, since a
  heading can't refer to it. So the heading is accepted, and takes the cost, until that category has one.

## Rules that must always hold
1. Nothing is requested twice: the awarded, pending and planned shares of a cost together never add up
   to more than the cost in any month, to the cent.
2. No funder is charged for something that it excludes, or for a month outside its grant.
3. What one page says I've asked of another funder is exactly what that funder's page in the same
   folder asks for, or says was awarded.
4. No funder is asked for more than its ceiling, or for more overhead than it allows.
5. Every budget table adds up, across its years and down its headings.
6. No money is left on the table: as little is uncovered as the funders' terms and the fixed shares
   allow, and the private sheet accounts for every cent of the rest.
7. I never end up with a mix of old and new applications, or lose a file of my own.
8. When I list my categories or projects, no cost gets in under one that isn't listed.
9. A list never changes a figure: a budget that's accepted both with and without its lists gives the same
   files.
10. Each application names exactly the other funders that are asked for something, with exactly what
    they're asked for. An awarded funder's figure is its award, and one that declined is never named.
11. A pending funder's shares are exactly those that I sent. An award's add up to exactly the award, and
    none exceeds what I sent. A fixed share that no longer fits is refused, and never trimmed.
12. A funder that declined has no shares.
13. No funder is asked for less than its minimum, unless it's asked for nothing.
14. Minimums make no difference to a budget that has none.
15. If all that I do after saving a folder is mark funders as sent from it, nobody's shares move, in any
    round, unless a search was cut short.
16. "Funders to update" names exactly the costs whose other funding has changed, of those that are still
    in the budget and that the funder's present terms let it pay for.

## Other rules
- Covering the most comes first. Among plans that cover as much, funders that are listed earlier are
  asked for more, so the last may be asked for nothing.
- Among plans with the same requests, each funder in turn is asked for as much overhead as it allows.
  Then the costs that are listed first, and their earliest months, are covered first. A search that's
  cut short may miss these preferences.
- Among plans that are still tied, one in a pending or awarded funder's folder is kept, if it has
  today's fixed shares. If several folders have one, it's that of the funder that's listed first.
- A percentage of direct costs means those requested from that funder, over the whole grant. Ceilings,
  minimums and limits are for the whole grant too, and not for each year.
- A funder's reason for a gap is the first of these that applies: its exclusions, projects, headings,
  period, status, ceiling, minimum and limit on overhead. The minimum, as in "Birch has a minimum of
  500.00.", is only a reason for a funder that's asked for nothing.
- A page that requests something from a funder with a minimum, even a pending one, says "The request
  meets your minimum of 500.00." after the note on the ceiling.
- A minimum above the ceiling, or a second minimum, is refused at that minimum's line, whatever the
  funder's status. A minimum of 0 is the same as none, but still counts as one of two.
- Grant periods are whole months, and include the first and the last.
- An amount has at most two decimal places, and commas only between thousands. It can't be negative.
  An amount, and the sum of all costs, can be at most 999,999,999,999.99.
- An amount "in total" is spread evenly, with the odd cents in the earliest months.
- Names are compared without regard to case, the kind or number of spaces between words, invisible
  characters or whether an apostrophe is curly. Those of costs, categories and projects can't have a
  comma or an equals sign. A name that's shared by several of them refers to them all, except where
  README.md says that a heading can't use it.
- Two names that otherwise differ only in spacing, punctuation or accents are refused, as "Part-time"
  and "Part time" are. That goes for costs, categories and projects, for the title of a heading with no
  list against those, and for two funders. "Room 1.1" and "Room 11" are different names.
- A cost with no category is its own category, so a list of categories has to have its name.
- The lists are `categories:` and `projects:` lines before the first cost or funder. Several lines all
  count. Either list may be given without the other, and neither stands in for the other.
- A cost that isn't on a list is refused at its `category:` or `project:` line, or at its `cost:` line
  if it has no category. That's reported before any near miss, or any mistake in a funder.
- A listed name that no cost uses is accepted, even if it's repeated or is a near miss of another name.
  A funder may exclude it, unless it's a near miss of a name that a cost has. Its headings and
  `projects` still have to name something that a cost has.
- A page names each exclusion once, in the order given. It's spelled as on the first cost that has it,
  or if none does, as it's first listed.
- A funder may have several `excludes:` lines, and several `projects:` lines. They all count.
- A heading with no list covers the costs, category or project that has its title, or else nothing.
  But where there's a limit on overhead, an overhead heading that covers nothing is refused.
- These are refused: the same cost twice in a project, a month twice in a cost, a funder or a heading
  twice, a name under two headings, and a limit on overhead with no costs under an overhead heading.
- A # that stands alone after the start of a line is refused, since it may be meant as a comment. One
  that's part of a word, as in "Van #2" or "#iwill Fund", is text.
- Lines end with LF or CR LF. Any other kind of break inside a line is refused, even in a comment.
- An application shows every cost that its funder can pay for, even those it's asked nothing for. It
  lists the other funders alphabetically, so as not to show the order of preference.
- "Requested" is another funder's whole request. "Asked of others", "Toward the costs above" and the
  note on each cost leave out the costs and months that this application's funder can't pay for.
- A planned funder that's asked for nothing still gets a page, and the private sheet points it out. One
  that's asked for something is on the others' pages even with 0.00 toward their costs. A page with no
  other funder to name says "We aren't applying to any other funder."
- A funder's files are named after it, with a number added if two names would clash, whatever
  their status. A folder has `sent/` only if there's a page to put in it.
- The output folder may already exist if it's empty and is given by name. Only its owner can read what's
  written.
- If its output is piped to a reader that has gone away, the run ends quietly with 141, after any save.
- `sent` may lead out of the budget's folder, with `..`, a link or a full path. As on any line, a run of
  spaces in it counts as one. An `--out` inside a pending or awarded funder's folder exits with 3.
- A record has every funder's shares in that run, fixed ones included. So `sent` may name a later folder,
  whose page in `sent/` I've passed on. For a funder that was awarded there, the request is that award.
- A record that has been changed in any way, or that can't be read, is refused like a missing one.
- `awarded` and `declined` may be in any case. `declined` doesn't need `sent`, and that funder's terms
  still have to be valid.
- A funder's present terms apply to its fixed shares, so to an award and not to the request behind it.
  Its minimum applies to neither of those, so an award's page has no note on it. A pending request
  that's below the present minimum is refused at the `sent` line.
- The odd cents of a part award follow the overhead headings as they were when it was sent.
- Only the first refusal is reported: mistakes in the budget file, then records and awards, then shares
  that exceed a cost, then terms.
- On an award's page, the column "Asked of you" is "Awarded by you". "Asked of others" and "Requested"
  include awards, as does "Requested" on the private sheet.
- "Funders to update" is in the budget's order, with funders that I've since removed last. A change of
  status alone isn't listed.
- A cost's shares are compared over the grant's present months, including any that the cost no longer
  has. A removed or declined funder's count as nothing now, and a funder's own are never compared.
