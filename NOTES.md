# Notes

## Rules that must always hold
1. Nothing is requested twice: the awarded, pending and planned shares of a cost together never add up
   to more than the cost in any month, to the cent.
2. No funder is charged for something that it excludes, or for a month outside its grant.
3. Each application names exactly the other funders that are asked for something, with exactly what
   their own pages in the same folder ask for, or say was awarded.
4. No funder is asked for more than its ceiling, or for more overhead than it allows. None is asked for
   less than its minimum, unless it's asked for nothing.
5. Every budget table adds up, across its years and down its headings.
6. No money is left on the table: as little is uncovered as the funders' terms and the fixed shares
   allow, and the private sheet accounts for every cent of the rest.
7. I never end up with a mix of old and new applications, or lose a file of my own.
8. When I list my categories or projects, no cost gets in under one that isn't listed. A list never
   changes a figure: a budget that's accepted both with and without its lists gives the same files.
9. A pending funder's shares are exactly those that I sent. An award's add up to exactly the award, and
   none exceeds what I sent. A fixed share that no longer fits is refused, and never trimmed.
10. A funder that declined has no shares, and is never named on an application.
11. If all that I do after saving a folder is mark funders as sent from it, nobody's shares move, in any
    round, unless a search was cut short.
12. "Funders to update" names exactly the costs whose other funding has changed, of those that are still
    in the budget and that the funder's present terms, including its period, let it pay for.

## Other rules

### Values and lines
- Grant periods are whole months, and include the first and the last.
- An amount has at most two decimal places, and commas only between thousands. It can't be negative.
  An amount, and the sum of all costs, can be at most 999,999,999,999.99.
- An amount "in total" is spread evenly, with the odd cents in the earliest months.
- `awarded` and `declined` may be in any case. `declined` doesn't need `sent`, and that funder's terms
  still have to be valid.
- A funder may have several `excludes:` lines, and several `projects:` lines. They all count.
- A # that stands alone after the start of a line is refused, since it may be meant as a comment.
- Lines end with LF or CR LF. Any other kind of break inside a line is refused, even in a comment.

### Names
- Names are compared without regard to case, the kind or number of spaces between words, invisible
  characters or whether an apostrophe is curly. Those of costs, categories and projects can't have a
  comma or an equals sign. A name that's shared by several of them refers to them all, except where
  README.md says that a heading can't use it.
- Near misses, such as "Part-time" and "Part time", are refused among costs, categories and projects,
  between those and the title of a heading with no list, and between two funders. "Room 1.1" and
  "Room 11" are different names.
- In deciding whether a heading may use a name, a category is a name on some cost's `category:` line,
  even if that cost has the same name.
- Neither the list of categories nor the list of projects stands in for the other.
- A listed name that no cost uses is accepted, even if it's repeated or is a near miss of another name.
- A heading with no list covers the costs, category or project that has its title, or else nothing.
  But where there's a limit on overhead, an overhead heading that covers nothing is refused.

### Refusals
- Only the first refusal is reported: mistakes in the budget file, then records and awards, then shares
  that exceed a cost, then terms.
- These are refused: the same cost twice in a project, a month twice in a cost, a funder or a heading
  twice, a name under two headings, and a limit on overhead with no costs under an overhead heading.
- A cost that isn't on a list is refused at its `category:` or `project:` line, or at its `cost:` line
  if it has no category. That's reported before any near miss, or any mistake in a funder.
- A minimum above the ceiling, or a second minimum, is refused at that minimum's line, whatever the
  funder's status. A minimum of 0 still counts as one of two.
- A funder's present terms apply to its fixed shares, so to an award and not to the request behind it.
  A pending request that's below the present minimum is refused at the `sent` line.
- A record that has been changed in any way counts as damaged.

### Sharing
- A percentage of direct costs means those requested from that funder. Ceilings and limits are for the
  whole grant, and not for each year.
- Among plans with the same requests, each funder in turn is asked for as much overhead as it allows.
  Then the costs that are listed first, and their earliest months, are covered first. A search that's
  cut short may miss these preferences.
- Among plans that are still tied, one in a pending or awarded funder's folder is kept only if it has
  today's fixed shares. If several folders have one, it's that of the funder that's listed first.
- The odd cents of a part award follow the overhead headings as they were when it was sent.

### Applications
- An application shows every cost that its funder can pay for, even those it's asked nothing for. It
  lists the other funders alphabetically, so as not to show the order of preference.
- A funder that's asked for something is on the others' pages even with 0.00 toward their costs. A page
  with no other funder to name says "We aren't applying to any other funder."
- On an award's page, the column "Asked of you" is "Awarded by you". "Asked of others" and "Requested"
  include awards, as does "Requested" on the private sheet.
- A page that requests something from a funder with a minimum, even a pending one, says "The request
  meets your minimum of 500.00." after the note on the ceiling. An award's page has no such note.
- A page names each exclusion once, in the order given. It's spelled as on the first cost that has it,
  or if none does, as it's first listed.

### The private sheet
- It points out each planned funder that's asked for nothing.
- A funder's reason for a gap is the first of these that applies: its exclusions, projects, headings,
  period, status, ceiling, minimum and limit on overhead.
- "Funders to update" is in the budget's order, with funders that I've since removed last. A change of
  status alone isn't listed.
- A cost's shares are compared over the grant's present months, including any that the cost no longer
  has. A removed or declined funder's count as nothing now, and a funder's own are never compared.

### Folders
- A funder's files are named after it, with a number added if two names would clash, whatever
  their status. A folder has `sent/` only if there's a page to put in it.
- The output folder may already exist if it's empty and is given by name.
- `sent` may lead out of the budget's folder, with `..`, a link or a full path. As on any line, a run of
  spaces in it counts as one. An `--out` inside a pending or awarded funder's folder exits with 3.
- A record has every funder's shares in that run, fixed ones included. If `sent` names a folder in which
  the funder was already awarded, its request is that award.
- If its output is piped to a reader that has gone away, the run ends quietly with 141, after any save.
