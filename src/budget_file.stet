// Reads the file in which the charity describes its costs and its funders. README.md has the
// format.
part proofs/budget_file

import ./budget { Amount, Award, Budget, Funder, Heading, Item, Name, OverheadLimit, Sent, Status }
import ./budget_file/cost_section {
  CostSections, TypedItem, has_costs_of, has_no_repeats, read_costs,
}
import ./budget_file/known_names { Kind, KnownNames }
import ./budget_file/layout {
  Entry, Section, find_once, has_label, read_entries, refuse_other_labels, split_sections,
}
import ./budget_file/name_lists {
  Lists, has_every_list, has_name, keeps_to_lists, mentions, mentions_in, read_lists,
}
import ./document { money }
import ./mistake { Mistake }
import ./values

// Each line is checked before the next is read, so the earliest mistake is the one reported.
fn read_projects(section: Section, known: KnownNames) -> List<Text> {
  claim if succeeds { has_every_list(result, section.entries, "projects") }

  section.entries
    .filter(entry => entry.label == "projects")
    .flat_map(entry => known.keys_of(:project, mentions_in(entry, entry.value)))
}

spec fn keeps_exclusions(exclusions: [Name], entries: [Entry]) -> Bool {
  opaque
  has_every_list(exclusions.map(name => name.key), entries, "excludes")
}

fn read_exclusions(section: Section, known: KnownNames, lists: Lists) -> List<Name> {
  claim if succeeds { keeps_exclusions(result, section.entries) }

  mentions(section.entries, "excludes").map(typed => known.exclusion(typed, lists))
}

fn is_heading(entry: Entry) -> Bool { entry.label is "heading" | "overhead heading" }

spec fn is_read_from(heading: Heading, entry: Entry) -> Bool {
  heading.is_overhead == (entry.label == "overhead heading")
    and if entry.value.cut_last('=').1 is some(list) {
      every key: Text { heading.covers.has(key) == has_name(list, key) }
    }
}

fn read_heading(entry: Entry, known: KnownNames) -> Heading {
  claim if succeeds { is_read_from(result, entry) and known.has_all(result.covers) }

  (before, list) = entry.value.cut_last('=')
  title = before.trim()
  if title.is_empty() { fail entry.mistake("the heading needs a title") }

  // A title alone stands for the costs of that name. A form may have a heading that has none.
  name = Name(title)
  if list is none { known.refuse_near_miss(entry.line, name) }
  covers: List<Text> = match list {
    some(names) => known.keys_of(:anything, mentions_in(entry, names))
    none => if known.has(:anything, name.key) { [name.key] } else { [] }
  }

  for key in covers { known.refuse_ambiguous(entry.line, key) }
  Heading { title, is_overhead: entry.label == "overhead heading", covers }
}

spec fn are_apart(one: Heading, other: Heading) -> Bool {
  every key in one.covers { not other.covers.has(key) }
}

fn refuse_repeats(entry: Entry, heading: Heading, headings: [Heading]) {
  claim if succeeds {
    every earlier in headings { are_apart(heading, earlier) }
  }

  for earlier in headings {
    if Name(earlier.title).key == Name(heading.title).key {
      fail entry.mistake("there's already a heading called {heading.title}")
    }

    if heading.covers.first_where(name => earlier.covers.has(name)) is some(repeated) {
      fail entry.mistake("\"{repeated}\" is already under {earlier.title}")
    }
  }
}

// Each line gives one heading. No name is under two, so their order never decides what's overhead.
spec fn keeps_headings(headings: [Heading], entries: [Entry]) -> Bool {
  headings.size == entries.size and every at, heading in headings {
    is_read_from(heading, entries[at])
      and every before in 0..at { are_apart(heading, headings[before]) }
  }
}

fn read_headings(section: Section, known: KnownNames) -> List<Heading> {
  claim if succeeds {
    keeps_headings(result, section.entries.filter(entry => is_heading(entry)))
      and every heading in result { known.has_all(heading.covers) }
  }

  entries = section.entries.filter(entry => is_heading(entry))
  var headings = List<Heading>()
  for entry in entries {
    heading = read_heading(entry, known)
    refuse_repeats(entry, heading, headings)
    headings.push(heading)
  }

  if headings.all(heading => heading.covers.is_empty()) {
    fail section.head.mistake(
      "{section.head.value} needs a line such as \"heading: Staff = salaries\""
    )
  }

  headings
}

// A limit only counts what's under the overhead headings, so each has to have found its costs.
spec fn limit_reaches(limit: OverheadLimit, headings: [Heading], known: KnownNames) -> Bool {
  limit is :unlimited or every heading in headings {
    if heading.is_overhead { heading.covers.size > 0 and known.has_all(heading.covers) }
  }
}

fn read_overhead_limit(section: Section, headings: [Heading]) -> OverheadLimit {
  claim if succeeds {
    every entry in section.entries {
      if entry.label == "overhead limit" { result == values.overhead_limit(entry.value) }
    }
  }

  claim if succeeds and result is not :unlimited {
    every heading in headings { not (heading.is_overhead and heading.covers.is_empty()) }
  }

  entry = find_once(section.entries, "overhead limit") else return :unlimited
  if not headings.any(heading => heading.is_overhead and not heading.covers.is_empty()) {
    fail entry.mistake("the limit applies to nothing, as no \"overhead heading:\" has any costs")
  }

  // The title may be misspelled, and then its costs could go under an ordinary heading instead.
  if headings.find_where(heading => heading.is_overhead and heading.covers.is_empty()) is some(at) {
    lines = section.entries.filter(each => is_heading(each))
    fail lines[at].mistake(
      "{Kind.anything.none_called(headings[at].title)}, so the limit on overhead would miss it. List its costs after an =, or if it has none, use \"heading:\""
    )
  }

  entry.read(values.overhead_limit)
}

fn read_minimum(section: Section, ceiling: Amount) -> Amount {
  claim if succeeds {
    result <= ceiling and (result == 0 or has_label(section.entries, "minimum"))
  }

  claim if succeeds {
    every entry in section.entries {
      if entry.label == "minimum" {
        values.amount(entry.value) returns minimum and result == minimum
      }
    }
  }

  entry = find_once(section.entries, "minimum") else return 0
  minimum = entry.read(values.amount)
  if minimum > ceiling {
    fail entry.mistake("the minimum of {money(minimum)} is above the ceiling of {money(ceiling)}")
  }

  minimum
}

spec fn is_decided(status: Status, decision: values.Decision) -> Bool {
  match decision {
    :declined => status is :declined
    :awarded(amount) => status is :awarded(_, award) and award.amount == amount
  }
}

// A funder is planned exactly when it has neither line, and each of those that it has takes effect.
spec fn keeps_status(status: Status, entries: [Entry]) -> Bool {
  (status is :planned or status is :pending(_)) == (not has_label(entries, "decision"))
    and (status is :declined or (status is :planned) == (not has_label(entries, "sent")))
    and every entry in entries {
      match entry.label {
        "sent" =>
          status is :declined or (status.sent() is some(sent) and sent.folder == entry.value)
        "decision" => values.decision(entry.value) returns decision and is_decided(status, decision)
        else => true
      }
    }
}

fn read_status(section: Section) -> Status {
  claim if succeeds { keeps_status(result, section.entries) }

  sent =
    find_once(section.entries, "sent").map(entry => Sent { folder: entry.value, line: entry.line })
  decision = find_once(section.entries, "decision")
    else return if sent is some(from) { :pending(from) } else { :planned }
  match decision.read(values.decision) {
    :declined => :declined
    :awarded(amount) => {
      from = sent else fail decision.mistake(
        "an award needs a \"sent:\" line, naming the folder that its application was sent from"
      )
      :awarded(from, Award { amount, line: decision.line })
    }
  }
}

// The check on a plan can't see a term that was lost in reading, so every line has to take effect.
spec fn keeps_terms(funder: Funder, section: Section) -> Bool {
  keeps_exclusions(funder.exclusions, section.entries)
    and has_every_list(funder.projects, section.entries, "projects")
    and keeps_headings(funder.headings, section.entries.filter(entry => is_heading(entry)))
    and keeps_status(funder.status, section.entries)
    and every entry in section.entries {
      match entry.label {
        "period" => values.period(entry.value) returns period and funder.period == period
        "ceiling" => values.amount(entry.value) returns ceiling and funder.ceiling == ceiling
        "minimum" => values.amount(entry.value) returns minimum and funder.minimum == minimum
        "year starts" =>
          values.month_of_year(entry.value) returns month and funder.year_start == month
        "overhead limit" =>
          values.overhead_limit(entry.value) returns limit and funder.overhead_limit == limit
        "sent" | "decision" => true  // `keeps_status` covers these.
        "excludes" | "projects" | "heading" | "overhead heading" => true
        else => false
      }
    }
}

fn read_funder(section: Section, known: KnownNames, lists: Lists) -> Funder {
  claim if succeeds { keeps_terms(result, section) }
  claim if succeeds { limit_reaches(result.overhead_limit, result.headings, known) }

  refuse_other_labels(
    section.entries,
    [
      "period", "year starts", "ceiling", "minimum", "heading", "overhead heading",
      "overhead limit", "projects", "excludes", "sent", "decision",
    ],
    "in a funder",
  )

  projects = read_projects(section, known)
  exclusions = read_exclusions(section, known, lists)
  period = section.required("period").read(values.period)
  year_start = match find_once(section.entries, "year starts") {
    some(entry) => entry.read(values.month_of_year)
    none => period.first.month
  }

  ceiling = section.required("ceiling").read(values.amount)
  minimum = read_minimum(section, ceiling)
  headings = read_headings(section, known)
  overhead_limit = read_overhead_limit(section, headings)
  status = read_status(section)
  name = Name(section.head.value)

  prove every entry in section.entries {
    if entry.label == "overhead limit" {
      values.overhead_limit(entry.value) returns found and overhead_limit == found
    }
  }

  Funder {
    name,
    period,
    year_start,
    ceiling,
    minimum,
    overhead_limit,
    headings,
    projects,
    exclusions,
    status,
  }
}

spec fn keeps_all_terms(funders: [Funder], sections: [Section]) -> Bool {
  funders.size == sections.size
    and every at, funder in funders { keeps_terms(funder, sections[at]) }
}

spec fn are_as_without_lists(funders: [Funder], sections: [Section], known: KnownNames) -> Bool {
  funders.size == sections.size and every at, section in sections {
    if read_funder(section, known, Lists {}) returns funder { funders[at] == funder }
  }
}

fn read_funders(sections: [Section], known: KnownNames, lists: Lists) -> List<Funder> {
  claim if succeeds { keeps_all_terms(result, sections) }
  claim if succeeds { are_as_without_lists(result, sections, known) }

  var funders = List<Funder>()
  for done, section in sections {
    invariant keeps_all_terms(funders, sections[..done])
    invariant are_as_without_lists(funders, sections[..done], known)

    funder = read_funder(section, known, lists)
    proof lists_change_no_term(section, known, lists)
    if funders.any(earlier => earlier.name.outline() == funder.name.outline()) {
      fail section.head.mistake("there's already a funder called {funder.name.text}")
    }

    funders.push(funder)
  }

  funders
}

fn missing(label: Str) -> Mistake {
  Mistake { line: none, message: "there's no \"{label}:\" line" }
}

pub fn read(text: Str) -> Budget {
  claim if succeeds { has_no_repeats(result.costs) }
  claim if succeeds
      and read_entries(text) returns entries
      and split_sections(entries) returns parts {
    keeps_all_terms(result.funders, parts.1.filter(section => section.head.label == "funder"))
      and every section in parts.1 {
        if section.head.label == "cost" { has_costs_of(result.costs, section) }
      }
  }

  // No cost gets in under a name that a list leaves out.
  claim if succeeds
      and read_entries(text) returns entries
      and split_sections(entries) returns parts {
    every cost in result.costs { keeps_to_lists(cost.item, parts.0) }
  }

  // The lists only decide whether a budget is accepted. Its costs come from their own lines alone,
  // and so does any funder that can be read without the lists.
  claim if succeeds
      and read_entries(text) returns entries
      and split_sections(entries) returns parts {
    cost_sections = parts.1.filter(section => section.head.label == "cost")
    funder_sections = parts.1.filter(section => section.head.label == "funder")
    read_costs(cost_sections) returns found
      and result.costs == found.costs
      and are_as_without_lists(result.funders, funder_sections, KnownNames(found.items))
  }

  (opening, sections) = split_sections(read_entries(text))
  refuse_other_labels(
    opening,
    ["charity", "currency", "categories", "projects"],
    "before the first cost or funder",
  )
  charity = find_once(opening, "charity") else fail missing("charity")
  cost_sections = sections.filter(section => section.head.label == "cost")
  CostSections { items, costs } = read_costs(cost_sections)
  if costs.is_empty() { fail missing("cost") }
  lists = read_lists(opening)
  lists.refuse_unlisted(items)
  known = KnownNames(items)
  funder_sections = sections.filter(section => section.head.label == "funder")
  funders = read_funders(funder_sections, known, lists)
  if funders.is_empty() { fail missing("funder") }
  Budget { charity: charity.value, currency: find_once(opening, "currency")?.value, costs, funders }
}
