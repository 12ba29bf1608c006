// Reads the file in which the charity describes its costs and its funders. README.md has the
// format.
part proofs/budget_file

import ./budget { Amount, Award, Budget, Funder, Heading, Item, Name, OverheadLimit, Sent, Status }
import ./budget_file/cost_section {
  CostSections, TypedItem, has_costs_of, has_no_repeats, read_costs,
}
import ./budget_file/layout {
  Entry, Section, find_once, has_label, read_entries, refuse_other_labels, split_sections,
}
import ./document { money }
import ./mistake { Mistake }
import ./values

// Whether there's no list with this label, or else one of its lines has this name.
spec fn is_allowed(opening: [Entry], label: Str, key: Text) -> Bool {
  (every entry in opening { entry.label != label })
    or any entry in opening { entry.label == label and has_name(entry.value, key) }
}

spec fn keeps_to_lists(item: Item, opening: [Entry]) -> Bool {
  is_allowed(opening, "categories", item.category.key)
    and is_allowed(opening, "projects", item.project.key)
}

// Returns the keys on all of the lines that have this label, or none if there's no such line.
fn read_list(opening: [Entry], label: Str) -> Set<Text>? {
  claim if succeeds {
    every key: Text {
      is_allowed(opening, label, key) == if result is some(keys) { keys.has(key) } else { true }
    }
  }

  if not opening.any(entry => entry.label == label) { return none }
  var keys = List<Text>()
  for done, entry in opening {
    invariant has_every_list(keys, opening[..done], label)

    if entry.label == label { keys += entry.read(values.names).map(name => name.key) }
  }

  Set.of(keys)
}

// A misspelled category or project would be a new one, which no exclusion matches.
fn refuse_unlisted(opening: [Entry], items: [TypedItem]) {
  // Lists that can be read refuse a budget exactly when one of its costs isn't on them.
  claim succeeds
    == (read_list(opening, "categories") returns _
      and read_list(opening, "projects") returns _
      and every typed in items { keeps_to_lists(typed.item, opening) })

  categories = read_list(opening, "categories")
  projects = read_list(opening, "projects")
  for typed in items {
    item = typed.item
    if categories is some(listed) and not listed.has(item.category.key) {
      unlisted = "\"{item.category.text}\" isn't on your list of categories"
      line = typed.category_line else fail Mistake {
        line: typed.name_line,
        message: "{unlisted}, so list it or give it a \"category:\" line",
      }

      fail Mistake { line, message: unlisted }
    }

    if projects is some(listed) and not listed.has(item.project.key) {
      fail Mistake {
        line: typed.project_line,
        message: "\"{item.project.text}\" isn't on your list of projects",
      }
    }
  }
}

// Returns the names on both lists, whether or not a cost has them.
fn read_listed(opening: [Entry]) -> List<Name> {
  opening
    .filter(entry => entry.label is "categories" | "projects")
    .flat_map(entry => entry.read(values.names))
}

// The keys of the names that the costs have, which a funder's terms can refer to.
type KnownNames {
  projects: Set<Text> = Set(),
  all: Set<Text> = Set(),
  by_outline: Map<Text, Name> = Map(),
  spellings: Map<Text, Text> = Map(),  // how each name was first typed
  ambiguous: Map<Text, Text> = Map(),  // for each name that no heading may use, the reason
}

spec fn KnownNames.has_all(self, keys: [Text]) -> Bool {
  every key in keys { @all.has(key) }
}

// If "Part time" were taken for a new name, an exclusion of "Part-time" would miss its costs.
fn KnownNames.refuse_near_miss(self, line: Int, name: Name) {
  if @by_outline.get(name.outline()) is some(known) and known.key != name.key {
    fail Mistake {
      line,
      message: "\"{name.text}\" differs from \"{known.text}\" only in spacing, punctuation or accents, so retype one of them",
    }
  }
}

// A heading that names a category or a project would also take a cost outside it that has that
// name, or whose category does. That could move the cost out from under an overhead heading.
fn find_ambiguous(items: [TypedItem], projects: Set<Text>) -> Map<Text, Text> {
  // A cost that's only its own category doesn't stop other costs from having its name.
  var categories = Set<Text>()
  for typed in items {
    if typed.category_line is not none { categories.add(typed.item.category.key) }
  }

  var reasons = Map<Text, Text>()
  for typed in items {
    item = typed.item
    cost = document.item_name(item)
    if categories.has(item.name.key) and item.category.key != item.name.key {
      _ = reasons.get_or_insert(
        item.name.key,
        "\"{item.name.text}\" could mean the cost {cost}, or a category that it isn't in",
      )
    }

    for (name, meaning) in [
      (item.name, "the cost {cost}"),
      (item.category, "the category of {cost}"),
    ] {
      if projects.has(name.key) and item.project.key != name.key {
        _ = reasons.get_or_insert(
          name.key,
          "\"{name.text}\" could mean {meaning}, or a project that it isn't in",
        )
      }
    }
  }

  reasons
}

fn KnownNames.new(items: [TypedItem]) -> KnownNames {
  var known = KnownNames {}
  for typed in items {
    item = typed.item
    known.projects.add(item.project.key)
    for name in [item.name, item.category, item.project] {
      known.refuse_near_miss(typed.name_line, name)
      known.all.add(name.key)
      known.by_outline[name.outline()] = name
      _ = known.spellings.get_or_insert(name.key, name.text)
    }
  }

  known.ambiguous = find_ambiguous(items, known.projects)
  known
}

spec fn has_name(list: Str, key: Text) -> Bool {
  values.names(list) returns names and any name in names { name.key == key }
}

// An unknown name is a mistake, because a misspelled one would match nothing.
fn known_keys(entry: Entry, list: Str, known: Set<Text>, kinds: Str) -> List<Text> {
  claim if succeeds {
    every key: Text { result.has(key) == has_name(list, key) }
  }

  claim if succeeds {
    every key in result { known.has(key) }
  }

  names = entry.read(_ => values.names(list))
  if names.first_where(name => not known.has(name.key)) is some(unknown) {
    fail entry.mistake("no {kinds} is called \"{unknown.text}\"")
  }

  names.map(name => name.key)
}

// Whether `keys` has the names on all of the lines that have this label, and no others.
spec fn has_every_list(keys: [Text], entries: [Entry], label: Str) -> Bool {
  every key: Text {
    keys.has(key) == any entry in entries { entry.label == label and has_name(entry.value, key) }
  }
}

fn read_projects(section: Section, known: KnownNames) -> List<Text> {
  claim if succeeds { has_every_list(result, section.entries, "projects") }

  var keys = List<Text>()
  for entry in section.entries {
    if entry.label == "projects" {
      keys += known_keys(entry, entry.value, known.projects, "project")
    }
  }

  keys
}

const any_kind = "cost, category or project"

// The costs' spelling comes first, so that a list can't change a page.
spec fn is_spelled_right(name: Name, known: KnownNames, listed: [Name]) -> Bool {
  if known.spellings.get(name.key) is some(text) { name.text == text } else { listed.has(name) }
}

// An exclusion may come before its costs, if it's listed. Any other name is taken for a
// misspelling, which would exclude nothing.
fn exclusion(entry: Entry, typed: Name, known: KnownNames, listed: [Name]) -> Name {
  claim if succeeds {
    result.key == typed.key and is_spelled_right(result, known, listed)
  }

  if known.spellings.get(typed.key) is some(text) { return Name { text, key: typed.key } }
  unused = listed.first_where(name => name.key == typed.key)
    else fail entry.mistake("no {any_kind} is called \"{typed.text}\"")
  known.refuse_near_miss(entry.line, typed)
  unused
}

// Returns each name on the funder's "excludes" lines, with its line.
fn typed_exclusions(section: Section) -> List<(Entry, Name)> {
  claim if succeeds {
    has_every_list(result.map(pair => pair.1.key), section.entries, "excludes")
  }

  var typed = List<(Entry, Name)>()
  for entry in section.entries {
    if entry.label == "excludes" { typed += entry.read(values.names).map(name => (entry, name)) }
  }

  typed
}

spec fn keeps_exclusions(exclusions: [Name], entries: [Entry]) -> Bool {
  opaque
  has_every_list(exclusions.map(name => name.key), entries, "excludes")
}

fn read_exclusions(section: Section, known: KnownNames, listed: [Name]) -> List<Name> {
  claim if succeeds { keeps_exclusions(result, section.entries) }

  typed_exclusions(section).map(((entry, name)) => exclusion(entry, name, known, listed))
}

fn is_heading(entry: Entry) -> Bool { entry.label is "heading" | "overhead heading" }

spec fn is_read_from(heading: Heading, entry: Entry) -> Bool {
  heading.is_overhead == (entry.label == "overhead heading")
    and if entry.value.cut_last('=').1 is some(list) {
      every key: Text { heading.covers.has(key) == has_name(list, key) }
    }
}

fn read_heading(entry: Entry, known: KnownNames) -> Heading {
  claim if succeeds { is_read_from(result, entry) and known.has_all(result.covers) }

  (before, list) = entry.value.cut_last('=')
  title = before.trim()
  if title.is_empty() { fail entry.mistake("the heading needs a title") }

  // A title alone stands for the costs of that name. A form may have a heading that has none.
  name = Name(title)
  if list is none { known.refuse_near_miss(entry.line, name) }
  covers: List<Text> = match list {
    some(names) => known_keys(entry, names, known.all, any_kind)
    none => if known.all.has(name.key) { [name.key] } else { [] }
  }

  for key in covers {
    if known.ambiguous.get(key) is some(reason) {
      fail entry.mistake("{reason}, so rename one of them")
    }
  }

  Heading { title, is_overhead: entry.label == "overhead heading", covers }
}

spec fn are_apart(one: Heading, other: Heading) -> Bool {
  every key in one.covers { not other.covers.has(key) }
}

fn refuse_repeats(entry: Entry, heading: Heading, headings: [Heading]) {
  claim if succeeds {
    every earlier in headings { are_apart(heading, earlier) }
  }

  for earlier in headings {
    if Name(earlier.title).key == Name(heading.title).key {
      fail entry.mistake("there's already a heading called {heading.title}")
    }

    if heading.covers.first_where(name => earlier.covers.has(name)) is some(repeated) {
      fail entry.mistake("\"{repeated}\" is already under {earlier.title}")
    }
  }
}

// Each line gives one heading. No name is under two, so their order never decides what's overhead.
spec fn keeps_headings(headings: [Heading], entries: [Entry]) -> Bool {
  headings.size == entries.size and every at, heading in headings {
    is_read_from(heading, entries[at])
      and every before in 0..at { are_apart(heading, headings[before]) }
  }
}

fn read_headings(section: Section, known: KnownNames) -> List<Heading> {
  claim if succeeds {
    keeps_headings(result, section.entries.filter(entry => is_heading(entry)))
      and every heading in result { known.has_all(heading.covers) }
  }

  entries = section.entries.filter(entry => is_heading(entry))
  var headings = List<Heading>()
  for entry in entries {
    heading = read_heading(entry, known)
    refuse_repeats(entry, heading, headings)
    headings.push(heading)
  }

  if headings.all(heading => heading.covers.is_empty()) {
    fail section.head.mistake(
      "{section.head.value} needs a line such as \"heading: Staff = salaries\""
    )
  }

  headings
}

// A limit only counts what's under the overhead headings, so each has to have found its costs.
spec fn limit_reaches(limit: OverheadLimit, headings: [Heading], known: KnownNames) -> Bool {
  limit is :unlimited or every heading in headings {
    if heading.is_overhead { heading.covers.size > 0 and known.has_all(heading.covers) }
  }
}

fn read_overhead_limit(section: Section, headings: [Heading]) -> OverheadLimit {
  claim if succeeds {
    every entry in section.entries {
      if entry.label == "overhead limit" { result == values.overhead_limit(entry.value) }
    }
  }

  claim if succeeds and result is not :unlimited {
    every heading in headings { not (heading.is_overhead and heading.covers.is_empty()) }
  }

  entry = find_once(section.entries, "overhead limit") else return :unlimited
  if not headings.any(heading => heading.is_overhead and not heading.covers.is_empty()) {
    fail entry.mistake("the limit applies to nothing, as no \"overhead heading:\" has any costs")
  }

  // The title may be misspelled, and then its costs could go under an ordinary heading instead.
  if headings.find_where(heading => heading.is_overhead and heading.covers.is_empty()) is some(at) {
    lines = section.entries.filter(each => is_heading(each))
    fail lines[at].mistake(
      "no {any_kind} is called \"{headings[at].title}\", so the limit on overhead would miss it. List its costs after an =, or if it has none, use \"heading:\""
    )
  }

  entry.read(values.overhead_limit)
}

fn read_minimum(section: Section, ceiling: Amount) -> Amount {
  claim if succeeds {
    result <= ceiling and (result == 0 or has_label(section.entries, "minimum"))
  }

  claim if succeeds {
    every entry in section.entries {
      if entry.label == "minimum" {
        values.amount(entry.value) returns minimum and result == minimum
      }
    }
  }

  entry = find_once(section.entries, "minimum") else return 0
  minimum = entry.read(values.amount)
  if minimum > ceiling {
    fail entry.mistake("the minimum of {money(minimum)} is above the ceiling of {money(ceiling)}")
  }

  minimum
}

spec fn is_decided(status: Status, decision: values.Decision) -> Bool {
  match decision {
    :declined => status is :declined
    :awarded(amount) => status is :awarded(_, award) and award.amount == amount
  }
}

// A funder is planned exactly when it has neither line, and each of those that it has takes effect.
spec fn keeps_status(status: Status, entries: [Entry]) -> Bool {
  (status is :planned or status is :pending(_)) == (not has_label(entries, "decision"))
    and (status is :declined or (status is :planned) == (not has_label(entries, "sent")))
    and every entry in entries {
      match entry.label {
        "sent" =>
          status is :declined or (status.sent() is some(sent) and sent.folder == entry.value)
        "decision" => values.decision(entry.value) returns decision and is_decided(status, decision)
        else => true
      }
    }
}

fn read_status(section: Section) -> Status {
  claim if succeeds { keeps_status(result, section.entries) }

  sent =
    find_once(section.entries, "sent").map(entry => Sent { folder: entry.value, line: entry.line })
  decision = find_once(section.entries, "decision")
    else return if sent is some(from) { :pending(from) } else { :planned }
  match decision.read(values.decision) {
    :declined => :declined
    :awarded(amount) => {
      from = sent else fail decision.mistake(
        "an award needs a \"sent:\" line, naming the folder that its application was sent from"
      )
      :awarded(from, Award { amount, line: decision.line })
    }
  }
}

// The check on a plan can't see a term that was lost in reading, so every line has to take effect.
spec fn keeps_terms(funder: Funder, section: Section) -> Bool {
  keeps_exclusions(funder.exclusions, section.entries)
    and has_every_list(funder.projects, section.entries, "projects")
    and keeps_headings(funder.headings, section.entries.filter(entry => is_heading(entry)))
    and keeps_status(funder.status, section.entries)
    and every entry in section.entries {
      match entry.label {
        "period" => values.period(entry.value) returns period and funder.period == period
        "ceiling" => values.amount(entry.value) returns ceiling and funder.ceiling == ceiling
        "minimum" => values.amount(entry.value) returns minimum and funder.minimum == minimum
        "year starts" =>
          values.month_of_year(entry.value) returns month and funder.year_start == month
        "overhead limit" =>
          values.overhead_limit(entry.value) returns limit and funder.overhead_limit == limit
        "sent" | "decision" => true  // `keeps_status` covers these.
        "excludes" | "projects" | "heading" | "overhead heading" => true
        else => false
      }
    }
}

fn read_funder(section: Section, known: KnownNames, listed: [Name]) -> Funder {
  claim if succeeds { keeps_terms(result, section) }
  claim if succeeds { limit_reaches(result.overhead_limit, result.headings, known) }

  refuse_other_labels(
    section.entries,
    [
      "period", "year starts", "ceiling", "minimum", "heading", "overhead heading",
      "overhead limit", "projects", "excludes", "sent", "decision",
    ],
    "in a funder",
  )

  projects = read_projects(section, known)
  exclusions = read_exclusions(section, known, listed)
  period = section.required("period").read(values.period)
  year_start = match find_once(section.entries, "year starts") {
    some(entry) => entry.read(values.month_of_year)
    none => period.first.month
  }

  ceiling = section.required("ceiling").read(values.amount)
  minimum = read_minimum(section, ceiling)
  headings = read_headings(section, known)
  overhead_limit = read_overhead_limit(section, headings)
  status = read_status(section)
  name = Name(section.head.value)

  prove every entry in section.entries {
    if entry.label == "overhead limit" {
      values.overhead_limit(entry.value) returns found and overhead_limit == found
    }
  }

  Funder {
    name,
    period,
    year_start,
    ceiling,
    minimum,
    overhead_limit,
    headings,
    projects,
    exclusions,
    status,
  }
}

spec fn keeps_all_terms(funders: [Funder], sections: [Section]) -> Bool {
  funders.size == sections.size
    and every at, funder in funders { keeps_terms(funder, sections[at]) }
}

spec fn are_as_without_lists(funders: [Funder], sections: [Section], known: KnownNames) -> Bool {
  funders.size == sections.size and every at, section in sections {
    if read_funder(section, known, []) returns funder { funders[at] == funder }
  }
}

fn read_funders(sections: [Section], known: KnownNames, listed: [Name]) -> List<Funder> {
  claim if succeeds { keeps_all_terms(result, sections) }
  claim if succeeds { are_as_without_lists(result, sections, known) }

  var funders = List<Funder>()
  for done, section in sections {
    invariant keeps_all_terms(funders, sections[..done])
    invariant are_as_without_lists(funders, sections[..done], known)

    funder = read_funder(section, known, listed)
    proof lists_change_no_term(section, known, listed)
    if funders.any(earlier => earlier.name.outline() == funder.name.outline()) {
      fail section.head.mistake("there's already a funder called {funder.name.text}")
    }

    funders.push(funder)
  }

  funders
}

fn missing(label: Str) -> Mistake {
  Mistake { line: none, message: "there's no \"{label}:\" line" }
}

pub fn read(text: Str) -> Budget {
  claim if succeeds { has_no_repeats(result.costs) }
  claim if succeeds
      and read_entries(text) returns entries
      and split_sections(entries) returns parts {
    keeps_all_terms(result.funders, parts.1.filter(section => section.head.label == "funder"))
      and every section in parts.1 {
        if section.head.label == "cost" { has_costs_of(result.costs, section) }
      }
  }

  // No cost gets in under a name that a list leaves out.
  claim if succeeds
      and read_entries(text) returns entries
      and split_sections(entries) returns parts {
    every cost in result.costs { keeps_to_lists(cost.item, parts.0) }
  }

  // The lists only decide whether a budget is accepted. Its costs come from their own lines alone,
  // and so does any funder that can be read without the lists.
  claim if succeeds
      and read_entries(text) returns entries
      and split_sections(entries) returns parts {
    cost_sections = parts.1.filter(section => section.head.label == "cost")
    funder_sections = parts.1.filter(section => section.head.label == "funder")
    read_costs(cost_sections) returns found
      and result.costs == found.costs
      and are_as_without_lists(result.funders, funder_sections, KnownNames(found.items))
  }

  (opening, sections) = split_sections(read_entries(text))
  refuse_other_labels(
    opening,
    ["charity", "currency", "categories", "projects"],
    "before the first cost or funder",
  )
  charity = find_once(opening, "charity") else fail missing("charity")
  cost_sections = sections.filter(section => section.head.label == "cost")
  CostSections { items, costs } = read_costs(cost_sections)
  if costs.is_empty() { fail missing("cost") }
  refuse_unlisted(opening, items)
  known = KnownNames(items)
  funder_sections = sections.filter(section => section.head.label == "funder")
  funders = read_funders(funder_sections, known, read_listed(opening))
  if funders.is_empty() { fail missing("funder") }
  Budget { charity: charity.value, currency: find_once(opening, "currency")?.value, costs, funders }
}
