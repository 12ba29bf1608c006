// Reads a funder's headings, and the limit on those that are overhead.
import /src/budget { Heading, Name, OverheadLimit }
import /src/values
import ./known_names { Kind, KnownNames }
import ./layout { Entry, Section, find_once }
import ./name_lists { has_name }

pub fn is_heading(entry: Entry) -> Bool { entry.label is "heading" | "overhead heading" }

spec fn is_read_from(heading: Heading, entry: Entry) -> Bool {
  heading.is_overhead == (entry.label == "overhead heading")
    and if entry.value.cut_last('=').1 is some(list) {
      every key: Text { heading.covers.has(key) == has_name(list, key) }
    }
}

fn read_heading(entry: Entry, known: KnownNames) -> Heading {
  claim if succeeds { is_read_from(result, entry) and known.has_all(result.covers) }

  (before, list) = entry.value.cut_last('=')
  title = before.trim()
  if title.is_empty() { fail entry.mistake("the heading needs a title") }

  // A title alone stands for the costs of that name. A form may have a heading that has none.
  name = Name(title)
  if list is none { known.refuse_near_miss(entry.line, name) }
  covers: List<Text> = match list {
    some(names) => known.keys_in(entry, names, :anything)
    none => if known.has(:anything, name.key) { [name.key] } else { [] }
  }

  for key in covers { known.refuse_ambiguous(entry.line, key) }
  Heading { title, is_overhead: entry.label == "overhead heading", covers }
}

spec fn are_apart(one: Heading, other: Heading) -> Bool {
  every key in one.covers { not other.covers.has(key) }
}

fn refuse_repeats(entry: Entry, heading: Heading, headings: [Heading]) {
  claim if succeeds {
    every earlier in headings { are_apart(heading, earlier) }
  }

  for earlier in headings {
    if Name(earlier.title).key == Name(heading.title).key {
      fail entry.mistake("there's already a heading called {heading.title}")
    }

    if heading.covers.first_where(name => earlier.covers.has(name)) is some(repeated) {
      fail entry.mistake("\"{repeated}\" is already under {earlier.title}")
    }
  }
}

// Each line gives one heading. No name is under two, so their order never decides what's overhead.
pub spec fn keeps_headings(headings: [Heading], entries: [Entry]) -> Bool {
  headings.size == entries.size and every at, heading in headings {
    is_read_from(heading, entries[at])
      and every before in 0..at { are_apart(heading, headings[before]) }
  }
}

pub fn read_headings(section: Section, known: KnownNames) -> List<Heading> {
  claim if succeeds {
    keeps_headings(result, section.entries.filter(entry => is_heading(entry)))
      and every heading in result { known.has_all(heading.covers) }
  }

  entries = section.entries.filter(entry => is_heading(entry))
  var headings = List<Heading>()
  for entry in entries {
    heading = read_heading(entry, known)
    refuse_repeats(entry, heading, headings)
    headings.push(heading)
  }

  if headings.all(heading => heading.covers.is_empty()) {
    fail section.head.mistake(
      "{section.head.value} needs a line such as \"heading: Staff = salaries\""
    )
  }

  headings
}

// A limit only counts what's under the overhead headings, so each has to have found its costs.
pub spec fn limit_reaches(limit: OverheadLimit, headings: [Heading], known: KnownNames) -> Bool {
  limit is :unlimited or every heading in headings {
    if heading.is_overhead { heading.covers.size > 0 and known.has_all(heading.covers) }
  }
}

pub fn read_overhead_limit(section: Section, headings: [Heading]) -> OverheadLimit {
  claim if succeeds {
    every entry in section.entries {
      if entry.label == "overhead limit" { result == values.overhead_limit(entry.value) }
    }
  }

  claim if succeeds and result is not :unlimited {
    every heading in headings { not (heading.is_overhead and heading.covers.is_empty()) }
  }

  entry = find_once(section.entries, "overhead limit") else return :unlimited
  if not headings.any(heading => heading.is_overhead and not heading.covers.is_empty()) {
    fail entry.mistake("the limit applies to nothing, as no \"overhead heading:\" has any costs")
  }

  // The title may be misspelled, and then its costs could go under an ordinary heading instead.
  if headings.find_where(heading => heading.is_overhead and heading.covers.is_empty()) is some(at) {
    lines = section.entries.filter(each => is_heading(each))
    fail lines[at].mistake(
      "{Kind.anything.none_called(headings[at].title)}, so the limit on overhead would miss it. List its costs after an =, or if it has none, use \"heading:\""
    )
  }

  entry.read(values.overhead_limit)
}
