// Reads the "funder:" sections of a budget file.
part proofs/funder_section

import /src/budget { Amount, Award, Funder, Name, Sent, Status }
import /src/document { money }
import /src/values
import ./heading_lines {
  is_heading, keeps_headings, limit_reaches, read_headings, read_overhead_limit,
}
import ./known_names { KnownNames }
import ./layout { Entry, Section, find_once, has_label, refuse_other_labels }
import ./name_lists { Lists, has_every_list, mentions }

// Each line is checked before the next is read, so the earliest mistake is the one reported.
fn read_projects(section: Section, known: KnownNames) -> List<Text> {
  claim if succeeds { has_every_list(result, section.entries, "projects") }

  section.entries
    .filter(entry => entry.label == "projects")
    .flat_map(entry => known.keys_in(entry, entry.value, :project))
}

spec fn keeps_exclusions(exclusions: [Name], entries: [Entry]) -> Bool {
  has_every_list(exclusions.map(name => name.key), entries, "excludes")
}

fn read_exclusions(section: Section, known: KnownNames, lists: Lists) -> List<Name> {
  claim if succeeds { keeps_exclusions(result, section.entries) }

  mentions(section.entries, "excludes").map(typed => known.exclusion(typed, lists))
}

fn read_minimum(section: Section, ceiling: Amount) -> Amount {
  claim if succeeds {
    result <= ceiling and (result == 0 or has_label(section.entries, "minimum"))
  }

  claim if succeeds {
    every entry in section.entries {
      if entry.label == "minimum" {
        values.amount(entry.value) returns minimum and result == minimum
      }
    }
  }

  entry = find_once(section.entries, "minimum") else return 0
  minimum = entry.read(values.amount)
  if minimum > ceiling {
    fail entry.mistake("the minimum of {money(minimum)} is above the ceiling of {money(ceiling)}")
  }

  minimum
}

spec fn is_decided(status: Status, decision: values.Decision) -> Bool {
  match decision {
    :declined => status is :declined
    :awarded(amount) => status is :awarded(_, award) and award.amount == amount
  }
}

// A funder is planned exactly when it has neither line, and each of those that it has takes effect.
spec fn keeps_status(status: Status, entries: [Entry]) -> Bool {
  (status is :planned or status is :pending(_)) == (not has_label(entries, "decision"))
    and (status is :declined or (status is :planned) == (not has_label(entries, "sent")))
    and every entry in entries {
      match entry.label {
        "sent" =>
          status is :declined or (status.sent() is some(sent) and sent.folder == entry.value)
        "decision" => values.decision(entry.value) returns decision and is_decided(status, decision)
        else => true
      }
    }
}

fn read_status(section: Section) -> Status {
  claim if succeeds { keeps_status(result, section.entries) }

  sent =
    find_once(section.entries, "sent").map(entry => Sent { folder: entry.value, line: entry.line })
  decision = find_once(section.entries, "decision")
    else return if sent is some(from) { :pending(from) } else { :planned }
  match decision.read(values.decision) {
    :declined => :declined
    :awarded(amount) => {
      from = sent else fail decision.mistake(
        "an award needs a \"sent:\" line, naming the folder that its application was sent from"
      )
      :awarded(from, Award { amount, line: decision.line })
    }
  }
}

// The check on a plan can't see a term that was lost in reading, so every line has to take effect.
spec fn keeps_terms(funder: Funder, section: Section) -> Bool {
  keeps_exclusions(funder.exclusions, section.entries)
    and has_every_list(funder.projects, section.entries, "projects")
    and keeps_headings(funder.headings, section.entries.filter(entry => is_heading(entry)))
    and keeps_status(funder.status, section.entries)
    and every entry in section.entries {
      match entry.label {
        "period" => values.period(entry.value) returns period and funder.period == period
        "ceiling" => values.amount(entry.value) returns ceiling and funder.ceiling == ceiling
        "minimum" => values.amount(entry.value) returns minimum and funder.minimum == minimum
        "year starts" =>
          values.month_of_year(entry.value) returns month and funder.year_start == month
        "overhead limit" =>
          values.overhead_limit(entry.value) returns limit and funder.overhead_limit == limit
        "sent" | "decision" => true  // `keeps_status` covers these.
        "excludes" | "projects" | "heading" | "overhead heading" => true
        else => false
      }
    }
}

fn read_funder(section: Section, known: KnownNames, lists: Lists) -> Funder {
  claim if succeeds { keeps_terms(result, section) }
  claim if succeeds { limit_reaches(result.overhead_limit, result.headings, known) }

  refuse_other_labels(
    section.entries,
    [
      "period", "year starts", "ceiling", "minimum", "heading", "overhead heading",
      "overhead limit", "projects", "excludes", "sent", "decision",
    ],
    "in a funder",
  )

  projects = read_projects(section, known)
  exclusions = read_exclusions(section, known, lists)
  period = section.required("period").read(values.period)
  year_start = match find_once(section.entries, "year starts") {
    some(entry) => entry.read(values.month_of_year)
    none => period.first.month
  }

  ceiling = section.required("ceiling").read(values.amount)
  minimum = read_minimum(section, ceiling)
  headings = read_headings(section, known)
  overhead_limit = read_overhead_limit(section, headings)
  status = read_status(section)
  name = Name(section.head.value)

  prove every entry in section.entries {
    if entry.label == "overhead limit" {
      values.overhead_limit(entry.value) returns found and overhead_limit == found
    }
  }

  Funder {
    name,
    period,
    year_start,
    ceiling,
    minimum,
    overhead_limit,
    headings,
    projects,
    exclusions,
    status,
  }
}

pub spec fn keeps_all_terms(funders: [Funder], sections: [Section]) -> Bool {
  funders.size == sections.size
    and every at, funder in funders { keeps_terms(funder, sections[at]) }
}

pub spec fn are_as_without_lists(
  funders: [Funder],
  sections: [Section],
  known: KnownNames,
) -> Bool {
  funders.size == sections.size and every at, section in sections {
    if read_funder(section, known, Lists {}) returns funder { funders[at] == funder }
  }
}

pub fn read_funders(sections: [Section], known: KnownNames, lists: Lists) -> List<Funder> {
  claim if succeeds { keeps_all_terms(result, sections) }
  claim if succeeds { are_as_without_lists(result, sections, known) }

  var funders = List<Funder>()
  for done, section in sections {
    invariant keeps_all_terms(funders, sections[..done])
    invariant are_as_without_lists(funders, sections[..done], known)

    funder = read_funder(section, known, lists)
    proof lists_change_no_term(section, known, lists)
    if funders.any(earlier => earlier.name.outline() == funder.name.outline()) {
      fail section.head.mistake("there's already a funder called {funder.name.text}")
    }

    funders.push(funder)
  }

  funders
}
