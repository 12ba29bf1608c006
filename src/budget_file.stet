// Reads the file in which the charity describes its costs and its funders. README.md has the
// format. The order of the steps in `read` decides which of several mistakes is reported.
import ./budget { Budget }
import ./budget_file/cost_section { CostSections, has_costs_of, has_no_repeats, read_costs }
import ./budget_file/funder_section { are_as_without_lists, keeps_all_terms, read_funders }
import ./budget_file/known_names { KnownNames }
import ./budget_file/layout { find_once, read_entries, refuse_other_labels, split_sections }
import ./budget_file/name_lists { keeps_to_lists, read_lists }
import ./mistake { Mistake }

fn missing(label: Str) -> Mistake {
  Mistake { line: none, message: "there's no \"{label}:\" line" }
}

pub fn read(text: Str) -> Budget {
  claim if succeeds { has_no_repeats(result.costs) }
  claim if succeeds
      and read_entries(text) returns entries
      and split_sections(entries) returns parts {
    keeps_all_terms(result.funders, parts.1.filter(section => section.head.label == "funder"))
      and every section in parts.1 {
        if section.head.label == "cost" { has_costs_of(result.costs, section) }
      }
  }

  // No cost gets in under a name that a list leaves out.
  claim if succeeds
      and read_entries(text) returns entries
      and split_sections(entries) returns parts {
    every cost in result.costs { keeps_to_lists(cost.item, parts.0) }
  }

  // The lists only decide whether a budget is accepted. Its costs come from their own lines alone,
  // and so does any funder that can be read without the lists.
  claim if succeeds
      and read_entries(text) returns entries
      and split_sections(entries) returns parts {
    cost_sections = parts.1.filter(section => section.head.label == "cost")
    funder_sections = parts.1.filter(section => section.head.label == "funder")
    read_costs(cost_sections) returns found
      and result.costs == found.costs
      and are_as_without_lists(result.funders, funder_sections, KnownNames(found.items))
  }

  (opening, sections) = split_sections(read_entries(text))
  refuse_other_labels(
    opening,
    ["charity", "currency", "categories", "projects"],
    "before the first cost or funder",
  )
  charity = find_once(opening, "charity") else fail missing("charity")
  cost_sections = sections.filter(section => section.head.label == "cost")
  CostSections { items, costs } = read_costs(cost_sections)
  if costs.is_empty() { fail missing("cost") }
  lists = read_lists(opening)
  lists.refuse_unlisted(items)
  known = KnownNames(items)
  funder_sections = sections.filter(section => section.head.label == "funder")
  funders = read_funders(funder_sections, known, lists)
  if funders.is_empty() { fail missing("funder") }
  Budget { charity: charity.value, currency: find_once(opening, "currency")?.value, costs, funders }
}
