// Reads the "cost:" sections of a budget file.
import time { YearMonth }
import /src/budget { Amount, Cost, Item, ItemKey, Money }
import /src/values
import ./layout { Entry, Section, find_once, refuse_other_labels }

// An item, and the lines that gave its names, so that a refusal can point to one of them.
pub data TypedItem { item: Frozen<Item>, name_line: Int, project_line: Int, category_line: Int? }

// `items` has one for each section, and `costs` has one for each month of each of those.
pub data CostSections { items: List<TypedItem>, costs: List<Cost> }

fn is_for_months(entry: Entry) -> Bool { entry.label.get(0) is some(byte) and byte.is_digit() }

fn read_item(section: Section) -> TypedItem {
  details = section.entries.filter(entry => not is_for_months(entry))
  refuse_other_labels(details, ["project", "category", "note"], "in a cost")
  name = section.head.read(values.name)
  project_entry = section.required("project")
  project = project_entry.read(values.name)
  category_entry = find_once(details, "category")
  category = if category_entry is some(entry) { entry.read(values.name) } else { name }
  note = find_once(details, "note")?.value else ""
  TypedItem {
    item: Frozen.of(Item { name, project, category, note }),
    name_line: section.head.line,
    project_line: project_entry.line,
    category_line: category_entry?.line,
  }
}

// Returns what an item costs in each month, earliest first.
fn read_months(section: Section) -> List<(YearMonth, Amount)> {
  claim if succeeds {
    every at, pair in result {
      every before in 0..at { result[before].0 != pair.0 }
    }
  }

  var amounts = Map<YearMonth, Amount>()
  for entry in section.entries.filter(entry => is_for_months(entry)) {
    period = entry.read(_ => values.period(entry.label))
    months = period.first.through(period.last)
    for at, amount in entry.read(text => values.monthly_amounts(text, months.size)) {
      month = months[at]
      if amounts.has(month) {
        fail entry.mistake("{section.head.value} already has an amount for {month}")
      }

      amounts[month] = amount
    }
  }

  if amounts.is_empty() {
    fail section.head.mistake("{section.head.value} needs a line such as \"2027-04: 500\"")
  }

  amounts.map((month, amount) => (month, amount)).sorted_by(pair => pair.0)
}

// Shares are limited cost by cost, so a cost that was listed twice could be requested twice.
pub spec fn has_no_repeats(costs: [Cost]) -> Bool {
  every at, cost in costs {
    every before in 0..at {
      not budget.is_same_item(costs[before].item, cost.item) or costs[before].month != cost.month
    }
  }
}

// Whether each of the section's months is among the costs, with its amount.
pub spec fn has_costs_of(costs: [Cost], section: Section) -> Bool {
  read_item(section) returns typed
    and read_months(section) returns months
    and every pair in months { has_cost(costs, typed.item, pair) }
}

spec fn has_cost(costs: [Cost], item: Item, pair: (YearMonth, Amount)) -> Bool {
  any cost in costs {
    cost.item == item and cost.month == pair.0 and cost.amount == pair.1
  }
}

// Whether each cost is for one of the items.
spec fn come_from(costs: [Cost], items: [TypedItem]) -> Bool {
  every cost in costs {
    any typed in items { cost.item == typed.item }
  }
}

spec fn are_items_of(items: [TypedItem], sections: [Section]) -> Bool {
  items.size == sections.size
    and every at, section in sections { read_item(section) returns typed and items[at] == typed }
}

pub fn read_costs(sections: [Section]) -> CostSections {
  claim if succeeds { has_no_repeats(result.costs) }
  claim if succeeds {
    every section in sections { has_costs_of(result.costs, section) }
  }

  claim if succeeds {
    are_items_of(result.items, sections) and come_from(result.costs, result.items)
  }

  var items = List<TypedItem>(), costs = List<Cost>()
  var seen = Set<ItemKey>(), total: Money = 0
  for at, section in sections {
    // Each earlier section has given its item, and `seen` has the items of all of the costs.
    invariant are_items_of(items, sections[..at])
    invariant every cost in costs { seen.has(cost.item.key()) }

    typed = read_item(section)
    item = typed.item
    if not seen.add(item.key()) {
      fail section.head.mistake("{item.project.text} already has a cost called {item.name.text}")
    }

    months = read_months(section)
    for done, (month, amount) in months {
      invariant every earlier in sections[..at] { has_costs_of(costs, earlier) }
      invariant every pair in months[..done] { has_cost(costs, item, pair) }
      invariant has_no_repeats(costs) and every cost in costs { seen.has(cost.item.key()) }
      invariant every cost in costs {
        if cost.item.key() == item.key() {
          every later in done..months.size { months[later].0 != cost.month }
        }
      }

      total += amount
      if total > budget.max_amount {
        fail section.head.mistake(
          "the costs add up to more than {budget.max_amount.text().with_commas()}"
        )
      }

      costs.push(Cost { item, month, amount })
    }

    items.push(typed)
  }

  CostSections { items, costs }
}
