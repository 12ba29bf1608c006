// The charity's private sheet: what's still uncovered, when, and why no funder is asked for it.
import time { YearMonth }
import ./budget { Budget, Cost, Funder, Item, Money }
import ./document { Block, Row, Table, money }
import ./plan { Plan, Request, Split }
import ./sharing { Outcome }

// Why a funder isn't asked for any more of a cost that has a gap.
fn obstacle(funder: Funder, request: Request, cost: Cost) -> Str {
  match funder.place(cost) {
    :refused(:excluded) => "excludes it"
    :refused(:other_project) => "funds other projects"
    :refused(:no_heading) => "has no heading for it"
    :refused(:outside_grant) => "doesn't fund this period"
    :under(at) => {
      if request.total == funder.ceiling { return "is at its ceiling" }
      has_room = funder.overhead_limit.allows(request.overhead + 0.01, request.direct())
      if funder.headings[at].is_overhead and not has_room { return "is at its limit on overhead" }
      panic("no gap is left that a funder has room for")
    }
  }
}

// The months in which an item is uncovered for the same reasons, with one reason for each funder.
type Gap {
  item: Frozen<Item>,
  obstacles: List<Text>,
  months: List<YearMonth> = [],
  amount: Money = 0,
}

fn find_gaps(shared: Plan, requests: [Request]) -> List<Gap> {
  var gaps = Map<(Text, Text, List<Text>), Gap>()
  for split in shared.splits {
    if split.gap() == 0 { continue }
    item = split.cost.item
    obstacles = List.filled_by(requests.size, at => {
      "{shared.funders[at].name.text} {obstacle(shared.funders[at], requests[at], split.cost)}."
    })

    edit gap =
      gaps.get_or_insert((item.name.key, item.project.key, obstacles), Gap { item, obstacles })
    gap.months.push(split.cost.month)
    gap.amount += split.gap()
  }

  gaps.values()
}

fn Gap.describe(self) -> Text {
  "{document.item_name(@item)}: {money(@amount)} in {document.month_runs(@months)}. {@obstacles.join(" ")}"
}

pub fn summary(outcome: Outcome) -> Text {
  costs = outcome.plan.splits.sum(split => Money(split.cost.amount))
  uncovered = outcome.plan.uncovered()
  totals = "Of {money(costs)} in costs, {money(costs - uncovered)} is requested and {money(uncovered)} is uncovered."
  if uncovered == 0 { return totals }
  if outcome.doubt == 0 { return "{totals} No other division covers more." }
  "{totals} Another division might cover up to {money(outcome.doubt)} more."
}

fn requests_table(funders: [Funder], requests: [Request]) -> Table {
  rows = List.filled_by(funders.size, at => {
    ceiling = funders[at].ceiling
    request = requests[at]
    Row {
      labels: [funders[at].name.text],
      amounts: [ceiling, request.total, request.overhead, ceiling - request.total],
    }
  })

  header: List<Text> = ["Funder", "Ceiling", "Requested", "Of which overhead", "Unused"]
  Table { header, label_columns: 1, rows }.with_total()
}

fn coverage_row(take label: Text, splits: [Split]) -> Row {
  cost = splits.sum(split => Money(split.cost.amount))
  gap = splits.sum(split => split.gap())
  Row { labels: [label], amounts: [cost, cost - gap, gap] }
}

fn coverage_table(take label: Text, take rows: List<Row>) -> Table {
  Table { header: [label, "Full cost", "Requested", "Gap"], label_columns: 1, rows }.with_total()
}

fn by_item(shared: Plan) -> Table {
  groups = shared.splits.group_by(split => (split.cost.item.name.key, split.cost.item.project.key))
  coverage_table(
    "Cost",
    groups.map((_, splits) => coverage_row(document.item_name(splits[0].cost.item), splits)),
  )
}

fn by_month(shared: Plan) -> Table {
  groups = shared.splits.sorted_by(split => split.cost.month).group_by(split => split.cost.month)
  coverage_table(
    "Month",
    groups.map((month, splits) => coverage_row(document.month_name(month), splits)),
  )
}

pub fn page(whole: Budget, outcome: Outcome) -> List<Block> {
  shared = outcome.plan
  requests = List.filled_by(shared.funders.size, at => shared.request(at))
  unit = if whole.currency is some(name) { " Amounts are in {name}." } else { "" }
  var blocks: List<Block> = [
    :title("{whole.charity}: remaining gaps (private, not for funders)"),
    :paragraph(summary(outcome) + unit),
    :grid(requests_table(shared.funders, requests)),
  ]

  for at, funder in shared.funders {
    if requests[at].total > 0 { continue }
    blocks.push(
      :paragraph(
        "{funder.name.text} is asked for nothing. Check its terms, list it earlier, or remove it."
      )
    )
  }

  blocks += [:title("By cost"), :grid(by_item(shared)), :title("By month"), :grid(by_month(shared))]
  gaps = find_gaps(shared, requests)
  if not gaps.is_empty() { blocks.push(:title("Why each gap remains")) }
  for gap in gaps { blocks.push(:bullet(gap.describe())) }
  blocks
}
