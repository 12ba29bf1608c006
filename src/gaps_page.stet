// The charity's private sheet: what's still uncovered, when, and why no funder is asked for it.
import time { YearMonth }
import ./budget { Budget, Cost, Funder, Item, ItemKey, Money, Status }
import ./document { Block, Row, Table, money }
import ./plan { Plan, Request, Split }
import ./record { Records }
import ./sharing { Outcome }
import ./updates

// Why a funder isn't asked for any more of a cost that has a gap.
type Obstacle =
  | excluded
  | other_project
  | no_heading
  | outside_grant
  | at_ceiling
  | has_minimum
  | at_limit
  | sent
  | awarded
  | declined

fn Obstacle.sentence(self, funder: Funder) -> Text {
  name = funder.name.text
  match self {
    :excluded => "{name} excludes it."
    :other_project => "{name} funds other projects."
    :no_heading => "{name} has no heading for it."
    :outside_grant => "{name} doesn't fund this period."
    :at_ceiling => "{name} is at its ceiling."
    :has_minimum => "{name} has a minimum of {money(funder.minimum)}."
    :at_limit => "{name} is at its limit on overhead."
    :sent => "{name} has been sent its application."
    :awarded => "{name} has made its award."
    :declined => "{name} declined."
  }
}

// Each of these means that one more cent of this cost would break the funder's terms, or else that
// the funder can pay for the cost, but has a minimum and is asked for nothing, or can no longer be
// asked.
spec fn stands_in_the_way(reason: Obstacle, funder: Funder, request: Request, cost: Cost) -> Bool {
  match reason {
    :excluded => budget.is_excluded(funder, cost.item)
    :other_project => not budget.is_in_funded_project(funder, cost.item)
    :no_heading => every heading in funder.headings { not budget.is_covered(heading, cost.item) }
    :outside_grant => not budget.is_in_grant(funder, cost.month)
    :at_ceiling => request.total == funder.ceiling
    :has_minimum => funder.can_pay(cost)
      and funder.status is :planned
      and request.total == 0
      and funder.minimum > 0
    :at_limit => budget.is_overhead(funder, cost.item)
      and not plan.is_within_limit(
        funder.overhead_limit,
        request.overhead.units + 1,
        request.total.units + 1,
      )
    :sent => funder.can_pay(cost) and funder.status is :pending(_)
    :awarded => funder.can_pay(cost) and funder.status is :awarded(_, _)
    :declined => funder.can_pay(cost) and funder.status is :declined
  }
}

fn obstacle(funder: Funder, request: Request, cost: Cost) -> Obstacle {
  claim stands_in_the_way(result, funder, request, cost)

  match funder.place(cost) {
    :refused(:excluded) => :excluded
    :refused(:other_project) => :other_project
    :refused(:no_heading) => :no_heading
    :refused(:outside_grant) => :outside_grant
    :under(at) => {
      match funder.status {
        :pending(_) => return :sent
        :awarded(_, _) => return :awarded
        :declined => return :declined
        :planned => {}
      }

      if request.total == funder.ceiling { return :at_ceiling }
      if request.total == 0 and funder.minimum > 0 { return :has_minimum }
      has_room = funder.overhead_limit.allows(request.overhead + 0.01, request.direct())
      if funder.headings[at].is_overhead and not has_room { return :at_limit }
      panic("no gap is left that a funder has room for")
    }
  }
}

// The months in which an item is uncovered for the same reasons, with one reason for each funder.
type Gap {
  item: Frozen<Item>,
  obstacles: List<Obstacle>,
  months: List<YearMonth> = [],
  amount: Money = 0,
}

spec fn are_reasons(
  obstacles: [Obstacle],
  funders: [Funder],
  requests: [Request],
  cost: Cost,
) -> Bool {
  obstacles.size == funders.size
    and requests.size == funders.size
    and every at, reason in obstacles { stands_in_the_way(reason, funders[at], requests[at], cost) }
}

spec fn explains(gap: Gap, funders: [Funder], requests: [Request], cost: Cost) -> Bool {
  budget.is_same_item(gap.item, cost.item)
    and gap.months.has(cost.month)
    and are_reasons(gap.obstacles, funders, requests, cost)
}

fn find_gaps(shared: Plan, requests: [Request]) -> List<Gap> {
  proved require requests.size == shared.funders.size
  proved require every at, request in requests {
    request.total == plan.total_of(shared.splits, at)
      and request.overhead == plan.overhead_of(shared.splits, shared.funders[at], at)
  }

  // Every uncovered cent is listed, in its month and with a true reason for each funder.
  claim result.sum(gap => gap.amount) == plan.gap_of(shared.splits)
  claim every split in shared.splits {
    if split.shares.sum() < split.cost.amount {
      any gap in result { explains(gap, shared.funders, requests, split.cost) }
    }
  }

  var gaps = Map<(ItemKey, List<Obstacle>), Gap>()
  for done, split in shared.splits {
    invariant gaps.values().sum(gap => gap.amount) == plan.gap_of(shared.splits[..done])
    invariant every key, gap in gaps { key == (gap.item.key(), gap.obstacles) }
    invariant every earlier in shared.splits[..done] {
      if earlier.shares.sum() < earlier.cost.amount {
        any _, gap in gaps { explains(gap, shared.funders, requests, earlier.cost) }
      }
    }

    if split.gap() == 0 { continue }
    item = split.cost.item
    obstacles =
      List.filled_by(requests.size, at => obstacle(shared.funders[at], requests[at], split.cost))
    edit gap = gaps.get_or_insert((item.key(), obstacles), Gap { item, obstacles })
    gap.months.push(split.cost.month)
    gap.amount += split.gap()
  }

  gaps.values()
}

fn Gap.describe(self, funders: [Funder]) -> Text {
  reasons = List.filled_by(funders.size, at => @obstacles[at].sentence(funders[at]))
  "{document.item_name(@item)}: {money(@amount)} in {document.month_runs(@months)}. {reasons.join(" ")}"
}

// What the funders that have some status are asked for, all together.
fn total_where(shared: Plan, has_status: fn(Status) -> Bool) -> Money {
  var total: Money = 0
  for at, funder in shared.funders {
    if has_status(funder.status) { total += shared.request(at).total }
  }

  total
}

fn describe_covered(shared: Plan, covered: Money) -> Text {
  if shared.funders.all(funder => funder.status is :planned) {
    return "{money(covered)} is requested"
  }

  awarded = total_where(shared, status => status.is_awarded())
  pending = total_where(shared, status => status is :pending(_))
  planned = total_where(shared, status => status is :planned)
  "{money(awarded)} is awarded, {money(pending)} is pending, {money(planned)} is still to request"
}

pub fn summary(outcome: Outcome) -> Text {
  costs = outcome.plan.splits.sum(split => Money(split.cost.amount))
  uncovered = outcome.plan.uncovered()
  covered = describe_covered(outcome.plan, costs - uncovered)
  totals = "Of {money(costs)} in costs, {covered} and {money(uncovered)} is uncovered."
  if uncovered == 0 { return totals }
  if outcome.doubt == 0 { return "{totals} No other division covers more." }
  "{totals} Another division might cover up to {money(outcome.doubt)} more."
}

fn requests_table(funders: [Funder], requests: [Request]) -> Table {
  rows = List.filled_by(funders.size, at => {
    ceiling = funders[at].ceiling
    request = requests[at]
    Row {
      labels: [funders[at].name.text, funders[at].status.label()],
      amounts: [ceiling, request.total, request.overhead, ceiling - request.total],
    }
  })

  header: List<Text> = ["Funder", "Status", "Ceiling", "Requested", "Of which overhead", "Unused"]
  Table { header, label_columns: 2, rows }.with_total()
}

fn coverage_row(take label: Text, splits: [Split]) -> Row {
  claim result.amounts.size == 3 and result.amounts[2] == plan.gap_of(splits)
  claim result.amounts[0] == splits.sum(split => split.cost.amount)
  claim result.amounts[0] == result.amounts[1] + result.amounts[2]

  cost = splits.sum(split => Money(split.cost.amount))
  gap = splits.sum(split => split.gap())
  Row { labels: [label], amounts: [cost, cost - gap, gap] }
}

fn coverage_table(take label: Text, take rows: List<Row>) -> Table {
  claim document.adds_up(result)
  claim result.rows[result.rows.size - 1].amounts.get(2)
    == rows.sum(row => row.amounts.get(2) else 0)

  Table { header: [label, "Full cost", "Requested", "Gap"], label_columns: 1, rows }.with_total()
}

// Whether the table's gaps add up to all that's uncovered.
spec fn accounts_for(grid: Table, shared: Plan) -> Bool {
  document.adds_up(grid)
    and grid.rows[grid.rows.size - 1].amounts.get(2) == plan.gap_of(shared.splits)
}

fn by_item(shared: Plan) -> Table {
  claim accounts_for(result, shared)

  groups = shared.splits.group_by(split => split.cost.item.key())
  proof sum_by_groups(
    shared.splits,
    split => split.cost.item.key(),
    groups,
    split => (split.cost.amount - split.shares.sum()).units,
  )
  rows = groups.map((_, splits) => coverage_row(document.item_name(splits[0].cost.item), splits))
  prove rows.sum(row => row.amounts.get(2) else 0)
    == groups.entry_list().sum(entry => plan.gap_of(entry.value))
  coverage_table("Cost", rows)
}

fn by_month(shared: Plan) -> Table {
  claim accounts_for(result, shared)

  in_order = shared.splits.sorted_by(split => split.cost.month)
  groups = in_order.group_by(split => split.cost.month)
  proof sum_by_groups(
    in_order,
    split => split.cost.month,
    groups,
    split => (split.cost.amount - split.shares.sum()).units,
  )
  coverage_table(
    "Month",
    groups.map((month, splits) => coverage_row(document.month_name(month), splits)),
  )
}

pub fn page(whole: Budget, outcome: Outcome, records: Records) -> List<Block> {
  shared = outcome.plan
  requests = List.filled_by(shared.funders.size, at => shared.request(at))
  unit = if whole.currency is some(name) { " Amounts are in {name}." } else { "" }
  var blocks: List<Block> = [
    :title("{whole.charity}: remaining gaps (private, not for funders)"),
    :paragraph(summary(outcome) + unit),
    :grid(requests_table(shared.funders, requests)),
  ]

  for at, funder in shared.funders {
    if funder.status is not :planned or requests[at].total > 0 { continue }
    blocks.push(
      :paragraph(
        "{funder.name.text} is asked for nothing. Check its terms, list it earlier, or remove it."
      )
    )
  }

  blocks += updates.section(shared, requests, records)
  blocks += [:title("By cost"), :grid(by_item(shared)), :title("By month"), :grid(by_month(shared))]
  gaps = find_gaps(shared, requests)
  if not gaps.is_empty() { blocks.push(:title("Why each gap remains")) }
  for gap in gaps { blocks.push(:bullet(gap.describe(shared.funders))) }
  blocks
}
