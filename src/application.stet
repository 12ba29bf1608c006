// Recasts a plan into one funder's headings and financial years.
import time { YearMonth }
import ./budget { Funder, Item, Money }
import ./plan { Plan, Request, Split }

// An item's cost in the months that this funder can pay for, and each funder's share of that.
pub data Line {
  item: Frozen<Item>,
  heading_at: Size,
  months: List<YearMonth> = [],
  charged_months: List<YearMonth> = [],  // those in which this funder has a share
  cost: Money = 0,
  shares: List<Money>,
}

// What another funder is asked for, in all and toward the costs in this application.
pub data OtherFunding { funder_at: Size, requested: Money, toward_these_costs: Money }

pub data Application {
  funder_at: Size,
  request: Request,
  first_year: Int,
  cells: List<List<Money>>,  // what's requested, by heading and then by financial year
  lines: List<Line>,
  other_funding: List<OtherFunding>,
}

spec fn belongs_in(funder: Funder, split: Split, heading_at: Int, year: Int) -> Bool {
  funder.place(split.cost) is :under(at)
    and at == heading_at
    and funder.financial_year(split.cost.month) == year
}

spec fn cell_of(
  splits: [Split],
  funder: Funder,
  funder_at: Int,
  heading_at: Int,
  year: Int,
) -> Money {
  splits.sum(split => {
    if belongs_in(funder, split, heading_at, year) { split.shares.get(funder_at) else 0 } else { 0 }
  })
}

fn tabulate(whole: Plan, funder_at: Size, first_year: Int) -> List<List<Money>> {
  require funder_at < whole.funders.size

  // Each cell has the shares of its own heading and year, and together they have every share.
  claim result.size == whole.funders[funder_at].headings.size
  claim every heading_at, row in result {
    every column, cell in row {
      cell == cell_of(
        whole.splits,
        whole.funders[funder_at],
        funder_at,
        heading_at,
        first_year + column,
      )
    }
  }

  claim result.sum(row => row.sum()) == plan.total_of(whole.splits, funder_at)

  funder = whole.funders[funder_at]
  year_count = funder.financial_year(funder.period.last) - first_year + 1
  var cells = List.filled(funder.headings.size, List.filled(year_count, Money(0)))
  for done, split in whole.splits {
    invariant cells.size == funder.headings.size
    invariant every heading_at, row in cells {
      every column, cell in row {
        cell == cell_of(whole.splits[..done], funder, funder_at, heading_at, first_year + column)
      }
    }

    invariant cells.sum(row => row.sum()) == plan.total_of(whole.splits[..done], funder_at)

    :under(under) = funder.place(split.cost) else continue
    cells[under][funder.financial_year(split.cost.month) - first_year] += split.share(funder_at)
  }

  cells
}

fn itemize(whole: Plan, funder_at: Size) -> List<Line> {
  var lines = Map<(Text, Text), Line>()
  for split in whole.splits {
    :under(heading_at) = whole.funders[funder_at].place(split.cost) else continue
    item = split.cost.item
    edit line = lines.get_or_insert_by((item.name.key, item.project.key), () => {
      Line { item, heading_at, shares: List.filled(whole.funders.size, Money(0)) }
    })

    line.months.push(split.cost.month)
    if split.share(funder_at) > 0 { line.charged_months.push(split.cost.month) }
    line.cost += split.cost.amount
    for at, share in split.shares { line.shares[at] += share }
  }

  lines.values()
}

fn list_other_funding(whole: Plan, funder_at: Size, lines: [Line]) -> List<OtherFunding> {
  require funder_at < whole.funders.size
  claim result.size == whole.funders.size - 1
  claim every at, other in result {
    other.funder_at == (if at < funder_at { at } else { at + 1 })
      and other.requested == plan.total_of(whole.splits, other.funder_at)
  }

  List.filled_by(whole.funders.size - 1, at => {
    other_at = if at < funder_at { at } else { at + 1 }
    OtherFunding {
      funder_at: other_at,
      requested: whole.request(other_at).total,
      toward_these_costs: lines.sum(line => line.shares[other_at]),
    }
  })
}

pub fn Application.new(whole: Plan, funder_at: Size) -> Application {
  require funder_at < whole.funders.size
  claim result.funder_at == funder_at
  claim result.request.total == plan.total_of(whole.splits, funder_at)

  // Each cell is for its own heading and year, and the table adds up to the request.
  claim every heading_at, row in result.cells {
    every column, cell in row {
      cell == cell_of(
        whole.splits,
        whole.funders[funder_at],
        funder_at,
        heading_at,
        result.first_year + column,
      )
    }
  }

  claim result.cells.sum(row => row.sum()) == result.request.total

  funder = whole.funders[funder_at]
  first_year = funder.financial_year(funder.period.first)
  lines = itemize(whole, funder_at)
  Application {
    funder_at,
    request: whole.request(funder_at),
    first_year,
    cells: tabulate(whole, funder_at, first_year),
    other_funding: list_other_funding(whole, funder_at, lines),
    lines,
  }
}

// An application lists each other funder, with exactly what that funder's own table adds up to.
pub proof fn other_funding_matches(whole: Plan, mine: Size, theirs: Size) {
  require mine < whole.funders.size, theirs < whole.funders.size, mine != theirs
  claim if Application(whole, mine) returns my_form
      and Application(whole, theirs) returns their_form {
    at = if theirs < mine { theirs } else { theirs - 1 }
    my_form.other_funding.size == whole.funders.size - 1
      and my_form.other_funding[at].funder_at == theirs
      and my_form.other_funding[at].requested == their_form.cells.sum(row => row.sum())
  }
}
