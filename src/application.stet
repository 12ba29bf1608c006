// Recasts a plan into one funder's headings and financial years.
part proofs/application

import time { YearMonth }
import ./budget { Funder, Item, ItemKey, Money }
import ./plan { Plan, Request, Split }

// An item's cost in the months that this funder can pay for, and each funder's share of that.
pub data Line {
  item: Frozen<Item>,
  heading_at: Size,
  months: List<YearMonth> = [],
  charged_months: List<YearMonth> = [],  // those in which this funder has a share
  cost: Money = 0,
  shares: List<Money>,
}

// What another funder is asked for, in all and toward the costs in this application.
pub data OtherFunding { funder_at: Size, requested: Money, toward_these_costs: Money }

// What the costs under a heading come to, and how much of that the other funders are asked for.
pub data Subtotal { cost: Money = 0, asked_of_others: Money = 0 }

pub data Application {
  funder_at: Size,
  request: Request,
  first_year: Int,
  cells: List<List<Money>>,   // what's requested, by heading and then by financial year
  subtotals: List<Subtotal>,  // by heading
  lines: List<Line>,
  other_funding: List<OtherFunding>,
}

spec fn belongs_in(funder: Funder, split: Split, heading_at: Int, year: Int) -> Bool {
  funder.place(split.cost) is :under(at)
    and at == heading_at
    and funder.financial_year(split.cost.month) == year
}

spec fn cell_of(
  splits: [Split],
  funder: Funder,
  funder_at: Int,
  heading_at: Int,
  year: Int,
) -> Money {
  splits.sum(split => {
    if belongs_in(funder, split, heading_at, year) { split.shares.get(funder_at) else 0 } else { 0 }
  })
}

fn tabulate(whole: Plan, funder_at: Size, first_year: Int) -> List<List<Money>> {
  require funder_at < whole.funders.size

  // Each cell has the shares of its own heading and year, and together they have every share.
  claim result.size == whole.funders[funder_at].headings.size
  claim every heading_at, row in result {
    every column, cell in row {
      cell == cell_of(
        whole.splits,
        whole.funders[funder_at],
        funder_at,
        heading_at,
        first_year + column,
      )
    }
  }

  claim result.sum(row => row.sum()) == plan.total_of(whole.splits, funder_at)

  funder = whole.funders[funder_at]
  year_count = funder.financial_year(funder.period.last) - first_year + 1
  var cells = List.filled(funder.headings.size, List.filled(year_count, Money(0)))
  for done, split in whole.splits {
    invariant cells.size == funder.headings.size
    invariant every heading_at, row in cells {
      every column, cell in row {
        cell == cell_of(whole.splits[..done], funder, funder_at, heading_at, first_year + column)
      }
    }

    invariant cells.sum(row => row.sum()) == plan.total_of(whole.splits[..done], funder_at)

    :under(under) = funder.place(split.cost) else continue
    cells[under][funder.financial_year(split.cost.month) - first_year] += split.share(funder_at)
  }

  cells
}

spec fn is_under(funder: Funder, split: Split, heading_at: Int) -> Bool {
  funder.can_pay(split.cost) and budget.is_heading_of(funder, heading_at, split.cost.item)
}

pub spec fn cost_under(splits: [Split], funder: Funder, heading_at: Int) -> Money {
  splits.sum(split => if is_under(funder, split, heading_at) { split.cost.amount } else { 0 })
}

pub spec fn asked_of_others(
  splits: [Split],
  funder: Funder,
  funder_at: Int,
  heading_at: Int,
) -> Money {
  splits.sum(split => {
    if is_under(funder, split, heading_at) {
      split.shares.sum() - (split.shares.get(funder_at) else 0)
    } else {
      0
    }
  })
}

spec fn are_right_subtotals(
  subtotals: [Subtotal],
  splits: [Split],
  funder: Funder,
  funder_at: Int,
) -> Bool {
  subtotals.size == funder.headings.size and every at, subtotal in subtotals {
    subtotal.cost == cost_under(splits, funder, at)
      and subtotal.asked_of_others == asked_of_others(splits, funder, funder_at, at)
  }
}

fn subtotals(whole: Plan, funder_at: Size) -> List<Subtotal> {
  require funder_at < whole.funders.size
  claim are_right_subtotals(result, whole.splits, whole.funders[funder_at], funder_at)

  funder = whole.funders[funder_at]
  var totals = List.filled(funder.headings.size, Subtotal {})
  for split in whole.splits {
    :under(under) = funder.place(split.cost) else continue
    totals[under].cost += split.cost.amount
    totals[under].asked_of_others += split.shares.sum() - split.share(funder_at)
  }

  totals
}

// An item's splits, in the months that the funder can pay for.
pub spec fn on_line(splits: [Split], funder: Funder, item: Item) -> [Split] {
  splits.filter(split => funder.can_pay(split.cost) and budget.is_same_item(split.cost.item, item))
}

// What the funder at `asked_at` is asked for, toward the costs that `funder` can pay for.
pub spec fn toward_costs_of(splits: [Split], funder: Funder, asked_at: Int) -> Money {
  splits.sum(split => if funder.can_pay(split.cost) {
    split.shares.get(asked_at) else 0
  } else {
    0
  })
}

spec fn charged_months(splits: [Split], funder_at: Int) -> [YearMonth] {
  splits.filter(split => (split.shares.get(funder_at) else 0) > 0).map(split => split.cost.month)
}

pub spec fn sums_up(line: Line, splits: [Split], funder_at: Int) -> Bool {
  line.months == splits.map(split => split.cost.month)
    and line.charged_months == charged_months(splits, funder_at)
    and line.cost == splits.sum(split => split.cost.amount)
    and every at, share in line.shares { share == plan.total_of(splits, at) }
}

pub spec fn is_right_line(line: Line, splits: [Split], funder: Funder, funder_at: Int) -> Bool {
  line.months.size > 0
    and budget.is_heading_of(funder, line.heading_at, line.item)
    and sums_up(line, on_line(splits, funder, line.item), funder_at)
}

// There's one line for each item that the funder can pay for, with that item's figures.
pub spec fn are_right_lines(lines: [Line], whole: Plan, funder_at: Int) -> Bool {
  funder = whole.funders.get(funder_at) else return false
  (every line in lines {
    line.shares.size == whole.funders.size and is_right_line(line, whole.splits, funder, funder_at)
  })
    and (every split in whole.splits {
      if funder.can_pay(split.cost) {
        any line in lines { budget.is_same_item(split.cost.item, line.item) }
      }
    })
    and every at, line in lines {
      every before in 0..at { not budget.is_same_item(lines[before].item, line.item) }
    }
}

fn Line.add(edit self, split: Split, funder_at: Size) {
  require split.shares.size == @shares.size, funder_at < @shares.size
  claim identical(@item, old @item) and @heading_at == old @heading_at
  claim @months == old @months + [split.cost.month]
  claim @charged_months == old @charged_months + charged_months([split], funder_at)
  claim @cost == old @cost + split.cost.amount
  claim @shares.size == (old @shares).size
  claim every at, share in @shares { share == (old @shares)[at] + split.shares[at] }

  @months.push(split.cost.month)
  if split.share(funder_at) > 0 { @charged_months.push(split.cost.month) }
  @cost += split.cost.amount
  for at, share in split.shares { @shares[at] += share }
}

pub fn itemize(whole: Plan, funder_at: Size) -> List<Line> {
  require funder_at < whole.funders.size
  claim are_right_lines(result, whole, funder_at)
  claim every at in 0..whole.funders.size {
    result.sum(line => line.shares.get(at) else 0)
      == toward_costs_of(whole.splits, whole.funders[funder_at], at)
  }

  funder = whole.funders[funder_at]
  var lines = Map<ItemKey, Line>()
  for done, split in whole.splits {
    invariant every key, line in lines {
      key == line.item.key() and line.shares.size == whole.funders.size
    }

    invariant every earlier in whole.splits[..done] {
      if funder.can_pay(earlier.cost) { lines.has(earlier.cost.item.key()) }
    }

    invariant every _, line in lines {
      is_right_line(line, whole.splits[..done], funder, funder_at)
    }

    invariant every at in 0..whole.funders.size {
      lines.values().sum(line => line.shares.get(at) else 0)
        == toward_costs_of(whole.splits[..done], funder, at)
    }

    prove every _, line in lines {
      if not (funder.can_pay(split.cost) and budget.is_same_item(split.cost.item, line.item)) {
        is_right_line(line, whole.splits[..done + 1], funder, funder_at)
      }
    } by {
      on_line_grows(whole.splits, done, funder, line.item)
    }

    :under(heading_at) = funder.place(split.cost) else continue
    item = split.cost.item
    prove if not lines.has(item.key()) { on_line(whole.splits[..done], funder, item).size == 0 }
    edit line = lines.get_or_insert_by(item.key(), () => {
      Line { item, heading_at, shares: List.filled(whole.funders.size, Money(0)) }
    })

    spec before = line
    prove sums_up(line, on_line(whole.splits[..done], funder, line.item), funder_at)
    line.add(split, funder_at)
    proof line_grows(
      before,
      line,
      on_line(whole.splits[..done], funder, line.item),
      split,
      funder_at,
    )
    proof on_line_grows(whole.splits, done, funder, line.item)
    prove is_right_line(line, whole.splits[..done + 1], funder, funder_at)
  }

  lines.values()
}

// Each other funder that's asked for something is there once, with its request, and no one else is.
spec fn lists_those_asked(others: [OtherFunding], whole: Plan, funder_at: Int) -> Bool {
  (every other in others {
    other.funder_at < whole.funders.size
      and other.funder_at != funder_at
      and other.requested == plan.total_of(whole.splits, other.funder_at)
      and other.requested > 0
  })
    and (every at in 0..whole.funders.size {
      if at != funder_at and plan.total_of(whole.splits, at) > 0 { is_listed(others, at) }
    })
    and every at, other in others {
      every before in 0..at { others[before].funder_at < other.funder_at }
    }
}

spec fn is_listed(others: [OtherFunding], funder_at: Int) -> Bool {
  any other in others { other.funder_at == funder_at }
}

fn list_other_funding(whole: Plan, funder_at: Size, lines: [Line]) -> List<OtherFunding> {
  require funder_at < whole.funders.size
  claim lists_those_asked(result, whole, funder_at)
  claim every other in result {
    other.toward_these_costs == lines.sum(line => line.shares.get(other.funder_at) else 0)
  }

  var others = List<OtherFunding>()
  for other_at in 0..whole.funders.size {
    if other_at == funder_at { continue }
    requested = whole.request(other_at).total
    if requested == 0 { continue }
    others.push(OtherFunding {
      funder_at: other_at,
      requested,
      toward_these_costs: lines.sum(line => line.shares[other_at]),
    })
  }

  others
}

pub fn Application.new(whole: Plan, funder_at: Size) -> Application {
  require funder_at < whole.funders.size
  claim result.funder_at == funder_at
  claim result.request.total == plan.total_of(whole.splits, funder_at)
  claim result.request.overhead
    == plan.overhead_of(whole.splits, whole.funders[funder_at], funder_at)

  // Each cell is for its own heading and year, and the table adds up to the request.
  claim every heading_at, row in result.cells {
    every column, cell in row {
      cell == cell_of(
        whole.splits,
        whole.funders[funder_at],
        funder_at,
        heading_at,
        result.first_year + column,
      )
    }
  }

  claim result.cells.sum(row => row.sum()) == result.request.total
  claim result.cells.size == whole.funders[funder_at].headings.size

  // Wherever it gives other funding, the figure is that funder's shares of the same costs.
  claim are_right_subtotals(result.subtotals, whole.splits, whole.funders[funder_at], funder_at)
  claim are_right_lines(result.lines, whole, funder_at)
  claim lists_those_asked(result.other_funding, whole, funder_at)
  claim every other in result.other_funding {
    other.toward_these_costs
      == toward_costs_of(whole.splits, whole.funders[funder_at], other.funder_at)
  }

  funder = whole.funders[funder_at]
  first_year = funder.financial_year(funder.period.first)
  lines = itemize(whole, funder_at)
  Application {
    funder_at,
    request: whole.request(funder_at),
    first_year,
    cells: tabulate(whole, funder_at, first_year),
    subtotals: subtotals(whole, funder_at),
    other_funding: list_other_funding(whole, funder_at, lines),
    lines,
  }
}

// An application names another funder exactly when that funder's own table asks for something, and
// then gives exactly what that table adds up to.
pub proof fn other_funding_matches(whole: Plan, mine: Size, theirs: Size) {
  require mine < whole.funders.size, theirs < whole.funders.size, mine != theirs
  claim if Application(whole, mine) returns my_form
      and Application(whole, theirs) returns their_form {
    asked = their_form.cells.sum(row => row.sum())
    is_listed(my_form.other_funding, theirs) == (asked != 0)
      and every other in my_form.other_funding {
        if other.funder_at == theirs { other.requested == asked }
      }
  }
}

// "Toward the costs above" is what the other funder's own table adds up to, less any part of that
// which is for costs that this funder can't pay for.
pub proof fn toward_these_costs_matches(whole: Plan, mine: Size, theirs: Size) {
  require mine < whole.funders.size, theirs < whole.funders.size, mine != theirs
  claim if Application(whole, mine) returns my_form
      and Application(whole, theirs) returns their_form {
    elsewhere = whole.splits.sum(split => if whole.funders[mine].can_pay(split.cost) {
      0
    } else {
      split.shares.get(theirs) else 0
    })

    every other in my_form.other_funding {
      if other.funder_at == theirs {
        other.toward_these_costs + elsewhere == their_form.cells.sum(row => row.sum())
      }
    }
  }
}

// The notes take their names from the other funding, so it can't leave out anyone who has a share.
pub proof fn every_share_is_listed(whole: Plan, mine: Size, theirs: Size) {
  require mine < whole.funders.size, theirs < whole.funders.size, mine != theirs
  claim if Application(whole, mine) returns my_form {
    every line in my_form.lines {
      if line.shares[theirs] != 0 { is_listed(my_form.other_funding, theirs) }
    }
  }
}

// What a line says that another funder is asked for is what that funder's own line for the item
// asks, less any part of that which is for months that this funder can't pay for.
pub proof fn lines_match(whole: Plan, mine: Size, theirs: Size, my_line: Line, their_line: Line) {
  require mine < whole.funders.size, theirs < whole.funders.size
  require my_line.shares.size == whole.funders.size, their_line.shares.size == whole.funders.size
  require is_right_line(my_line, whole.splits, whole.funders[mine], mine)
  require is_right_line(their_line, whole.splits, whole.funders[theirs], theirs)
  require budget.is_same_item(my_line.item, their_line.item)

  spec elsewhere = on_line(whole.splits, whole.funders[theirs], their_line.item)
    .filter(split => not whole.funders[mine].can_pay(split.cost))
  claim my_line.shares[theirs] + plan.total_of(elsewhere, theirs) == their_line.shares[theirs]
}

// No line says that a funder is asked for an item which isn't in that funder's own application.
pub proof fn no_share_is_invented(
  whole: Plan,
  mine: Size,
  theirs: Size,
  my_line: Line,
  their_lines: [Line],
) {
  require mine < whole.funders.size, theirs < whole.funders.size
  require my_line.shares.size == whole.funders.size, my_line.shares[theirs] != 0
  require is_right_line(my_line, whole.splits, whole.funders[mine], mine)
  require are_right_lines(their_lines, whole, theirs)
  claim any their_line in their_lines { budget.is_same_item(my_line.item, their_line.item) }

  share_has_a_split(whole.splits, whole.funders[mine], theirs, my_line.item)
}
