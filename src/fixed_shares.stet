// Works out the shares that can no longer move, from the records of the folders that applications
// were sent from. One that doesn't fit today's budget is refused, and never trimmed.
import time { YearMonth }
import ./award
import ./budget { Budget, Cost, Funder, ItemKey, Money, Name, Status }
import ./document { money }
import ./mistake { Mistake }
import ./record { Records, Share }

// For each funder that has been sent its application, its share of each of the budget's costs.
pub data FixedShares { columns: List<List<Money>?> }

pub fn FixedShares.share(self, funder_at: Size, cost_at: Size) -> Money {
  column = @columns[funder_at] else return 0
  column[cost_at]
}

pub fn FixedShares.taken(self, cost_at: Size) -> Money {
  @columns.sum(each => if each is some(column) { column[cost_at] } else { Money(0) })
}

// A pending funder's shares are exactly those that were sent, and so are those of an award in full.
// A part award's add up to exactly the award, and none exceeds what was sent.
pub spec fn keeps_to(column: [Money], costs: [Cost], sent: [Share], status: Status) -> Bool {
  column.size == costs.size
    and if status is :awarded(_, decision) and decision.amount is some(part) {
      column.sum() == part and every at, cost in costs { column[at] <= record.share_of(sent, cost) }
    } else {
      column.sum() == record.sum_of(sent)
        and every at, cost in costs { column[at] == record.share_of(sent, cost) }
    }
}

// Whether the column keeps to the funder's shares in the record of its own folder.
pub spec fn keeps_to_record(
  column: [Money],
  funder: Funder,
  costs: [Cost],
  records: Records,
) -> Bool {
  funder.status.sent() is some(from)
    and records.get(from.folder) is some(saved)
    and keeps_to(column, costs, saved.shares_of(funder.name), funder.status)
}

spec fn is_column_of(found: List<Money>?, funder: Funder, costs: [Cost], records: Records) -> Bool {
  column = found else return funder.status.sent() is none
  keeps_to_record(column, funder, costs, records)
}

// Returns the shares that a funder is held to, or none if it's planned or has declined.
pub fn promised(funder: Funder, records: Records) -> List<Share>? {
  sent = funder.status.sent() else return none
  shares = record.of_folder(records, sent.folder).shares_of(funder.name)
  request = record.total(shares)
  if request == 0 {
    fail Mistake {
      line: sent.line,
      message: "the record in \"{sent.folder}\" asks nothing of {funder.name.text}",
    }
  }

  :awarded(_, decision) = funder.status else return shares
  amount = decision.amount else return shares
  if amount > request {
    fail Mistake {
      line: decision.line,
      message: "the award of {money(amount)} is more than the {money(request)} that \"{sent.folder}\" asks of {funder.name.text}",
    }
  }

  award.scale(shares, amount)
}

// Returns the share of each cost. A share of something that's no longer a cost is left out.
pub fn line_up(shares: [Share], costs: [Cost]) -> List<Money> {
  claim result.size == costs.size
  claim every at, cost in costs { result[at] == record.share_of(shares, cost) }

  var by_item = Map<ItemKey, Map<YearMonth, Money>>()
  for done, share in shares {
    invariant every key: ItemKey {
      every month: YearMonth {
        (by_item.get(key)?.get(month) else Money(0))
          == record.sum_for(shares[..done], key.name, key.project, month)
      }
    }

    by_item.get_or_insert(share.item.key(), Map()).get_or_insert(share.month, 0) += share.amount
  }

  costs.map(cost => by_item.get(cost.item.key())?.get(cost.month) else Money(0))
}

// What some funders' fixed shares come to more than.
type Excess { name: Name, project: Name, month: YearMonth, cost: Money }

fn Excess.mistake(self, funders: [Funder], records: Records) -> Mistake {
  var holders = List<Text>(), total: Money = 0
  for funder in funders {
    shares = promised(funder, records) else continue
    held = record.total(shares.filter(share => share.is_for(@name, @project, @month)))
    if held > 0 { holders.push("{money(held)} from {funder.name.text}") }
    total += held
  }

  Mistake {
    line: none,
    message: "{@name.text} ({@project.text}) costs {money(@cost)} in {@month}, but its fixed shares come to {money(total)}: {holders.join(" and ")}",
  }
}

fn first_removed(shares: [Share], costs: [Cost]) -> Excess {
  var months = Map<ItemKey, Set<YearMonth>>()
  for cost in costs { months.get_or_insert(cost.item.key(), Set()).add(cost.month) }
  lost = shares.first_where(share => {
    share.amount > 0 and not (months.get(share.item.key()) is some(kept) and kept.has(share.month))
  }) else panic("a share was left out")

  Excess { name: lost.item.name, project: lost.item.project, month: lost.month, cost: 0 }
}

table broken_term(refusal: budget.Refusal) -> Str {
  :excluded      => "now excludes it"
  :other_project => "that isn't one of its projects"
  :no_heading    => "has no heading for it"
  :outside_grant => "that's outside its period"
}

fn refuse_broken_terms(funder: Funder, column: [Money], costs: [Cost]) {
  line = funder.status.sent()?.line
  name = funder.name.text
  var overhead: Money = 0
  for at, cost in costs {
    if column[at] == 0 { continue }
    if funder.place(cost) is :refused(refusal) {
      fail Mistake {
        line,
        message: "{name} has a fixed share of {document.item_name(cost.item)} in {cost.month}, but {broken_term(refusal)}",
      }
    }

    if funder.counts_as_overhead(cost) { overhead += column[at] }
  }

  total = column.sum()
  if total > funder.ceiling {
    fail Mistake {
      line,
      message: "{name} has fixed shares of {money(total)}, which is over its ceiling of {money(funder.ceiling)}",
    }
  }

  if funder.is_too_little(total) {
    fail Mistake {
      line,
      message: "{name} has fixed shares of {money(total)}, which is under its minimum of {money(funder.minimum)}",
    }
  }

  if not funder.overhead_limit.allows(overhead, total - overhead) {
    fail Mistake {
      line,
      message: "{name} has fixed shares of {money(overhead)} in overhead and {money(total - overhead)} in direct costs, which is over its overhead limit",
    }
  }
}

fn column_for(funder: Funder, whole: Budget, records: Records) -> List<Money>? {
  claim if succeeds { is_column_of(result, funder, whole.costs, records) }

  shares = try promised(funder, records)
  column = line_up(shares, whole.costs)
  if column.sum() != record.total(shares) {
    fail first_removed(shares, whole.costs).mistake(whole.funders, records)
  }

  column
}

pub fn FixedShares.new(whole: Budget, records: Records) -> FixedShares {
  claim if every funder in whole.funders { funder.status.sent() is none } { succeeds }
  claim if succeeds {
    result.columns.size == whole.funders.size and every at, funder in whole.funders {
      is_column_of(result.columns[at], funder, whole.costs, records)
    }
  }

  fixed = FixedShares { columns: whole.funders.map(funder => column_for(funder, whole, records)) }
  for at, cost in whole.costs {
    if fixed.taken(at) <= cost.amount { continue }
    item = cost.item
    excess = Excess { name: item.name, project: item.project, month: cost.month, cost: cost.amount }
    fail excess.mistake(whole.funders, records)
  }

  for at, funder in whole.funders {
    if fixed.columns[at] is some(column) { refuse_broken_terms(funder, column, whole.costs) }
  }

  fixed
}
