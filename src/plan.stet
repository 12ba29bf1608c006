// Who is asked for what. Everything that the program writes is worked out from a Plan, and the only
// way to get one is through the check in this module.
import ./budget { Amount, Budget, Cost, Funder, Money }

// One cost, and each funder's share of it, in the order of the budget's funders.
pub data Split { cost: Cost, shares: List<Amount> }

pub fn Split.share(self, funder_at: Size) -> Amount { @shares[funder_at] }

pub fn Split.gap(self) -> Money { @cost.amount - @shares.sum() }

pub spec fn total_of(splits: [Split], funder_at: Int) -> Money {
  splits.sum(split => split.shares.get(funder_at) else 0)
}

pub spec fn column_of(splits: [Split], funder_at: Int) -> [Money] {
  splits.map(split => Money(split.shares.get(funder_at) else 0))
}

pub spec fn gap_of(splits: [Split]) -> Money {
  splits.sum(split => split.cost.amount - split.shares.sum())
}

pub spec fn overhead_of(splits: [Split], funder: Funder, funder_at: Int) -> Money {
  splits.sum(split => {
    if budget.is_overhead(funder, split.cost.item) { split.shares.get(funder_at) else 0 } else { 0 }
  })
}

pub spec fn is_within_limit(limit: budget.OverheadLimit, overhead: Int, total: Int) -> Bool {
  match limit {
    :unlimited => true
    :fixed(most) => overhead <= most.units
    :of_direct(rate) => overhead * 10_000 <= (total - overhead) * rate
    :of_request(rate) => overhead * 10_000 <= total * rate
  }
}

spec fn is_affordable(splits: [Split], funder: Funder, funder_at: Int) -> Bool {
  total = total_of(splits, funder_at)
  overhead = overhead_of(splits, funder, funder_at)
  total <= funder.ceiling and is_within_limit(funder.overhead_limit, overhead.units, total.units)
}

spec fn meets_minimum(splits: [Split], funder: Funder, funder_at: Int) -> Bool {
  total = total_of(splits, funder_at)
  total == 0 or total >= funder.minimum or funder.status is :awarded(_, _)
}

pub type Plan { pub readonly funders: List<Funder>, pub readonly splits: List<Split> }
  claim every split in @splits { split.shares.size == @funders.size }

  // Nothing is requested twice.
  claim every split in @splits { split.shares.sum() <= split.cost.amount }

  // No funder is charged for something that it excludes, or for a month outside its grant.
  claim every split in @splits {
    every at, funder in @funders {
      if split.shares[at] > 0 {
        funder.can_pay(split.cost)
          and not budget.is_excluded(funder, split.cost.item)
          and budget.is_in_funded_project(funder, split.cost.item)
          and budget.is_in_grant(funder, split.cost.month)
      }
    }
  }

  // No funder is asked for more than its ceiling, or for more overhead than it allows.
  claim every at, funder in @funders { is_affordable(@splits, funder, at) }

  // No funder is asked for less than its minimum, unless it's asked for nothing.
  claim every at, funder in @funders { meets_minimum(@splits, funder, at) }

fn is_fair(split: Split, funders: [Funder]) -> Bool {
  claim result
    == (split.shares.size == funders.size
      and split.shares.sum() <= split.cost.amount
      and every at, funder in funders { split.shares[at] == 0 or funder.can_pay(split.cost) })

  if split.shares.size != funders.size or split.shares.sum() > split.cost.amount { return false }
  for at, funder in funders {
    if split.shares[at] > 0 and not funder.can_pay(split.cost) { return false }
  }

  true
}

// What a funder is asked for.
pub data Request { total: Money, overhead: Money }

pub fn Request.direct(self) -> Money { @total - @overhead }

spec fn only_charges_what_it_can_pay(splits: [Split], funder: Funder, funder_at: Int) -> Bool {
  every split in splits {
    (split.shares.get(funder_at) else 0) == 0 or funder.can_pay(split.cost)
  }
}

fn add_up(splits: [Split], funder: Funder, funder_at: Size) -> Request {
  proved require only_charges_what_it_can_pay(splits, funder, funder_at)
  claim result.total == total_of(splits, funder_at)
  claim result.overhead == overhead_of(splits, funder, funder_at)

  var request = Request { total: 0, overhead: 0 }
  for split in splits {
    request.total += split.share(funder_at)
    if funder.counts_as_overhead(split.cost) { request.overhead += split.share(funder_at) }
  }

  request
}

fn can_be_asked(splits: [Split], funder: Funder, funder_at: Size) -> Bool {
  proved require only_charges_what_it_can_pay(splits, funder, funder_at)
  claim result
    == (is_affordable(splits, funder, funder_at) and meets_minimum(splits, funder, funder_at))

  request = add_up(splits, funder, funder_at)
  request.total <= funder.ceiling
    and not funder.is_too_little(request.total)
    and funder.overhead_limit.allows(request.overhead, request.direct())
}

// Takes a row of shares for each of the budget's costs, and returns none if they break a rule.
pub fn Plan.checked(whole: Budget, shares: [List<Amount>]) -> Plan? {
  claim if result is some(plan) {
    plan.funders == whole.funders
      and plan.splits.size == whole.costs.size
      and every at, split in plan.splits {
        split.cost == whole.costs[at] and split.shares == shares[at]
      }
  }

  if shares.size != whole.costs.size { return none }
  splits = List.filled_by(shares.size, at => Split { cost: whole.costs[at], shares: shares[at] })
  if not splits.all(split => is_fair(split, whole.funders)) { return none }
  for at, funder in whole.funders {
    if not can_be_asked(splits, funder, at) { return none }
  }

  Plan { funders: whole.funders, splits }
}

pub fn Plan.request(self, funder_at: Size) -> Request {
  claim result.total == total_of(@splits, funder_at)
  claim result.overhead == overhead_of(@splits, @funders[funder_at], funder_at)

  add_up(@splits, @funders[funder_at], funder_at)
}

pub fn Plan.uncovered(self) -> Money {
  claim result >= 0 and result == gap_of(@splits)

  @splits.sum(split => split.gap())
}

// Every cent of the costs is either in one funder's request or uncovered.
pub proof fn nothing_goes_missing(whole: Plan) {
  spec positions = range_list(0, whole.funders.size)
  claim positions.sum(at => total_of(whole.splits, at).units) + gap_of(whole.splits).units
    == whole.splits.sum(split => split.cost.amount).units

  sum_by_rows_or_columns(
    whole.splits,
    positions,
    (split, at) => (split.shares.get(at) else 0).units,
    split => split.shares.sum().units,
    at => total_of(whole.splits, at).units,
  )
}
