// Divides what the fixed shares leave of the costs among the planned funders, so as to cover as
// much as their terms allow. A search decides how much to request from each funder, those requests
// are filled with costs, and a saved plan is kept instead if it's as good.
//
// Nothing in sharing/ is trusted: its answer has to pass `Plan.checked`.
import ./budget { Amount, Budget, Cost, Funder, Money }
import ./fixed_shares { FixedShares }
import ./plan { Plan }
import ./record { Records }
import ./sharing/filling { fill_requests }
import ./sharing/outlets { Flows, Kind, Outlet }
import ./sharing/routing { Supply }
import ./sharing/saved_plan { prefer_saved }
import ./sharing/search

// No plan covers more than this one does plus `doubt`, which is zero unless the search stopped
// early.
pub data Outcome { plan: Plan, doubt: Money }

// What the fixed shares leave of a cost, and the outlets of the planned funders that can pay for
// it.
fn supply_of(cost: Cost, taken: Money, funders: [Funder]) -> Supply {
  var numbers = List<Size>()
  for funder_at, funder in funders {
    if funder.status is not :planned or not funder.can_pay(cost) { continue }
    kind: Kind = if funder.counts_as_overhead(cost) { :overhead } else { :direct }
    numbers.push(Outlet { funder_at, kind }.number())
  }

  Supply { amount: (cost.amount - taken).units, outlets: numbers }
}

// Costs that have the same outlets are interchangeable, so the search routes them as one.
fn pooled(supplies: [Supply]) -> List<Supply> {
  var amounts = Map<List<Size>, Int>()
  for supply in supplies { amounts.get_or_insert(supply.outlets, 0) += supply.amount }
  amounts.map((numbers, amount) => Supply { amount, outlets: numbers })
}

// The plan is for these funders, and has each of these costs once.
spec fn is_plan_for(found: Plan, whole: Budget) -> Bool {
  found.funders == whole.funders
    and found.splits.size == whole.costs.size
    and every at, split in found.splits { split.cost == whole.costs[at] }
}

// Whether these are the funder's fixed shares, or all zero if it has none.
spec fn is_held_to(column: [Money], fixed: List<Money>?) -> Bool {
  if fixed is some(shares) {
    column == shares
  } else {
    every share in column { share == 0 }
  }
}

// The search only decides the shares of planned funders.
fn assemble(whole: Budget, flows: Flows, fixed: FixedShares) -> Plan {
  proved require fixed.columns.size == whole.funders.size
  proved require every each in fixed.columns {
    if each is some(column) { column.size == whole.costs.size }
  }

  claim is_plan_for(result, whole)
  claim every at, funder in whole.funders {
    funder.status is :planned or is_held_to(plan.column_of(result.splits, at), fixed.columns[at])
  }

  shares = List.filled_by(whole.costs.size, cost_at => {
    List.filled_by<Amount>(whole.funders.size, at => if whole.funders[at].status is :planned {
      Money.units(flows.share(cost_at, at))
    } else {
      fixed.share(at, cost_at)
    })
  })

  Plan.checked(whole, shares) else panic("the search keeps to every funder's terms")
}

pub fn share_out(
  whole: Budget,
  records: Records = Map(),
  max_cuts: Int = search.default_max_cuts,
  max_branches: Int = search.default_max_branches,
) -> Outcome {
  // Only fixed shares are ever refused.
  claim if every funder in whole.funders { funder.status.sent() is none } { succeeds }

  claim if succeeds { is_plan_for(result.plan, whole) }

  // The search never moves a share that was sent or awarded, or gives one to a funder that
  // declined.
  claim if succeeds {
    every at, funder in whole.funders {
      column = plan.column_of(result.plan.splits, at)
      match funder.status {
        :planned => true
        :pending(_) | :awarded(_, _) =>
          fixed_shares.keeps_to_record(column, funder, whole.costs, records)
        :declined => every share in column { share == 0 }
      }
    }
  }

  fixed = FixedShares(whole, records)
  supplies = List.filled_by(
    whole.costs.size,
    at => supply_of(whole.costs[at], fixed.taken(at), whole.funders),
  )
  pools = pooled(supplies)
  all_left = pools.sum(pool => pool.amount)
  best = search.find_best(pools, whole.funders, max_cuts, max_branches)
  flows = fill_requests(supplies, whole.funders, best.asks)
  found = assemble(whole, prefer_saved(flows, records, whole, supplies, fixed), fixed)
  least_uncovered = Money.units(all_left - best.most_covered)
  doubt = found.uncovered() - least_uncovered
  Outcome { plan: found, doubt }
}
