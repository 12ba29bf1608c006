// Keeps a plan that an application was sent from, if it's as good as the one that was just found.
import /src/budget { Budget }
import /src/fixed_shares { FixedShares }
import /src/record { Record, Records }
import ./outlets { Flows }
import ./routing { Supply }

// Returns none if the saved plan charges a funder for what it can no longer pay for, or if its
// fixed shares aren't today's. Without that second test, marking a funder as sent could bring back
// a plan that a later round had replaced.
fn saved_flows(saved: Record, whole: Budget, supplies: [Supply], fixed: FixedShares) -> Flows? {
  var flows = Flows.empty(whole.costs.size, whole.funders.size)
  for at, funder in whole.funders {
    for cost_at, share in fixed_shares.line_up(saved.shares_of(funder.name), whole.costs) {
      if funder.status is not :planned {
        if share != fixed.share(at, cost_at) { return none }
      } else if share > 0 {
        number =
          try supplies[cost_at].outlets.first_where(each => outlets.numbered(each).funder_at == at)
        flows.add(cost_at, outlets.numbered(number), share.units)
      }
    }
  }

  flows
}

// Whether both ask each funder for as much, with as much overhead, and cover as much of each cost.
fn are_equally_good(one: Flows, other: Flows, whole: Budget) -> Bool {
  if one.asks(whole.funders.size) != other.asks(whole.funders.size) { return false }
  for at in 0..whole.costs.size {
    if one.covered(at) != other.covered(at) { return false }
  }

  true
}

// Which of several equally good plans the routing finds depends on who is still planned. Funders
// have been told of those in the records, so the first of them that's still as good is kept.
pub fn prefer_saved(
  take flows: Flows,
  records: Records,
  whole: Budget,
  supplies: [Supply],
  fixed: FixedShares,
) -> Flows {
  for _, saved in records {
    earlier = saved_flows(saved, whole, supplies, fixed) else continue
    if are_equally_good(earlier, flows, whole) { return earlier }
  }

  flows
}
