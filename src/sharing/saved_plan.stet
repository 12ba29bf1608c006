// Keeps a plan that an application was sent from, if it's as good as the one that was just found.
import /src/budget { Budget }
import /src/fixed_shares { FixedShares }
import /src/record { Record, Records }
import ./outlets { direct_outlet, overhead_outlet }
import ./routing { Supply }

// Returns each outlet's share of each supply in a saved plan. Returns none if that plan charges a
// funder for what it can no longer pay for, or if its fixed shares aren't today's. Without that
// second test, marking a funder as sent could bring back a plan that a later round had replaced.
fn saved_flows(
  saved: Record,
  whole: Budget,
  supplies: [Supply],
  fixed: FixedShares,
) -> List<List<Int>>? {
  var flows = List.filled(supplies.size, List.filled(2 * whole.funders.size, 0))
  for at, funder in whole.funders {
    for cost_at, share in fixed_shares.line_up(saved.shares_of(funder.name), whole.costs) {
      if funder.status is not :planned {
        if share != fixed.share(at, cost_at) { return none }
      } else if share > 0 {
        outlet = try supplies[cost_at].outlets.first_where(each => {
          each == direct_outlet(at) or each == overhead_outlet(at)
        })

        flows[cost_at][outlet] = share.units
      }
    }
  }

  flows
}

// Whether both ask each funder for as much, with as much overhead, and cover as much of each cost.
fn are_equally_good(one: [List<Int>], other: [List<Int>], outlet_count: Size) -> Bool {
  for outlet in 0..outlet_count {
    if one.sum(row => row[outlet]) != other.sum(row => row[outlet]) { return false }
  }

  one.map(row => row.sum()) == other.map(row => row.sum())
}

// Which of several equally good plans the routing finds depends on who is still planned. Funders
// have been told of those in the records, so the first of them that's still as good is kept.
pub fn prefer_saved(
  take flows: List<List<Int>>,
  records: Records,
  whole: Budget,
  supplies: [Supply],
  fixed: FixedShares,
) -> List<List<Int>> {
  for _, saved in records {
    earlier = saved_flows(saved, whole, supplies, fixed) else continue
    if are_equally_good(earlier, flows, 2 * whole.funders.size) { return earlier }
  }

  flows
}
