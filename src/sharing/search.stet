// Searches for the best requests in whole cents that meet every minimum. Where a request is short
// of its minimum, it tries both raising it and dropping it.
import /src/budget { Funder, Money }
import ./allowances { most_overhead }
import ./linear_model { Model, as_point }
import ./outlets { Ask }
import ./routing { Supply }

// The last few cents are an integer program, which can take very long. Five funders typically need
// a few dozen cuts.
pub const default_max_cuts = 5_000

// Choosing which minimums to meet is a knapsack problem, which can take very long too. This is
// enough to try every choice among twelve funders that have one.
pub const default_max_branches = 5_000

// If the search stopped early, the asks were rounded down, which can break a limit on overhead by a
// cent.
fn within_limits(funders: [Funder], take asks: List<Ask>) -> List<Ask> {
  for at, funder in funders {
    asks[at].overhead = min(asks[at].overhead, most_overhead(funder, asks[at].direct))
  }

  asks
}

// Returns the first funder whose request is short of its minimum.
fn find_short(funders: [Funder], request_of: fn(Size) -> Int) -> Size? {
  for at, funder in funders {
    if funder.is_too_little(Money.units(request_of(at))) { return at }
  }

  none
}

// The best asks that were found, and the most that any plan could cover.
pub data Found { asks: List<Ask>, most_covered: Int }

// This is a branch and bound. Each open model has settled some of the minimums, one way or the
// other, and is given up as soon as it can't beat the best asks so far.
pub fn find_best(pools: [Supply], funders: [Funder], max_cuts: Int, max_branches: Int) -> Found {
  var best = Found { asks: List.filled(funders.size, Ask {}), most_covered: 0 }
  var open: List<Model> = [Model(funders, pools.sum(pool => pool.amount))], cuts = 0, branches = 0
  loop {
    var model = open.pop() else return best
    proposed = model.propose(pools) else continue
    if not model.is_better_than(best.asks) { continue }

    short = find_short(funders, at => model.requested(at))
    if short is some(at) and branches < max_branches {
      branches += 1
      var dropped = copy model
      dropped.choose(at, :nothing)
      model.choose(at, :total_at_least(funders[at].minimum.units))
      open.push(dropped)
      open.push(model)
      continue
    }

    if short is none and cuts < max_cuts and model.cut_off_fraction() {
      cuts += 1
      open.push(model)
      continue
    }

    best.most_covered = max(best.most_covered, model.most_covered())
    if short is not none { continue }
    asks = within_limits(funders, proposed)
    if find_short(funders, at => asks[at].total()) is some(at) {
      // With no cuts left, rounding down took a request just below its minimum, so round up
      // instead.
      if branches == max_branches { continue }
      branches += 1
      model.choose(at, :direct_at_least(asks[at].direct + 1))
      open.push(model)
    } else if as_point(asks) > as_point(best.asks) {
      best.asks = asks
    }
  }
}
