// Searches for the best requests in whole cents that meet every minimum. Where a request is short
// of its minimum, it tries both raising it and dropping it.
import /src/budget { Funder, Money }
import ./allowances { most_overhead }
import ./linear_model { Model, as_point, at_least, covered }
import ./outlets { direct_outlet, overhead_outlet }
import ./routing { Supply }
import ./simplex { Constraint }

// The last few cents are an integer program, which can take very long. Five funders typically need
// a few dozen cuts.
pub const default_max_cuts = 5_000

// Choosing which minimums to meet is a knapsack problem, which can take very long too. This is
// enough to try every choice among twelve funders that have one.
pub const default_max_branches = 5_000

// If the search stopped early, `amounts` were rounded down, which can break a limit on overhead by
// a cent.
fn within_limits(funders: [Funder], take amounts: List<Int>) -> List<Int> {
  for at, funder in funders {
    most = most_overhead(funder, amounts[direct_outlet(at)])
    amounts[overhead_outlet(at)] = min(amounts[overhead_outlet(at)], most)
  }

  amounts
}

// Returns the first funder whose request is short of its minimum.
fn find_short(funders: [Funder], request_of: fn(Size) -> Int) -> Size? {
  for at, funder in funders {
    if funder.is_too_little(Money.units(request_of(at))) { return at }
  }

  none
}

// The best amount for each outlet that was found, and the most that any plan could cover.
pub data Found { amounts: List<Int>, most_covered: Int }

// This is a branch and bound. Each open model has settled some of the minimums, one way or the
// other, and is given up as soon as it can't beat the best amounts so far.
pub fn find_best(pools: [Supply], funders: [Funder], max_cuts: Int, max_branches: Int) -> Found {
  var best = Found { amounts: List.filled(2 * funders.size, 0), most_covered: 0 }
  var open: List<Model> = [Model(funders, pools.sum(pool => pool.amount))], cuts = 0, branches = 0
  loop {
    var model = open.pop() else return best
    proposed = model.propose(pools) else continue
    if not model.simplex.is_above(as_point(best.amounts)) { continue }

    short = find_short(funders, at => model.simplex.rounded_down(model.request(at)))
    if short is some(at) and branches < max_branches {
      branches += 1
      var dropped = copy model
      dropped.simplex.add(Constraint { terms: model.request(at), most: 0 })
      model.simplex.add(at_least(model.request(at), funders[at].minimum.units))
      open.push(dropped)
      open.push(model)
      continue
    }

    if short is none and cuts < max_cuts and model.simplex.cut_off_fraction() {
      cuts += 1
      open.push(model)
      continue
    }

    best.most_covered = max(best.most_covered, model.simplex.rounded_down([covered]))
    if short is not none { continue }
    amounts = within_limits(funders, proposed)
    if find_short(funders, at => amounts[direct_outlet(at)] + amounts[overhead_outlet(at)])
        is some(at) {
      // With no cuts left, rounding down took a request just below its minimum, so round up
      // instead.
      if branches == max_branches { continue }
      branches += 1
      outlet = direct_outlet(at)
      model.simplex.add(at_least(model.outlet_terms[outlet], amounts[outlet] + 1))
      open.push(model)
    } else if as_point(amounts) > as_point(best.amounts) {
      best.amounts = amounts
    }
  }
}
