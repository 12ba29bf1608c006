// Searches for the best requests in whole cents that meet every minimum. Where a request is short
// of its minimum, it tries both raising it and dropping it.
import /src/budget { Funder, Money }
import ./allowances { most_overhead }
import ./linear_model { Choice, Model, as_point }
import ./outlets { Ask }
import ./routing { Supply }

// The last few cents are an integer program, which can take very long. Five funders typically need
// a few dozen cuts.
pub const default_max_cuts = 5_000

// Choosing which minimums to meet is a knapsack problem, which can take very long too. This is
// enough to try every choice among twelve funders that have one.
pub const default_max_branches = 5_000

// If the search stopped early, the asks were rounded down, which can break a limit on overhead by a
// cent.
fn within_limits(funders: [Funder], take asks: List<Ask>) -> List<Ask> {
  for at, funder in funders {
    asks[at].overhead = min(asks[at].overhead, most_overhead(funder, asks[at].direct))
  }

  asks
}

// Returns the first funder whose request is short of its minimum.
fn find_short(funders: [Funder], request_of: fn(Size) -> Int) -> Size? {
  for at, funder in funders {
    if funder.is_too_little(Money.units(request_of(at))) { return at }
  }

  none
}

// The best asks that were found, and the most that any plan could cover.
pub data Found { asks: List<Ask>, most_covered: Int }

// This is a branch and bound. Each open model has made some choices about the requests, and is
// given up as soon as it can't beat the best asks so far.
type Search { open: List<Model>, best: Found, cuts_left: Int, branches_left: Int }

pub fn find_best(pools: [Supply], funders: [Funder], max_cuts: Int, max_branches: Int) -> Found {
  var search = Search {
    open: [Model(funders, pools.sum(pool => pool.amount))],
    best: Found { asks: List.filled(funders.size, Ask {}), most_covered: 0 },
    cuts_left: max_cuts,
    branches_left: max_branches,
  }

  loop {
    var model = search.open.pop() else return search.best
    proposed = model.propose(pools) else continue
    if model.is_better_than(search.best.asks) { search.refine(model, proposed, funders) }
  }
}

// A proposal has to meet every minimum first, and then come to whole cents.
fn Search.refine(edit self, take model: Model, take proposed: List<Ask>, funders: [Funder]) {
  if find_short(funders, at => model.requested(at)) is some(at) {
    choices: List<Choice> = [:nothing, :total_at_least(funders[at].minimum.units)]
    if not @branch(model, at, choices) { @raise_bound(model) }
  } else if @cuts_left > 0 and model.cut_off_fraction() {
    @cuts_left -= 1
    @open.push(model)
  } else {
    @raise_bound(model)
    @settle(model, within_limits(funders, proposed), funders)
  }
}

// Keeps the asks if they're the best so far. With no cuts left they were rounded down, which can
// take a request just below its minimum, so then its direct costs are rounded up instead.
fn Search.settle(edit self, model: Model, take asks: List<Ask>, funders: [Funder]) {
  if find_short(funders, at => asks[at].total()) is some(at) {
    _ = @branch(model, at, [:direct_at_least(asks[at].direct + 1)])
  } else if as_point(asks) > as_point(@best.asks) {
    @best.asks = asks
  }
}

// Opens a model for each choice, of which the last is tried first. Returns false if there are no
// branches left.
fn Search.branch(edit self, model: Model, funder_at: Size, choices: [Choice]) -> Bool {
  if @branches_left <= 0 { return false }
  @branches_left -= 1
  for choice in choices {
    var narrower = copy model
    narrower.choose(funder_at, choice)
    @open.push(narrower)
  }

  true
}

// The search won't try all that this model allows, so some plan may cover as much as it proposes.
fn Search.raise_bound(edit self, model: Model) {
  @best.most_covered = max(@best.most_covered, model.most_covered())
}
