// Divides what the fixed shares leave of the costs among the planned funders, so as to cover as
// much as their terms allow.
//
// A flow alone can't do that, since the overhead that a funder allows grows with its direct costs.
// So a simplex proposes how much of each kind to request from each funder, and a routing tries to
// find costs for those requests. Where it can't, the bottleneck becomes one more constraint.
// Where a request is short of its minimum, the search tries both raising it and dropping it.
// A plan that an application was sent from is kept if it's as good as the one that's found.
//
// Amounts here are in cents. Nothing here is trusted: its answer has to pass `Plan.checked`.
import ./budget { Amount, Budget, Cost, Funder, Money, OverheadLimit }
import ./fixed_shares { FixedShares }
import ./plan { Plan }
import ./record { Record, Records }
import ./routing { Supply }
import ./simplex { Constraint, Simplex, Term }

// No plan covers more than this one does plus `doubt`, which is zero unless the search stopped
// early.
pub data Outcome { plan: Plan, doubt: Money }

// The last few cents are an integer program, which can take very long. Five funders typically need
// a few dozen cuts.
const default_max_cuts = 5_000

// Choosing which minimums to meet is a knapsack problem, which can take very long too. This is
// enough to try every choice among twelve funders that have one.
const default_max_branches = 5_000

// Each funder has two outlets.
fn direct_outlet(funder_at: Size) -> Size { 2 * funder_at }
fn overhead_outlet(funder_at: Size) -> Size { 2 * funder_at + 1 }

fn supply_of(cost: Cost, taken: Money, funders: [Funder]) -> Supply {
  var outlets = List<Size>()
  for at, funder in funders {
    if funder.status is not :planned or not funder.can_pay(cost) { continue }
    outlets.push(
      if funder.counts_as_overhead(cost) { overhead_outlet(at) } else { direct_outlet(at) }
    )
  }

  Supply { amount: (cost.amount - taken).units, outlets }
}

// Costs that have the same outlets are interchangeable, so the search routes them as one.
fn pooled(supplies: [Supply]) -> List<Supply> {
  var amounts = Map<List<Size>, Int>()
  for supply in supplies { amounts.get_or_insert(supply.outlets, 0) += supply.amount }
  amounts.map((outlets, amount) => Supply { amount, outlets })
}

// A limit in the form `overhead * per_overhead <= direct * per_direct + base`.
type Allowance { per_overhead: Int, per_direct: Int = 0, base: Int = 0 }

// Small factors make for fewer cuts.
fn in_lowest_terms(per_overhead: Int, per_direct: Int) -> Allowance {
  common = per_overhead.gcd(per_direct)
  Allowance { per_overhead: per_overhead / common, per_direct: per_direct / common }
}

fn allowance(limit: OverheadLimit) -> Allowance? {
  match limit {
    :unlimited | :of_request(10_000) => none
    :fixed(most) => Allowance { per_overhead: 1, base: most.units }
    :of_direct(rate) => in_lowest_terms(10_000, rate)
    :of_request(rate) => in_lowest_terms(10_000 - rate, rate)
  }
}

// The most overhead that fits both limits, beside these direct costs.
fn most_overhead(funder: Funder, direct: Int) -> Int {
  below_ceiling = funder.ceiling.units - direct
  limit = allowance(funder.overhead_limit) else return below_ceiling
  min(below_ceiling, (direct * limit.per_direct + limit.base) / limit.per_overhead)
}

// The simplex's variables are in order of importance: all that's covered, then each funder's whole
// request, and then each funder's overhead, since that's the hardest gap to raise money for later.
type Model { simplex: Simplex, outlet_terms: List<List<Term>> }

const covered = Term { variable: 0, factor: 1 }

fn scaled(terms: [Term], by: Int) -> List<Term> {
  terms.map(term => Term { ..term, factor: term.factor * by })
}

fn Model.new(funders: [Funder], all_left: Int) -> Model {
  ceilings = funders.map(funder => funder.ceiling.units)
  var solver = Simplex([all_left] + ceilings + ceilings)
  var outlet_terms = List<List<Term>>(), covered_less_requests: List<Term> = [covered]
  for at, funder in funders {
    request = [Term { variable: 1 + at, factor: 1 }]
    overhead: List<Term> = [Term { variable: 1 + funders.size + at, factor: 1 }]
    direct = request + scaled(overhead, -1)
    solver.add(Constraint { terms: scaled(direct, -1), most: 0 })
    if allowance(funder.overhead_limit) is some(limit) {
      terms = scaled(overhead, limit.per_overhead) + scaled(direct, -limit.per_direct)
      solver.add(Constraint { terms, most: limit.base })
    }

    covered_less_requests += scaled(request, -1)
    outlet_terms += [direct, overhead]
  }

  solver.add(Constraint { terms: covered_less_requests, most: 0 })
  Model { simplex: solver, outlet_terms }
}

// Returns the values of the simplex's variables for these amounts at the outlets.
fn as_point(amounts: [Int]) -> List<Int> {
  by_funder = amounts.chunks(2).list()
  [amounts.sum()] + by_funder.map(pair => pair.sum()) + by_funder.map(pair => pair[1])
}

fn Model.request(self, funder_at: Size) -> List<Term> {
  @outlet_terms[direct_outlet(funder_at)] + @outlet_terms[overhead_outlet(funder_at)]
}

fn at_least(terms: [Term], least: Int) -> Constraint {
  Constraint { terms: scaled(terms, -1), most: -least }
}

// Returns the best amount for each outlet, rounded down, that there are costs to fill. Returns none
// if the requests that have been raised to their minimums can't all be made.
fn Model.propose(edit self, pools: [Supply]) -> List<Int>? {
  loop {
    if not @simplex.solve() { return none }
    amounts = @outlet_terms.map(terms => @simplex.rounded_down(terms))
    var attempt = routing.route(pools, amounts), seen = Set<List<Size>>()
    for outlet in 0..amounts.size {
      if attempt.room[outlet] == 0 { continue }
      bottleneck = attempt.bottleneck(pools, outlet)
      if seen.add(bottleneck.outlets.sorted()) {
        terms = bottleneck.outlets.flat_map(inside => copy @outlet_terms[inside])
        @simplex.add(Constraint { terms, most: bottleneck.most })
      }
    }

    if seen.is_empty() { return amounts }
  }
}

// If the search stopped early, `amounts` were rounded down, which can break a limit on overhead by
// a cent.
fn within_limits(funders: [Funder], take amounts: List<Int>) -> List<Int> {
  for at, funder in funders {
    most = most_overhead(funder, amounts[direct_outlet(at)])
    amounts[overhead_outlet(at)] = min(amounts[overhead_outlet(at)], most)
  }

  amounts
}

// Returns the first funder whose request is short of its minimum.
fn find_short(funders: [Funder], request_of: fn(Size) -> Int) -> Size? {
  for at, funder in funders {
    if funder.is_too_little(Money.units(request_of(at))) { return at }
  }

  none
}

// The best amount for each outlet that was found, and the most that any plan could cover.
type Found { amounts: List<Int>, most_covered: Int }

// This is a branch and bound. Each open model has settled some of the minimums, one way or the
// other, and is given up as soon as it can't beat the best amounts so far.
fn search(pools: [Supply], funders: [Funder], max_cuts: Int, max_branches: Int) -> Found {
  var best = Found { amounts: List.filled(2 * funders.size, 0), most_covered: 0 }
  var open: List<Model> = [Model(funders, pools.sum(pool => pool.amount))], cuts = 0, branches = 0
  loop {
    var model = open.pop() else return best
    proposed = model.propose(pools) else continue
    if not model.simplex.is_above(as_point(best.amounts)) { continue }

    short = find_short(funders, at => model.simplex.rounded_down(model.request(at)))
    if short is some(at) and branches < max_branches {
      branches += 1
      var dropped = copy model
      dropped.simplex.add(Constraint { terms: model.request(at), most: 0 })
      model.simplex.add(at_least(model.request(at), funders[at].minimum.units))
      open.push(dropped)
      open.push(model)
      continue
    }

    if short is none and cuts < max_cuts and model.simplex.cut_off_fraction() {
      cuts += 1
      open.push(model)
      continue
    }

    best.most_covered = max(best.most_covered, model.simplex.rounded_down([covered]))
    if short is not none { continue }
    amounts = within_limits(funders, proposed)
    if find_short(funders, at => amounts[direct_outlet(at)] + amounts[overhead_outlet(at)])
        is some(at) {
      // With no cuts left, rounding down took a request just below its minimum, so round up
      // instead.
      if branches == max_branches { continue }
      branches += 1
      outlet = direct_outlet(at)
      model.simplex.add(at_least(model.outlet_terms[outlet], amounts[outlet] + 1))
      open.push(model)
    } else if as_point(amounts) > as_point(best.amounts) {
      best.amounts = amounts
    }
  }
}

// Gives an outlet up to `room` more, from whatever is still uncovered, and returns how much it got.
fn top_up(edit flows: List<List<Int>>, supplies: [Supply], outlet: Size, room: Int) -> Int {
  var added = 0
  for at, supply in supplies {
    if not supply.outlets.has(outlet) { continue }
    more = min(room - added, supply.amount - flows[at].sum())
    flows[at][outlet] += more
    added += more
  }

  added
}

// Returns each outlet's share of each supply. If the search stopped early, `amounts` can leave room
// to fill.
fn fill_requests(supplies: [Supply], funders: [Funder], amounts: [Int]) -> List<List<Int>> {
  var flows = routing.route(supplies, amounts).flows
  for at, funder in funders {
    var overhead = amounts[overhead_outlet(at)]
    var direct = amounts[direct_outlet(at)]
    direct += top_up(
      edit flows,
      supplies,
      direct_outlet(at),
      funder.ceiling.units - direct - overhead,
    )
    overhead += top_up(
      edit flows,
      supplies,
      overhead_outlet(at),
      most_overhead(funder, direct) - overhead,
    )

    // It had nothing before, and what's left over doesn't reach its minimum.
    if funder.is_too_little(Money.units(direct + overhead)) {
      for edit row in flows {
        row[direct_outlet(at)] = 0
        row[overhead_outlet(at)] = 0
      }
    }
  }

  flows
}

// Returns each outlet's share of each supply in a saved plan. Returns none if that plan charges a
// funder for what it can no longer pay for, or if its fixed shares aren't today's. Without that
// second test, marking a funder as sent could bring back a plan that a later round had replaced.
fn saved_flows(
  saved: Record,
  whole: Budget,
  supplies: [Supply],
  fixed: FixedShares,
) -> List<List<Int>>? {
  var flows = List.filled(supplies.size, List.filled(2 * whole.funders.size, 0))
  for at, funder in whole.funders {
    for cost_at, share in fixed_shares.line_up(saved.shares_of(funder.name), whole.costs) {
      if funder.status is not :planned {
        if share != fixed.share(at, cost_at) { return none }
      } else if share > 0 {
        outlet = try supplies[cost_at].outlets.first_where(each => {
          each == direct_outlet(at) or each == overhead_outlet(at)
        })

        flows[cost_at][outlet] = share.units
      }
    }
  }

  flows
}

// Whether both ask each funder for as much, with as much overhead, and cover as much of each cost.
fn are_equally_good(one: [List<Int>], other: [List<Int>], outlet_count: Size) -> Bool {
  for outlet in 0..outlet_count {
    if one.sum(row => row[outlet]) != other.sum(row => row[outlet]) { return false }
  }

  one.map(row => row.sum()) == other.map(row => row.sum())
}

// Which of several equally good plans the routing finds depends on who is still planned. Funders
// have been told of those in the records, so the first of them that's still as good is kept.
fn prefer_saved(
  take flows: List<List<Int>>,
  records: Records,
  whole: Budget,
  supplies: [Supply],
  fixed: FixedShares,
) -> List<List<Int>> {
  for _, saved in records {
    earlier = saved_flows(saved, whole, supplies, fixed) else continue
    if are_equally_good(earlier, flows, 2 * whole.funders.size) { return earlier }
  }

  flows
}

// The plan is for these funders, and has each of these costs once.
spec fn is_plan_for(found: Plan, whole: Budget) -> Bool {
  found.funders == whole.funders
    and found.splits.size == whole.costs.size
    and every at, split in found.splits { split.cost == whole.costs[at] }
}

// Whether these are the funder's fixed shares, or all zero if it has none.
spec fn is_held_to(column: [Money], fixed: List<Money>?) -> Bool {
  if fixed is some(shares) {
    column == shares
  } else {
    every share in column { share == 0 }
  }
}

// The search only decides the shares of planned funders.
fn assemble(whole: Budget, flows: [List<Int>], fixed: FixedShares) -> Plan {
  proved require fixed.columns.size == whole.funders.size
  proved require every each in fixed.columns {
    if each is some(column) { column.size == whole.costs.size }
  }

  claim is_plan_for(result, whole)
  claim every at, funder in whole.funders {
    funder.status is :planned or is_held_to(plan.column_of(result.splits, at), fixed.columns[at])
  }

  shares = List.filled_by(flows.size, cost_at => {
    row = flows[cost_at]
    List.filled_by<Amount>(whole.funders.size, at => if whole.funders[at].status is :planned {
      Money.units(row[direct_outlet(at)] + row[overhead_outlet(at)])
    } else {
      fixed.share(at, cost_at)
    })
  })

  Plan.checked(whole, shares) else panic("the search keeps to every funder's terms")
}

pub fn share_out(
  whole: Budget,
  records: Records = Map(),
  max_cuts: Int = default_max_cuts,
  max_branches: Int = default_max_branches,
) -> Outcome {
  // Only fixed shares are ever refused.
  claim if every funder in whole.funders { funder.status.sent() is none } { succeeds }

  claim if succeeds { is_plan_for(result.plan, whole) }

  // The search never moves a share that was sent or awarded, or gives one to a funder that
  // declined.
  claim if succeeds {
    every at, funder in whole.funders {
      column = plan.column_of(result.plan.splits, at)
      match funder.status {
        :planned => true
        :pending(_) | :awarded(_, _) =>
          fixed_shares.keeps_to_record(column, funder, whole.costs, records)
        :declined => every share in column { share == 0 }
      }
    }
  }

  fixed = FixedShares(whole, records)
  supplies = List.filled_by(
    whole.costs.size,
    at => supply_of(whole.costs[at], fixed.taken(at), whole.funders),
  )
  pools = pooled(supplies)
  all_left = pools.sum(pool => pool.amount)
  best = search(pools, whole.funders, max_cuts, max_branches)
  flows = fill_requests(supplies, whole.funders, best.amounts)
  found = assemble(whole, prefer_saved(flows, records, whole, supplies, fixed), fixed)
  least_uncovered = Money.units(all_left - best.most_covered)
  doubt = found.uncovered() - least_uncovered
  Outcome { plan: found, doubt }
}
