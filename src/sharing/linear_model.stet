// Proposes how much to request from each funder, as a linear program in cents.
//
// A flow alone can't do that, since the overhead that a funder allows grows with its direct costs.
// So a simplex proposes how much of each kind to request from each funder, and a routing tries to
// find costs for those requests. Where it can't, the bottleneck becomes one more constraint.
import /src/budget { Funder }
import ./allowances { allowance }
import ./outlets { direct_outlet, overhead_outlet }
import ./routing { Supply }
import ./simplex { Constraint, Simplex, Term }

// The simplex's variables are in order of importance: all that's covered, then each funder's whole
// request, and then each funder's overhead, since that's the hardest gap to raise money for later.
pub data Model { simplex: Simplex, outlet_terms: List<List<Term>> }

pub const covered = Term { variable: 0, factor: 1 }

fn scaled(terms: [Term], by: Int) -> List<Term> {
  terms.map(term => Term { ..term, factor: term.factor * by })
}

pub fn Model.new(funders: [Funder], all_left: Int) -> Model {
  ceilings = funders.map(funder => funder.ceiling.units)
  var solver = Simplex([all_left] + ceilings + ceilings)
  var outlet_terms = List<List<Term>>(), covered_less_requests: List<Term> = [covered]
  for at, funder in funders {
    request = [Term { variable: 1 + at, factor: 1 }]
    overhead: List<Term> = [Term { variable: 1 + funders.size + at, factor: 1 }]
    direct = request + scaled(overhead, -1)
    solver.add(Constraint { terms: scaled(direct, -1), most: 0 })
    if allowance(funder.overhead_limit) is some(limit) {
      terms = scaled(overhead, limit.per_overhead) + scaled(direct, -limit.per_direct)
      solver.add(Constraint { terms, most: limit.base })
    }

    covered_less_requests += scaled(request, -1)
    outlet_terms += [direct, overhead]
  }

  solver.add(Constraint { terms: covered_less_requests, most: 0 })
  Model { simplex: solver, outlet_terms }
}

// Returns the values of the simplex's variables for these amounts at the outlets.
pub fn as_point(amounts: [Int]) -> List<Int> {
  by_funder = amounts.chunks(2).list()
  [amounts.sum()] + by_funder.map(pair => pair.sum()) + by_funder.map(pair => pair[1])
}

pub fn Model.request(self, funder_at: Size) -> List<Term> {
  @outlet_terms[direct_outlet(funder_at)] + @outlet_terms[overhead_outlet(funder_at)]
}

pub fn at_least(terms: [Term], least: Int) -> Constraint {
  Constraint { terms: scaled(terms, -1), most: -least }
}

// Returns the best amount for each outlet, rounded down, that there are costs to fill. Returns none
// if the requests that have been raised to their minimums can't all be made.
pub fn Model.propose(edit self, pools: [Supply]) -> List<Int>? {
  loop {
    if not @simplex.solve() { return none }
    amounts = @outlet_terms.map(terms => @simplex.rounded_down(terms))
    var attempt = routing.route(pools, amounts), seen = Set<List<Size>>()
    for outlet in 0..amounts.size {
      if attempt.room[outlet] == 0 { continue }
      bottleneck = attempt.bottleneck(pools, outlet)
      if seen.add(bottleneck.outlets.sorted()) {
        terms = bottleneck.outlets.flat_map(inside => copy @outlet_terms[inside])
        @simplex.add(Constraint { terms, most: bottleneck.most })
      }
    }

    if seen.is_empty() { return amounts }
  }
}
