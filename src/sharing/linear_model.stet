// Proposes how much to request from each funder, as a linear program in cents.
//
// A flow alone can't do that, since the overhead that a funder allows grows with its direct costs.
// So a simplex proposes how much of each kind to request from each funder, and a routing tries to
// find costs for those requests. Where it can't, the bottleneck becomes one more constraint.
import /src/budget { Funder }
import ./allowances { allowance }
import ./outlets { Ask, Outlet }
import ./routing { Supply }
import ./simplex { Constraint, Simplex, Term }

// The simplex's variables are in order of importance: all that's covered, then each funder's whole
// request, and then each funder's overhead, since that's the hardest gap to raise money for later.
pub type Model { simplex: Simplex, funder_count: Size }

const covered = Term { variable: 0, factor: 1 }

fn Model.request(self, funder_at: Size) -> List<Term> {
  [Term { variable: 1 + funder_at, factor: 1 }]
}

fn Model.overhead(self, funder_at: Size) -> List<Term> {
  [Term { variable: 1 + @funder_count + funder_at, factor: 1 }]
}

fn Model.direct(self, funder_at: Size) -> List<Term> {
  @request(funder_at) + scaled(@overhead(funder_at), -1)
}

fn Model.through(self, outlet: Outlet) -> List<Term> {
  match outlet.kind {
    :direct => @direct(outlet.funder_at)
    :overhead => @overhead(outlet.funder_at)
  }
}

// Returns the values of the variables for these asks. The better asks have the greater point.
pub fn as_point(asks: [Ask]) -> List<Int> {
  [asks.sum(ask => ask.total())] + asks.map(ask => ask.total()) + asks.map(ask => ask.overhead)
}

fn scaled(terms: [Term], by: Int) -> List<Term> {
  terms.map(term => Term { ..term, factor: term.factor * by })
}

fn at_least(terms: [Term], least: Int) -> Constraint {
  Constraint { terms: scaled(terms, -1), most: -least }
}

pub fn Model.new(funders: [Funder], all_left: Int) -> Model {
  ceilings = funders.map(funder => funder.ceiling.units)
  var model = Model {
    simplex: Simplex([all_left] + ceilings + ceilings),
    funder_count: funders.size,
  }

  var covered_less_requests: List<Term> = [covered]
  for at, funder in funders {
    direct = model.direct(at)
    model.simplex.add(at_least(direct, 0))
    if allowance(funder.overhead_limit) is some(limit) {
      terms = scaled(model.overhead(at), limit.per_overhead) + scaled(direct, -limit.per_direct)
      model.simplex.add(Constraint { terms, most: limit.base })
    }

    covered_less_requests += scaled(model.request(at), -1)
  }

  model.simplex.add(Constraint { terms: covered_less_requests, most: 0 })
  model
}

// Something that the search may decide about one funder's request.
pub type Choice = nothing | total_at_least(Int) | direct_at_least(Int)

pub fn Model.choose(edit self, funder_at: Size, choice: Choice) {
  constraint = match choice {
    :nothing => Constraint { terms: @request(funder_at), most: 0 }
    :total_at_least(cents) => at_least(@request(funder_at), cents)
    :direct_at_least(cents) => at_least(@direct(funder_at), cents)
  }

  @simplex.add(constraint)
}

// Returns the best asks that there are costs to fill, with each part rounded down. Returns none if
// the choices that have been made can't all be met. The methods below are about this proposal, as
// it was before rounding.
pub fn Model.propose(edit self, pools: [Supply]) -> List<Ask>? {
  loop {
    if not @simplex.solve() { return none }
    asks = List.filled_by(@funder_count, at => Ask {
      direct: @simplex.rounded_down(@direct(at)),
      overhead: @simplex.rounded_down(@overhead(at)),
    })

    var attempt = routing.route(pools, outlets.capacities(asks)), seen = Set<List<Size>>()
    for number in 0..attempt.room.size {
      if attempt.room[number] == 0 { continue }
      bottleneck = attempt.bottleneck(pools, number)
      if seen.add(bottleneck.outlets.sorted()) {
        terms = bottleneck.outlets.flat_map(inside => @through(outlets.numbered(inside)))
        @simplex.add(Constraint { terms, most: bottleneck.most })
      }
    }

    if seen.is_empty() { return asks }
  }
}

pub fn Model.is_better_than(self, asks: [Ask]) -> Bool { @simplex.is_above(as_point(asks)) }

// No asks in whole cents that keep to this model's choices cover more.
pub fn Model.most_covered(self) -> Int { @simplex.rounded_down([covered]) }

// The funder's whole request, rounded down. This can be a cent more than the total of its ask.
pub fn Model.requested(self, funder_at: Size) -> Int { @simplex.rounded_down(@request(funder_at)) }

// Rules out the proposal if it has a fraction of a cent, and returns whether it did.
pub fn Model.cut_off_fraction(edit self) -> Bool { @simplex.cut_off_fraction() }
