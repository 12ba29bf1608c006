// What the sharing's amounts are amounts of. All of them are in cents.
//
// A cost reaches a funder through one of two outlets, as a direct cost or as overhead. The routing
// only knows outlets by number, and this is the one module that knows how they're numbered.
import ./routing { Supply }

pub type Kind = direct | overhead

pub data Outlet { funder_at: Size, kind: Kind }

// The funders' outlets are numbered in the budget's order, with each one's direct outlet first.
pub fn Outlet.number(self) -> Size { @funder_at * Kind.all.size + Int(@kind) }

pub fn numbered(number: Size) -> Outlet {
  Outlet { funder_at: number / Kind.all.size, kind: Kind.all[number % Kind.all.size] }
}

fn outlet_count(funder_count: Size) -> Size { funder_count * Kind.all.size }

// What one funder is asked for, through each of its outlets. A list of these is by funder.
pub data Ask { direct: Int = 0, overhead: Int = 0 }

pub fn Ask.total(self) -> Int { @direct + @overhead }

fn Ask.of_kind(self, kind: Kind) -> Int {
  match kind {
    :direct => @direct
    :overhead => @overhead
  }
}

// Returns what the routing may send through each outlet, by its number.
pub fn capacities(asks: [Ask]) -> List<Int> {
  List.filled_by(outlet_count(asks.size), number => {
    outlet = numbered(number)
    asks[outlet.funder_at].of_kind(outlet.kind)
  })
}

// How much of each cost goes through each outlet.
pub type Flows { by_cost: List<List<Int>> }  // Each row is by the outlet's number.

pub fn Flows.empty(cost_count: Size, funder_count: Size) -> Flows {
  Flows { by_cost: List.filled(cost_count, List.filled(outlet_count(funder_count), 0)) }
}

// Takes a supply for each cost, and fills as much of the asks as it can.
pub fn Flows.routed(supplies: [Supply], asks: [Ask]) -> Flows {
  Flows { by_cost: routing.route(supplies, capacities(asks)).flows }
}

pub fn Flows.add(edit self, cost_at: Size, outlet: Outlet, cents: Int) {
  @by_cost[cost_at][outlet.number()] += cents
}

// Takes back all that a funder has.
pub fn Flows.release(edit self, funder_at: Size) {
  for edit row in @by_cost {
    for kind in Kind.all { row[Outlet { funder_at, kind }.number()] = 0 }
  }
}

pub fn Flows.share(self, cost_at: Size, funder_at: Size) -> Int {
  Kind.all.sum(kind => @by_cost[cost_at][Outlet { funder_at, kind }.number()])
}

// What all of the funders together have of one cost.
pub fn Flows.covered(self, cost_at: Size) -> Int { @by_cost[cost_at].sum() }

// What each funder has of all of the costs together. The rows are read once, as a large budget has
// millions of them.
pub fn Flows.asks(self, funder_count: Size) -> List<Ask> {
  var asks = List.filled(funder_count, Ask {})
  for row in @by_cost {
    for funder_at in 0..funder_count {
      asks[funder_at].direct += row[Outlet { funder_at, kind: :direct }.number()]
      asks[funder_at].overhead += row[Outlet { funder_at, kind: :overhead }.number()]
    }
  }

  asks
}
