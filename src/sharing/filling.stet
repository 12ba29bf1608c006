// Finds the costs that make up each funder's request.
import /src/budget { Funder, Money }
import ./allowances { most_overhead }
import ./outlets { Ask, Flows, Outlet }
import ./routing { Supply }

// Gives an outlet up to `room` more, from whatever is still uncovered, and returns how much it got.
fn top_up(edit flows: Flows, supplies: [Supply], outlet: Outlet, room: Int) -> Int {
  var added = 0
  for cost_at, supply in supplies {
    if not supply.outlets.has(outlet.number()) { continue }
    more = min(room - added, supply.amount - flows.covered(cost_at))
    flows.add(cost_at, outlet, more)
    added += more
  }

  added
}

// Takes a supply for each cost. If the search stopped early, the asks can leave room to fill.
pub fn fill_requests(supplies: [Supply], funders: [Funder], asks: [Ask]) -> Flows {
  var flows = Flows.routed(supplies, asks)
  for funder_at, funder in funders {
    var ask = asks[funder_at]
    direct_room = funder.ceiling.units - ask.total()
    ask.direct += top_up(edit flows, supplies, Outlet { funder_at, kind: :direct }, direct_room)
    overhead_room = most_overhead(funder, ask.direct) - ask.overhead
    ask.overhead += top_up(
      edit flows,
      supplies,
      Outlet { funder_at, kind: :overhead },
      overhead_room,
    )

    // It had nothing before, and what's left over doesn't reach its minimum.
    if funder.is_too_little(Money.units(ask.total())) { flows.release(funder_at) }
  }

  flows
}
