// Finds the costs that make up each funder's request.
import /src/budget { Funder, Money }
import ./allowances { most_overhead }
import ./outlets { direct_outlet, overhead_outlet }
import ./routing { Supply }

// Gives an outlet up to `room` more, from whatever is still uncovered, and returns how much it got.
fn top_up(edit flows: List<List<Int>>, supplies: [Supply], outlet: Size, room: Int) -> Int {
  var added = 0
  for at, supply in supplies {
    if not supply.outlets.has(outlet) { continue }
    more = min(room - added, supply.amount - flows[at].sum())
    flows[at][outlet] += more
    added += more
  }

  added
}

// Returns each outlet's share of each supply. If the search stopped early, `amounts` can leave room
// to fill.
pub fn fill_requests(supplies: [Supply], funders: [Funder], amounts: [Int]) -> List<List<Int>> {
  var flows = routing.route(supplies, amounts).flows
  for at, funder in funders {
    var overhead = amounts[overhead_outlet(at)]
    var direct = amounts[direct_outlet(at)]
    direct += top_up(
      edit flows,
      supplies,
      direct_outlet(at),
      funder.ceiling.units - direct - overhead,
    )
    overhead += top_up(
      edit flows,
      supplies,
      overhead_outlet(at),
      most_overhead(funder, direct) - overhead,
    )

    // It had nothing before, and what's left over doesn't reach its minimum.
    if funder.is_too_little(Money.units(direct + overhead)) {
      for edit row in flows {
        row[direct_outlet(at)] = 0
        row[overhead_outlet(at)] = 0
      }
    }
  }

  flows
}
