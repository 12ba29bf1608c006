test "earlier supplies move aside for a later one" {
  supplies = [
    Supply { amount: 5, outlets: [1, 2] },
    Supply { amount: 5, outlets: [0, 1] },
    Supply { amount: 4, outlets: [0] },
  ]

  expect route(supplies, [5, 5, 3]).flows == [[0, 2, 3], [2, 3, 0], [3, 0, 0]]
}

type Small = Int where 0 <= it <= 9
type Source { amount: Small, reaches: [Bool; 4] }

// The most that can be placed is the least, over every set of outlets, of that set's capacity plus
// the supplies that can go elsewhere.
fn smallest_cut(sources: [Source], capacities: [Small; 4]) -> Int {
  var least = Int.max_value()
  for set in 0..16 {
    var cut = 0
    for outlet in 0..4 {
      if ((set >> outlet) & 1) == 1 { cut += capacities[outlet] }
    }

    for source in sources {
      if [0, 1, 2, 3].any(outlet => source.reaches[outlet] and ((set >> outlet) & 1) == 0) {
        cut += source.amount
      }
    }

    least = min(least, cut)
  }

  least
}

test "places all that it can, earliest first, and explains each unfilled outlet" (
  sources: List<Source>,
  capacities: [Small; 4],
) {
  outlets: List<Size> = [0, 1, 2, 3]
  supplies = sources.map(source => {
    Supply { amount: source.amount, outlets: outlets.filter(outlet => source.reaches[outlet]) }
  })

  var routing = route(supplies, capacities.map(capacity => Int(capacity))), placed = 0
  for at, source in sources {
    row = routing.flows[at]
    expect row.sum() <= source.amount
    expect outlets.all(outlet => row[outlet] == 0 or (row[outlet] > 0 and source.reaches[outlet]))
    placed += row.sum()
    expect placed == smallest_cut(sources[..at + 1], capacities)
  }

  for outlet in outlets {
    expect routing.room[outlet] >= 0
    expect routing.flows.sum(row => row[outlet]) + routing.room[outlet] == capacities[outlet]
    if routing.room[outlet] > 0 {
      found = routing.bottleneck(supplies, outlet)
      expect found.outlets.sum(inside => Int(capacities[inside])) > found.most
    }
  }
}
