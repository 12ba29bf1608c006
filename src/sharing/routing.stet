// Pours supplies into outlets of limited capacity, and moves earlier amounts aside to make room.
// This is a maximum flow. The graph library's has 32-bit capacities, which is too few cents, and
// doesn't favor earlier supplies.

// An amount that can be divided among the outlets that it lists.
pub data Supply { amount: Int, outlets: List<Size> }

// Outlets that together can never receive more than `most`.
pub data Bottleneck { outlets: List<Size>, most: Int }

// Part of a supply goes to one outlet. It comes from another, or else hasn't been placed before.
type Move { supply: Size, from: Size?, to: Size }

pub type Routing {
  pub readonly flows: List<List<Int>>,  // by supply, and then by outlet
  pub readonly room: List<Int>,         // the capacity that each outlet has left

  // `movable[from][to]` has the supplies that have been in `from` and could go to `to`. Those that
  // have since left `from` are dropped when they're next seen.
  movable: List<List<List<Size>>>,

  // These outlets are full, and so is every outlet that their contents could move to.
  is_blocked: List<Bool>,
}

// Places as much as possible of the first supply, then of the second, and so on.
pub fn route(supplies: [Supply], capacities: [Int]) -> Routing {
  count = capacities.size
  var routing = Routing {
    flows: List.filled(supplies.size, List.filled(count, 0)),
    room: copy capacities,
    movable: List.filled(count, List.filled(count, List<Size>())),
    is_blocked: List.filled(count, false),
  }

  for at, supply in supplies {
    var left = supply.amount
    while left > 0 {
      path = routing.find_path(at, supply.outlets) else break
      left -= routing.shift(supplies, path, left)
    }
  }

  routing
}

fn Routing.next_movable(edit self, from: Size, to: Size) -> Size? {
  while @movable[from][to].last() is some(supply) {
    if @flows[supply][from] > 0 { return supply }
    _ = @movable[from][to].pop()
  }

  none
}

// Returns the shortest chain of moves that makes room for a supply, beginning with the move into
// the outlet that has room.
fn Routing.find_path(edit self, supply: Size, outlets: [Size]) -> List<Move>? {
  var arrivals = List<Move?>(), queue = List<Size>()
  arrivals.grow_to(@room.size, none)
  for outlet in outlets {
    if @is_blocked[outlet] { continue }
    arrivals[outlet] = Move { supply, from: none, to: outlet }
    queue.push(outlet)
    if @room[outlet] > 0 { return trace_back(arrivals, outlet) }
  }

  var next = 0
  while queue.get(next) is some(from) {
    for to in 0..@room.size {
      if @is_blocked[to] or arrivals[to] is not none { continue }
      moved = @next_movable(from, to) else continue
      arrivals[to] = Move { supply: moved, from, to }
      queue.push(to)
      if @room[to] > 0 { return trace_back(arrivals, to) }
    }

    next += 1
  }

  for outlet in queue { @is_blocked[outlet] = true }
  none
}

fn trace_back(arrivals: [Move?], end: Size) -> List<Move> {
  var path = List<Move>(), at = end
  loop {
    move = arrivals[at] else panic("the search reached this outlet")
    path.push(move)
    at = move.from else return path
  }
}

// Moves as much as it can along the path, up to `most`, and returns how much that was.
fn Routing.shift(edit self, supplies: [Supply], path: [Move], most: Int) -> Int {
  end = path[0].to
  var amount = min(most, @room[end])
  for move in path {
    if move.from is some(from) { amount = min(amount, @flows[move.supply][from]) }
  }

  for move in path {
    if move.from is some(from) { @flows[move.supply][from] -= amount }
    if @flows[move.supply][move.to] == 0 {
      for other in supplies[move.supply].outlets { @movable[move.to][other].push(move.supply) }
    }

    @flows[move.supply][move.to] += amount
  }

  @room[end] -= amount
  amount
}

// Explains why an outlet wasn't filled: the capacities of the outlets in the result add up to more
// than all of the supplies that can reach them.
pub fn Routing.bottleneck(edit self, supplies: [Supply], unfilled: Size) -> Bottleneck {
  require @room[unfilled] > 0

  var outlets: List<Size> = [unfilled], is_inside = List.filled(@room.size, false), next = 0
  is_inside[unfilled] = true
  while outlets.get(next) is some(to) {
    for from in 0..@room.size {
      if not is_inside[from] and @next_movable(from, to) is not none {
        is_inside[from] = true
        outlets.push(from)
      }
    }

    next += 1
  }

  most = supplies.sum(supply => if supply.outlets.any(outlet => is_inside[outlet]) {
    supply.amount
  } else {
    0
  })

  Bottleneck { outlets, most }
}
