fn at_most(factors: [Int], most: Int) -> Constraint {
  terms = List.filled_by(factors.size, variable => Term { variable, factor: factors[variable] })
  Constraint { terms, most }
}

fn coordinates(simplex: Simplex) -> List<Int> {
  List.filled_by(simplex.point.size, variable => simplex.rounded_down([
    Term { variable, factor: 1 },
  ]))
}

fn whole_solution(edit simplex: Simplex) -> List<Int>? {
  while simplex.solve() {
    if not simplex.cut_off_fraction() { return coordinates(simplex) }
  }

  none
}

test "the best whole point needn't be the best point rounded down" {
  var simplex = Simplex([9, 9])
  simplex.add(at_most([2, 3], 7))
  expect simplex.solve() and coordinates(simplex) == [3, 0]
  simplex.add(at_most([1, -2], 0))
  expect whole_solution(edit simplex) == [2, 1]
}

test "is exact with numbers that a float would round" {
  var simplex = Simplex([Int.max_value(), Int.max_value()])
  simplex.add(at_most([3, 1], Int.max_value()))
  expect whole_solution(edit simplex) == [Int.max_value() / 3, 1]
}

test "there may be a point with fractions but no whole one, or no point at all" {
  var simplex = Simplex([9])
  simplex.add(at_most([2], 7))
  simplex.add(at_most([-2], -7))
  expect simplex.solve() and whole_solution(edit simplex) is none

  var beyond = Simplex([9])
  beyond.add(at_most([-1], -10))
  expect not beyond.solve()
}

test "points are compared by their first difference, even if that's a fraction" {
  var simplex = Simplex([4, 9, 9])
  simplex.add(at_most([0, 2, 2], 7))
  expect simplex.solve() and simplex.is_above([3, 9, 9]) and simplex.is_above([4, 3, 9])
  expect not simplex.is_above([4, 4, 0])
  expect whole_solution(edit simplex) == [4, 3, 0] and not simplex.is_above([4, 3, 0])
}

type Factor = Int where -7 <= it <= 7
type Most = Int where -20 <= it <= 20
type Rule { x: Factor, y: Factor, z: Factor, most: Most }

test "finds the same point as trying them all" (drawn: List<Rule>) {
  // With no negative limits, there's a point however many rules there are.
  rules = each(copy drawn, drawn.map(rule => Rule { ..rule, most: rule.most.abs() }))
  var best: List<Int>? = none
  for x in 0..=6 {
    for y in 0..=6 {
      for z in 0..=6 {
        if rules.all(rule => rule.x * x + rule.y * y + rule.z * z <= rule.most) { best = [x, y, z] }
      }
    }
  }

  // Constraints may arrive after it has been solved.
  var simplex = Simplex([6, 6, 6])
  for rule in rules {
    _ = whole_solution(edit simplex)
    simplex.add(at_most([rule.x, rule.y, rule.z], rule.most))
  }

  expect whole_solution(edit simplex) == best
}
