// Finds the greatest point that meets some linear constraints: the one with the largest first
// coordinate, then the largest second, and so on. This is the lexicographic dual simplex method, in
// exact arithmetic, with Gomory's cuts to reach whole numbers.
import big { Integer }

pub data Term { variable: Size, factor: Int }

// The terms add up to no more than `most`.
pub data Constraint { terms: List<Term>, most: Int }

// The current point is `point / denominator`. No point that meets the constraints is greater: each
// is this one less some multiple of each edge, and the first nonzero entry of an edge is positive.
pub type Simplex {
  constraints: List<Constraint>,
  point: List<Integer>,
  edges: List<List<Integer>>,
  denominator: Integer,
}

// Each variable runs from 0 to its bound.
pub fn Simplex.new(bounds: [Int]) -> Simplex {
  var constraints = List<Constraint>()
  for variable, bound in bounds {
    constraints.push(Constraint { terms: [Term { variable, factor: 1 }], most: bound })
    constraints.push(Constraint { terms: [Term { variable, factor: -1 }], most: 0 })
  }

  Simplex {
    constraints,
    point: bounds.map(bound => Integer.from_int(bound)),
    edges: List.filled_by(bounds.size, edge => {
      List.filled_by(bounds.size, at => Integer.from_int(if at == edge { 1 } else { 0 }))
    }),
    denominator: Integer.from_int(1),
  }
}

pub fn Simplex.add(edit self, take constraint: Constraint) { @constraints.push(constraint) }

fn value_at(terms: [Term], vector: [Integer]) -> Integer {
  var sum = Integer.from_int(0)
  for term in terms { sum = sum.add(vector[term.variable].mul_int(term.factor)) }
  sum
}

// Moves to the greatest point that meets every constraint, which may have fractions. Returns false
// if no point does.
pub fn Simplex.solve(edit self) -> Bool {
  loop {
    var worst: Size? = none, excess = Integer.from_int(0)
    for at, constraint in @constraints {
      over = value_at(constraint.terms, @point).sub(@denominator.mul_int(constraint.most))
      if over.compare(excess) > 0 {
        worst = at
        excess = over
      }
    }

    broken = worst else return true
    slopes = @edges.map(edge => value_at(@constraints[broken].terms, edge))
    if slopes.all(slope => slope.sign() <= 0) { return false }
    @pivot(excess, slopes)
  }
}

fn divide(n: Integer, by: Integer) -> big.Division {
  n.div_rem_floor(by) else panic("the denominator is positive")
}

// Returns the sum of these terms at the point that `solve` found, rounded down.
pub fn Simplex.rounded_down(self, terms: [Term]) -> Int {
  divide(value_at(terms, @point), @denominator).quotient.to_int() else panic("the sum fits an Int")
}

// Whether the point that `solve` found is greater than this one.
pub fn Simplex.is_above(self, other: [Int]) -> Bool {
  for at, coordinate in other {
    order = @point[at].compare(@denominator.mul_int(coordinate))
    if order != 0 { return order > 0 }
  }

  false
}

// Rules out the current point if it has a fraction, without ruling out any whole point, and returns
// whether it did. Call `solve` next.
pub fn Simplex.cut_off_fraction(edit self) -> Bool {
  for variable in 0..@point.size {
    fraction = divide(@point[variable], @denominator).remainder
    if fraction.is_zero() { continue }
    @pivot(fraction, @edges.map(edge => divide(edge[variable], @denominator).remainder))
    return true
  }

  false
}

// Whether `a / a_slope` comes before `b / b_slope`. Both slopes are positive.
fn loses_less(a: [Integer], a_slope: Integer, b: [Integer], b_slope: Integer) -> Bool {
  for at in 0..a.size {
    order = a[at].mul(b_slope).compare(b[at].mul(a_slope))
    if order != 0 { return order < 0 }
  }

  false
}

// Steps back onto a constraint that's broken by `excess`, along the edge that loses the least.
// `slopes` has how much of the excess each edge removes.
fn Simplex.pivot(edit self, excess: Integer, slopes: [Integer]) {
  var best: Size? = none
  for at, slope in slopes {
    if slope.sign() <= 0 { continue }
    if best is some(other) and not loses_less(@edges[at], slope, @edges[other], slopes[other]) {
      continue
    }

    best = at
  }

  chosen = best else panic("some edge leads back to the constraint")
  step = Step { edge: @edges[chosen], slope: slopes[chosen], denominator: @denominator }
  step.apply(edit @point, excess)
  for at, slope in slopes {
    if at != chosen { step.apply(edit @edges[at], slope) }
  }

  @denominator = slopes[chosen]
}

type Step { edge: List<Integer>, slope: Integer, denominator: Integer }

// This is Bareiss's elimination, whose divisions are exact and keep the numbers short.
fn Step.apply(self, edit vector: List<Integer>, distance: Integer) {
  for at in 0..vector.size {
    scaled = divide(vector[at].mul(@slope).sub(@edge[at].mul(distance)), @denominator)
    if not scaled.remainder.is_zero() { panic("the division is exact") }
    vector[at] = scaled.quotient
  }
}
