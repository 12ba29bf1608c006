// A funder's limit on overhead, as a linear rule in cents.
import /src/budget { Funder, OverheadLimit }

// A limit in the form `overhead * per_overhead <= direct * per_direct + base`.
pub data Allowance { per_overhead: Int, per_direct: Int = 0, base: Int = 0 }

// Small factors make for fewer cuts.
fn in_lowest_terms(per_overhead: Int, per_direct: Int) -> Allowance {
  common = per_overhead.gcd(per_direct)
  Allowance { per_overhead: per_overhead / common, per_direct: per_direct / common }
}

pub fn allowance(limit: OverheadLimit) -> Allowance? {
  match limit {
    :unlimited | :of_request(10_000) => none
    :fixed(most) => Allowance { per_overhead: 1, base: most.units }
    :of_direct(rate) => in_lowest_terms(10_000, rate)
    :of_request(rate) => in_lowest_terms(10_000 - rate, rate)
  }
}

// The most overhead that fits both limits, beside these direct costs.
pub fn most_overhead(funder: Funder, direct: Int) -> Int {
  below_ceiling = funder.ceiling.units - direct
  limit = allowance(funder.overhead_limit) else return below_ceiling
  min(below_ceiling, (direct * limit.per_direct + limit.base) / limit.per_overhead)
}
