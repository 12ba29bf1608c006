import ./budget { Name }
import ./record { SentItem }
import ./samples { month }

fn share(name: Str, amount: Amount, is_overhead: Bool = false) -> Share {
  item = SentItem { name: Name(name), project: Name("Club"), is_overhead }
  Share { item: Frozen.of(item), month: month("2027-04"), amount }
}

// Returns what's awarded of each share, in the order in which they were sent.
fn awarded(sent: [Share], award: Amount) -> List<Money> {
  result = scale(sent, award)
  sent.map(each => record.total(result.filter(other => other.item.name == each.item.name)))
}

test "the odd cent goes to a direct cost, though overhead is earlier and lost more" {
  expect awarded([share("rent", 600, true), share("pay", 300)], 100) == [66.66, 33.34]
}

test "odd cents go to the earliest shares that were rounded, and to overhead last" {
  sent = [share("a", 0.03, true), share("b", 0.02), share("c", 0.03), share("d", 0.04, true)]
  expect awarded(sent, 0.06) == [0.01, 0.01, 0.02, 0.02]
  expect awarded(sent, 0.11) == [0.03, 0.02, 0.03, 0.03]
  expect awarded(sent, 0.01) == [0, 0.01, 0, 0]
  expect awarded(sent, 0.12) == [0.03, 0.02, 0.03, 0.04]
}

test "copes with the largest amounts" {
  sent = [share("a", 500_000_000_000), share("b", 499_999_999_999.99)]
  expect awarded(sent, 999_999_999_999.98) == [500_000_000_000, 499_999_999_999.98]
}

type Cents = Int where 1 <= it <= 40

test "matches handing the odd cents out one by one" (drawn: List<(Cents, Bool)>, seed: u16) {
  if drawn.is_empty() { return }
  request = drawn.sum(each => Int(each.0))
  award = Int(seed) % request + 1
  var expected = drawn.map(each => each.0 * award / request)
  for is_overhead in [false, true] {
    for at, (cents, kind) in drawn {
      if kind == is_overhead and cents * award % request > 0 and expected.sum() < award {
        expected[at] += 1
      }
    }
  }

  sent = List.filled_by(drawn.size, at => share("{at}", Money.units(drawn[at].0), drawn[at].1))
  expect awarded(sent, Money.units(award)).map(amount => amount.units) == expected

  // An award is never more heavily overhead than the request was, so it keeps to the same limit.
  before = record.total(sent.filter(each => each.item.is_overhead))
  after = record.total(scale(sent, Money.units(award)).filter(each => each.item.is_overhead))
  expect after.units * request <= before.units * award
}
