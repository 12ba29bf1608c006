import random
import ./budget { Award, Name, OverheadLimit, Sent }
import ./record { Record }
import ./samples { cost, funder }

fn shares(costs: [Cost], funders: [Funder]) -> List<List<Amount>> {
  outcome = share_out(Budget { charity: "Riverside", costs: copy costs, funders: copy funders })
  expect outcome.doubt == 0
  outcome.plan.splits.map(split => split.shares)
}

test "a flexible funder makes way for a narrow one" {
  expect shares([cost("pay", 100), cost("van", 100)], [funder(100, "pay van"), funder(100, "pay")])
    == [[0, 100], [100, 0]]
}

test "direct costs go to the funder for which they unlock the most overhead" {
  funders = [
    funder(500, "pay", "rent", :of_direct(500)),
    funder(60, "pay", "rent", :of_direct(2000)),
  ]
  expect shares([cost("pay", 100), cost("rent", 100)], funders) == [[50, 50], [2.50, 10]]
}

test "one funder's overhead can be another's direct cost" {
  funders = [funder(500, "pay", "rent", :of_request(2000)), funder(30, "rent")]
  expect shares([cost("pay", 100), cost("rent", 100)], funders) == [[100, 0], [25, 30]]
}

test "ties go to earlier funders, to overhead and to earlier costs" {
  expect shares([cost("pay", 100)], [funder(70, "pay"), funder(70, "pay"), funder(70, "pay")])
    == [[70, 30, 0]]
  expect shares([cost("pay", 90), cost("rent", 50)], [funder(60, "pay", "rent", :of_direct(2000))])
    == [[50], [10]]
  expect shares([cost("van", 50), cost("pay", 50)], [funder(60, "pay van")]) == [[50], [10]]
}

test "copes with nothing to share, and with the largest amounts" {
  expect shares([], [funder(5, "pay")]).is_empty()
  expect shares([cost("pay", 0), cost("van", 9)], [funder(0, "van"), funder(5, "pay")])
    == [[0, 0], [0, 0]]
  costs = [cost("pay", 500_000_000_000), cost("rent", 499_999_999_999.99)]
  expect shares(costs, [funder(budget.max_amount, "pay", "rent", :of_direct(9999))])
    == [[500_000_000_000], [499_950_000_000]]
}

fn from(minimum: Amount, terms: Funder) -> Funder { Funder { ..terms, minimum } }

test "a funder that can't reach its minimum leaves its share to the others" {
  costs = [cost("rent", 300)]
  expect shares(costs, [from(300, funder(600, "rent")), funder(200, "rent")]) == [[300, 0]]
  expect shares(costs, [from(300.01, funder(600, "rent")), funder(200, "rent")]) == [[0, 200]]
}

test "an earlier funder makes way for a later one's minimum only if that covers more" {
  costs = [cost("rent", 1000)]
  funders = [funder(900, "rent"), from(500, funder(600, "rent"))]
  expect shares(costs, funders) == [[500, 500]]
  expect shares(costs, funders + [funder(100, "rent")]) == [[900, 0, 100]]
}

test "of two minimums that can't both be met, the one that covers more is kept, or the earlier" {
  costs = [cost("rent", 1000)]
  first = from(600, funder(700, "rent"))
  expect shares(costs, [first, from(600, funder(700.01, "rent"))]) == [[0, 700.01]]
  expect shares(costs, [first, first]) == [[700, 0]]
}

// A world of three costs and three funders, with so few cents that every plan can be tried.
type Role = refuses | direct | overhead
type CostCents = Int where 0 <= it <= 5
type CeilingCents = Int where 0 <= it <= 9
type Rate = Int where 0 <= it <= 20  // in steps of 5%
type Limit = no_limit | cents(CostCents) | on_direct(Rate) | on_all(Rate)
type Terms { ceiling: CeilingCents, roles: [Role; 3], limit: Limit, minimum: CeilingCents = 0 }

const names: List<Text> = ["a", "b", "c"]

fn Terms.names_with(self, role: Role) -> Text {
  [0, 1, 2].filter(at => @roles[at] == role).map(at => names[at]).join(" ")
}

fn Terms.as_funder(self) -> Funder {
  limit: OverheadLimit = match @limit {
    :no_limit => :unlimited
    :cents(most) => :fixed(Money.units(most))
    :on_direct(rate) => :of_direct(rate * 500)
    :on_all(rate) => :of_request(rate * 500)
  }

  from(
    Money.units(@minimum),
    funder(Money.units(@ceiling), @names_with(:direct), @names_with(:overhead), limit),
  )
}

fn Terms.accepts(self, asked: [Int; 3]) -> Bool {
  var direct = 0, overhead = 0
  for at, cents in asked {
    match @roles[at] {
      :refuses => if cents > 0 { return false }
      :direct => direct += cents
      :overhead => overhead += cents
    }
  }

  if 0 < direct + overhead < @minimum { return false }
  direct + overhead <= @ceiling and match @limit {
    :no_limit => true
    :cents(most) => overhead <= most
    :on_direct(rate) => overhead * 20 <= direct * rate
    :on_all(rate) => overhead * 20 <= (direct + overhead) * rate
  }
}

// Returns the best plan's total, followed by each funder's request.
fn best_by_trying_all(left: [Int; 3], terms: [Terms]) -> List<Int> {
  var best: List<Int> = [0]
  first = terms.first() else return best
  for a in 0..=left[0] {
    for b in 0..=left[1] {
      for c in 0..=left[2] {
        if not first.accepts([a, b, c]) { continue }
        rest = best_by_trying_all([left[0] - a, left[1] - b, left[2] - c], terms[1..])
        found = [a + b + c + rest[0], a + b + c] + rest[1..]
        if found > best { best = found }
      }
    }
  }

  best
}

// Each draw is tried with no minimums, with small ones, and with those that were drawn.
fn each_minimum(drawn: [Terms; 3]) -> [Terms; 3] {
  most: CeilingCents = each(0, 3, 9)
  three(at => Terms { ..drawn[at], minimum: min(drawn[at].minimum, min(most, drawn[at].ceiling)) })
}

test "finds the same requests as trying every plan" (cents: [CostCents; 3], drawn: [Terms; 3]) {
  terms = each_minimum(drawn)
  whole = tiny_budget(cents, terms)
  best = best_by_trying_all([cents[0], cents[1], cents[2]], terms)
  outcome = share_out(whole)
  expect outcome.doubt == 0
  expect [0, 1, 2].map(at => outcome.plan.request(at).total.units) == best[1..]

  // A search that stops early never understates what it may have missed.
  for max_branches in [0, 1, search.default_max_branches] {
    hasty = share_out(whole, max_cuts: 0, max_branches: max_branches)
    expect hasty.plan.uncovered() - hasty.doubt <= outcome.plan.uncovered()

    // Nor does it pass over a funder whose minimum the gaps alone would meet.
    gaps = three(at => hasty.plan.splits[at].gap().units)
    for at, own in terms {
      expect hasty.plan.request(at).total > 0 or best_by_trying_all(gaps, [own])[0] == 0
    }
  }
}

fn three<T: Plain>(make: fn(Size) -> T) -> [T; 3] { [make(0), make(1), make(2)] }

fn tiny_budget(cents: [CostCents; 3], terms: [Terms]) -> Budget {
  Budget {
    charity: "Riverside",
    costs: [0, 1, 2].map(at => cost(names[at], Money.units(cents[at]))),
    funders: List.filled_by(terms.size, at => Funder {
      ..terms[at].as_funder(),
      name: Name("fund {at}"),
    }),
  }
}

// The first funder is sent its application. Then any cost may change, and so may anyone's terms.
test "a later round refuses just what doesn't fit, or is the best that keeps what was sent" (
  cents: [CostCents; 3],
  drawn: [Terms; 3],
  new_cents: [CostCents?; 3],
  new_terms: [Terms?; 3],
) {
  terms = each_minimum(drawn)
  first = share_out(tiny_budget(cents, terms)).plan
  sent = three(at => first.splits[at].share(0).units)
  later_cents = three(at => new_cents[at] else cents[at])
  later_terms = each_minimum(three(at => new_terms[at] else terms[at]))
  var later = tiny_budget(later_cents, later_terms)
  later.funders[0].status = :pending(Sent { folder: "one", line: 1 })

  left = three(at => later_cents[at] - sent[at])
  fits = sent.sum() > 0 and left.all(each => each >= 0) and later_terms[0].accepts(sent)
  outcome = share_out(later, Map.of_pairs([("one", Record(first))])) catch _ {
    expect not fits
    return
  }

  expect fits and outcome.doubt == 0
  expect [0, 1, 2].all(at => outcome.plan.splits[at].share(0).units == sent[at])
  expect [1, 2].map(at => outcome.plan.request(at).total.units)
    == best_by_trying_all(left, later_terms[1..])[1..]
}

// Most costs are open to most funders, so that there are many equally good plans.
fn draw_terms(edit rng: random.Rng) -> Terms {
  roles: List<Role> = [:refuses, :direct, :direct, :overhead]
  limits: List<Limit> = [:no_limit, :no_limit, :cents(1), :on_direct(10), :on_all(10)]
  ceiling = 1 + rng.below(5)
  Terms {
    ceiling,
    roles: [roles[rng.below(4)], roles[rng.below(4)], roles[rng.below(4)]],
    limit: limits[rng.below(5)],
    minimum: if rng.below(4) == 0 { rng.below(ceiling + 1) } else { 0 },
  }
}

// Makes one of the changes that come between rounds. None stops a fixed share from fitting.
fn change_something(edit whole: Budget, edit rng: random.Rng) {
  at = rng.below(whole.funders.size)
  funder = copy whole.funders[at]
  match rng.below(7) {
    0 => whole.costs[rng.below(3)].amount += 0.01
    1 => whole.funders[at].ceiling += 0.01
    2 => rng.shuffle(edit whole.costs)
    3 => rng.shuffle(edit whole.funders)
    4 => whole.funders[at].status = :declined
    else => if funder.status.sent() is some(sent) {
      whole.funders[at].status = :awarded(sent, Award { amount: none, line: 2 })
    } else {
      whole.funders[at] = Funder { ..draw_terms(edit rng).as_funder(), name: funder.name }
    }
  }
}

// Plans a round from just the folders that its budget names, as a run does.
fn plan_round(whole: Budget, saved: Records) -> Plan {
  folders = whole.funders.filter_map(each => each.status.sent()?.folder)
  share_out(whole, Map.of(folders, name => (name, record.of_folder(saved, name)))).plan
}

test "marking funders as sent moves nobody's shares, in any round" {
  for seed in 0..1000 {
    var rng = random.new(u64(seed)), saved = Records()
    var whole = tiny_budget(
      [1 + rng.below(5), 1 + rng.below(5), 1 + rng.below(5)],
      List.filled_by(5, _ => draw_terms(edit rng)),
    )

    for round in 1..=4 {
      before = plan_round(whole, saved)
      sent = Sent { folder: "round-{round}", line: 1 }
      saved[sent.folder] = Record(before)
      for at in 0..whole.funders.size {
        if before.request(at).total == 0 or rng.below(4) > 0 { continue }
        whole.funders[at].status = match whole.funders[at].status {
          :awarded(_, award) => :awarded(sent, award)
          else => :pending(sent)
        }

        expect (seed, plan_round(whole, saved).splits) == (seed, before.splits)
      }

      change_something(edit whole, edit rng)
    }
  }
}

// Follows README.md's steps for redoing an award, and returns what the funder is then said to have
// awarded. Keep the two the same.
fn redo_award(whole: Budget, at: Size, amount: budget.AwardedAmount, take saved: Records) -> Money {
  var draft = copy whole
  for edit other in draft.funders {
    if other.status is :planned { other.status = :declined }
  }

  draft.funders[at] = Funder { ..whole.funders[at], status: :planned, minimum: 0, ceiling: amount }
  saved["redone"] = Record(plan_round(draft, saved))

  var settled = copy whole
  settled.funders[at].status =
    :awarded(Sent { folder: "redone", line: 1 }, Award { amount, line: 2 })
  plan_round(settled, saved).request(at).total
}

test "redoing an award keeps all of it, though a planned funder is listed first" {
  whole = Budget {
    charity: "Riverside",
    costs: [cost("rent", 300), cost("hall", 500)],
    funders: [
      Funder { ..funder(600, "rent hall"), name: Name("Alder") },
      Funder { ..funder(400, "rent hall"), name: Name("Birch") },
    ],
  }

  expect redo_award(whole, 1, 400, Records()) == 400
}

test "redoing an award keeps all of it if that fits, and is otherwise refused" {
  for seed in 0..1000 {
    var rng = random.new(u64(seed))
    cents = three<CostCents>(_ => rng.below(6))
    terms = List.filled_by(4, _ => draw_terms(edit rng))
    var whole = tiny_budget(cents, terms)
    first = plan_round(whole, Records())

    // The first funder may be pending, and then the award has to fit beside its shares.
    is_pending = first.request(0).total > 0 and rng.below(2) == 0
    if is_pending {
      whole.funders[0].status = :pending(Sent { folder: "one", line: 1 })
    }

    left = three(at => cents[at] - if is_pending { first.splits[at].share(0).units } else { 0 })

    at = 1 + rng.below(3)
    award = 1 + rng.below(terms[at].ceiling)
    fits = best_by_trying_all(left, [Terms { ..terms[at], ceiling: award, minimum: 0 }])[0] == award
    kept = redo_award(
      whole,
      at,
      Money.units(award),
      Map.of_pairs([("one", Record(first))]),
    ) catch _ {
      expect (seed, fits) == (seed, false)
      continue
    }

    expect (seed, fits, kept.units) == (seed, true, award)
  }
}

test "a search that stops early keeps the rules, and says how close it is" {
  whole = samples.budget_that_needs_cuts()
  hasty = share_out(whole, max_cuts: 0)
  full = share_out(whole)
  expect full.doubt == 0
  expect 0 < hasty.doubt <= 0.09
  expect hasty.plan.uncovered() - hasty.doubt <= full.plan.uncovered() <= hasty.plan.uncovered()
}

test "the doubt is no more than a better plan gains, where that plan reaches the bound" {
  // Two cents of pay allow one of rent, but only if the second funder is asked for both.
  whole = Budget {
    charity: "Riverside",
    costs: [cost("pay", 0.02), cost("rent", 1)],
    funders: [
      funder(0.02, "pay", "rent", :of_direct(5000)),
      funder(1, "pay", "rent", :of_direct(5000)),
    ],
  }

  hasty = share_out(whole, max_cuts: 0)
  expect hasty.plan.uncovered() == 1 and hasty.doubt == 0.01
  expect share_out(whole).plan.uncovered() == 0.99
}

test "a search that stops early leaves no cent that a funder has room for" {
  rate: Rate = each(5, 8, 13, 15, 16)
  limit: Limit = each(:on_direct(rate), :on_all(rate))
  pay = each(1..=5)
  roles: [Role; 3] = [:direct, :overhead, :overhead]
  ceilings: List<CeilingCents> = [each(1..=9), each(3, 6, 9), 9]
  terms = ceilings.map(ceiling => Terms { ceiling, roles, limit })
  whole = Budget {
    charity: "Riverside",
    costs: [cost("a", Money.units(pay)), cost("b", 0.01), cost("c", 1)],
    funders: terms.map(each => each.as_funder()),
  }

  splits = share_out(whole, max_cuts: 0).plan.splits
  for at, own in terms {
    direct = splits[0].share(at).units
    overhead = splits[1].share(at).units + splits[2].share(at).units
    expect own.accepts([direct, overhead, 0]) and not own.accepts([direct, overhead + 1, 0])
    expect splits[0].gap() == 0 or not own.accepts([direct + 1, overhead, 0])
  }
}

test "a search that stops early doesn't lose a funder to rounding" {
  // The second funder's 500.00 is 454.54 and a fraction of pay, and the rest in rent.
  whole = Budget {
    charity: "Riverside",
    costs: [cost("pay", 1000), cost("rent", 1000)],
    funders: [funder(900, "pay"), from(500, funder(500, "pay", "rent", :of_direct(1000)))],
  }

  hasty = share_out(whole, max_cuts: 0)
  expect hasty.plan.splits.map(split => split.shares) == [[545.45, 454.55], [0, 45.45]]
  expect hasty.doubt == 0
}

test "a search that runs out of branches keeps every minimum, and says what it may have missed" {
  whole = Budget {
    charity: "Riverside",
    costs: [cost("rent", 1000)],
    funders: [funder(900, "rent"), from(500, funder(600, "rent"))],
  }

  hasty = share_out(whole, max_branches: 0)
  expect hasty.plan.splits[0].shares == [900, 0] and hasty.doubt == 100
}

test "rounding one request up to its minimum doesn't take the cents that others need for theirs" {
  narrow = from(500, funder(500, "pay", "rent", :of_direct(1000)))
  whole = Budget {
    charity: "Riverside",
    costs: [cost("van", 700), cost("pay", 2000), cost("rent", 1000)],
    funders: [from(700, funder(700, "van", "pay")), narrow, narrow, narrow],
  }

  hasty = share_out(whole, max_cuts: 0)
  expect [0, 1, 2, 3].map(at => hasty.plan.request(at).total) == [700, 500, 500, 500]
}
