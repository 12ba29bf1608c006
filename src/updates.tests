import time { YearMonth }
import ./budget { Amount, Award, Budget, Cost, Sent }
import ./gaps_page
import ./samples { funder }
import ./sharing { Outcome }

fn totals(amounts: [(Str, Money)]) -> List<Total> {
  amounts.map(((name, amount)) => Total { funder: Name(name), amount })
}

test "lists the others that are new, changed or gone, and no one else" {
  before = totals([("Gone", 7), ("Idle", 0), ("Me", 9), ("Same", 5), ("Cut", 4), ("Lost", 3)])
  today = totals([("New", 2), ("SAME", 5), ("Cut", 3.99), ("me", 1), ("Lost", 0), ("Spare", 0)])
  expect changes(Name("ME"), before, today).map(each => "{each.funder.text} {each.was} {each.now}")
    == ["New 0.00 2.00", "Cut 4.00 3.99", "Lost 3.00 0.00", "Gone 7.00 0.00"]
}

// One cent of a funder's share of a cost in a month. Funder 0 is Ash, which is to be updated.
type Pick = Int where 0 <= it <= 2
type Cent { funder: Pick, item: Pick, month: Pick }

// Ash's present terms.
type Grant { first: Pick, last: Pick, excludes_garden: Bool } where first <= last

const funder_names: List<Text> = ["Ash", "Elm", "Oak"]
const item_names: List<(Text, Text)> = [("Rent", "Club"), ("Rent", "Garden"), ("Van", "Club")]

fn month_at(at: Pick) -> YearMonth { samples.month("2027-0{at + 1}") }

fn Grant.pays_for(self, cent: Cent) -> Bool {
  @first <= cent.month <= @last and not (@excludes_garden and item_names[cent.item].1 == "Garden")
}

// Returns a plan whose costs are just what these cents cover, with the items in the order given.
fn plan_of(cents: [Cent], items: [Pick], funders: [Funder]) -> Plan {
  var costs = List<Cost>(), shares = List<List<Amount>>()
  for at in items {
    (name, project) = item_names[at]
    item = Frozen.of(Item { name: Name(name), project: Name(project), category: Name("General") })
    for month in 0..3 {
      holders = cents
        .filter(cent => cent.item == at and cent.month == month)
        .map(cent => Name(funder_names[cent.funder]).key)
      if holders.is_empty() { continue }
      costs.push(Cost { item, month: month_at(month), amount: Money.units(holders.size) })
      shares.push(
        List.filled_by<Amount>(
          funders.size,
          of => Money.units(holders.count(key => key == funders[of].name.key)),
        )
      )
    }
  }

  Plan.checked(Budget { charity: "Riverside", costs, funders: copy funders }, shares)
    else panic("it's valid")
}

// Any share may come or go, and with it a cost, one of its months or a funder. The budget is also
// reordered and respelled.
test "the updates name exactly the costs whose other funding has changed" (
  kept: [Cent?; 5],
  gone: [Cent?; 3],
  added: [Cent?; 3],
  grant: Grant,
) {
  then = (kept[..] + gone[..]).filter_map(cent => cent)
  now = (kept[..] + added[..])
    .filter_map(cent => cent)
    .filter(cent => cent.funder > 0 or grant.pays_for(cent))
  saved = Record(plan_of(then, [0, 1, 2], funder_names.map(name => Funder {
    ..funder(1, "general"),
    name: Name(name.upper_ascii()),
  })))

  var funders = List<Funder>()
  keeps_the_declined = each(false, true)
  for at in reverse 1..3 {
    other = Funder { ..funder(1, "general"), name: Name(funder_names[at]) }
    if now.any(cent => cent.funder == at) {
      funders.push(other)
    } else if keeps_the_declined {
      funders.push(Funder { ..other, status: :declined })
    }
  }

  sent = Sent { folder: "one", line: 1 }
  funders.push(Funder {
    ..funder(1, "general"),
    name: Name("Ash"),
    period: Period { first: month_at(grant.first), last: month_at(grant.last) },
    exclusions: if grant.excludes_garden { [Name("garden")] } else { [] },
    status: each(:pending(sent), :awarded(sent, Award { amount: none, line: 2 })),
  })

  order: List<Pick> = [2, 0, 1]
  changed = order
    .filter(item => {
      was = then.filter(cent => cent.item == item and grant.pays_for(cent))
      today = now.filter(cent => cent.item == item and grant.pays_for(cent))
      not today.is_empty()
        and [1, 2].any(
          other => was.count(cent => cent.funder == other)
            != today.count(cent => cent.funder == other)
        )
    })
    .map(item => "{item_names[item].0} ({item_names[item].1})")

  whole = Budget { charity: "Riverside", costs: [], funders }
  sheet = gaps_page.page(
    whole,
    Outcome { plan: plan_of(now, order, funders), doubt: 0 },
    Map.of_pairs([("one", saved)]),
  )
  expected: List<Block> = if changed.is_empty() {
    []
  } else {
    [:bullet("Send Ash its new page. Other funding has changed for {changed.join(", ")}.")]
  }

  expect sheet.filter(block => block is :bullet(text) and not text.starts_with("Tell ")) == expected
}
