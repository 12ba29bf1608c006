import ./samples { cost, funder }
import ./budget { Amount, Award, Name, Period, Sent }
import ./record { Record }

fn page_text(costs: [Cost], funders: [Funder]) -> Text {
  whole = Budget { charity: "Riverside", costs: copy costs, funders: copy funders }
  document.as_text(page(whole, sharing.share_out(whole), Map()))
}

test "the sheet accounts for each gap, by cost, by month and by reason" {
  costs = [
    cost("pay", 100),
    cost("pay", 100, "2028-01"),
    cost("rent", 50, "2027-01"),
    cost("van", 30),
  ]
  funders = [
    Funder { ..funder(500, "pay", "rent", :of_direct(1000)), name: Name("Ash") },
    Funder { ..funder(20, "general"), name: Name("Elm"), exclusions: [Name("rent")] },
    Funder { ..funder(20, "general"), name: Name("Oak"), projects: ["garden"] },
  ]

  expect page_text(costs, funders) == """
    Riverside: remaining gaps (private, not for funders)
    ----------------------------------------------------
    Of 280.00 in costs, 130.00 is requested and 150.00 is uncovered. No other division covers
    more.

    Funder  Status   Ceiling  Requested  Of which overhead  Unused
    Ash     Planned   500.00     110.00              10.00  390.00
    Elm     Planned    20.00      20.00               0.00    0.00
    Oak     Planned    20.00       0.00               0.00   20.00
    Total             540.00     130.00              10.00  410.00

    Oak is asked for nothing. Check its terms, list it earlier, or remove it.

    By cost
    -------
    Cost         Full cost  Requested     Gap
    pay (Club)      200.00     100.00  100.00
    rent (Club)      50.00      10.00   40.00
    van (Club)       30.00      20.00   10.00
    Total           280.00     130.00  150.00

    By month
    --------
    Month     Full cost  Requested     Gap
    Jan 2027      50.00      10.00   40.00
    Jun 2027     130.00     120.00   10.00
    Jan 2028     100.00       0.00  100.00
    Total        280.00     130.00  150.00

    Why each gap remains
    --------------------
    - pay (Club): 100.00 in Jan 2028. Ash doesn't fund this period. Elm doesn't fund this
      period. Oak funds other projects.
    - rent (Club): 40.00 in Jan 2027. Ash is at its limit on overhead. Elm excludes it. Oak
      funds other projects.
    - van (Club): 10.00 in Jun 2027. Ash has no heading for it. Elm is at its ceiling. Oak
      funds other projects.

    """
}

test "costs of the same name in two projects each have a gap" {
  text = page_text([cost("pay", 100), cost("pay", 30, project: "Garden")], [funder(60, "pay")])
  expect text.contains("pay (Garden)      30.00       0.00  30.00\n")
  expect text.ends_with("""
    - pay (Club): 40.00 in Jun 2027. Fund is at its ceiling.
    - pay (Garden): 30.00 in Jun 2027. Fund is at its ceiling.

    """)
}

test "a budget that's fully covered has nothing to explain" {
  text = page_text([cost("pay", 100)], [funder(500, "pay")])
  expect text.contains("0.00 is uncovered.\n") and not text.contains("Why")
}

test "a gap of one cent is still a gap" {
  expect page_text([cost("pay", 100)], [funder(99.99, "pay")])
    .contains("0.01 is uncovered. No other division")
}

test "a search that stopped early isn't called the best, and its gaps still have reasons" {
  whole = samples.budget_that_needs_cuts()
  hasty = sharing.share_out(whole, max_cuts: 0)
  expect summary(hasty).ends_with("Another division might cover up to {hasty.doubt} more.")
  expect document.as_text(page(whole, hasty, Map())).contains("Why each gap remains")
}

test "a funder that declined is the reason only for gaps that it could have paid for" {
  declined = Funder { ..funder(500, "pay"), status: :declined }
  text = page_text([cost("pay", 100), cost("van", 30)], [declined])
  expect text.contains("Fund    Declined   500.00       0.00") and not text.contains("for nothing")
  expect text.ends_with("""
    - pay (Club): 100.00 in Jun 2027. Fund declined.
    - van (Club): 30.00 in Jun 2027. Fund has no heading for it.

    """)
}

test "a minimum is the reason only for gaps that its funder could pay for, before its limit" {
  costs = [cost("pay", 100), cost("rent", 50), cost("van", 30)]
  short = Funder { ..funder(500, "pay", "rent", :of_direct(1000)), minimum: 110.01 }
  text = page_text(costs, [short])
  expect text.contains("Fund is asked for nothing.") and text.ends_with("""
    - pay (Club): 100.00 in Jun 2027. Fund has a minimum of 110.01.
    - rent (Club): 50.00 in Jun 2027. Fund has a minimum of 110.01.
    - van (Club): 30.00 in Jun 2027. Fund has no heading for it.

    """)
  expect page_text(costs, [Funder { ..short, status: :declined }]).contains("Fund declined.")
  expect page_text(costs, [Funder { ..short, minimum: 110 }])
    == page_text(costs, [Funder { ..short, minimum: 0 }])
}

// One cent of a funder's share of a cost in a month. Funder 0 is Ash, which is to be updated.
type Pick = Int where 0 <= it <= 2
type Cent { funder: Pick, item: Pick, month: Pick }

// Ash's present terms.
type Grant { first: Pick, last: Pick, excludes_garden: Bool } where first <= last

const funder_names: List<Text> = ["Ash", "Elm", "Oak"]
const item_names: List<(Text, Text)> = [("Rent", "Club"), ("Rent", "Garden"), ("Van", "Club")]

fn month_at(at: Pick) -> YearMonth { samples.month("2027-0{at + 1}") }

fn Grant.pays_for(self, cent: Cent) -> Bool {
  @first <= cent.month <= @last and not (@excludes_garden and item_names[cent.item].1 == "Garden")
}

// Returns a plan whose costs are just what these cents cover, with the items in the order given.
fn plan_of(cents: [Cent], items: [Pick], funders: [Funder]) -> Plan {
  var costs = List<Cost>(), shares = List<List<Amount>>()
  for at in items {
    (name, project) = item_names[at]
    item = Frozen.of(Item { name: Name(name), project: Name(project), category: Name("General") })
    for month in 0..3 {
      holders = cents
        .filter(cent => cent.item == at and cent.month == month)
        .map(cent => Name(funder_names[cent.funder]).key)
      if holders.is_empty() { continue }
      costs.push(Cost { item, month: month_at(month), amount: Money.units(holders.size) })
      shares.push(
        List.filled_by<Amount>(
          funders.size,
          of => Money.units(holders.count(key => key == funders[of].name.key)),
        )
      )
    }
  }

  Plan.checked(Budget { charity: "Riverside", costs, funders: copy funders }, shares)
    else panic("it's valid")
}

// Any share may come or go, and with it a cost, one of its months or a funder. The budget is also
// reordered and respelled.
test "the updates name exactly the costs whose other funding has changed" (
  kept: [Cent?; 5],
  gone: [Cent?; 3],
  added: [Cent?; 3],
  grant: Grant,
) {
  then = (kept[..] + gone[..]).filter_map(cent => cent)
  now = (kept[..] + added[..])
    .filter_map(cent => cent)
    .filter(cent => cent.funder > 0 or grant.pays_for(cent))
  saved = Record(plan_of(then, [0, 1, 2], funder_names.map(name => Funder {
    ..funder(1, "general"),
    name: Name(name.upper_ascii()),
  })))

  var funders = List<Funder>()
  keeps_the_declined = each(false, true)
  for at in reverse 1..3 {
    other = Funder { ..funder(1, "general"), name: Name(funder_names[at]) }
    if now.any(cent => cent.funder == at) {
      funders.push(other)
    } else if keeps_the_declined {
      funders.push(Funder { ..other, status: :declined })
    }
  }

  sent = Sent { folder: "one", line: 1 }
  funders.push(Funder {
    ..funder(1, "general"),
    name: Name("Ash"),
    period: Period { first: month_at(grant.first), last: month_at(grant.last) },
    exclusions: if grant.excludes_garden { [Name("garden")] } else { [] },
    status: each(:pending(sent), :awarded(sent, Award { amount: none, line: 2 })),
  })

  order: List<Pick> = [2, 0, 1]
  changed = order
    .filter(item => {
      was = then.filter(cent => cent.item == item and grant.pays_for(cent))
      today = now.filter(cent => cent.item == item and grant.pays_for(cent))
      not today.is_empty()
        and [1, 2].any(
          other => was.count(cent => cent.funder == other)
            != today.count(cent => cent.funder == other)
        )
    })
    .map(item => "{item_names[item].0} ({item_names[item].1})")

  whole = Budget { charity: "Riverside", costs: [], funders }
  sheet = page(whole, Outcome { plan: plan_of(now, order, funders), doubt: 0 }, Map.of_pairs([
    ("one", saved),
  ]))
  expected: List<Block> = if changed.is_empty() {
    []
  } else {
    [:bullet("Send Ash its new page. Other funding has changed for {changed.join(", ")}.")]
  }

  expect sheet.filter(block => block is :bullet(text) and not text.starts_with("Tell ")) == expected
}
