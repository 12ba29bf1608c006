import ./samples { cost, funder }
import ./budget { Name }

fn page_text(costs: [Cost], funders: [Funder]) -> Text {
  whole = Budget { charity: "Riverside", costs: copy costs, funders: copy funders }
  document.as_text(page(whole, sharing.share_out(whole), Map()))
}

test "the sheet accounts for each gap, by cost, by month and by reason" {
  costs = [
    cost("pay", 100),
    cost("pay", 100, "2028-01"),
    cost("rent", 50, "2027-01"),
    cost("van", 30),
  ]
  funders = [
    Funder { ..funder(500, "pay", "rent", :of_direct(1000)), name: Name("Ash") },
    Funder { ..funder(20, "general"), name: Name("Elm"), exclusions: [Name("rent")] },
    Funder { ..funder(20, "general"), name: Name("Oak"), projects: ["garden"] },
  ]

  expect page_text(costs, funders) == """
    Riverside: remaining gaps (private, not for funders)
    ----------------------------------------------------
    Of 280.00 in costs, 130.00 is requested and 150.00 is uncovered. No other division covers
    more.

    Funder  Status   Ceiling  Requested  Of which overhead  Unused
    Ash     Planned   500.00     110.00              10.00  390.00
    Elm     Planned    20.00      20.00               0.00    0.00
    Oak     Planned    20.00       0.00               0.00   20.00
    Total             540.00     130.00              10.00  410.00

    Oak is asked for nothing. Check its terms, list it earlier, or remove it.

    By cost
    -------
    Cost         Full cost  Requested     Gap
    pay (Club)      200.00     100.00  100.00
    rent (Club)      50.00      10.00   40.00
    van (Club)       30.00      20.00   10.00
    Total           280.00     130.00  150.00

    By month
    --------
    Month     Full cost  Requested     Gap
    Jan 2027      50.00      10.00   40.00
    Jun 2027     130.00     120.00   10.00
    Jan 2028     100.00       0.00  100.00
    Total        280.00     130.00  150.00

    Why each gap remains
    --------------------
    - pay (Club): 100.00 in Jan 2028. Ash doesn't fund this period. Elm doesn't fund this
      period. Oak funds other projects.
    - rent (Club): 40.00 in Jan 2027. Ash is at its limit on overhead. Elm excludes it. Oak
      funds other projects.
    - van (Club): 10.00 in Jun 2027. Ash has no heading for it. Elm is at its ceiling. Oak
      funds other projects.

    """
}

test "costs of the same name in two projects each have a gap" {
  text = page_text([cost("pay", 100), cost("pay", 30, project: "Garden")], [funder(60, "pay")])
  expect text.contains("pay (Garden)      30.00       0.00  30.00\n")
  expect text.ends_with("""
    - pay (Club): 40.00 in Jun 2027. Fund is at its ceiling.
    - pay (Garden): 30.00 in Jun 2027. Fund is at its ceiling.

    """)
}

test "a budget that's fully covered has nothing to explain" {
  text = page_text([cost("pay", 100)], [funder(500, "pay")])
  expect text.contains("0.00 is uncovered.\n") and not text.contains("Why")
}

test "a gap of one cent is still a gap" {
  expect page_text([cost("pay", 100)], [funder(99.99, "pay")])
    .contains("0.01 is uncovered. No other division")
}

test "a search that stopped early isn't called the best, and its gaps still have reasons" {
  whole = samples.budget_that_needs_cuts()
  hasty = sharing.share_out(whole, max_cuts: 0)
  expect summary(hasty).ends_with("Another division might cover up to {hasty.doubt} more.")
  expect document.as_text(page(whole, hasty, Map())).contains("Why each gap remains")
}

test "a funder that declined is the reason only for gaps that it could have paid for" {
  declined = Funder { ..funder(500, "pay"), status: :declined }
  text = page_text([cost("pay", 100), cost("van", 30)], [declined])
  expect text.contains("Fund    Declined   500.00       0.00") and not text.contains("for nothing")
  expect text.ends_with("""
    - pay (Club): 100.00 in Jun 2027. Fund declined.
    - van (Club): 30.00 in Jun 2027. Fund has no heading for it.

    """)
}

test "a minimum is the reason only for gaps that its funder could pay for, before its limit" {
  costs = [cost("pay", 100), cost("rent", 50), cost("van", 30)]
  short = Funder { ..funder(500, "pay", "rent", :of_direct(1000)), minimum: 110.01 }
  text = page_text(costs, [short])
  expect text.contains("Fund is asked for nothing.") and text.ends_with("""
    - pay (Club): 100.00 in Jun 2027. Fund has a minimum of 110.01.
    - rent (Club): 50.00 in Jun 2027. Fund has a minimum of 110.01.
    - van (Club): 30.00 in Jun 2027. Fund has no heading for it.

    """)
  expect page_text(costs, [Funder { ..short, status: :declined }]).contains("Fund declined.")
  expect page_text(costs, [Funder { ..short, minimum: 110 }])
    == page_text(costs, [Funder { ..short, minimum: 0 }])
}
