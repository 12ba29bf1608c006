import ./budget { Name }
import ./samples { cost, funder }

fn accepts(shares: [List<Amount>]) -> Bool {
  whole = Budget {
    charity: "Riverside",
    costs: [cost("pay", 100), cost("rent", 50), cost("pay", 100, "2028-01")],
    funders: [
      funder(80, "pay", "rent", :of_direct(1000)),
      Funder { ..funder(500, "general"), exclusions: [Name("rent")] },
    ],
  }

  Plan.checked(whole, shares) is not none
}

test "accepts shares that reach each limit exactly" {
  expect accepts([[70, 30], [7, 0], [0, 0]])
  expect accepts([[80, 20], [0, 0], [0, 0]])
  expect accepts([[0, 0], [0, 0], [0, 0]])
}

test "refuses a cent that's requested twice" { expect not accepts([[70, 30.01], [7, 0], [0, 0]]) }
test "refuses a cent of an excluded item" { expect not accepts([[70, 30], [7, 0.01], [0, 0]]) }
test "refuses a cent outside the grant" { expect not accepts([[70, 30], [7, 0], [0, 0.01]]) }
test "refuses a cent over the ceiling" { expect not accepts([[80, 20], [0.01, 0], [0, 0]]) }
test "refuses a cent too much overhead" { expect not accepts([[70, 30], [7.01, 0], [0, 0]]) }

test "refuses shares that leave out a cost or a funder" {
  expect not accepts([[70, 30], [7, 0]])
  expect not accepts([[70, 30], [7], [0, 0]])
}

test "refuses a request that's a cent short of its minimum, but not nothing or an award" {
  share: Amount = each(0, 0.01, 49.99, 50)
  sent = budget.Sent { folder: "one", line: 1 }
  status: budget.Status =
    each(:planned, :pending(sent), :awarded(sent, budget.Award { amount: none, line: 2 }))
  whole = Budget {
    charity: "Riverside",
    costs: [cost("pay", 100)],
    funders: [Funder { ..funder(80, "pay"), minimum: 50, status }],
  }

  expect (Plan.checked(whole, [[share]]) is not none)
    == (share == 0 or share == 50 or status.is_awarded())
}
