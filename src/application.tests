import ./budget { Budget }
import ./samples { cost, funder, month }

fn sample_plan() -> Plan {
  whole = Budget {
    charity: "Riverside",
    costs: [
      cost("pay", 100, "2027-03"),
      cost("pay", 100, "2027-04"),
      cost("pay", 100, "2027-05"),
      cost("rent", 40, "2027-04"),
      cost("van", 60, "2027-04"),
    ],
    funders: [Funder { ..funder(500, "pay", "rent"), year_start: 4 }, funder(500, "pay van")],
  }

  Plan.checked(whole, [[70, 30], [50, 20], [0, 100], [5, 0], [0, 60]]) else panic("it's valid")
}

test "the same months fall in each funder's own financial years" {
  april = Application(sample_plan(), 0)
  expect april.first_year == 2026 and april.cells == [[70, 50], [0, 5]]
  expect april.request == Request { total: 125, overhead: 5 }
  january = Application(sample_plan(), 1)
  expect january.first_year == 2027 and january.cells == [[210], [0]]
}

test "there's a line for each item that the funder can pay for" {
  lines = Application(sample_plan(), 0).lines
  expect lines.map(line => "{line.item.name.text} {line.heading_at} {line.cost} {line.shares}")
    == ["pay 0 300.00 [120.00, 150.00]", "rent 1 40.00 [5.00, 0.00]"]
  expect lines[0].months.size == 3
  expect lines[0].charged_months == [month("2027-03"), month("2027-04")]
}

test "costs of the same name in two projects each have a line" {
  whole = Budget {
    charity: "Riverside",
    costs: [cost("pay", 100), cost("pay", 30, project: "Garden")],
    funders: [funder(500, "club", "garden")],
  }

  lines = Application(Plan.checked(whole, [[90], [20]]) else panic("it's valid"), 0).lines
  expect lines.map(line => "{line.item.project.text} {line.heading_at} {line.cost} {line.shares}")
    == ["Club 0 100.00 [90.00]", "Garden 1 30.00 [20.00]"]
}

test "a heading's subtotal has only the costs that the funder can pay for" {
  expect Application(sample_plan(), 0).subtotals
    == [Subtotal { cost: 300, asked_of_others: 150 }, Subtotal { cost: 40, asked_of_others: 0 }]
  expect Application(sample_plan(), 1).subtotals
    == [Subtotal { cost: 360, asked_of_others: 120 }, Subtotal {}]
}

test "other funding has the whole request, and the part that's for the same costs" {
  expect Application(sample_plan(), 0).other_funding
    == [OtherFunding { funder_at: 1, requested: 210, toward_these_costs: 150 }]
  expect Application(sample_plan(), 1).other_funding
    == [OtherFunding { funder_at: 0, requested: 125, toward_these_costs: 120 }]
}

test "a funder that's asked for a cent is listed, even with nothing toward these costs" {
  whole = Budget {
    charity: "Riverside",
    costs: [cost("pay", 100), cost("van", 60)],
    funders: [funder(500, "pay"), funder(500, "pay"), funder(500, "van")],
  }

  shared = Plan.checked(whole, [[100, 0, 0], [0, 0, 0.01]]) else panic("it's valid")
  expect Application(shared, 0).other_funding
    == [OtherFunding { funder_at: 2, requested: 0.01, toward_these_costs: 0 }]
}
