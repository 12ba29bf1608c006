import ./samples { cost, funder, month }

expect Name("Youth  CLUB").key == Name("youth club").key
expect Name("CAFÉ").key == Name("cafe\u{301}").key
expect Name("Café").key != Name("Cafe").key

test "names that look the same are the same" {
  space = each("\u{a0}", "\u{202f}", "\u{2003}", "\u{3000}", " \u{200b} ", "\u{ad} ", " \u{200e}")
  expect Name("Kids’{space}food").key == Name("Kids' food").key
}

test "an exclusion of the item, its category or its project beats a heading" {
  strict = Funder { ..funder(100, "pay"), exclusions: [Name(each("pay", "general", "club"))] }
  expect strict.place(cost("pay", 1)) == :refused(:excluded)
}

test "a restricted funder only pays for its projects" {
  expect Funder { ..funder(100, "pay"), projects: ["garden"] }.place(cost("pay", 1))
    == :refused(:other_project)
  expect Funder { ..funder(100, "pay"), projects: ["garden", "club"] }.can_pay(cost("pay", 1))
}

test "a grant includes its first and last months, and no others" {
  expect funder(100, "pay").can_pay(cost("pay", 1, each("2027-01", "2027-12")))
  expect funder(100, "pay").place(cost("pay", 1, each("2026-12", "2028-01", "9999-06")))
    == :refused(:outside_grant)
}

test "the heading with the most specific name takes the cost" {
  expect funder(100, "general", "rent").counts_as_overhead(cost("rent", 1))
  expect not funder(100, "general", "rent").counts_as_overhead(cost("pay", 1))
  expect funder(100, "club", "general").counts_as_overhead(cost("pay", 1))
  expect funder(100, "club", "rent").counts_as_overhead(cost("rent", 1))
  expect not funder(100, "rent", each("general", "club")).counts_as_overhead(cost("rent", 1))
  expect not funder(100, "general", "club").counts_as_overhead(cost("rent", 1))
  expect funder(100, "pay").place(cost("rent", 1)) == :refused(:no_heading)
}

test "a financial year turns in its first month" {
  april = Funder { ..funder(100, "pay"), year_start: 4 }
  expect april.financial_year(month("2027-03")) == 2026
  expect april.financial_year(month("2027-04")) == 2027
}

test "a limit on overhead holds to the cent" {
  expect OverheadLimit.of_direct(1000).allows(10, 100)
  expect not OverheadLimit.of_direct(1000).allows(10, 99.99)
  expect OverheadLimit.of_request(1000).allows(10, 90)
  expect not OverheadLimit.of_request(1000).allows(10, 89.99)
  expect OverheadLimit.fixed(5).allows(5, 0)
  expect not OverheadLimit.fixed(5).allows(5.01, 1000)
}
