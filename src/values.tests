expect amount("0") == 0
expect amount("1250.5") == 1250.50
expect amount("1,250.05") == 1250.05
expect amount("999,999,999,999.99") == budget.max_amount

test "an amount that's malformed, ambiguous or too large is refused" {
  expect amount(
    each("", "-5", "+5", "$5", "5.", ".5", "1e3", "1 000", "5 a month")
  ) fails BadValue { .. }
  expect amount(each("12,50", "1.250", "1.250,50", "0,500", "1234,567", ",500")) fails BadValue {
    ..,
  }

  expect amount(each("1000000000000", "99999999999999999999999")) fails BadValue { .. }
}

test "any amount reads back, with or without commas" (money: Amount) {
  expect amount(money.text()) == money
  expect amount(money.text().with_commas()) == money
}

test "a period is one month or a run of them" {
  expect period("2027-04") == period("2027-04 to 2027-04")
  expect period("2027-04 to 2028-03").last == YearMonth { year: 2028, month: 3 }
  expect period(each("2027-04 to 2027-03", "2027-13", "2027-04-01", "2027-04 to")) fails BadValue {
    ..,
  }
}

expect month_of_year("april") == 4
expect month_of_year("4") fails BadValue { .. }

test "a run of months has to say whether its amount is for each or for all" {
  expect monthly_amounts("100 a month", 2) == [100, 100]
  expect monthly_amounts("100.01 in total", 3) == [33.34, 33.34, 33.33]
  expect monthly_amounts("100", 1) == [100]
  expect monthly_amounts("100", 2) fails BadValue { .. }
}

test "a percentage has to say what it's a percentage of" {
  expect overhead_limit("12.5% of direct costs") == :of_direct(1250)
  expect overhead_limit("100 % of the request") == :of_request(10_000)
  expect overhead_limit("2,000") == :fixed(2000)
  expect overhead_limit(
    each("10%", "100.01% of the request", "-1% of the request")
  ) fails BadValue { .. }
}

expect names("Rent,  Youth club").map(each => each.key) == ["rent", "youth club"]
expect names("rent,") fails BadValue { .. }
expect name("Tea, coffee") fails BadValue { .. }
