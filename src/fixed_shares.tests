import ./budget_file
import ./record { Record }
import ./sharing

const sample = """
  charity: Oak
  cost: Rent
    project: Core
    2027-04: 300
  cost: Worker
    project: Club
    2027-04 to 2027-05: 600 a month
  cost: Worker
    project: Garden
    2027-04: 50
  funder: Alder
    period: 2027-04 to 2027-05
    ceiling: 1,200
    heading: Staff = Worker
    overhead heading: Premises = Rent
    overhead limit: 50% of direct costs
  funder: Birch
    period: 2027-05
    ceiling: 600
    heading: Worker
  """

// Plans the sample, and then a later budget in which both of its applications have been sent.
fn fix(later: Str) -> FixedShares {
  first = sharing.share_out(budget_file.read(sample)).plan
  sent = later.replace("  period", "  sent: one\n  period")
  FixedShares(budget_file.read(sent), Map.of_pairs([("one", Record(first))]))
}

fn refusal_after(from: Str, to: Str) -> Text {
  _ = fix(sample.replace(from, to)) catch e { return "{e.line else 0}: {e.message}" }
  "no refusal"
}

test "shares stay as they were sent, even if costs and ceilings rise" {
  expect fix(each(sample, sample.replace("600", "700").replace("1,200", "9,000"))).columns
    == [[300, 600, 250, 50], [0, 0, 350, 0]]
}

test "funders are matched by name, and costs by name and project, in any order" {
  expect fix("""
    charity: Oak
    funder: BIRCH
      period: 2027-05
      ceiling: 600
      heading: Worker
    cost: worker
      project: garden
      2027-04: 50
    cost: Worker
      project: CLUB
      2027-03 to 2027-05: 600 a month
    """).columns
    == [[0, 0, 0, 350]]
}

test "a cost that's cut by a cent, removed or renamed is refused, with all who have a share" {
  holders =
    "in 2027-05, but its fixed shares come to 600.00: 250.00 from Alder and 350.00 from Birch"
  months = "2027-04 to 2027-05: 600 a month"
  expect refusal_after(months, "2027-04: 600\n2027-05: 599.99")
    == "0: Worker (Club) costs 599.99 {holders}"
  expect refusal_after(months, "2027-04: 600") == "0: Worker (Club) costs 0.00 {holders}"
  expect refusal_after("Garden", "Allotment")
    == "0: Worker (Garden) costs 0.00 in 2027-04, but its fixed shares come to 50.00: 50.00 from Alder"
}

test "a fixed share that breaks a present term is refused" {
  rent = "a fixed share of Rent (Core) in 2027-04, but"
  (from, to, message) = each(
    ("= Rent", "= Rent\nexcludes: Core", "{rent} now excludes it"),
    ("= Rent", "= Rent\nprojects: Club, Garden", "{rent} that isn't one of its projects"),
    ("= Rent", "= Garden", "{rent} has no heading for it"),
    ("period: 2027-04 to", "period:", "{rent} that's outside its period"),
    ("1,200", "1,199.99", "fixed shares of 1,200.00, which is over its ceiling of 1,199.99"),
    (
      "1,200",
      "2,000\nminimum: 1,200.01",
      "fixed shares of 1,200.00, which is under its minimum of 1,200.01",
    ),
    (
      "50% of direct costs",
      each("33.33% of direct costs", "24.99% of the request", "299.99"),
      "fixed shares of 300.00 in overhead and 900.00 in direct costs, which is over its overhead limit",
    ),
  )
  expect refusal_after(from, to) == "12: Alder has {message}"
}

test "terms that the fixed shares just meet, or that only touch other costs, are accepted" {
  expect refusal_after("50% of direct costs", each("25% of the request", "300")) == "no refusal"
  expect refusal_after("1,200", "1,200\nminimum: 1,200") == "no refusal"
  expect refusal_after("heading: Worker", "heading: Worker\nexcludes: Garden") == "no refusal"
}

fn with_award(amount: Str) -> Text {
  sample.replace("ceiling: 1,200", "decision: awarded {amount}\nceiling: 1,200")
}

test "an award fixes the scaled shares, which are all that have to fit" {
  expect fix(with_award(each("", "1,200"))).columns[0] == [300, 600, 250, 50]
  cut = with_award("100").replace("300", "25").replace("1,200", "100")
  expect fix(cut).columns[0] == [25, 50, 20.84, 4.16]
  expect fix(with_award("0.01").replace("Garden", "Allotment")).columns[0] == [0, 0.01, 0, 0]
}

test "an award stands, in full or in part, though it's below the minimum" {
  award = with_award(each("", "100"))
  expect fix(award.replace("1,200", "5,000\nminimum: 2,000")) == fix(award)
}

test "the odd cents follow the order and the headings of when it was sent" {
  club = "cost: Worker\n  project: Club\n  2027-04 to 2027-05: 600 a month\n"
  moved = with_award("0.03").replace(club, "").replace("overhead limit: 50% of direct costs", "")
  expect fix("{moved.replace("overhead heading", "heading")}\n{club}").columns[0]
    == [0, 0, 0.02, 0.01]
}
