import ./budget_file
import ./mistake { Mistake }
import ./sharing

const sample = """
  charity: Riverside
  currency: GBP
  cost: Worker
    project: Club
    note: One day a week.
    2027-02 to 2027-05: 1,000 a month
  cost: Rent
    project: Core
    2027-04: 500
  cost: Wine
    project: Club
    2027-04: 80
  funder: Yew
    period: 2027-03 to 2027-12
    year starts: April
    ceiling: 2,250
    heading: Staff = club
    heading: Travel
    overhead heading: Premises = rent
    overhead limit: 12.5% of direct costs
    excludes: wine
  funder: Birch
    period: 2027-01 to 2027-12
    ceiling: 9,000
    heading: People = worker
  """

fn page_text(input: Str, funder_at: Size) -> Text {
  whole = budget_file.read(input)
  document.as_text(page(whole, sharing.share_out(whole).plan, funder_at))
}

test "a funder's page has its table, the other funding and notes" {
  expect page_text(sample, 0) == """
    Riverside: budget for Yew
    -------------------------
    We request 2,250.00 for Mar 2027 to Dec 2027. Amounts are in GBP. Financial years (FY)
    begin in April.

    Heading   Full cost  Asked of others  Asked of you  FY 2026/27  FY 2027/28
    Staff      3,000.00         1,000.00      2,000.00    1,000.00    1,000.00
    Travel         0.00             0.00          0.00        0.00        0.00
    Premises     500.00             0.00        250.00        0.00      250.00
    Total      3,500.00         1,000.00      2,250.00    1,000.00    1,250.00

    Other funding applied for
    -------------------------
    Funder  Grant period          Status   Requested  Toward the costs above
    Birch   Jan 2027 to Dec 2027  Planned   2,000.00                1,000.00
    Total                                   2,000.00                1,000.00

    Notes
    -----
    - The table has the costs that you can fund, in the months of the grant. No part of a cost
      is requested from more than one funder.
    - The request is within your ceiling of 2,250.00.
    - Overhead (Premises) comes to 250.00, within your limit of 12.5% of direct costs
      (2,000.00).
    - As your terms require, we ask for nothing toward: Wine.

    Staff:
    - Worker (Club): 3,000.00 for Mar 2027 to May 2027. We ask you for 2,000.00, toward Mar
      2027 to Apr 2027. We're asking Birch for 1,000.00. One day a week.

    Premises:
    - Rent (Core): 500.00 for Apr 2027. We ask you for 250.00.

    """
}

test "a page says nothing of costs that its funder can't pay for" {
  text = page_text(sample, 1)
  expect text.contains("FY 2027\n") and not text.contains("Rent") and not text.contains("Wine")
}

test "a lone application says that there's no other" {
  expect page_text(sample.cut_text("funder: Birch").0, 0)
    .contains("We aren't applying to any other")
}

expect percent(1000) == "10%" and percent(0) == "0%" and percent(10_000) == "100%"

const three_funders = """
  charity: Riverside
  cost: Worker
    project: Club
    2027-01 to 2027-02: 500 a month
  cost: Worker
    project: Garden
    2027-02: 300
  cost: Seeds
    project: Garden
    2027-02: 40
  cost: Rent
    project: Core
    2027-02: 60
  funder: Yew
    period: 2027-02
    ceiling: 160
    heading: Staff = club, garden
    overhead heading: Premises = rent
  funder: Oak
    period: 2027-01 to 2027-02
    ceiling: 750
    heading: All = club
  funder: Ash
    period: 2027-02
    ceiling: 490
    heading: All = club, garden
  """

// Returns the page's notes, each on one line.
fn notes_of(input: Str, funder_at: Size) -> List<Text> {
  whole = budget_file.read(input)
  page(whole, sharing.share_out(whole).plan, funder_at).filter_map(block => {
    if block is :bullet(text) { text } else { none }
  })
}

test "each cost's note has what the others are asked for that cost, in the same months" {
  expect notes_of(three_funders, 0).last_items(4) == [
    "Worker (Club): 500.00 for Feb 2027. We ask you for 100.00. We're asking Ash for 150.00 and Oak for 250.00.",
    "Worker (Garden): 300.00 for Feb 2027. We ask you for none of it. We're asking Ash for 300.00.",
    "Seeds (Garden): 40.00 for Feb 2027. We ask you for none of it. We're asking Ash for 40.00.",
    "Rent (Core): 60.00 for Feb 2027. We ask you for all of it.",
  ]
  expect notes_of(three_funders, 1).last()
    == "Worker (Club): 1,000.00 for Jan 2027 to Feb 2027. We ask you for 750.00. We're asking Ash for 150.00 and Yew for 100.00."
}

test "the note on overhead gives the funder's own limit" {
  (line, limit) = each(
    ("", ""),
    ("overhead limit: 75", ", within your limit of 75.00"),
    ("overhead limit: 40% of the request", ", within your limit of 40% of the request"),
  )
  expect notes_of(three_funders.replace("= rent", "= rent\n{line}"), 0)[2]
    == "Overhead (Premises) comes to 60.00{limit}."
}

test "the note on the ceiling gives the ceiling, and not the request" {
  expect page_text(sample, 1).contains("We request 2,000.00")
  expect notes_of(sample, 1)[1] == "The request is within your ceiling of 9,000.00."
}

test "the note on the minimum follows that on the ceiling, if anything is requested" {
  usual = notes_of(sample, 0)
  expect notes_of(sample.replace("2,250", "2,250\nminimum: 1,000"), 0)
    == usual[..2] + ["The request meets your minimum of 1,000.00."] + usual[2..]
  short = page_text(sample.replace("9,000", "9,000\nminimum: 5,000"), 1)
  expect short.contains("We request 0.00") and not short.contains("minimum")
}

test "other funders are in alphabetical order, whatever their case" {
  expect notes_of(three_funders.replace("Ash", "ash"), 0)
    .any(note => note.ends_with("We're asking ash for 150.00 and Oak for 250.00."))
}

expect year_name(budget_file.read(sample).funders[0], 2099) == "FY 2099/00"

// Each of these is listed, but only Rent and Core have a cost, and those are spelled another way.
type Word = rent | core | travel | garden

const lists = "categories: RENT, Travel\nprojects: CORE, Garden, TRAVEL\n"
const rent = "cost: Rent\nproject: Core\n2027-01: 5\n"

fn excluding(lines: [(Word, Word)]) -> Text {
  "funder: Yew\nperiod: 2027-01\nceiling: 9\nheading: All = core\n"
    + lines.map(((one, other)) => "excludes: {one.name}, {other.name.upper_ascii()}\n").join("")
}

test "every exclusion is named once, and holds for a cost that's added later" (
  drawn: [(Word, Word); 2],
) {
  lines = drawn[..each(1, 2)]
  words = Set.of(lines.flat_map(((one, other)) => [one, other][..])).keys()
  names = words.map(word => word.name[..1].upper_ascii() + word.name[1..])
  text = "charity: Riverside\n{lists}{excluding(lines)}{rent}"
  expect notes_of(text, 0)
    .has("As your terms require, we ask for nothing toward: {names.join(", ")}.")

  later = budget_file.read("{text}cost: Van\ncategory: travel\nproject: core\n2027-01: 5")
  expect later.funders[0].can_pay(later.costs[1]) == not (words.has(:travel) or words.has(:core))

  // Without the lists, it's refused if it names what has no cost, and otherwise has the same page.
  unlisted = text.replace(lists, "")
  if words.has(:travel) or words.has(:garden) {
    expect budget_file.read(unlisted) fails Mistake { .. }
  } else {
    expect page_text(unlisted, 0) == page_text(text, 0)
  }
}
