// Whole runs that try whether a page that was sent stays true, and the updates when it doesn't.
import server/scenarios { run_command, write_file }
import /src/main { with_tool }
import ./helpers { cost, from_first, funder, print_sheet, printed, run_round, saved_text }
import ./rounds { after_first_round, alder_terms, birch_terms, oak_costs, run_third_round }

const rent_of_500 = cost("Rent", "Core", "2027-01: 500")
const worker_of_600 = cost("Worker", "Core", "2027-01: 600")

// Cedar can only pay for rent. Alder and Birch can divide the rest in several equally good ways.
const tied_funders = [
  funder("Alder", "2027-01", ["ceiling: 100", "heading: Costs = Rent, Worker"]),
  funder("Birch", "2027-01", ["ceiling: 600", "heading: Costs = Rent, Worker"]),
  funder("Cedar", "2027-01", ["ceiling: 600", "heading: Costs = Rent"]),
].join("\n")

fn after_cedar_is_sent(scene: fn()) {
  with_tool(() => {
    expect run_round(1, [rent_of_500, worker_of_600, tied_funders])
      == printed("Of 1,100.00 in costs, 1,100.00 is requested and 0.00 is uncovered.")
    scene()
  })
}

test "marking a funder as sent leaves the page that it was sent true" with scenarios {
  after_cedar_is_sent(() => {
    expect run_round(2, [rent_of_500, worker_of_600, tied_funders, from_first]).exit_code == 0
    expect saved_text("round-2/sent/cedar.txt") == saved_text("round-1/applications/cedar.txt")
    expect saved_text("round-2/private/shares.jsonl") == saved_text("round-1/private/shares.jsonl")
    expect run_command("budget.txt") == printed("""
      Oak: remaining gaps (private, not for funders)
      ----------------------------------------------
      Of 1,100.00 in costs, 0.00 is awarded, 400.00 is pending, 700.00 is still to request and
      0.00 is uncovered.

      Funder  Status    Ceiling  Requested  Of which overhead  Unused
      Alder   Planned    100.00     100.00               0.00    0.00
      Birch   Planned    600.00     600.00               0.00    0.00
      Cedar   Pending    600.00     400.00               0.00  200.00
      Total            1,300.00   1,100.00               0.00  200.00

      By cost
      -------
      Cost           Full cost  Requested   Gap
      Rent (Core)       500.00     500.00  0.00
      Worker (Core)     600.00     600.00  0.00
      Total           1,100.00   1,100.00  0.00

      By month
      --------
      Month     Full cost  Requested   Gap
      Jan 2027   1,100.00   1,100.00  0.00
      Total      1,100.00   1,100.00  0.00
      """)
  })
}

test "marking a funder as sent doesn't bring back an earlier round's plan" with scenarios {
  with_tool(() => {
    oak = [rent_of_500, worker_of_600, tied_funders].join("\n")
    van = cost("Van", "Core", "2027-01: 90")
    damson = funder("Damson", "2027-01", ["heading: Van"])
    expect run_round(1, [oak, van, damson, "ceiling: 50"]).exit_code == 0
    expect run_round(2, [oak, from_first, van, damson, "ceiling: 60"]).exit_code == 0
    expect run_round(3, [oak, from_first, van, damson, "ceiling: 60", "sent: round-2"]).exit_code
      == 0
    expect saved_text("round-3/private/shares.jsonl") == saved_text("round-2/private/shares.jsonl")
  })
}

test "the private sheet says what each funder hasn't been told" with scenarios {
  after_first_round(() => {
    expect run_round(2, [oak_costs, alder_terms, from_first, birch_terms, from_first]).exit_code
      == 0
    expect not saved_text("round-2/private/gaps.txt").contains("Funders to update")
    expect run_third_round().exit_code == 0
    expect saved_text("round-3/private/gaps.txt").contains("""
      Funders to update
      -----------------
      - Tell Alder that Cedar has gone from 0.00 to 533.33.
      - Send Alder its new page. Other funding has changed for Worker (Club).
      - Tell Birch that Alder has gone from 900.00 to 100.00.
      - Tell Birch that Cedar has gone from 0.00 to 533.33.

      By cost
      """)

    // Each is compared with its own folder, so sending Birch its new page clears its updates.
    write_file(
      "budget.txt",
      saved_text("budget.txt").replace("round-1\nfunder: Cedar", "round-3\nfunder: Cedar"),
    )
    sheet = run_command("budget.txt").stdout
    expect sheet.contains("Tell Alder that Cedar") and not sheet.contains("Tell Birch")
  })
}

// The rent falls to the 400.00 that Cedar was asked for, so no one else has a share of it.
const rent_of_400 = cost("Rent", "Core", "2027-01: 400")

test "a funder is sent its new page when the others' shares change, though their totals don't"
    with scenarios {
  after_cedar_is_sent(() => {
    worker_of_700 = cost("Worker", "Core", "2027-01: 700")
    expect print_sheet([rent_of_400, worker_of_700, tied_funders, from_first]) == printed("""
      Oak: remaining gaps (private, not for funders)
      ----------------------------------------------
      Of 1,100.00 in costs, 0.00 is awarded, 400.00 is pending, 700.00 is still to request and
      0.00 is uncovered.

      Funder  Status    Ceiling  Requested  Of which overhead  Unused
      Alder   Planned    100.00     100.00               0.00    0.00
      Birch   Planned    600.00     600.00               0.00    0.00
      Cedar   Pending    600.00     400.00               0.00  200.00
      Total            1,300.00   1,100.00               0.00  200.00

      Funders to update
      -----------------
      - Send Cedar its new page. Other funding has changed for Rent (Core).

      By cost
      -------
      Cost           Full cost  Requested   Gap
      Rent (Core)       400.00     400.00  0.00
      Worker (Core)     700.00     700.00  0.00
      Total           1,100.00   1,100.00  0.00

      By month
      --------
      Month     Full cost  Requested   Gap
      Jan 2027   1,100.00   1,100.00  0.00
      Total      1,100.00   1,100.00  0.00
      """)
  })
}

test "the line on a funder's new page follows those on the totals" with scenarios {
  after_cedar_is_sent(() => {
    expect print_sheet([rent_of_400, worker_of_600, tied_funders, from_first]) == printed("""
      Oak: remaining gaps (private, not for funders)
      ----------------------------------------------
      Of 1,000.00 in costs, 0.00 is awarded, 400.00 is pending, 600.00 is still to request and
      0.00 is uncovered.

      Funder  Status    Ceiling  Requested  Of which overhead  Unused
      Alder   Planned    100.00     100.00               0.00    0.00
      Birch   Planned    600.00     500.00               0.00  100.00
      Cedar   Pending    600.00     400.00               0.00  200.00
      Total            1,300.00   1,000.00               0.00  300.00

      Funders to update
      -----------------
      - Tell Cedar that Birch has gone from 600.00 to 500.00.
      - Send Cedar its new page. Other funding has changed for Rent (Core).

      By cost
      -------
      Cost           Full cost  Requested   Gap
      Rent (Core)       400.00     400.00  0.00
      Worker (Core)     600.00     600.00  0.00
      Total           1,000.00   1,000.00  0.00

      By month
      --------
      Month     Full cost  Requested   Gap
      Jan 2027   1,000.00   1,000.00  0.00
      Total      1,000.00   1,000.00  0.00
      """)
  })
}
