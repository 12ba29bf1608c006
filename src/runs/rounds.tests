// Whole runs that plan around what was sent and awarded in earlier rounds.
import server/scenarios { CommandResult, read_file, write_file }
import /src/main { with_tool }
import ./helpers { cost, from_first, funder, printed, refusal, run_round, saved_text }

pub const oak_costs = [
  cost("Rent", "Club", "2027-04: 300"),
  cost("Worker", "Club", "2027-04 to 2027-05: 600 a month"),
].join("\n")

pub const alder_terms = funder("Alder", "2027-04 to 2027-05", [
  "ceiling: 900",
  "heading: Staff = Worker",
  "overhead heading: Premises = Rent",
  "overhead limit: 50% of direct costs",
])

pub const birch_terms = funder("Birch", "2027-05", ["ceiling: 600", "heading: Worker"])
pub const cedar_terms = funder("Cedar", "2027-04", ["ceiling: 1,000", "heading: Worker"])

// Alder is asked for April's rent and worker, and Birch for May's worker.
pub fn after_first_round(scene: fn()) {
  with_tool(() => {
    expect run_round(1, [oak_costs, alder_terms, birch_terms])
      == printed("Of 1,500.00 in costs, 1,500.00 is requested and 0.00 is uncovered.")
    scene()
  })
}

pub fn run_third_round() -> CommandResult {
  award = "decision: awarded 100"
  run_round(3, [oak_costs, alder_terms, from_first, award, birch_terms, from_first, cedar_terms])
}

test "a pending funder keeps what it was sent, though another is now free" with scenarios {
  after_first_round(() => {
    declined = "decision: declined"
    expect run_round(2, [
      oak_costs,
      alder_terms,
      from_first,
      birch_terms,
      from_first,
      declined,
      cedar_terms,
    ])
      == printed(
        "Of 1,500.00 in costs, 0.00 is awarded, 900.00 is pending, 0.00 is still to request and 600.00 is uncovered. No other division covers more."
      )
    expect saved_text("round-2/sent/alder.txt").contains("We request 900.00")
    expect read_file("round-2/applications/alder.txt") is none
    expect saved_text("round-2/applications/cedar.csv")
      .contains("above\r\nAlder,Apr 2027 to May 2027,Pending,900.00,600.00\r\nTotal")
    expect saved_text("round-2/private/gaps.csv").contains(
      "600.00 in May 2027. Alder has been sent its application. Birch declined. Cedar doesn't fund"
    )
  })
}

test "shares that overlap, or that outlast a cut, are refused" with scenarios {
  after_first_round(() => {
    expect run_round(2, [oak_costs, cedar_terms]).exit_code == 0
    expect run_round(3, [oak_costs, alder_terms, from_first, cedar_terms, "sent: round-2"])
      == refusal(
        "Worker (Club) costs 600.00 in 2027-04, but its fixed shares come to 1,200.00: 600.00 from Alder and 600.00 from Cedar"
      )
    expect run_round(3, [oak_costs.replace("300", "250"), alder_terms, from_first, birch_terms])
      == refusal(
        "Rent (Club) costs 250.00 in 2027-04, but its fixed shares come to 300.00: 300.00 from Alder"
      )
    expect read_file("round-3/private/gaps.txt") is none
  })
}

test "a record that's missing or damaged, or asks nothing of the funder, is refused"
    with scenarios {
  after_first_round(() => {
    expect run_round(2, [oak_costs, alder_terms, birch_terms, cedar_terms, from_first])
      == refusal(`line 22: the record in "round-1" asks nothing of Cedar`)
    missing = run_round(2, [oak_costs, alder_terms, "sent: round-0"])
    expect missing.exit_code == 1
      and missing.stderr.starts_with(`recast: line 14: the record in "round-0" is missing: `)
    path = "round-1/private/shares.jsonl"
    write_file(path, saved_text(path).replace("300.00", "200.00"))
    expect run_round(2, [oak_costs, alder_terms, from_first])
      == refusal(`line 14: the record in "round-1" is damaged`)
    expect read_file("round-2/private/gaps.txt") is none

    // The folder of a funder that declined isn't read.
    expect run_round(2, [oak_costs, alder_terms, from_first, "decision: declined"]).exit_code == 0
  })
}

test "a part award frees the rest for others, and is the figure on every page" with scenarios {
  after_first_round(() => {
    expect run_third_round() == printed(
      "Of 1,500.00 in costs, 100.00 is awarded, 600.00 is pending, 533.33 is still to request and 266.67 is uncovered. No other division covers more."
    )
    cedar = saved_text("round-3/applications/cedar.csv")
    expect cedar.contains("Alder,Apr 2027 to May 2027,Awarded,100.00,66.67\r\n")
    expect cedar.contains("Birch,May 2027,Pending,600.00,0.00\r\n")
    expect cedar.contains("We ask you for 533.33. Alder has awarded 66.67.")
    expect saved_text("round-3/private/gaps.csv").contains("Apr 2027. Alder has made its award.")
    expect saved_text("round-3/sent/alder.txt") == """
      Oak: budget for Alder
      ---------------------
      You have awarded 100.00 for Apr 2027 to May 2027. Financial years (FY) begin in April.

      Heading   Full cost  Asked of others  Awarded by you  FY 2027/28
      Staff      1,200.00         1,133.33           66.67       66.67
      Premises     300.00             0.00           33.33       33.33
      Total      1,500.00         1,133.33          100.00      100.00

      Other funding applied for
      -------------------------
      Funder  Grant period  Status   Requested  Toward the costs above
      Birch   May 2027      Pending     600.00                  600.00
      Cedar   Apr 2027      Planned     533.33                  533.33
      Total                           1,133.33                1,133.33

      Notes
      -----
      - The table has the costs that you can fund, in the months of the grant. No part of a cost
        is requested from more than one funder.
      - The award is within your ceiling of 900.00.
      - Overhead (Premises) comes to 33.33, within your limit of 50% of direct costs (66.67).

      Staff:
      - Worker (Club): 1,200.00 for Apr 2027 to May 2027. You have awarded 66.67, toward Apr
        2027. We're asking Birch for 600.00 and Cedar for 533.33.

      Premises:
      - Rent (Club): 300.00 for Apr 2027. You have awarded 33.33.

      """

    // Cedar's share is only free because the award was in part.
    expect run_round(5, [
      oak_costs,
      alder_terms,
      from_first,
      birch_terms,
      from_first,
      cedar_terms,
      "sent: round-3",
    ])
      == refusal(
        "Worker (Club) costs 600.00 in 2027-04, but its fixed shares come to 1,133.33: 600.00 from Alder and 533.33 from Cedar"
      )
  })
}

test "an award is for what was sent, though costs and its ceiling have risen" with scenarios {
  after_first_round(() => {
    worker = cost("Worker", "Club", "2027-04 to 2027-05: 700 a month")
    same_rent = cost("Rent", "Club", "2027-04: 300")
    alder = alder_terms.replace("900", "5,000")
    expect run_round(4, [
      worker,
      same_rent,
      birch_terms,
      from_first,
      alder,
      from_first,
      "decision: awarded",
    ])
      == printed(
        "Of 1,700.00 in costs, 900.00 is awarded, 600.00 is pending, 0.00 is still to request and 200.00 is uncovered. No other division covers more."
      )
    expect run_round(5, [oak_costs, alder, from_first, "decision: awarded 900.01", birch_terms])
      == refusal(
        `line 15: the award of 900.01 is more than the 900.00 that "round-1" asks of Alder`
      )
  })
}
