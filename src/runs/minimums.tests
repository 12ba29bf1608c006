// Whole runs in which a funder has a minimum.
import server/scenarios { CommandResult, read_file, run_command, write_file }
import /src/main { with_tool }
import ./helpers {
  budget_text, cost, from_first, funder, print_sheet, printed, refusal, run_round, saved_text,
}
import ./rounds { after_first_round, alder_terms, birch_terms, oak_costs }

fn alder_for_worker(amounts: Str) -> Text {
  funder("Alder", "2027-04 to 2027-05", [amounts, "heading: Worker"])
}

// After the costs and Alder, these amounts begin on line 14.
fn birch_for_rent(amounts: Str) -> Text { funder("Birch", "2027-04", [amounts, "heading: Rent"]) }

fn with_gap(requested: Str, uncovered: Str) -> CommandResult {
  printed(
    "Of 1,500.00 in costs, {requested} is requested and {uncovered} is uncovered. No other division covers more."
  )
}

test "a funder that can't be asked for its minimum has a page, but isn't on the others'"
    with scenarios {
  birch = each("ceiling: 600\nminimum: 500", "minimum: 300.01\nceiling: 600")
  with_tool(() => {
    expect run_round(1, [oak_costs, alder_for_worker("ceiling: 900"), birch_for_rent(birch)])
      == with_gap("900.00", "600.00")
    expect saved_text("round-1/applications/birch.txt").contains("We request 0.00")
    expect not saved_text("round-1/applications/alder.txt").contains("Birch")
  })
}

test "exactly the minimum is enough" with scenarios {
  with_tool(() => {
    expect run_round(1, [
      oak_costs,
      alder_for_worker("ceiling: 900"),
      birch_for_rent("ceiling: 600\nminimum: 300"),
    ]) == with_gap("1,200.00", "300.00")
    expect run_round(2, [
      oak_costs,
      alder_for_worker("ceiling: 1,200\nminimum: 1,200"),
      birch_for_rent("ceiling: 600\nminimum: 0"),
    ]) == printed("Of 1,500.00 in costs, 1,500.00 is requested and 0.00 is uncovered.")
  })
}

test "overhead that's over the limit doesn't count toward the minimum" with scenarios {
  with_tool(() => {
    alder = alder_terms
      .replace(" to 2027-05", "")
      .replace("900", "5,000\nminimum: 700")
      .replace("50%", "10%")
    expect run_round(1, [oak_costs, alder]) == with_gap("0.00", "1,500.00")
  })
}

test "the private sheet gives a minimum as the reason for a gap" with scenarios {
  with_tool(() => {
    expect print_sheet([
      oak_costs,
      alder_for_worker("ceiling: 1,200"),
      birch_for_rent("ceiling: 600\nminimum: 500"),
    ])
      == printed("""
        Oak: remaining gaps (private, not for funders)
        ----------------------------------------------
        Of 1,500.00 in costs, 1,200.00 is requested and 300.00 is uncovered. No other division
        covers more.

        Funder  Status    Ceiling  Requested  Of which overhead  Unused
        Alder   Planned  1,200.00   1,200.00               0.00    0.00
        Birch   Planned    600.00       0.00               0.00  600.00
        Total            1,800.00   1,200.00               0.00  600.00

        Birch is asked for nothing. Check its terms, list it earlier, or remove it.

        By cost
        -------
        Cost           Full cost  Requested     Gap
        Rent (Club)       300.00       0.00  300.00
        Worker (Club)   1,200.00   1,200.00    0.00
        Total           1,500.00   1,200.00  300.00

        By month
        --------
        Month     Full cost  Requested     Gap
        Apr 2027     900.00     600.00  300.00
        May 2027     600.00     600.00    0.00
        Total      1,500.00   1,200.00  300.00

        Why each gap remains
        --------------------
        - Rent (Club): 300.00 in Apr 2027. Alder has no heading for it. Birch has a minimum of
          500.00.
        """)
  })
}

test "a minimum above the ceiling, or a second one, writes nothing" with scenarios {
  with_tool(() => {
    expect run_round(1, [
      oak_costs,
      alder_for_worker("ceiling: 900"),
      birch_for_rent("minimum: 600.01\nceiling: 600"),
    ]) == refusal("line 14: the minimum of 600.01 is above the ceiling of 600.00")
    expect run_round(1, [
      oak_costs,
      alder_for_worker("ceiling: 900"),
      birch_for_rent("ceiling: 600\nminimum: 100\nminimum: 200"),
    ]) == refusal(`line 16: "minimum" was already given on line 15`)
    expect read_file("round-1/private/gaps.txt") is none
  })
}

test "a pending request has to meet the minimum and says so, but an award does neither"
    with scenarios {
  after_first_round(() => {
    birch = "{birch_terms}\nminimum: 500\n{from_first}"
    expect run_round(2, [oak_costs, birch]).exit_code == 0
    expect saved_text("round-2/sent/birch.txt")
      .contains("The request meets your minimum of 500.00.")
    expect run_round(3, [oak_costs, birch.replace("600", "900").replace("500", "700")])
      == refusal("line 13: Birch has fixed shares of 600.00, which is under its minimum of 700.00")
    for number, amount in ["", "100"] {
      expect run_round(4 + number, [oak_costs, birch, "decision: awarded {amount}"]).exit_code == 0
      expect not saved_text("round-{4 + number}/sent/birch.txt").contains("minimum")
    }
  })
}

const rent_of_1000 = cost("Rent", "Core", "2027-01: 1,000")
const birch_from_500 = funder("Birch", "2027-01", ["ceiling: 600", "heading: Rent", "minimum: 500"])

// Alder makes way for Birch's minimum, so each is asked for 500.00.
fn after_birch_is_sent(scene: fn()) {
  with_tool(() => {
    alder = funder("Alder", "2027-01", ["ceiling: 900", "heading: Rent"])
    expect run_round(1, [rent_of_1000, alder, birch_from_500])
      == printed("Of 1,000.00 in costs, 1,000.00 is requested and 0.00 is uncovered.")
    scene()
  })
}

test "an award below its minimum stands, while other funders come and go" with scenarios {
  after_birch_is_sent(() => {
    cedar = funder("Cedar", "2027-01", ["ceiling: 300", "heading: Rent"])
    expect print_sheet([rent_of_1000, birch_from_500, from_first, "decision: awarded 200", cedar])
      == printed("""
        Oak: remaining gaps (private, not for funders)
        ----------------------------------------------
        Of 1,000.00 in costs, 200.00 is awarded, 0.00 is pending, 300.00 is still to request and
        500.00 is uncovered. No other division covers more.

        Funder  Status   Ceiling  Requested  Of which overhead  Unused
        Birch   Awarded   600.00     200.00               0.00  400.00
        Cedar   Planned   300.00     300.00               0.00    0.00
        Total             900.00     500.00               0.00  400.00

        Funders to update
        -----------------
        - Tell Birch that Cedar has gone from 0.00 to 300.00.
        - Tell Birch that Alder has gone from 500.00 to 0.00.
        - Send Birch its new page. Other funding has changed for Rent (Core).

        By cost
        -------
        Cost         Full cost  Requested     Gap
        Rent (Core)   1,000.00     500.00  500.00
        Total         1,000.00     500.00  500.00

        By month
        --------
        Month     Full cost  Requested     Gap
        Jan 2027   1,000.00     500.00  500.00
        Total      1,000.00     500.00  500.00

        Why each gap remains
        --------------------
        - Rent (Core): 500.00 in Jan 2027. Birch has made its award. Cedar is at its ceiling.
        """)
  })
}

test "a request that meets its minimum can't then be excluded, or saved over" with scenarios {
  after_birch_is_sent(() => {
    expect run_round(2, [rent_of_1000, birch_from_500, from_first, "excludes: Core"])
      == refusal("line 10: Birch has a fixed share of Rent (Core) in 2027-01, but now excludes it")
    write_file("budget.txt", budget_text([rent_of_1000, birch_from_500, from_first]))
    expect run_command("budget.txt --out round-1/next") == CommandResult {
      exit_code: 3,
      stderr: "recast: an application was sent from \"round-1\", so name a new folder outside it.\n",
    }
  })
}
