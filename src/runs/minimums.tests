// Whole runs in which a funder has a minimum.
import server/scenarios { CommandResult, read_file }
import /src/main { with_tool }
import ./helpers { from_first, funder, print_sheet, printed, refusal, run_round, saved_text }
import ./rounds { after_first_round, alder_terms, birch_terms, oak_costs }

fn alder_for_worker(amounts: Str) -> Text {
  funder("Alder", "2027-04 to 2027-05", [amounts, "heading: Worker"])
}

// After the costs and Alder, these amounts begin on line 14.
fn birch_for_rent(amounts: Str) -> Text { funder("Birch", "2027-04", [amounts, "heading: Rent"]) }

fn with_gap(requested: Str, uncovered: Str) -> CommandResult {
  printed(
    "Of 1,500.00 in costs, {requested} is requested and {uncovered} is uncovered. No other division covers more."
  )
}

test "a funder that can't be asked for its minimum has a page, but isn't on the others'"
    with scenarios {
  birch = each("ceiling: 600\nminimum: 500", "minimum: 300.01\nceiling: 600")
  with_tool(() => {
    expect run_round(1, [oak_costs, alder_for_worker("ceiling: 900"), birch_for_rent(birch)])
      == with_gap("900.00", "600.00")
    expect saved_text("round-1/applications/birch.txt").contains("We request 0.00")
    expect not saved_text("round-1/applications/alder.txt").contains("Birch")
  })
}

test "exactly the minimum is enough" with scenarios {
  with_tool(() => {
    expect run_round(1, [
      oak_costs,
      alder_for_worker("ceiling: 900"),
      birch_for_rent("ceiling: 600\nminimum: 300"),
    ]) == with_gap("1,200.00", "300.00")
    expect run_round(2, [
      oak_costs,
      alder_for_worker("ceiling: 1,200\nminimum: 1,200"),
      birch_for_rent("ceiling: 600\nminimum: 0"),
    ]) == printed("Of 1,500.00 in costs, 1,500.00 is requested and 0.00 is uncovered.")
  })
}

test "overhead that's over the limit doesn't count toward the minimum" with scenarios {
  with_tool(() => {
    alder = alder_terms
      .replace(" to 2027-05", "")
      .replace("900", "5,000\nminimum: 700")
      .replace("50%", "10%")
    expect run_round(1, [oak_costs, alder]) == with_gap("0.00", "1,500.00")
  })
}

test "the private sheet gives a minimum as the reason for a gap" with scenarios {
  with_tool(() => {
    expect print_sheet([
      oak_costs,
      alder_for_worker("ceiling: 1,200"),
      birch_for_rent("ceiling: 600\nminimum: 500"),
    ])
      == printed("""
        Oak: remaining gaps (private, not for funders)
        ----------------------------------------------
        Of 1,500.00 in costs, 1,200.00 is requested and 300.00 is uncovered. No other division
        covers more.

        Funder  Status    Ceiling  Requested  Of which overhead  Unused
        Alder   Planned  1,200.00   1,200.00               0.00    0.00
        Birch   Planned    600.00       0.00               0.00  600.00
        Total            1,800.00   1,200.00               0.00  600.00

        Birch is asked for nothing. Check its terms, list it earlier, or remove it.

        By cost
        -------
        Cost           Full cost  Requested     Gap
        Rent (Club)       300.00       0.00  300.00
        Worker (Club)   1,200.00   1,200.00    0.00
        Total           1,500.00   1,200.00  300.00

        By month
        --------
        Month     Full cost  Requested     Gap
        Apr 2027     900.00     600.00  300.00
        May 2027     600.00     600.00    0.00
        Total      1,500.00   1,200.00  300.00

        Why each gap remains
        --------------------
        - Rent (Club): 300.00 in Apr 2027. Alder has no heading for it. Birch has a minimum of
          500.00.
        """)
  })
}

test "a minimum above the ceiling, or a second one, writes nothing" with scenarios {
  with_tool(() => {
    expect run_round(1, [
      oak_costs,
      alder_for_worker("ceiling: 900"),
      birch_for_rent("minimum: 600.01\nceiling: 600"),
    ]) == refusal("line 14: the minimum of 600.01 is above the ceiling of 600.00")
    expect run_round(1, [
      oak_costs,
      alder_for_worker("ceiling: 900"),
      birch_for_rent("ceiling: 600\nminimum: 100\nminimum: 200"),
    ]) == refusal(`line 16: "minimum" was already given on line 15`)
    expect read_file("round-1/private/gaps.txt") is none
  })
}

test "a pending request has to meet the minimum and says so, but an award does neither"
    with scenarios {
  after_first_round(() => {
    birch = "{birch_terms}\nminimum: 500\n{from_first}"
    expect run_round(2, [oak_costs, birch]).exit_code == 0
    expect saved_text("round-2/sent/birch.txt")
      .contains("The request meets your minimum of 500.00.")
    expect run_round(3, [oak_costs, birch.replace("600", "900").replace("500", "700")])
      == refusal("line 13: Birch has fixed shares of 600.00, which is under its minimum of 700.00")
    for number, amount in ["", "100"] {
      expect run_round(4 + number, [oak_costs, birch, "decision: awarded {amount}"]).exit_code == 0
      expect not saved_text("round-{4 + number}/sent/birch.txt").contains("minimum")
    }
  })
}
