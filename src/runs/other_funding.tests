// Whole runs that try which other funders a page names.
import server/scenarios { read_file }
import /src/main { with_tool }
import ./helpers { cost, funder, printed, run_round, saved_text }

const rent = cost("Rent", "Club", "2027-04: 1,000")

fn rent_funder(name: Str, ceiling: Int) -> Text {
  funder(name, "2027-04", ["ceiling: {ceiling}", "heading: Rent"])
}

test "a funder that's asked for nothing isn't named to the others" with scenarios {
  with_tool(() => {
    expect run_round(1, [
      rent,
      rent_funder("Alder", 600),
      rent_funder("Birch", 5000),
      rent_funder("Cedar", 5000),
    ]) == printed("Of 1,000.00 in costs, 1,000.00 is requested and 0.00 is uncovered.")

    for format in ["txt", "csv"] {
      expect not saved_text("round-1/applications/alder.{format}").contains("Cedar")
      expect not saved_text("round-1/applications/birch.{format}").contains("Cedar")
      expect saved_text("round-1/private/gaps.{format}").contains("Cedar is asked for nothing.")
    }

    alder = "Alder,Apr 2027,Planned,600.00,600.00\r\n"
    birch = "Birch,Apr 2027,Planned,400.00,400.00\r\n"
    expect saved_text("round-1/applications/alder.csv")
      .contains("above\r\n{birch}Total,,,400.00,400.00")
    expect saved_text("round-1/applications/birch.csv")
      .contains("above\r\n{alder}Total,,,600.00,600.00")
    expect saved_text("round-1/applications/cedar.csv")
      .contains("above\r\n{alder}{birch}Total,,,1000.00,1000.00")
  })
}

test "if the others are all asked for nothing, a page says that there's no other" with scenarios {
  with_tool(() => {
    expect run_round(1, [rent, rent_funder("Alder", 5000), rent_funder("Birch", 5000)]).exit_code
      == 0
    for format in ["txt", "csv"] {
      expect saved_text("round-1/applications/alder.{format}")
        .contains("We aren't applying to any other funder.")
      expect not saved_text("round-1/applications/alder.{format}").contains("Birch")
      expect saved_text("round-1/applications/birch.{format}").contains("Alder")
    }
  })
}

test "a funder that declined has no share and no page, and isn't on the others'" with scenarios {
  with_tool(() => {
    expect run_round(1, [
      rent,
      rent_funder("Alder", 600),
      "decision: Declined",
      rent_funder("Birch", 700),
    ])
      == printed(
        "Of 1,000.00 in costs, 0.00 is awarded, 0.00 is pending, 700.00 is still to request and 300.00 is uncovered. No other division covers more."
      )

    for format in ["txt", "csv"] {
      expect read_file("round-1/applications/alder.{format}") is none
      expect not saved_text("round-1/applications/birch.{format}").contains("Alder")
    }
  })
}
