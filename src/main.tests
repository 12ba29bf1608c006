// These tests run the real main on a simulated machine. Those here are about its command line and
// its files, and runs/ has the rest, by subject.
import server/scenarios {
  CommandResult, check_all_or_nothing, check_concurrent, read_file, run_command, start_command,
  write_file,
}
import ./runs/helpers { budget_text, cost, funder, print_sheet, printed, refusal, saved_text }

const small = budget_text([
  cost("Rent", "Core", "2027-01 to 2027-03: 100 a month"),
  funder("Ash Trust", "2027-01 to 2027-02", ["ceiling: 150", "heading: Premises = rent"]),
])

const summary =
  "Of 300.00 in costs, 150.00 is requested and 150.00 is uncovered. No other division covers more."

// Runs a scene on an empty machine that has the tool.
pub fn with_tool(scene: fn()) { scenarios.run(main, autostart: false, scene: scene) }

fn with_small_budget(scene: fn()) {
  with_tool(() => {
    write_file("in", small)
    scene()
  })
}

test "prints the private sheet if there's no folder to write" with scenarios {
  with_small_budget(() => {
    result = run_command("in")
    expect result.exit_code == 0 and result.stderr == ""
    expect result.stdout.starts_with("Oak: remaining gaps (private")
    expect run_command("in --out new") == printed(summary)
    expect read_file("new/private/gaps.txt") == result.stdout
  })
}

test "the printed sheet has the currency, every table and each gap's reasons" with scenarios {
  with_tool(() => {
    expect print_sheet([
      "currency: GBP",
      cost("Worker", "Club", "2027-01 to 2027-03: 1,000 in total"),
      cost("Rent", "Core", "2027-01: 500"),
      funder("Alder", "2027-01 to 2027-02", [
        "ceiling: 5,000",
        "heading: Staff = Worker",
        "overhead heading: Premises = Rent",
        "overhead limit: 10% of the request",
      ]),
      funder("Birch", "2027-01 to 2027-03", [
        "ceiling: 100",
        "projects: Club",
        "heading: Costs = Worker, Rent",
      ]),
    ])
      == printed("""
        Oak: remaining gaps (private, not for funders)
        ----------------------------------------------
        Of 1,500.00 in costs, 840.74 is requested and 659.26 is uncovered. No other division
        covers more. Amounts are in GBP.

        Funder  Status    Ceiling  Requested  Of which overhead    Unused
        Alder   Planned  5,000.00     740.74              74.07  4,259.26
        Birch   Planned    100.00     100.00               0.00      0.00
        Total            5,100.00     840.74              74.07  4,259.26

        By cost
        -------
        Cost           Full cost  Requested     Gap
        Worker (Club)   1,000.00     766.67  233.33
        Rent (Core)       500.00      74.07  425.93
        Total           1,500.00     840.74  659.26

        By month
        --------
        Month     Full cost  Requested     Gap
        Jan 2027     833.34     407.41  425.93
        Feb 2027     333.33     333.33    0.00
        Mar 2027     333.33     100.00  233.33
        Total      1,500.00     840.74  659.26

        Why each gap remains
        --------------------
        - Worker (Club): 233.33 in Mar 2027. Alder doesn't fund this period. Birch is at its
          ceiling.
        - Rent (Core): 425.93 in Jan 2027. Alder is at its limit on overhead. Birch funds other
          projects.
        """)
  })
}

test "writes each application in both formats" with scenarios {
  with_small_budget(() => {
    expect run_command("in -o new") == printed(summary)
    expect saved_text("new/applications/ash-trust.txt").contains("We request 150.00")
    expect saved_text("new/applications/ash-trust.csv")
      .contains("Premises,200.00,0.00,150.00,150.00")
  })
}

test "a saved folder keeps a private record of the shares" with scenarios {
  with_small_budget(() => {
    expect run_command("in --out new").exit_code == 0
    expect saved_text("new/private/shares.jsonl")
      .contains(`"months":[["2027-01",100.00],["2027-02",50.00]]`)
  })
}

test "never replaces earlier applications, or any other file" with scenarios {
  with_small_budget(() => {
    expect run_command("in --out new").exit_code == 0
    write_file("new/applications/ash-trust.txt", "my edits")
    write_file("other", small.replace("Ash", "Elm"))
    refused = run_command("other --out new")
    expect refused.exit_code == 3 and refused.stderr.ends_with("so name a new folder.\n")
    expect read_file("new/applications/ash-trust.txt") == "my edits"
    expect read_file("new/applications/elm-trust.txt") is none
    expect run_command("in --out in").exit_code == 3
    expect read_file("in") == small
  })
}

test "--out . is refused with advice to name a new folder" with scenarios {
  with_small_budget(() => {
    refused = run_command("in --out .")
    expect refused.exit_code == 3 and refused.stdout == ""
    expect refused.stderr.ends_with("so name a new folder.\n")
    expect read_file("private/gaps.txt") is none
  })
}

test "a budget that's wrong or missing writes nothing" with scenarios {
  with_small_budget(() => {
    write_file("bad", small + "excludes: rnet")
    expect run_command("bad --out new")
      == refusal(`line 9: no cost, category or project is called "rnet"`)
    write_file("bad", small.replace("Ash Trust", "Ash Trust # a long shot"))
    expect run_command("bad --out new")
      == refusal("line 5: a comment needs a line of its own, so move it or leave out the #")
    expect run_command("x --out new")
      == CommandResult { exit_code: 2, stderr: "recast: \"x\": no such file or folder\n" }
    expect read_file("new/private/gaps.txt") is none
    expect run_command("").exit_code == 2
    expect run_command("--help").stdout.contains("usage")
  })
}

test "whatever fails, there's a whole set of applications or none" with scenarios {
  with_small_budget(() => check_all_or_nothing("in --out new"))
}

test "two runs at once never mix their applications" with scenarios {
  with_small_budget(() => {
    write_file("other", small.replace("Ash", "Elm"))
    check_concurrent("in --out new", "other --out new")
  })
}

test "a reader that goes away ends the tool with 141" with scenarios {
  with_small_budget(() => {
    process = start_command("in")
    process.close_output()
    expect process.wait_for_exit(1m) == 141
  })
}

test "a reader that goes away doesn't stop the folder from being saved" with scenarios {
  with_small_budget(() => {
    process = start_command("in --out new")
    process.close_output()
    expect process.wait_for_exit(1m) == 141
    expect read_file("new/private/gaps.txt") == run_command("in").stdout
  })
}
