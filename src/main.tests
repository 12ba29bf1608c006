// These tests run the real main on a simulated machine.
import server/scenarios {
  CommandResult, check_all_or_nothing, check_concurrent, read_file, run_command, start_command,
  write_file,
}
import ./runs/helpers {
  budget_text, cost, from_first, funder, print_sheet, printed, refusal, run_round, saved_text,
}

const small = budget_text([
  cost("Rent", "Core", "2027-01 to 2027-03: 100 a month"),
  funder("Ash Trust", "2027-01 to 2027-02", ["ceiling: 150", "heading: Premises = rent"]),
])

const summary =
  "Of 300.00 in costs, 150.00 is requested and 150.00 is uncovered. No other division covers more."

// Runs a scene on an empty machine that has the tool.
pub fn with_tool(scene: fn()) { scenarios.run(main, autostart: false, scene: scene) }

fn with_small_budget(scene: fn()) {
  with_tool(() => {
    write_file("in", small)
    scene()
  })
}

test "prints the private sheet if there's no folder to write" with scenarios {
  with_small_budget(() => {
    result = run_command("in")
    expect result.exit_code == 0 and result.stderr == ""
    expect result.stdout.starts_with("Oak: remaining gaps (private")
    expect run_command("in --out new") == printed(summary)
    expect read_file("new/private/gaps.txt") == result.stdout
  })
}

test "writes each application in both formats" with scenarios {
  with_small_budget(() => {
    expect run_command("in -o new") == printed(summary)
    expect saved_text("new/applications/ash-trust.txt").contains("We request 150.00")
    expect saved_text("new/applications/ash-trust.csv")
      .contains("Premises,200.00,0.00,150.00,150.00")
  })
}

test "a saved folder keeps a private record of the shares" with scenarios {
  with_small_budget(() => {
    expect run_command("in --out new").exit_code == 0
    expect saved_text("new/private/shares.jsonl")
      .contains(`"months":[["2027-01",100.00],["2027-02",50.00]]`)
  })
}

test "never replaces earlier applications, or any other file" with scenarios {
  with_small_budget(() => {
    expect run_command("in --out new").exit_code == 0
    write_file("new/applications/ash-trust.txt", "my edits")
    write_file("other", small.replace("Ash", "Elm"))
    refused = run_command("other --out new")
    expect refused.exit_code == 3 and refused.stderr.ends_with("so name a new folder.\n")
    expect read_file("new/applications/ash-trust.txt") == "my edits"
    expect read_file("new/applications/elm-trust.txt") is none
    expect run_command("in --out in").exit_code == 3
    expect read_file("in") == small
  })
}

test "--out . is refused with advice to name a new folder" with scenarios {
  with_small_budget(() => {
    refused = run_command("in --out .")
    expect refused.exit_code == 3 and refused.stdout == ""
    expect refused.stderr.ends_with("so name a new folder.\n")
    expect read_file("private/gaps.txt") is none
  })
}

test "a budget that's wrong or missing writes nothing" with scenarios {
  with_small_budget(() => {
    write_file("bad", small + "excludes: rnet")
    expect run_command("bad --out new")
      == refusal(`line 9: no cost, category or project is called "rnet"`)
    expect run_command("x --out new")
      == CommandResult { exit_code: 2, stderr: "recast: \"x\": no such file or folder\n" }
    expect read_file("new/private/gaps.txt") is none
    expect run_command("").exit_code == 2
    expect run_command("--help").stdout.contains("usage")
  })
}

const manager = cost("Manager", "Club", "2027-04: 500", category: "Salaries")
const misspelled = cost("Worker", "Club", "2027-04: 1,000", category: "Salarys")
const minibus = cost("Minibus", "Club", "2027-04: 300", category: "Travel")
const part_time = cost("Worker", "Club", "2027-04: 500", category: "Part-time staff")
const club_rent = cost("Rent", "Club", "2027-04: 300")

// The only funder pays for all of the club but this.
fn alder_excluding(names: Str) -> Text {
  funder("Alder", "2027-04", ["ceiling: 5,000", "heading: Delivery = Club", "excludes: {names}"])
}

test "with lists, a wrong or forgotten name can't get round an exclusion" with scenarios {
  with_tool(() => {
    expect run_round(1, [
      "categories: Salaries, Travel",
      misspelled,
      manager,
      alder_excluding("Salaries"),
    ]) == refusal(`line 5: "Salarys" isn't on your list of categories`)
    expect run_round(1, [
      "categories: Salaries",
      manager,
      cost("Caretaker", "Club", "2027-04: 400"),
      alder_excluding("Salaries"),
    ])
      == refusal(
        `line 7: "Caretaker" isn't on your list of categories, so list it or give it a "category:" line`
      )
    expect run_round(1, [
      "categories: Salaries, Travel\nprojects: Club, Garden",
      manager,
      minibus.replace("Club", "Travel"),
      alder_excluding("Salaries"),
    ]) == refusal(`line 9: "Travel" isn't on your list of projects`)
    expect run_round(1, ["categories: Salaries", manager, alder_excluding("Equipment")])
      == refusal(`line 11: no cost, category or project is called "Equipment"`)
    expect read_file("round-1/private/gaps.txt") is none
  })
}

test "costs that are on the lists are shared out as usual" with scenarios {
  with_tool(() => {
    expect run_round(1, [
      "categories: salaries, Travel\nprojects: CLUB, Garden\ncategories: Rent, Equipment",
      misspelled.replace("Salarys", "Salaries"),
      minibus,
      cost("Rent", "Club", "2027-04: 200"),
      alder_excluding("Salaries"),
    ])
      == printed(
        "Of 1,500.00 in costs, 500.00 is requested and 1,000.00 is uncovered. No other division covers more."
      )
  })
}

test "a listed name can be excluded before any cost has it" with scenarios {
  with_tool(() => {
    expect run_round(1, ["categories: Salaries, Equipment", manager, alder_excluding("Equipment")])
      == printed("Of 500.00 in costs, 500.00 is requested and 0.00 is uncovered.")
  })
}

test "a page names each exclusion once, and one that has no cost as it's listed" with scenarios {
  with_tool(() => {
    lists = "categories: Part-time staff, Rent, Equipment\nprojects: Club, Garden"
    expect run_round(1, [
      lists,
      part_time,
      club_rent,
      alder_excluding("equipment, Garden, Rent, rent"),
    ])
      == printed(
        "Of 800.00 in costs, 500.00 is requested and 300.00 is uncovered. No other division covers more."
      )
    expect saved_text("round-1/applications/alder.txt")
      .contains("we ask for nothing toward: Equipment, Garden, Rent.\n")
  })
}

test "a listed near miss of a cost's category can't be excluded in its place" with scenarios {
  with_tool(() => {
    lists = "categories: Part-time staff, Part time staff, Rent"
    expect run_round(1, [lists, part_time, club_rent, alder_excluding("Part time staff")])
      == refusal(
        `line 14: "Part time staff" differs from "Part-time staff" only in spacing, punctuation or accents, so retype one of them`
      )
    expect read_file("round-1/private/gaps.txt") is none
  })
}

test "without a list of categories, any category is accepted" with scenarios {
  with_tool(() => {
    expect run_round(1, ["projects: Club", misspelled, manager, alder_excluding("Salaries")])
      == printed(
        "Of 1,500.00 in costs, 1,000.00 is requested and 500.00 is uncovered. No other division covers more."
      )
  })
}

const rent = cost("Rent", "Club", "2027-04: 1,000")

fn rent_funder(name: Str, ceiling: Int) -> Text {
  funder(name, "2027-04", ["ceiling: {ceiling}", "heading: Rent"])
}

test "a funder that's asked for nothing isn't named to the others" with scenarios {
  with_tool(() => {
    expect run_round(1, [
      rent,
      rent_funder("Alder", 600),
      rent_funder("Birch", 5000),
      rent_funder("Cedar", 5000),
    ]) == printed("Of 1,000.00 in costs, 1,000.00 is requested and 0.00 is uncovered.")

    for format in ["txt", "csv"] {
      expect not saved_text("round-1/applications/alder.{format}").contains("Cedar")
      expect not saved_text("round-1/applications/birch.{format}").contains("Cedar")
      expect saved_text("round-1/private/gaps.{format}").contains("Cedar is asked for nothing.")
    }

    alder = "Alder,Apr 2027,Planned,600.00,600.00\r\n"
    birch = "Birch,Apr 2027,Planned,400.00,400.00\r\n"
    expect saved_text("round-1/applications/alder.csv")
      .contains("above\r\n{birch}Total,,,400.00,400.00")
    expect saved_text("round-1/applications/birch.csv")
      .contains("above\r\n{alder}Total,,,600.00,600.00")
    expect saved_text("round-1/applications/cedar.csv")
      .contains("above\r\n{alder}{birch}Total,,,1000.00,1000.00")
  })
}

test "if the others are all asked for nothing, a page says that there's no other" with scenarios {
  with_tool(() => {
    expect run_round(1, [rent, rent_funder("Alder", 5000), rent_funder("Birch", 5000)]).exit_code
      == 0
    for format in ["txt", "csv"] {
      expect saved_text("round-1/applications/alder.{format}")
        .contains("We aren't applying to any other funder.")
      expect not saved_text("round-1/applications/alder.{format}").contains("Birch")
      expect saved_text("round-1/applications/birch.{format}").contains("Alder")
    }
  })
}

test "a funder that declined has no share and no page, and isn't on the others'" with scenarios {
  with_tool(() => {
    expect run_round(1, [
      rent,
      rent_funder("Alder", 600),
      "decision: Declined",
      rent_funder("Birch", 700),
    ])
      == printed(
        "Of 1,000.00 in costs, 0.00 is awarded, 0.00 is pending, 700.00 is still to request and 300.00 is uncovered. No other division covers more."
      )

    for format in ["txt", "csv"] {
      expect read_file("round-1/applications/alder.{format}") is none
      expect not saved_text("round-1/applications/birch.{format}").contains("Alder")
    }
  })
}

test "whatever fails, there's a whole set of applications or none" with scenarios {
  with_small_budget(() => check_all_or_nothing("in --out new"))
}

test "two runs at once never mix their applications" with scenarios {
  with_small_budget(() => {
    write_file("other", small.replace("Ash", "Elm"))
    check_concurrent("in --out new", "other --out new")
  })
}

test "a reader that goes away ends the tool with 141" with scenarios {
  with_small_budget(() => {
    process = start_command("in")
    process.close_output()
    expect process.wait_for_exit(1m) == 141
  })
}

test "a reader that goes away doesn't stop the folder from being saved" with scenarios {
  with_small_budget(() => {
    process = start_command("in --out new")
    process.close_output()
    expect process.wait_for_exit(1m) == 141
    expect read_file("new/private/gaps.txt") == run_command("in").stdout
  })
}

const oak_costs = [
  cost("Rent", "Club", "2027-04: 300"),
  cost("Worker", "Club", "2027-04 to 2027-05: 600 a month"),
].join("\n")

const alder_terms = funder("Alder", "2027-04 to 2027-05", [
  "ceiling: 900",
  "heading: Staff = Worker",
  "overhead heading: Premises = Rent",
  "overhead limit: 50% of direct costs",
])

const birch_terms = funder("Birch", "2027-05", ["ceiling: 600", "heading: Worker"])
const cedar_terms = funder("Cedar", "2027-04", ["ceiling: 1,000", "heading: Worker"])

// Alder is asked for April's rent and worker, and Birch for May's worker.
fn after_first_round(scene: fn()) {
  with_tool(() => {
    expect run_round(1, [oak_costs, alder_terms, birch_terms])
      == printed("Of 1,500.00 in costs, 1,500.00 is requested and 0.00 is uncovered.")
    scene()
  })
}

test "a pending funder keeps what it was sent, though another is now free" with scenarios {
  after_first_round(() => {
    declined = "decision: declined"
    expect run_round(2, [
      oak_costs,
      alder_terms,
      from_first,
      birch_terms,
      from_first,
      declined,
      cedar_terms,
    ])
      == printed(
        "Of 1,500.00 in costs, 0.00 is awarded, 900.00 is pending, 0.00 is still to request and 600.00 is uncovered. No other division covers more."
      )
    expect saved_text("round-2/sent/alder.txt").contains("We request 900.00")
    expect read_file("round-2/applications/alder.txt") is none
    expect saved_text("round-2/applications/cedar.csv")
      .contains("above\r\nAlder,Apr 2027 to May 2027,Pending,900.00,600.00\r\nTotal")
    expect saved_text("round-2/private/gaps.csv").contains(
      "600.00 in May 2027. Alder has been sent its application. Birch declined. Cedar doesn't fund"
    )
  })
}

test "shares that overlap, or that outlast a cut, are refused" with scenarios {
  after_first_round(() => {
    expect run_round(2, [oak_costs, cedar_terms]).exit_code == 0
    expect run_round(3, [oak_costs, alder_terms, from_first, cedar_terms, "sent: round-2"])
      == refusal(
        "Worker (Club) costs 600.00 in 2027-04, but its fixed shares come to 1,200.00: 600.00 from Alder and 600.00 from Cedar"
      )
    expect run_round(3, [oak_costs.replace("300", "250"), alder_terms, from_first, birch_terms])
      == refusal(
        "Rent (Club) costs 250.00 in 2027-04, but its fixed shares come to 300.00: 300.00 from Alder"
      )
    expect read_file("round-3/private/gaps.txt") is none
  })
}

test "a record that's missing or damaged, or asks nothing of the funder, is refused"
    with scenarios {
  after_first_round(() => {
    expect run_round(2, [oak_costs, alder_terms, birch_terms, cedar_terms, from_first])
      == refusal(`line 22: the record in "round-1" asks nothing of Cedar`)
    missing = run_round(2, [oak_costs, alder_terms, "sent: round-0"])
    expect missing.exit_code == 1
      and missing.stderr.starts_with(`recast: line 14: the record in "round-0" is missing: `)
    path = "round-1/private/shares.jsonl"
    write_file(path, saved_text(path).replace("300.00", "200.00"))
    expect run_round(2, [oak_costs, alder_terms, from_first])
      == refusal(`line 14: the record in "round-1" is damaged`)
    expect read_file("round-2/private/gaps.txt") is none

    // The folder of a funder that declined isn't read.
    expect run_round(2, [oak_costs, alder_terms, from_first, "decision: declined"]).exit_code == 0
  })
}

fn run_third_round() -> CommandResult {
  award = "decision: awarded 100"
  run_round(3, [oak_costs, alder_terms, from_first, award, birch_terms, from_first, cedar_terms])
}

test "a part award frees the rest for others, and is the figure on every page" with scenarios {
  after_first_round(() => {
    expect run_third_round() == printed(
      "Of 1,500.00 in costs, 100.00 is awarded, 600.00 is pending, 533.33 is still to request and 266.67 is uncovered. No other division covers more."
    )
    cedar = saved_text("round-3/applications/cedar.csv")
    expect cedar.contains("Alder,Apr 2027 to May 2027,Awarded,100.00,66.67\r\n")
    expect cedar.contains("Birch,May 2027,Pending,600.00,0.00\r\n")
    expect cedar.contains("We ask you for 533.33. Alder has awarded 66.67.")
    expect saved_text("round-3/private/gaps.csv").contains("Apr 2027. Alder has made its award.")
    expect saved_text("round-3/sent/alder.txt") == """
      Oak: budget for Alder
      ---------------------
      You have awarded 100.00 for Apr 2027 to May 2027. Financial years (FY) begin in April.

      Heading   Full cost  Asked of others  Awarded by you  FY 2027/28
      Staff      1,200.00         1,133.33           66.67       66.67
      Premises     300.00             0.00           33.33       33.33
      Total      1,500.00         1,133.33          100.00      100.00

      Other funding applied for
      -------------------------
      Funder  Grant period  Status   Requested  Toward the costs above
      Birch   May 2027      Pending     600.00                  600.00
      Cedar   Apr 2027      Planned     533.33                  533.33
      Total                           1,133.33                1,133.33

      Notes
      -----
      - The table has the costs that you can fund, in the months of the grant. No part of a cost
        is requested from more than one funder.
      - The award is within your ceiling of 900.00.
      - Overhead (Premises) comes to 33.33, within your limit of 50% of direct costs (66.67).

      Staff:
      - Worker (Club): 1,200.00 for Apr 2027 to May 2027. You have awarded 66.67, toward Apr
        2027. We're asking Birch for 600.00 and Cedar for 533.33.

      Premises:
      - Rent (Club): 300.00 for Apr 2027. You have awarded 33.33.

      """

    // Cedar's share is only free because the award was in part.
    expect run_round(5, [
      oak_costs,
      alder_terms,
      from_first,
      birch_terms,
      from_first,
      cedar_terms,
      "sent: round-3",
    ])
      == refusal(
        "Worker (Club) costs 600.00 in 2027-04, but its fixed shares come to 1,133.33: 600.00 from Alder and 533.33 from Cedar"
      )
  })
}

test "an award is for what was sent, though costs and its ceiling have risen" with scenarios {
  after_first_round(() => {
    worker = cost("Worker", "Club", "2027-04 to 2027-05: 700 a month")
    same_rent = cost("Rent", "Club", "2027-04: 300")
    alder = alder_terms.replace("900", "5,000")
    expect run_round(4, [
      worker,
      same_rent,
      birch_terms,
      from_first,
      alder,
      from_first,
      "decision: awarded",
    ])
      == printed(
        "Of 1,700.00 in costs, 900.00 is awarded, 600.00 is pending, 0.00 is still to request and 200.00 is uncovered. No other division covers more."
      )
    expect run_round(5, [oak_costs, alder, from_first, "decision: awarded 900.01", birch_terms])
      == refusal(
        `line 15: the award of 900.01 is more than the 900.00 that "round-1" asks of Alder`
      )
  })
}

test "the private sheet says what each funder hasn't been told" with scenarios {
  after_first_round(() => {
    expect run_round(2, [oak_costs, alder_terms, from_first, birch_terms, from_first]).exit_code
      == 0
    expect not saved_text("round-2/private/gaps.txt").contains("Funders to update")
    expect run_third_round().exit_code == 0
    expect saved_text("round-3/private/gaps.txt").contains("""
      Funders to update
      -----------------
      - Tell Alder that Cedar has gone from 0.00 to 533.33.
      - Send Alder its new page. Other funding has changed for Worker (Club).
      - Tell Birch that Alder has gone from 900.00 to 100.00.
      - Tell Birch that Cedar has gone from 0.00 to 533.33.

      By cost
      """)

    // Each is compared with its own folder, so sending Birch its new page clears its updates.
    write_file(
      "budget.txt",
      saved_text("budget.txt").replace("round-1\nfunder: Cedar", "round-3\nfunder: Cedar"),
    )
    sheet = run_command("budget.txt").stdout
    expect sheet.contains("Tell Alder that Cedar") and not sheet.contains("Tell Birch")
  })
}

fn alder_for_worker(amounts: Str) -> Text {
  funder("Alder", "2027-04 to 2027-05", [amounts, "heading: Worker"])
}

// After the costs and Alder, these amounts begin on line 14.
fn birch_for_rent(amounts: Str) -> Text { funder("Birch", "2027-04", [amounts, "heading: Rent"]) }

fn with_gap(requested: Str, uncovered: Str) -> CommandResult {
  printed(
    "Of 1,500.00 in costs, {requested} is requested and {uncovered} is uncovered. No other division covers more."
  )
}

test "a funder that can't be asked for its minimum has a page, but isn't on the others'"
    with scenarios {
  birch = each("ceiling: 600\nminimum: 500", "minimum: 300.01\nceiling: 600")
  with_tool(() => {
    expect run_round(1, [oak_costs, alder_for_worker("ceiling: 900"), birch_for_rent(birch)])
      == with_gap("900.00", "600.00")
    expect saved_text("round-1/applications/birch.txt").contains("We request 0.00")
    expect not saved_text("round-1/applications/alder.txt").contains("Birch")
  })
}

test "exactly the minimum is enough" with scenarios {
  with_tool(() => {
    expect run_round(1, [
      oak_costs,
      alder_for_worker("ceiling: 900"),
      birch_for_rent("ceiling: 600\nminimum: 300"),
    ]) == with_gap("1,200.00", "300.00")
    expect run_round(2, [
      oak_costs,
      alder_for_worker("ceiling: 1,200\nminimum: 1,200"),
      birch_for_rent("ceiling: 600\nminimum: 0"),
    ]) == printed("Of 1,500.00 in costs, 1,500.00 is requested and 0.00 is uncovered.")
  })
}

test "overhead that's over the limit doesn't count toward the minimum" with scenarios {
  with_tool(() => {
    alder = alder_terms
      .replace(" to 2027-05", "")
      .replace("900", "5,000\nminimum: 700")
      .replace("50%", "10%")
    expect run_round(1, [oak_costs, alder]) == with_gap("0.00", "1,500.00")
  })
}

test "the private sheet gives a minimum as the reason for a gap" with scenarios {
  with_tool(() => {
    expect print_sheet([
      oak_costs,
      alder_for_worker("ceiling: 1,200"),
      birch_for_rent("ceiling: 600\nminimum: 500"),
    ])
      == printed("""
        Oak: remaining gaps (private, not for funders)
        ----------------------------------------------
        Of 1,500.00 in costs, 1,200.00 is requested and 300.00 is uncovered. No other division
        covers more.

        Funder  Status    Ceiling  Requested  Of which overhead  Unused
        Alder   Planned  1,200.00   1,200.00               0.00    0.00
        Birch   Planned    600.00       0.00               0.00  600.00
        Total            1,800.00   1,200.00               0.00  600.00

        Birch is asked for nothing. Check its terms, list it earlier, or remove it.

        By cost
        -------
        Cost           Full cost  Requested     Gap
        Rent (Club)       300.00       0.00  300.00
        Worker (Club)   1,200.00   1,200.00    0.00
        Total           1,500.00   1,200.00  300.00

        By month
        --------
        Month     Full cost  Requested     Gap
        Apr 2027     900.00     600.00  300.00
        May 2027     600.00     600.00    0.00
        Total      1,500.00   1,200.00  300.00

        Why each gap remains
        --------------------
        - Rent (Club): 300.00 in Apr 2027. Alder has no heading for it. Birch has a minimum of
          500.00.
        """)
  })
}

test "a minimum above the ceiling, or a second one, writes nothing" with scenarios {
  with_tool(() => {
    expect run_round(1, [
      oak_costs,
      alder_for_worker("ceiling: 900"),
      birch_for_rent("minimum: 600.01\nceiling: 600"),
    ]) == refusal("line 14: the minimum of 600.01 is above the ceiling of 600.00")
    expect run_round(1, [
      oak_costs,
      alder_for_worker("ceiling: 900"),
      birch_for_rent("ceiling: 600\nminimum: 100\nminimum: 200"),
    ]) == refusal(`line 16: "minimum" was already given on line 15`)
    expect read_file("round-1/private/gaps.txt") is none
  })
}

test "a pending request has to meet the minimum and says so, but an award does neither"
    with scenarios {
  after_first_round(() => {
    birch = "{birch_terms}\nminimum: 500\n{from_first}"
    expect run_round(2, [oak_costs, birch]).exit_code == 0
    expect saved_text("round-2/sent/birch.txt")
      .contains("The request meets your minimum of 500.00.")
    expect run_round(3, [oak_costs, birch.replace("600", "900").replace("500", "700")])
      == refusal("line 13: Birch has fixed shares of 600.00, which is under its minimum of 700.00")
    for number, amount in ["", "100"] {
      expect run_round(4 + number, [oak_costs, birch, "decision: awarded {amount}"]).exit_code == 0
      expect not saved_text("round-{4 + number}/sent/birch.txt").contains("minimum")
    }
  })
}

const rent_of_500 = cost("Rent", "Core", "2027-01: 500")
const worker_of_600 = cost("Worker", "Core", "2027-01: 600")

// Cedar can only pay for rent. Alder and Birch can divide the rest in several equally good ways.
const tied_funders = [
  funder("Alder", "2027-01", ["ceiling: 100", "heading: Costs = Rent, Worker"]),
  funder("Birch", "2027-01", ["ceiling: 600", "heading: Costs = Rent, Worker"]),
  funder("Cedar", "2027-01", ["ceiling: 600", "heading: Costs = Rent"]),
].join("\n")

fn after_cedar_is_sent(scene: fn()) {
  with_tool(() => {
    expect run_round(1, [rent_of_500, worker_of_600, tied_funders])
      == printed("Of 1,100.00 in costs, 1,100.00 is requested and 0.00 is uncovered.")
    scene()
  })
}

test "marking a funder as sent leaves the page that it was sent true" with scenarios {
  after_cedar_is_sent(() => {
    expect run_round(2, [rent_of_500, worker_of_600, tied_funders, from_first]).exit_code == 0
    expect saved_text("round-2/sent/cedar.txt") == saved_text("round-1/applications/cedar.txt")
    expect saved_text("round-2/private/shares.jsonl") == saved_text("round-1/private/shares.jsonl")
    expect run_command("budget.txt") == printed("""
      Oak: remaining gaps (private, not for funders)
      ----------------------------------------------
      Of 1,100.00 in costs, 0.00 is awarded, 400.00 is pending, 700.00 is still to request and
      0.00 is uncovered.

      Funder  Status    Ceiling  Requested  Of which overhead  Unused
      Alder   Planned    100.00     100.00               0.00    0.00
      Birch   Planned    600.00     600.00               0.00    0.00
      Cedar   Pending    600.00     400.00               0.00  200.00
      Total            1,300.00   1,100.00               0.00  200.00

      By cost
      -------
      Cost           Full cost  Requested   Gap
      Rent (Core)       500.00     500.00  0.00
      Worker (Core)     600.00     600.00  0.00
      Total           1,100.00   1,100.00  0.00

      By month
      --------
      Month     Full cost  Requested   Gap
      Jan 2027   1,100.00   1,100.00  0.00
      Total      1,100.00   1,100.00  0.00
      """)
  })
}

test "marking a funder as sent doesn't bring back an earlier round's plan" with scenarios {
  with_tool(() => {
    oak = [rent_of_500, worker_of_600, tied_funders].join("\n")
    van = cost("Van", "Core", "2027-01: 90")
    damson = funder("Damson", "2027-01", ["heading: Van"])
    expect run_round(1, [oak, van, damson, "ceiling: 50"]).exit_code == 0
    expect run_round(2, [oak, from_first, van, damson, "ceiling: 60"]).exit_code == 0
    expect run_round(3, [oak, from_first, van, damson, "ceiling: 60", "sent: round-2"]).exit_code
      == 0
    expect saved_text("round-3/private/shares.jsonl") == saved_text("round-2/private/shares.jsonl")
  })
}

// The rent falls to the 400.00 that Cedar was asked for, so no one else has a share of it.
const rent_of_400 = cost("Rent", "Core", "2027-01: 400")

test "a funder is sent its new page when the others' shares change, though their totals don't"
    with scenarios {
  after_cedar_is_sent(() => {
    worker_of_700 = cost("Worker", "Core", "2027-01: 700")
    expect print_sheet([rent_of_400, worker_of_700, tied_funders, from_first]) == printed("""
      Oak: remaining gaps (private, not for funders)
      ----------------------------------------------
      Of 1,100.00 in costs, 0.00 is awarded, 400.00 is pending, 700.00 is still to request and
      0.00 is uncovered.

      Funder  Status    Ceiling  Requested  Of which overhead  Unused
      Alder   Planned    100.00     100.00               0.00    0.00
      Birch   Planned    600.00     600.00               0.00    0.00
      Cedar   Pending    600.00     400.00               0.00  200.00
      Total            1,300.00   1,100.00               0.00  200.00

      Funders to update
      -----------------
      - Send Cedar its new page. Other funding has changed for Rent (Core).

      By cost
      -------
      Cost           Full cost  Requested   Gap
      Rent (Core)       400.00     400.00  0.00
      Worker (Core)     700.00     700.00  0.00
      Total           1,100.00   1,100.00  0.00

      By month
      --------
      Month     Full cost  Requested   Gap
      Jan 2027   1,100.00   1,100.00  0.00
      Total      1,100.00   1,100.00  0.00
      """)
  })
}

test "the line on a funder's new page follows those on the totals" with scenarios {
  after_cedar_is_sent(() => {
    expect print_sheet([rent_of_400, worker_of_600, tied_funders, from_first]) == printed("""
      Oak: remaining gaps (private, not for funders)
      ----------------------------------------------
      Of 1,000.00 in costs, 0.00 is awarded, 400.00 is pending, 600.00 is still to request and
      0.00 is uncovered.

      Funder  Status    Ceiling  Requested  Of which overhead  Unused
      Alder   Planned    100.00     100.00               0.00    0.00
      Birch   Planned    600.00     500.00               0.00  100.00
      Cedar   Pending    600.00     400.00               0.00  200.00
      Total            1,300.00   1,000.00               0.00  300.00

      Funders to update
      -----------------
      - Tell Cedar that Birch has gone from 600.00 to 500.00.
      - Send Cedar its new page. Other funding has changed for Rent (Core).

      By cost
      -------
      Cost           Full cost  Requested   Gap
      Rent (Core)       400.00     400.00  0.00
      Worker (Core)     600.00     600.00  0.00
      Total           1,000.00   1,000.00  0.00

      By month
      --------
      Month     Full cost  Requested   Gap
      Jan 2027   1,000.00   1,000.00  0.00
      Total      1,000.00   1,000.00  0.00
      """)
  })
}

test "a cost that's named like another category can't get round a limit on overhead"
    with scenarios {
  lists = "categories: Travel, Governance"
  club = cost("Minibus", "Club", "2027-04: 100", category: "Travel")
  trustees = cost("Travel", "Core", "2027-04: 900", category: "Governance")
  alder = funder("Alder", "2027-04", [
    "ceiling: 5,000",
    "heading: Activities = Travel",
    "overhead heading: Running costs = Governance",
    "overhead limit: 10% of direct costs",
  ])

  with_tool(() => {
    expect run_round(1, [lists, club, trustees, alder]) == refusal(
      `line 14: "Travel" could mean the cost Travel (Core), or a category that it isn't in, so rename one of them`
    )
    expect read_file("round-1/private/gaps.txt") is none
    expect run_round(1, [
      lists,
      club.replace("Minibus", "Travel"),
      trustees.replace("Travel", "Trustee travel"),
      alder,
    ])
      == printed(
        "Of 1,000.00 in costs, 110.00 is requested and 890.00 is uncovered. No other division covers more."
      )
  })
}
