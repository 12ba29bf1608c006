// These tests run the real main on a simulated machine.
import server/scenarios {
  CommandResult, check_all_or_nothing, check_concurrent, read_file, run_command, start_command,
  write_file,
}

const small = """
  charity: Riverside
  cost: Rent
    project: Core
    2027-01 to 2027-03: 100 a month
  funder: Ash Trust
    period: 2027-01 to 2027-02
    ceiling: 150
    heading: Premises = rent
  """

const summary = "Of 300.00 in costs, 150.00 is requested and 150.00 is uncovered. No other division covers more.\n"

fn with_tool(scene: fn()) {
  other = small.replace("Ash", "Elm")
  scenarios.run(main, autostart: false, files: [("in", small), ("other", other)], scene)
}

test "prints the private sheet if there's no folder to write" with scenarios {
  with_tool(() => {
    result = run_command("in")
    expect result.exit_code == 0 and result.stderr == ""
    expect result.stdout.starts_with("Riverside: remaining gaps (private")
    expect run_command("in --out new") == CommandResult { stdout: summary }
    expect read_file("new/private/gaps.txt") == result.stdout
  })
}

test "writes each application in both formats" with scenarios {
  with_tool(() => {
    expect run_command("in -o new") == CommandResult { stdout: summary }
    expect read_file("new/applications/ash-trust.txt") is some(text)
      and text.contains("We request 150.00")
    expect read_file("new/applications/ash-trust.csv") is some(sheet)
      and sheet.contains("Premises,200.00,0.00,150.00,150.00")
  })
}

test "a saved folder keeps a private record of the shares" with scenarios {
  with_tool(() => {
    expect run_command("in --out new").exit_code == 0
    expect read_file("new/private/shares.jsonl") is some(text)
      and text.contains(`"months":[["2027-01",100.00],["2027-02",50.00]]`)
  })
}

test "never replaces earlier applications, or any other file" with scenarios {
  with_tool(() => {
    expect run_command("in --out new").exit_code == 0
    write_file("new/applications/ash-trust.txt", "my edits")
    refused = run_command("other --out new")
    expect refused.exit_code == 3 and refused.stderr.ends_with("so name a new folder.\n")
    expect read_file("new/applications/ash-trust.txt") == "my edits"
    expect read_file("new/applications/elm-trust.txt") is none
    expect run_command("in --out in").exit_code == 3
    expect read_file("in") == small
  })
}

test "--out . is refused with advice to name a new folder" with scenarios {
  with_tool(() => {
    write_file("rent", rent_budget([("Alder", 600), ("Birch", 5000), ("Cedar", 5000)]))
    refused = run_command("rent --out .")
    expect refused.exit_code == 3 and refused.stdout == ""
    expect refused.stderr.ends_with("so name a new folder.\n")
    expect read_file("private/gaps.txt") is none
  })
}

test "a budget that's wrong or missing writes nothing" with scenarios {
  with_tool(() => {
    write_file("bad", small + "\nexcludes: rnet")
    expect run_command("bad --out new") == CommandResult {
      exit_code: 1,
      stderr: "recast: line 9: no cost, category or project is called \"rnet\"\n",
    }

    expect run_command("x --out new")
      == CommandResult { exit_code: 2, stderr: "recast: \"x\": no such file or folder\n" }
    expect read_file("new/private/gaps.txt") is none
    expect run_command("").exit_code == 2
    expect run_command("--help").stdout.contains("usage")
  })
}

// Runs a budget whose only funder pays for the club, but not for salaries.
fn run_club(lists: Str, costs: [Text], excluded: Str = "Salaries") -> CommandResult {
  alder = "funder: Alder\nperiod: 2027-04\nceiling: 5,000\nheading: Delivery = Club"
  write_file("club", "charity: Oak\n{lists}\n{costs.join("\n")}\n{alder}\nexcludes: {excluded}\n")
  run_command("club --out round")
}

const manager = "cost: Manager\nproject: Club\ncategory: Salaries\n2027-04: 500"
const misspelled = "cost: Worker\nproject: Club\ncategory: Salarys\n2027-04: 1,000"
const minibus = "cost: Minibus\nproject: Club\ncategory: Travel\n2027-04: 300"

fn refusal(message: Str) -> CommandResult {
  CommandResult { exit_code: 1, stderr: "recast: {message}\n" }
}

test "with lists, a wrong or forgotten name can't get round an exclusion" with scenarios {
  with_tool(() => {
    expect run_club("categories: Salaries, Travel", [misspelled, manager])
      == refusal(`line 5: "Salarys" isn't on your list of categories`)
    expect run_club("categories: Salaries", [
      manager,
      "cost: Caretaker\nproject: Club\n2027-04: 400",
    ])
      == refusal(
        `line 7: "Caretaker" isn't on your list of categories, so list it or give it a "category:" line`
      )
    expect run_club("categories: Salaries, Travel\nprojects: Club, Garden", [
      manager,
      minibus.replace("Club", "Travel"),
    ]) == refusal(`line 9: "Travel" isn't on your list of projects`)
    expect run_club("categories: Salaries", [manager], excluded: "Equipment")
      == refusal(`line 11: no cost, category or project is called "Equipment"`)
    expect read_file("round/private/gaps.txt") is none
  })
}

test "costs that are on the lists are shared out as usual" with scenarios {
  with_tool(() => {
    expect run_club(
      "categories: salaries, Travel\nprojects: CLUB, Garden\ncategories: Rent, Equipment",
      [
        misspelled.replace("Salarys", "Salaries"),
        minibus,
        "cost: Rent\nproject: Club\n2027-04: 200",
      ],
    )
      == CommandResult {
        stdout: "Of 1,500.00 in costs, 500.00 is requested and 1,000.00 is uncovered. No other division covers more.\n",
      }
  })
}

test "a listed name can be excluded before any cost has it" with scenarios {
  with_tool(() => {
    expect run_club("categories: Salaries, Equipment", [manager], excluded: "Equipment")
      == printed("Of 500.00 in costs, 500.00 is requested and 0.00 is uncovered.")
  })
}

const part_time = "cost: Worker\nproject: Club\ncategory: Part-time staff\n2027-04: 500"
const club_rent = "cost: Rent\nproject: Club\n2027-04: 300"

test "a page names each exclusion once, and one that has no cost as it's listed" with scenarios {
  with_tool(() => {
    lists = "categories: Part-time staff, Rent, Equipment\nprojects: Club, Garden"
    expect run_club(lists, [part_time, club_rent], excluded: "equipment, Garden, Rent, rent")
      == printed(
        "Of 800.00 in costs, 500.00 is requested and 300.00 is uncovered. No other division covers more."
      )
    expect page_of("alder", "txt").contains("we ask for nothing toward: Equipment, Garden, Rent.\n")
  })
}

test "a listed near miss of a cost's category can't be excluded in its place" with scenarios {
  with_tool(() => {
    lists = "categories: Part-time staff, Part time staff, Rent"
    expect run_club(lists, [part_time, club_rent], excluded: "Part time staff") == refusal(
      `line 14: "Part time staff" differs from "Part-time staff" only in spacing, punctuation or accents, so retype one of them`
    )
    expect read_file("round/private/gaps.txt") is none
  })
}

test "without a list of categories, any category is accepted" with scenarios {
  with_tool(() => {
    expect run_club("projects: Club", [misspelled, manager]) == CommandResult {
      stdout: "Of 1,500.00 in costs, 1,000.00 is requested and 500.00 is uncovered. No other division covers more.\n",
    }
  })
}

// Returns a budget with 1,000 of rent, and a funder that can pay for it for each name and ceiling.
fn rent_budget(ceilings: [(Str, Int)]) -> Text {
  funders = ceilings.map(((name, ceiling)) => {
    "funder: {name}\nperiod: 2027-04\nceiling: {ceiling}\nheading: Rent\n"
  })

  "charity: Oak\ncost: Rent\nproject: Club\n2027-04: 1,000\n{funders.join("")}"
}

fn page_of(name: Str, format: Str) -> Text {
  read_file("round/applications/{name}.{format}") else panic("every funder has a page")
}

test "a funder that's asked for nothing isn't named to the others" with scenarios {
  with_tool(() => {
    write_file("rent", rent_budget([("Alder", 600), ("Birch", 5000), ("Cedar", 5000)]))
    expect run_command("rent --out round") == CommandResult {
      stdout: "Of 1,000.00 in costs, 1,000.00 is requested and 0.00 is uncovered.\n",
    }

    for format in ["txt", "csv"] {
      expect not page_of("alder", format).contains("Cedar")
      expect not page_of("birch", format).contains("Cedar")
      expect read_file("round/private/gaps.{format}") is some(sheet)
        and sheet.contains("Cedar is asked for nothing.")
    }

    alder = "Alder,Apr 2027,Planned,600.00,600.00\r\n"
    birch = "Birch,Apr 2027,Planned,400.00,400.00\r\n"
    expect page_of("alder", "csv").contains("above\r\n{birch}Total,,,400.00,400.00")
    expect page_of("birch", "csv").contains("above\r\n{alder}Total,,,600.00,600.00")
    expect page_of("cedar", "csv").contains("above\r\n{alder}{birch}Total,,,1000.00,1000.00")
  })
}

test "if the others are all asked for nothing, a page says that there's no other" with scenarios {
  with_tool(() => {
    write_file("rent", rent_budget([("Alder", 5000), ("Birch", 5000)]))
    expect run_command("rent --out round").exit_code == 0
    for format in ["txt", "csv"] {
      expect page_of("alder", format).contains("We aren't applying to any other funder.")
      expect not page_of("alder", format).contains("Birch")
      expect page_of("birch", format).contains("Alder")
    }
  })
}

test "a funder that declined has no share and no page, and isn't on the others'" with scenarios {
  with_tool(() => {
    text = rent_budget([("Alder", 600), ("Birch", 700)])
    write_file("rent", text.replace("Alder", "Alder\ndecision: Declined"))
    expect run_command("rent --out round") == CommandResult {
      stdout: "Of 1,000.00 in costs, 0.00 is awarded, 0.00 is pending, 700.00 is still to request and 300.00 is uncovered. No other division covers more.\n",
    }

    for format in ["txt", "csv"] {
      expect read_file("round/applications/alder.{format}") is none
      expect not page_of("birch", format).contains("Alder")
    }
  })
}

test "whatever fails, there's a whole set of applications or none" with scenarios {
  with_tool(() => check_all_or_nothing("in --out new"))
}

test "two runs at once never mix their applications" with scenarios {
  with_tool(() => check_concurrent("in --out new", "other --out new"))
}

test "a reader that goes away ends the tool with 141" with scenarios {
  with_tool(() => {
    process = start_command("in")
    process.close_output()
    expect process.wait_for_exit(1m) == 141
  })
}

test "a reader that goes away doesn't stop the folder from being saved" with scenarios {
  with_tool(() => {
    process = start_command("in --out new")
    process.close_output()
    expect process.wait_for_exit(1m) == 141
    expect read_file("new/private/gaps.txt") == run_command("in").stdout
  })
}

const oak_costs = """
  charity: Oak
  cost: Rent
    project: Club
    2027-04: 300
  cost: Worker
    project: Club
    2027-04 to 2027-05: 600 a month

  """

const alder_terms = """
  funder: Alder
    period: 2027-04 to 2027-05
    ceiling: 900
    heading: Staff = Worker
    overhead heading: Premises = Rent
    overhead limit: 50% of direct costs

  """

const birch_terms = "funder: Birch\nperiod: 2027-05\nceiling: 600\nheading: Worker\n"
const cedar_terms = "funder: Cedar\nperiod: 2027-04\nceiling: 1,000\nheading: Worker\n"
const from_first = "sent: round-1\n"

fn run_round(number: Int, parts: [Str]) -> CommandResult {
  write_file("budget.txt", parts.join(""))
  run_command("budget.txt --out round-{number}")
}

// Alder is asked for April's rent and worker, and Birch for May's worker.
fn after_first_round(scene: fn()) {
  with_tool(() => {
    expect run_round(1, [oak_costs, alder_terms, birch_terms])
      == printed("Of 1,500.00 in costs, 1,500.00 is requested and 0.00 is uncovered.")
    scene()
  })
}

fn printed(line: Str) -> CommandResult { CommandResult { stdout: "{line}\n" } }

fn saved_text(path: Str) -> Text { read_file(path) else panic("the file was saved") }

test "a pending funder keeps what it was sent, though another is now free" with scenarios {
  after_first_round(() => {
    declined = "decision: declined\n"
    expect run_round(2, [
      oak_costs,
      alder_terms,
      from_first,
      birch_terms,
      from_first,
      declined,
      cedar_terms,
    ])
      == printed(
        "Of 1,500.00 in costs, 0.00 is awarded, 900.00 is pending, 0.00 is still to request and 600.00 is uncovered. No other division covers more."
      )
    expect saved_text("round-2/sent/alder.txt").contains("We request 900.00")
    expect read_file("round-2/applications/alder.txt") is none
    expect saved_text("round-2/applications/cedar.csv")
      .contains("above\r\nAlder,Apr 2027 to May 2027,Pending,900.00,600.00\r\nTotal")
    expect saved_text("round-2/private/gaps.csv").contains(
      "600.00 in May 2027. Alder has been sent its application. Birch declined. Cedar doesn't fund"
    )
  })
}

test "shares that overlap, or that outlast a cut, are refused" with scenarios {
  after_first_round(() => {
    expect run_round(2, [oak_costs, cedar_terms]).exit_code == 0
    expect run_round(3, [oak_costs, alder_terms, from_first, cedar_terms, "sent: round-2"])
      == refusal(
        "Worker (Club) costs 600.00 in 2027-04, but its fixed shares come to 1,200.00: 600.00 from Alder and 600.00 from Cedar"
      )
    expect run_round(3, [oak_costs.replace("300", "250"), alder_terms, from_first, birch_terms])
      == refusal(
        "Rent (Club) costs 250.00 in 2027-04, but its fixed shares come to 300.00: 300.00 from Alder"
      )
    expect read_file("round-3/private/gaps.txt") is none
  })
}

test "a record that's missing or damaged, or asks nothing of the funder, is refused"
    with scenarios {
  after_first_round(() => {
    expect run_round(2, [oak_costs, alder_terms, birch_terms, cedar_terms, from_first])
      == refusal(`line 22: the record in "round-1" asks nothing of Cedar`)
    missing = run_round(2, [oak_costs, alder_terms, "sent: round-0"])
    expect missing.exit_code == 1
      and missing.stderr.starts_with(`recast: line 14: the record in "round-0" is missing: `)
    path = "round-1/private/shares.jsonl"
    write_file(path, saved_text(path).replace("300.00", "200.00"))
    expect run_round(2, [oak_costs, alder_terms, from_first])
      == refusal(`line 14: the record in "round-1" is damaged`)
    expect read_file("round-2/private/gaps.txt") is none

    // The folder of a funder that declined isn't read.
    expect run_round(2, [oak_costs, alder_terms, from_first, "decision: declined"]).exit_code == 0
  })
}

fn run_third_round() -> CommandResult {
  award = "decision: awarded 100\n"
  run_round(3, [oak_costs, alder_terms, from_first, award, birch_terms, from_first, cedar_terms])
}

test "a part award frees the rest for others, and is the figure on every page" with scenarios {
  after_first_round(() => {
    expect run_third_round() == printed(
      "Of 1,500.00 in costs, 100.00 is awarded, 600.00 is pending, 533.33 is still to request and 266.67 is uncovered. No other division covers more."
    )
    cedar = saved_text("round-3/applications/cedar.csv")
    expect cedar.contains("Alder,Apr 2027 to May 2027,Awarded,100.00,66.67\r\n")
    expect cedar.contains("Birch,May 2027,Pending,600.00,0.00\r\n")
    expect cedar.contains("We ask you for 533.33. Alder has awarded 66.67.")
    expect saved_text("round-3/private/gaps.csv").contains("Apr 2027. Alder has made its award.")
    expect saved_text("round-3/sent/alder.txt") == """
      Oak: budget for Alder
      ---------------------
      You have awarded 100.00 for Apr 2027 to May 2027. Financial years (FY) begin in April.

      Heading   Full cost  Asked of others  Awarded by you  FY 2027/28
      Staff      1,200.00         1,133.33           66.67       66.67
      Premises     300.00             0.00           33.33       33.33
      Total      1,500.00         1,133.33          100.00      100.00

      Other funding applied for
      -------------------------
      Funder  Grant period  Status   Requested  Toward the costs above
      Birch   May 2027      Pending     600.00                  600.00
      Cedar   Apr 2027      Planned     533.33                  533.33
      Total                           1,133.33                1,133.33

      Notes
      -----
      - The table has the costs that you can fund, in the months of the grant. No part of a cost
        is requested from more than one funder.
      - The award is within your ceiling of 900.00.
      - Overhead (Premises) comes to 33.33, within your limit of 50% of direct costs (66.67).

      Staff:
      - Worker (Club): 1,200.00 for Apr 2027 to May 2027. You have awarded 66.67, toward Apr
        2027. We're asking Birch for 600.00 and Cedar for 533.33.

      Premises:
      - Rent (Club): 300.00 for Apr 2027. You have awarded 33.33.

      """

    // Cedar's share is only free because the award was in part.
    expect run_round(5, [
      oak_costs,
      alder_terms,
      from_first,
      birch_terms,
      from_first,
      cedar_terms,
      "sent: round-3",
    ])
      == refusal(
        "Worker (Club) costs 600.00 in 2027-04, but its fixed shares come to 1,133.33: 600.00 from Alder and 533.33 from Cedar"
      )
  })
}

test "an award is for what was sent, though costs and its ceiling have risen" with scenarios {
  after_first_round(() => {
    costs = "charity: Oak\ncost: Worker\nproject: Club\n2027-04 to 2027-05: 700 a month\ncost: Rent\nproject: Club\n2027-04: 300\n"
    alder = alder_terms.replace("900", "5,000") + from_first
    expect run_round(4, [costs, birch_terms, from_first, alder, "decision: awarded"]) == printed(
      "Of 1,700.00 in costs, 900.00 is awarded, 600.00 is pending, 0.00 is still to request and 200.00 is uncovered. No other division covers more."
    )
    expect run_round(5, [oak_costs, alder, "decision: awarded 900.01\n", birch_terms]) == refusal(
      `line 15: the award of 900.01 is more than the 900.00 that "round-1" asks of Alder`
    )
  })
}

test "the private sheet says what each funder hasn't been told" with scenarios {
  after_first_round(() => {
    expect run_round(2, [oak_costs, alder_terms, from_first, birch_terms, from_first]).exit_code
      == 0
    expect not saved_text("round-2/private/gaps.txt").contains("Funders to update")
    expect run_third_round().exit_code == 0
    expect saved_text("round-3/private/gaps.txt").contains("""
      Funders to update
      -----------------
      - Tell Alder that Cedar has gone from 0.00 to 533.33.
      - Send Alder its new page. Other funding has changed for Worker (Club).
      - Tell Birch that Alder has gone from 900.00 to 100.00.
      - Tell Birch that Cedar has gone from 0.00 to 533.33.

      By cost
      """)

    // Each is compared with its own folder, so sending Birch its new page clears its updates.
    write_file(
      "budget.txt",
      saved_text("budget.txt").replace("round-1\nfunder: Cedar", "round-3\nfunder: Cedar"),
    )
    sheet = run_command("budget.txt").stdout
    expect sheet.contains("Tell Alder that Cedar") and not sheet.contains("Tell Birch")
  })
}

// Alder pays for the worker, and Birch for the rent. Birch's amounts begin on line 14.
fn worker_and_rent(alder: Str, birch: Str) -> Text {
  "{oak_costs}funder: Alder\nperiod: 2027-04 to 2027-05\n{alder}\nheading: Worker\n"
    + "funder: Birch\nperiod: 2027-04\n{birch}\nheading: Rent\n"
}

fn with_gap(requested: Str, uncovered: Str) -> CommandResult {
  printed(
    "Of 1,500.00 in costs, {requested} is requested and {uncovered} is uncovered. No other division covers more."
  )
}

test "a funder that can't be asked for its minimum has a page, but isn't on the others'"
    with scenarios {
  birch = each("ceiling: 600\nminimum: 500", "minimum: 300.01\nceiling: 600")
  with_tool(() => {
    expect run_round(1, [worker_and_rent("ceiling: 900", birch)]) == with_gap("900.00", "600.00")
    expect saved_text("round-1/applications/birch.txt").contains("We request 0.00")
    expect not saved_text("round-1/applications/alder.txt").contains("Birch")
  })
}

test "exactly the minimum is enough" with scenarios {
  with_tool(() => {
    expect run_round(1, [worker_and_rent("ceiling: 900", "ceiling: 600\nminimum: 300")])
      == with_gap("1,200.00", "300.00")
    expect run_round(2, [
      worker_and_rent("ceiling: 1,200\nminimum: 1,200", "ceiling: 600\nminimum: 0"),
    ]) == printed("Of 1,500.00 in costs, 1,500.00 is requested and 0.00 is uncovered.")
  })
}

test "overhead that's over the limit doesn't count toward the minimum" with scenarios {
  with_tool(() => {
    alder = alder_terms
      .replace(" to 2027-05", "")
      .replace("900", "5,000\nminimum: 700")
      .replace("50%", "10%")
    expect run_round(1, [oak_costs, alder]) == with_gap("0.00", "1,500.00")
  })
}

test "the private sheet gives a minimum as the reason for a gap" with scenarios {
  with_tool(() => {
    write_file("budget.txt", worker_and_rent("ceiling: 1,200", "ceiling: 600\nminimum: 500"))
    expect run_command("budget.txt") == printed("""
      Oak: remaining gaps (private, not for funders)
      ----------------------------------------------
      Of 1,500.00 in costs, 1,200.00 is requested and 300.00 is uncovered. No other division
      covers more.

      Funder  Status    Ceiling  Requested  Of which overhead  Unused
      Alder   Planned  1,200.00   1,200.00               0.00    0.00
      Birch   Planned    600.00       0.00               0.00  600.00
      Total            1,800.00   1,200.00               0.00  600.00

      Birch is asked for nothing. Check its terms, list it earlier, or remove it.

      By cost
      -------
      Cost           Full cost  Requested     Gap
      Rent (Club)       300.00       0.00  300.00
      Worker (Club)   1,200.00   1,200.00    0.00
      Total           1,500.00   1,200.00  300.00

      By month
      --------
      Month     Full cost  Requested     Gap
      Apr 2027     900.00     600.00  300.00
      May 2027     600.00     600.00    0.00
      Total      1,500.00   1,200.00  300.00

      Why each gap remains
      --------------------
      - Rent (Club): 300.00 in Apr 2027. Alder has no heading for it. Birch has a minimum of
        500.00.
      """)
  })
}

test "a minimum above the ceiling, or a second one, writes nothing" with scenarios {
  with_tool(() => {
    expect run_round(1, [worker_and_rent("ceiling: 900", "minimum: 600.01\nceiling: 600")])
      == refusal("line 14: the minimum of 600.01 is above the ceiling of 600.00")
    expect run_round(1, [
      worker_and_rent("ceiling: 900", "ceiling: 600\nminimum: 100\nminimum: 200"),
    ]) == refusal(`line 16: "minimum" was already given on line 15`)
    expect read_file("round-1/private/gaps.txt") is none
  })
}

test "a pending request has to meet the minimum and says so, but an award does neither"
    with scenarios {
  after_first_round(() => {
    birch = "{birch_terms}minimum: 500\n{from_first}"
    expect run_round(2, [oak_costs, birch]).exit_code == 0
    expect saved_text("round-2/sent/birch.txt")
      .contains("The request meets your minimum of 500.00.")
    expect run_round(3, [oak_costs, birch.replace("600", "900").replace("500", "700")])
      == refusal("line 13: Birch has fixed shares of 600.00, which is under its minimum of 700.00")
    for number, amount in ["", "100"] {
      expect run_round(4 + number, [oak_costs, birch, "decision: awarded {amount}"]).exit_code == 0
      expect not saved_text("round-{4 + number}/sent/birch.txt").contains("minimum")
    }
  })
}

// Cedar can only pay for rent. Alder and Birch can divide the rest in several equally good ways.
fn rent_and_worker(rent: Int, worker: Int) -> Text {
  """
    charity: Oak
    cost: Rent
      project: Core
      2027-01: {rent}
    cost: Worker
      project: Core
      2027-01: {worker}
    funder: Alder
      period: 2027-01
      ceiling: 100
      heading: Costs = Rent, Worker
    funder: Birch
      period: 2027-01
      ceiling: 600
      heading: Costs = Rent, Worker
    funder: Cedar
      period: 2027-01
      ceiling: 600
      heading: Costs = Rent

    """
}

fn after_cedar_is_sent(scene: fn()) {
  with_tool(() => {
    expect run_round(1, [rent_and_worker(500, 600)])
      == printed("Of 1,100.00 in costs, 1,100.00 is requested and 0.00 is uncovered.")
    scene()
  })
}

test "marking a funder as sent leaves the page that it was sent true" with scenarios {
  after_cedar_is_sent(() => {
    expect run_round(2, [rent_and_worker(500, 600), from_first]).exit_code == 0
    expect saved_text("round-2/sent/cedar.txt") == saved_text("round-1/applications/cedar.txt")
    expect saved_text("round-2/private/shares.jsonl") == saved_text("round-1/private/shares.jsonl")
    expect run_command("budget.txt") == printed("""
      Oak: remaining gaps (private, not for funders)
      ----------------------------------------------
      Of 1,100.00 in costs, 0.00 is awarded, 400.00 is pending, 700.00 is still to request and
      0.00 is uncovered.

      Funder  Status    Ceiling  Requested  Of which overhead  Unused
      Alder   Planned    100.00     100.00               0.00    0.00
      Birch   Planned    600.00     600.00               0.00    0.00
      Cedar   Pending    600.00     400.00               0.00  200.00
      Total            1,300.00   1,100.00               0.00  200.00

      By cost
      -------
      Cost           Full cost  Requested   Gap
      Rent (Core)       500.00     500.00  0.00
      Worker (Core)     600.00     600.00  0.00
      Total           1,100.00   1,100.00  0.00

      By month
      --------
      Month     Full cost  Requested   Gap
      Jan 2027   1,100.00   1,100.00  0.00
      Total      1,100.00   1,100.00  0.00
      """)
  })
}

test "marking a funder as sent doesn't bring back an earlier round's plan" with scenarios {
  with_tool(() => {
    oak = rent_and_worker(500, 600)
    damson =
      "cost: Van\nproject: Core\n2027-01: 90\nfunder: Damson\nperiod: 2027-01\nheading: Van\n"
    expect run_round(1, [oak, damson, "ceiling: 50\n"]).exit_code == 0
    expect run_round(2, [oak, from_first, damson, "ceiling: 60\n"]).exit_code == 0
    expect run_round(3, [oak, from_first, damson, "ceiling: 60\nsent: round-2\n"]).exit_code == 0
    expect saved_text("round-3/private/shares.jsonl") == saved_text("round-2/private/shares.jsonl")
  })
}

// The rent falls to the 400.00 that Cedar was asked for, so no one else has a share of it.
fn sheet_after_rent_falls(worker: Int) -> CommandResult {
  write_file("budget.txt", rent_and_worker(400, worker) + from_first)
  run_command("budget.txt")
}

test "a funder is sent its new page when the others' shares change, though their totals don't"
    with scenarios {
  after_cedar_is_sent(() => {
    expect sheet_after_rent_falls(700) == printed("""
      Oak: remaining gaps (private, not for funders)
      ----------------------------------------------
      Of 1,100.00 in costs, 0.00 is awarded, 400.00 is pending, 700.00 is still to request and
      0.00 is uncovered.

      Funder  Status    Ceiling  Requested  Of which overhead  Unused
      Alder   Planned    100.00     100.00               0.00    0.00
      Birch   Planned    600.00     600.00               0.00    0.00
      Cedar   Pending    600.00     400.00               0.00  200.00
      Total            1,300.00   1,100.00               0.00  200.00

      Funders to update
      -----------------
      - Send Cedar its new page. Other funding has changed for Rent (Core).

      By cost
      -------
      Cost           Full cost  Requested   Gap
      Rent (Core)       400.00     400.00  0.00
      Worker (Core)     700.00     700.00  0.00
      Total           1,100.00   1,100.00  0.00

      By month
      --------
      Month     Full cost  Requested   Gap
      Jan 2027   1,100.00   1,100.00  0.00
      Total      1,100.00   1,100.00  0.00
      """)
  })
}

test "the line on a funder's new page follows those on the totals" with scenarios {
  after_cedar_is_sent(() => {
    expect sheet_after_rent_falls(600) == printed("""
      Oak: remaining gaps (private, not for funders)
      ----------------------------------------------
      Of 1,000.00 in costs, 0.00 is awarded, 400.00 is pending, 600.00 is still to request and
      0.00 is uncovered.

      Funder  Status    Ceiling  Requested  Of which overhead  Unused
      Alder   Planned    100.00     100.00               0.00    0.00
      Birch   Planned    600.00     500.00               0.00  100.00
      Cedar   Pending    600.00     400.00               0.00  200.00
      Total            1,300.00   1,000.00               0.00  300.00

      Funders to update
      -----------------
      - Tell Cedar that Birch has gone from 600.00 to 500.00.
      - Send Cedar its new page. Other funding has changed for Rent (Core).

      By cost
      -------
      Cost           Full cost  Requested   Gap
      Rent (Core)       400.00     400.00  0.00
      Worker (Core)     600.00     600.00  0.00
      Total           1,000.00   1,000.00  0.00

      By month
      --------
      Month     Full cost  Requested   Gap
      Jan 2027   1,000.00   1,000.00  0.00
      Total      1,000.00   1,000.00  0.00
      """)
  })
}

// The club's cost is in Travel, and the trustees' is in Governance, which is overhead.
fn travel_budget(club: Str, trustees: Str) -> Text {
  """
    charity: Oak
    categories: Travel, Governance
    cost: {club}
      project: Club
      category: Travel
      2027-04: 100
    cost: {trustees}
      project: Core
      category: Governance
      2027-04: 900
    funder: Alder
      period: 2027-04
      ceiling: 5,000
      heading: Activities = Travel
      overhead heading: Running costs = Governance
      overhead limit: 10% of direct costs

    """
}

test "a cost that's named like another category can't get round a limit on overhead"
    with scenarios {
  with_tool(() => {
    expect run_round(1, [travel_budget(club: "Minibus", trustees: "Travel")]) == refusal(
      `line 14: "Travel" could mean the cost Travel (Core), or a category that it isn't in, so rename one of them`
    )
    expect read_file("round-1/private/gaps.txt") is none
    expect run_round(1, [travel_budget(club: "Travel", trustees: "Trustee travel")]) == printed(
      "Of 1,000.00 in costs, 110.00 is requested and 890.00 is uncovered. No other division covers more."
    )
  })
}
