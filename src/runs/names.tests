// Whole runs that try the lists, exclusions and names that could be misread.
import server/scenarios { read_file }
import /src/main { with_tool }
import ./helpers { cost, funder, printed, refusal, run_round, saved_text }

const manager = cost("Manager", "Club", "2027-04: 500", category: "Salaries")
const misspelled = cost("Worker", "Club", "2027-04: 1,000", category: "Salarys")
const minibus = cost("Minibus", "Club", "2027-04: 300", category: "Travel")
const part_time = cost("Worker", "Club", "2027-04: 500", category: "Part-time staff")
const club_rent = cost("Rent", "Club", "2027-04: 300")

// The only funder pays for all of the club but this.
fn alder_excluding(names: Str) -> Text {
  funder("Alder", "2027-04", ["ceiling: 5,000", "heading: Delivery = Club", "excludes: {names}"])
}

test "with lists, a wrong or forgotten name can't get round an exclusion" with scenarios {
  with_tool(() => {
    expect run_round(1, [
      "categories: Salaries, Travel",
      misspelled,
      manager,
      alder_excluding("Salaries"),
    ]) == refusal(`line 5: "Salarys" isn't on your list of categories`)
    expect run_round(1, [
      "categories: Salaries",
      manager,
      cost("Caretaker", "Club", "2027-04: 400"),
      alder_excluding("Salaries"),
    ])
      == refusal(
        `line 7: "Caretaker" isn't on your list of categories, so list it or give it a "category:" line`
      )
    expect run_round(1, [
      "categories: Salaries, Travel\nprojects: Club, Garden",
      manager,
      minibus.replace("Club", "Travel"),
      alder_excluding("Salaries"),
    ]) == refusal(`line 9: "Travel" isn't on your list of projects`)
    expect run_round(1, ["categories: Salaries", manager, alder_excluding("Equipment")])
      == refusal(`line 11: no cost, category or project is called "Equipment"`)
    expect read_file("round-1/private/gaps.txt") is none
  })
}

test "costs that are on the lists are shared out as usual" with scenarios {
  with_tool(() => {
    expect run_round(1, [
      "categories: salaries, Travel\nprojects: CLUB, Garden\ncategories: Rent, Equipment",
      misspelled.replace("Salarys", "Salaries"),
      minibus,
      cost("Rent", "Club", "2027-04: 200"),
      alder_excluding("Salaries"),
    ])
      == printed(
        "Of 1,500.00 in costs, 500.00 is requested and 1,000.00 is uncovered. No other division covers more."
      )
  })
}

test "without a list of categories, any category is accepted" with scenarios {
  with_tool(() => {
    expect run_round(1, ["projects: Club", misspelled, manager, alder_excluding("Salaries")])
      == printed(
        "Of 1,500.00 in costs, 1,000.00 is requested and 500.00 is uncovered. No other division covers more."
      )
  })
}

test "a listed name can be excluded before any cost has it" with scenarios {
  with_tool(() => {
    expect run_round(1, ["categories: Salaries, Equipment", manager, alder_excluding("Equipment")])
      == printed("Of 500.00 in costs, 500.00 is requested and 0.00 is uncovered.")
  })
}

test "a page names each exclusion once, and one that has no cost as it's listed" with scenarios {
  with_tool(() => {
    lists = "categories: Part-time staff, Rent, Equipment\nprojects: Club, Garden"
    expect run_round(1, [
      lists,
      part_time,
      club_rent,
      alder_excluding("equipment, Garden, Rent, rent"),
    ])
      == printed(
        "Of 800.00 in costs, 500.00 is requested and 300.00 is uncovered. No other division covers more."
      )
    expect saved_text("round-1/applications/alder.txt")
      .contains("we ask for nothing toward: Equipment, Garden, Rent.\n")
  })
}

test "a listed near miss of a cost's category can't be excluded in its place" with scenarios {
  with_tool(() => {
    lists = "categories: Part-time staff, Part time staff, Rent"
    expect run_round(1, [lists, part_time, club_rent, alder_excluding("Part time staff")])
      == refusal(
        `line 14: "Part time staff" differs from "Part-time staff" only in spacing, punctuation or accents, so retype one of them`
      )
    expect read_file("round-1/private/gaps.txt") is none
  })
}

test "a cost that's named like another category can't get round a limit on overhead"
    with scenarios {
  lists = "categories: Travel, Governance"
  club = cost("Minibus", "Club", "2027-04: 100", category: "Travel")
  trustees = cost("Travel", "Core", "2027-04: 900", category: "Governance")
  alder = funder("Alder", "2027-04", [
    "ceiling: 5,000",
    "heading: Activities = Travel",
    "overhead heading: Running costs = Governance",
    "overhead limit: 10% of direct costs",
  ])

  with_tool(() => {
    expect run_round(1, [lists, club, trustees, alder]) == refusal(
      `line 14: "Travel" could mean the cost Travel (Core), or a category that it isn't in, so rename one of them`
    )
    expect read_file("round-1/private/gaps.txt") is none
    expect run_round(1, [
      lists,
      club.replace("Minibus", "Travel"),
      trustees.replace("Travel", "Trustee travel"),
      alder,
    ])
      == printed(
        "Of 1,000.00 in costs, 110.00 is requested and 890.00 is uncovered. No other division covers more."
      )
  })
}

test "a heading takes a cost that's named like a listed category with no costs" with scenarios {
  with_tool(() => {
    expect run_round(1, [
      "categories: Travel, Governance",
      cost("Travel", "Core", "2027-04: 900", category: "Governance"),
      cost("Audit", "Core", "2027-04: 300", category: "Governance"),
      funder("Alder", "2027-04", [
        "ceiling: 5,000",
        "heading: Activities = Travel",
        "overhead heading: Running costs = Governance",
        "overhead limit: 75.50",
      ]),
    ])
      == printed(
        "Of 1,200.00 in costs, 975.50 is requested and 224.50 is uncovered. No other division covers more."
      )
  })
}
