import ./samples

test "each funder gets a file name of its own, which stays in its folder" {
  names: List<Text> = [
    "St. Anne's",
    "St Anne s",
    "../..",
    "Crédit Mutuel",
    "st-anne-s-2",
    "é".repeat(300),
  ]
  funders = names.map(name => Funder { ..samples.funder(1, "pay"), name: budget.Name(name) })
  expect distinct_stems(funders)
    == ["st-anne-s", "st-anne-s-2", "funder", "crédit-mutuel", "st-anne-s-2-2", "é".repeat(40)]
}
