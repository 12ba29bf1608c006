import ./samples { month }

fn sample() -> List<Block> {
  rows = [Row { labels: ["Café, bar"], amounts: [1200.5] }, Row { labels: ["=1+1"], amounts: [3] }]
  grid = Table { header: ["Heading", "Cost"], label_columns: 1, rows }
  [:title("Budget"), :grid(grid.with_total()), :paragraph("Notes"), :bullet("One")]
}

test "plain text lines up its columns" {
  expect as_text(sample()) == """
    Budget
    ------
    Heading        Cost
    Café, bar  1,200.50
    =1+1           3.00
    Total      1,203.50

    Notes
    - One

    """
}

test "a spreadsheet gets plain numbers, and no formulas" {
  expect as_csv(sample()).split_text("\r\n") == [
    "\u{feff}Budget",
    "Heading,Cost",
    `"Café, bar",1200.50`,
    `"'=1+1","3.00"`,
    "Total,1203.50",
    `""`,
    "Notes",
    "One",
    "",
  ]
}

test "months are joined only where they follow one another" {
  expect month_runs(["2027-11", "2027-12", "2028-01", "2028-03"].map(text => month(text)))
    == "Nov 2027 to Jan 2028, Mar 2028"
}
