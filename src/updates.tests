fn totals(amounts: [(Str, Money)]) -> List<Total> {
  amounts.map(((name, amount)) => Total { funder: Name(name), amount })
}

test "lists the others that are new, changed or gone, and no one else" {
  before = totals([("Gone", 7), ("Idle", 0), ("Me", 9), ("Same", 5), ("Cut", 4), ("Lost", 3)])
  today = totals([("New", 2), ("SAME", 5), ("Cut", 3.99), ("me", 1), ("Lost", 0), ("Spare", 0)])
  expect changes(Name("ME"), before, today).map(each => "{each.funder.text} {each.was} {each.now}")
    == ["New 0.00 2.00", "Cut 4.00 3.99", "Lost 3.00 0.00", "Gone 7.00 0.00"]
}
