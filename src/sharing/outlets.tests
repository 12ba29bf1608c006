test "every outlet has a number of its own, which is where its capacity is" {
  outlet = Outlet { funder_at: each(0..2), kind: each(Kind.all) }
  asks = [Ask { direct: 1, overhead: 2 }, Ask { direct: 3, overhead: 4 }]
  expect numbered(outlet.number()) == outlet
  expect capacities(asks) == [1, 2, 3, 4]
  expect capacities(asks)[outlet.number()] == asks[outlet.funder_at].of_kind(outlet.kind)
}
