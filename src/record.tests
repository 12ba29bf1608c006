import ./budget { Budget, Funder }
import ./samples { cost, funder }

fn sample() -> Record {
  whole = Budget {
    charity: "Riverside",
    costs: [
      cost("Rent", 40),
      cost("Pay", 100, "2027-03"),
      cost("Pay", 100, "2027-04"),
      cost("Pay", 100),
      cost("Pay", 100, "2027-03", project: "Garden"),
    ],
    funders: [
      Funder { ..funder(500, "pay", "rent"), name: Name(`Café "Ash"`) },
      Funder { ..funder(500, "pay"), name: Name("Elm") },
    ],
  }

  shares: List<List<Amount>> = [[5, 0], [70, 0], [0, 0], [0.01, 0], [9, 0]]
  Record(Plan.checked(whole, shares) else panic("it's valid"))
}

// Folders are kept for years, so later versions have to go on reading this.
const saved = concat([
  `{"funders":[{"name":"Café \"Ash\"","items":[`,
  `{"name":"Rent","project":"Club","is_overhead":true,"months":[["2027-06",5.00]]},`,
  `{"name":"Pay","project":"Club","is_overhead":false,"months":[["2027-03",70.00],["2027-06",0.01]]},`,
  `{"name":"Pay","project":"Garden","is_overhead":false,"months":[["2027-03",9.00]]}]},`,
  `{"name":"Elm","items":[]}]}`,
  "\n",
  `{"sha256":"34cc4f6bf3f9eecc3ede865c09f88164d74bf2c8b0815ba40ca548dacb785fcd"}`,
  "\n",
])

test "a record has each share by funder, cost and month, and reads back" {
  expect sample().encode().bytes == saved
  expect decode(saved) == sample()
}

test "a record that's cut short, added to or changed anywhere is damaged" {
  for at in 0..saved.size {
    var changed = copy saved
    changed[at] ^= 1
    expect decode(changed) is none and decode(saved[..at]) is none
  }

  expect decode(concat([saved, saved])) is none
}

test "something else with a true checksum isn't a record" {
  other = each("", "[]", "\{}", `{"funders":[{"name":"Elm"}]}`)
  expect decode("{other}\n{checksum_line(other)}") is none
}
