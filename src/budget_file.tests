import unicode
import ./budget { Amount, Award, Funder, Heading, ItemKey, Name, Sent, Status }
import ./samples { month }

const sample = """
  charity: Riverside
  currency: GBP

  cost: Rent
    project: Core
    2027-03: 50
    2027-01 to 2027-02: 100 a month

  funder: Alder
    period: 2027-02 to 2028-01
    ceiling: 1,000
    heading: Staff, and travel = PAY
    overhead heading: Premises = rent
    overhead limit: 10% of direct costs
    projects: core, youth club
    excludes: Youth  Club

  # A cost may come after a funder that names it.
  cost: Worker
    project: Youth club
    category: Pay
    note: Tuesdays: 3 hours
    2027-01 to 2027-03: 100 in total
  """

test "reads every part of a budget" {
  found = read(sample)
  expect found.charity == "Riverside" and found.currency == "GBP"
  expect found.costs.map(cost => "{cost.item.category.text} {cost.month} {cost.amount}") == [
    "Rent 2027-01 100.00",
    "Rent 2027-02 100.00",
    "Rent 2027-03 50.00",
    "Pay 2027-01 33.34",
    "Pay 2027-02 33.33",
    "Pay 2027-03 33.33",
  ]
  expect found.costs[3].item.note == "Tuesdays: 3 hours"
  expect found.funders == [
    Funder {
      name: Name("Alder"),
      period: budget.Period { first: month("2027-02"), last: month("2028-01") },
      year_start: 2,
      ceiling: 1000,
      overhead_limit: :of_direct(1000),
      headings: [
        Heading { title: "Staff, and travel", is_overhead: false, covers: ["pay"] },
        Heading { title: "Premises", is_overhead: true, covers: ["rent"] },
      ],
      projects: ["core", "youth club"],
      exclusions: [Name("Youth club")],
    },
  ]
}

expect read(sample.replace("ceiling", "Year starts: April\nceiling")).funders[0].year_start == 4
expect read("\u{feff}" + sample.replace("\n", "\r\n").replace(" ", "\u{a0}")) == read(sample)

test "several lines of exclusions or projects add up" {
  more = sample.replace("# A", "excludes: Rent, pay\nprojects: Core\n# A").replace("core, ", "")
  expect read(more).funders[0].exclusions == [Name("Youth club"), Name("Rent"), Name("Pay")]
  expect read(more).funders[0].projects == ["youth club", "core"]
}

test "only a # at the start of a line makes a comment" {
  numbered = sample.replace("Worker", "Van #2").replace("Youth  Club", "van #2\n  # excludes: Rent")
  expect read(numbered).funders[0].exclusions == [Name("Van #2")]
}

fn mistake_after(from: Str, to: Str) -> Text {
  _ = read(sample.replace_first(from, to)) catch e { return "{e.line else 0}: {e.message}" }
  "no mistake"
}

test "a comment after a category doesn't make a new category" {
  commented =
    sample.replace("category: Pay", "category: Pay  # part-time").replace("= PAY", "= worker")
  expect read(commented) fails Mistake {
    line: 21,
    message: "a comment needs a line of its own, so move it or leave out the #",
  }
}

test "a comment at the end of any line is refused" {
  // Nothing here is named twice, so no other line can give the mistake away.
  lines: List<Text> = [
    "charity: Riverside",
    "currency: GBP",
    "cost: Rent",
    "project: Core",
    "2027-01: 5",
    "cost: Worker",
    "project: Club",
    "category: Pay",
    "note: Tuesdays",
    "2027-01: 5",
    "funder: Alder",
    "period: 2027-01",
    "ceiling: 9",
    "heading: All = core",
    "heading: Travel",
  ]
  expect read(lines.join("\n")).costs.size == 2
  at = each(0..lines.size)
  var commented = copy lines
  commented[at].add(each(" # private", "\t#\tprivate", "\u{a0}## private", " #"))
  expect read(commented.join("\n")) fails Mistake { line: at + 1, .. }
}

test "a misspelled term is refused, and not ignored" {
  expect mistake_after("Youth  Club", "Yuoth club")
    == `16: no cost, category or project is called "Yuoth club"`
  expect mistake_after("core,", "rent,") == `15: no project is called "rent"`
  expect mistake_after("= PAY", "= wages") == `12: no cost, category or project is called "wages"`
  expect mistake_after("excludes", "exclude")
    .starts_with(`16: "exclude" doesn't belong in a funder`)
  expect mistake_after("note", "excludes").starts_with(`22: "excludes" doesn't belong in a cost`)
  expect mistake_after("overhead heading", "heading")
    .starts_with("14: the limit applies to nothing")
}

test "a heading with no list can't let overhead slip past its limit" {
  expect read(sample.replace("Premises = rent", "Rent")).funders[0].headings[1].covers == ["rent"]
  expect mistake_after("Premises = rent", "Premises")
    .starts_with("14: the limit applies to nothing")
}

test "a misspelled overhead heading is refused, even beside one that has costs" {
  expect mistake_after(
    "heading: Staff, and travel = PAY",
    "heading: All = youth club\noverhead heading: Wokrer",
  )
    == `13: no cost, category or project is called "Wokrer", so the limit on overhead would miss it. List its costs after an =, or if it has none, use "heading:"`
}

test "a heading with no list covers the cost, category or project that has its title" {
  cost = cost_with(each("cost", "category", "project"), "Travel", "One")
  label = each("heading", "overhead heading")
  found = read("charity: A\n{cost}{alder}{label}: TRAVEL")
  expect found.funders[0].headings
    == [Heading { title: "TRAVEL", is_overhead: label != "heading", covers: ["travel"] }]
}

test "without a limit, an overhead heading may have no costs" {
  found = read(sample.replace("overhead limit: 10% of direct costs", "overhead heading: Audit"))
  expect found.funders[0].headings[2] == Heading { title: "Audit", is_overhead: true, covers: [] }
}

test "nothing can be given twice" {
  expect mistake_after("2027-03: 50", "2027-02: 50") == "7: Rent already has an amount for 2027-02"
  expect mistake_after("Worker\n  project: Youth club", "RENT\nproject: Core")
    == "19: Core already has a cost called RENT"
  expect mistake_after("= rent", "= rent, pay") == `13: "pay" is already under Staff, and travel`
  expect mistake_after("Premises", "staff, and travel")
    == "13: there's already a heading called staff, and travel"
  expect mistake_after("projects: core, youth club", "ceiling: 5")
    == `15: "ceiling" was already given on line 11`
  expect mistake_after("# A", "funder: ALDER\nperiod: 2027-01\nceiling: 5\nheading: All = core\n#")
    == "18: there's already a funder called ALDER"
}

test "a cost of any size is kept, even nothing" {
  amount: Amount = each(0, 0.01, 999_999_999_699.99)
  expect read(sample.replace("2027-03: 50", "2027-03: {amount}")).costs[2].amount == amount
}

test "two projects may each have a cost of the same name" {
  costs = read(sample.replace("Worker", "Rent")).costs
  expect costs.map(cost => cost.item.key())
    == List.filled(3, ItemKey { name: "rent", project: "core" })
      + List.filled(3, ItemKey { name: "rent", project: "youth club" })
}

test "a pasted name can't slip past an exclusion, or repeat a cost" {
  pasted = each("Youth\u{202f}club", "Youth \u{200b}club")
  again = "{sample}\ncost: Worker\nproject: {pasted}\n2027-02: 5"
  expect read(again) fails Mistake { line: 24, .. }

  found = read(again.replace_first("Worker", "Helper").replace("projects:", "#"))
  expect found.funders[0].place(found.costs[6]) == :refused(:excluded)
}

test "a name with another kind of hyphen, or one more space, isn't taken for a new one" {
  (typed, again) = each(("Drop-in", "Drop\u{2011}in"), ("Food/drink", "Food / drink"))
  first =
    sample.replace("Youth club", typed).replace("Youth  Club", typed).replace("projects:", "#")
  expect read("{first}\ncost: Helper\nproject: {again}\ncategory: Pay\n2027-02: 5") fails Mistake {
    line: 24,
    message: "\"{again}\" differs from \"{typed}\" only in spacing, punctuation or accents, so retype one of them",
  }
}

// Ways to write "Drop-in café": with every punctuation mark and space that Unicode has, and more.
fn respellings() -> List<Text> {
  var found: List<Text> = ["Dropin café", "Drop - in café.", "Drop-in cafe", "Ｄrop-in café"]
  for kind in ["P", "Sk", "Zs"] {
    for range in (unicode.property_ranges(kind) else panic("that's a category")).chunks(2) {
      for code in range[0]..=range[1] {
        if Char.of(u32(code)) is some(mark) { found.push("Drop{mark}in café") }
      }
    }
  }

  found + ["Drop\u{2212}in café", "Drop\u{2bc}in café"]
}

// A cost that has `name` as its own name, its category or its project.
fn cost_with(label: Str, name: Str, otherwise: Str) -> Text {
  lines = ["cost", "category", "project"].map(
    each => "{each}: {if each == label { name } else { otherwise }}"
  )
  "{lines.join("\n")}\n2027-01: 5\n"
}

const alder = "funder: Alder\nperiod: 2027-01\nceiling: 99\n"

test "however a name is spaced, punctuated or accented, what's excluded isn't charged" {
  first = cost_with(each("cost", "category", "project"), "Drop-in café", "One")
  label = each("cost", "category", "project")
  terms = "{alder}heading: All = one, two\nexcludes: Drop-in café"
  for again in respellings() {
    found = read("charity: A\n{first}{cost_with(label, again, "Two")}{terms}") catch _ { continue }
    expect not found.costs.any(cost => found.funders[0].can_pay(cost))
  }
}

test "however a listed name is spaced, punctuated or accented, excluding it misses no cost" {
  cost = cost_with(each("cost", "category", "project"), "Drop-in café", "One")
  for again in respellings() {
    lists = "categories: Drop-in café, One, {again}\n"
    found = read("charity: A\n{lists}{cost}{alder}heading: All = one\nexcludes: {again}") catch _ {
      continue
    }

    // A comma makes two names of it, which are both listed.
    expect again.has(',') or not found.funders[0].can_pay(found.costs[0])
  }
}

test "however a name is spaced, punctuated or accented, no cost or funder is there twice" {
  cost = "cost: Drop-in café\nproject: Club\n2027-01: 5\n"
  funder = "{alder.replace("Alder", "Drop-in café")}heading: All = club\n"
  expect read("charity: A\n{cost}{funder}").costs.size == 1
  twice = each(cost, funder)
  for again in respellings() {
    expect read("charity: A\n{cost}{funder}{twice.replace("Drop-in café", again)}") fails Mistake {
      ..,
    }
  }
}

test "however its title is spaced, punctuated or accented, a heading doesn't lose its costs" {
  cost = cost_with(each("cost", "category", "project"), "Drop-in café", "One")
  for again in respellings() {
    found = read("charity: A\n{cost}{alder}heading: {again}\nheading: Other = one") catch _ {
      continue
    }

    expect found.funders[0].headings[0].covers == ["drop-in café"]
  }
}

test "names that differ in a letter, a number or a symbol stay apart" {
  (one, other) = each(("Room 1.1", "Room 11"), ("Age 16", "Age 16+"), ("🎨", "🎭"), ("कल", "काल"))
  costs = cost_with("category", one, "One") + cost_with("category", other, "Two")
  found = read("charity: A\n{costs}{alder}heading: {other}\nheading: Rest = one\nexcludes: {one}")
  expect found.costs.map(cost => found.funders[0].place(cost)) == [:refused(:excluded), :under(0)]
}

test "a heading with a list may spell its title in the funder's own way" {
  cost = cost_with("category", "Childcare", "One")
  found = read("charity: A\n{cost}{alder}heading: Child care = Childcare")
  expect found.funders[0].can_pay(found.costs[0])
}

// The sample's costs are Rent, which is its own category and is in Core, and Worker, which is Pay
// and is in Youth club. The lists begin on line 3, which is blank in the sample.
fn with_lists(lists: Str) -> Text { sample.replace_first("GBP\n", "GBP\n{lists}") }

test "lists that have every cost's category and project change nothing" {
  lists = each(
    "categories: Rent, Pay",
    "projects: Core, Youth club",
    "Categories: PAY\nprojects: youth\u{a0} club\ncategories: rent\nprojects: Co\u{200b}re",
    "categories: Rent, Pay, Travel, pay, Pay.\nprojects: Garden, Core, Youth club, Youth-club",
  )
  expect read(with_lists(lists)) == read(sample)
}

test "a category or project that isn't listed is refused on its own line" {
  (lists, line, message) = each(
    ("categories: Rent, Pays", 21, `"Pay" isn't on your list of categories`),
    ("categories: Rent, Worker, Youth club", 21, `"Pay" isn't on your list of categories`),
    ("projects: Core, Youth-club", 20, `"Youth club" isn't on your list of projects`),
    ("projects: Rent, Youth club", 5, `"Core" isn't on your list of projects`),
    (
      "categories: Pay, Core",
      4,
      `"Rent" isn't on your list of categories, so list it or give it a "category:" line`,
    ),
  )
  expect read(with_lists(lists)) fails Mistake { line, message }
}

test "neither list stands in for the other" {
  expect read(with_lists("categories: Rent\nprojects: Core, Youth club, Pay")) fails Mistake {
    line: 22,
    ..,
  }

  expect read(with_lists("categories: Rent, Pay, Core\nprojects: Youth club")) fails Mistake {
    line: 6,
    ..,
  }
}

test "an unlisted name is reported before what follows from it" {
  // Without the list, the first would be blamed on the funder, and the second on the cost's line.
  listed = with_lists("categories: Rent, Pay")
  typed = each("Paye", "Rent.")
  expect read(listed.replace("category: Pay", "category: {typed}")) fails Mistake {
    line: 21,
    message: "\"{typed}\" isn't on your list of categories",
  }
}

test "of two mistakes in lines of names, the same one is always reported" {
  malformed = "expected names with commas between them"
  expect mistake_after("core, youth club", "Garden\nprojects: a,,b")
    == `15: no project is called "Garden"`
  expect mistake_after("Youth  Club", "Garden\nexcludes: a,,b") == "17: {malformed}"
  expect mistake_after("GBP", "GBP\nprojects: a,,b\ncategories: a,,b") == "4: {malformed}"
}

test "an exclusion that no cost has is spelled as it's first listed, on either list" {
  lists: List<Text> = ["categories: Rent, Pay", "projects: Core, Youth club"]
  first = each(0, 1)
  listed = with_lists("{lists[first]}, VAN, Van\n{lists[1 - first]}, van")
  expect read(listed.replace("Youth  Club", "vAN")).funders[0].exclusions == [Name("VAN")]
}

test "a funder's headings and projects can't name what's only on a list" {
  listed = with_lists("categories: Rent, Pay, Travel\nprojects: Core, Youth club, Garden")
  (from, to, line) = each(("= PAY", "= Travel", 13), ("core, youth club", "Garden", 16))
  expect read(listed.replace(from, to)) fails Mistake { line, .. }
}

test "a list that's malformed or misplaced is refused, and not ignored" {
  label = each("categories", "projects")
  expect read(with_lists("{label}: {each("", "Pay,, Rent", "Pay = Rent")}")) fails Mistake {
    line: 3,
    ..,
  }

  expect mistake_after("note", label).starts_with("22: \"{label}\" doesn't belong in a cost")
}

test "an unusual line break can't hide an exclusion in the line before it" {
  stray = each("\r", "\u{b}", "\u{c}", "\u{85}", "\u{2028}", "\u{2029}")
  expect mistake_after("excludes", "{each("# Their terms", "heading: Other")}{stray}excludes")
    == "16: the line has an unusual line break in it, so retype it"
  expect read(sample.replace("\n", "{stray}\n")) == read(sample)
}

test "what's missing is named" {
  expect mistake_after("charity", "#") == `0: there's no "charity:" line`
  expect mistake_after("project: Core", "") == `4: Rent needs a "project:" line`
  expect mistake_after("ceiling", "#") == `9: Alder needs a "ceiling:" line`
  expect mistake_after("2027-01 to 2027-03", "#")
    == `19: Worker needs a line such as "2027-04: 500"`
  expect mistake_after(" = PAY\n  overhead heading: Premises = rent", "")
    == `9: Alder needs a line such as "heading: Staff = salaries"`
  expect mistake_after("Premises", "") == "13: the heading needs a title"
  expect mistake_after("GBP", "") == `2: nothing follows "currency:"`
  expect mistake_after("currency:", "currency") == "2: expected a label, a colon and a value"
  expect read("charity: A") fails Mistake { line: none, message: `there's no "cost:" line` }
  expect read(sample.cut_text("funder").0) fails Mistake {
    line: none,
    message: `there's no "funder:" line`,
  }
}

test "a bad value is reported on its line" {
  expect mistake_after("1,000", "1,00")
    == `11: expected an amount such as 1,250.50, but found "1,00"`
  expect mistake_after("GBP", "\u{1b}[2J") == "2: the line has a control character"
  expect mistake_after("100 a", "999,999,999,999 a")
    == "4: the costs add up to more than 999,999,999,999.99"
}

test "a damaged file is read or refused, and never causes a panic" (position: u16, new_byte: u8?) {
  var bytes = copy sample.bytes
  at = Int(position) % bytes.size
  if new_byte is some(byte) { bytes[at] = byte } else { bytes.truncate(at) }
  _ = read(bytes.utf8_lossy()) catch _ { return }
}

fn status_after(lines: Str) -> Status {
  read(sample.replace("  ceiling", "{lines}\nceiling")).funders[0].status
}

test "sent and decision give a funder's status" {
  sent = Sent { folder: "../Round 1", line: 11 }
  expect status_after("") == :planned
  expect status_after("sent: ../Round 1") == :pending(sent)
  expect status_after("Sent: ../Round 1\ndecision: awarded")
    == :awarded(sent, Award { amount: none, line: 12 })
  expect status_after("sent: ../Round 1\ndecision: Awarded  9,000.5")
    == :awarded(sent, Award { amount: 9000.50, line: 12 })
  expect status_after(each("decision: declined", "decision: DECLINED\nsent: gone")) == :declined
}

test "a decision that's unclear, repeated, zero or never sent is refused at its line" {
  (lines, start) = each(
    ("sent: a\ndecision: won", `expected "awarded", "awarded 9,000" or "declined"`),
    ("sent: a\ndecision: declined 500", `expected "awarded"`),
    ("sent: a\ndecision: awarded -5", "expected an amount"),
    ("sent: a\ndecision: awarded 0.00", "an award can't be zero"),
    ("\ndecision: awarded{each("", " 5")}", `an award needs a "sent:" line`),
    ("sent: a\nsent: b\ndecision: declined", `"sent" was already given on line 11`),
    ("decision: declined\ndecision: declined", `"decision" was already given on line 11`),
  )
  expect mistake_after("  ceiling", "{lines}\nceiling").starts_with("12: {start}")
}

test "a minimum is an amount up to the ceiling, and 0 is the same as none" {
  expect read(sample.replace("ceiling", "Minimum: 1,000\nceiling")).funders[0].minimum == 1000
  expect read(sample.replace("ceiling", "minimum: 0\nceiling")) == read(sample)
}

test "a minimum that's too large, repeated or unclear is refused at its line" {
  (lines, message) = each(
    ("\nminimum: 1,000.01", "the minimum of 1,000.01 is above the ceiling of 1,000.00"),
    ("minimum: 0\nminimum: 0", `"minimum" was already given on line 11`),
    ("\nminimum: 5%", `expected an amount such as 1,250.50, but found "5%"`),
  )
  expect mistake_after("  ceiling", "{lines}\nceiling") == "12: {message}"
}

// A cost in a world with so few names that they're often shared.
type Word = travel | club | core
type Drawn { name: Word, category: Word?, project: Word }

fn Drawn.lines(self) -> Text {
  category = if @category is some(word) { "category: {word.name}\n" } else { "" }
  "cost: {@name.name}\nproject: {@project.name}\n{category}2027-01: 5\n"
}

// Leaves out any cost that's already in its project.
fn without_repeats(drawn: [Drawn]) -> List<Drawn> {
  Map.of(drawn, cost => ((cost.name, cost.project), cost)).values()
}

// Returns the positions of the costs that a word stands for as a cost, as a category and as a
// project, leaving out any of those that it isn't.
fn meanings(word: Word, costs: [Drawn]) -> List<Set<Int>> {
  var found = List.filled(3, Set<Int>())
  is_category = costs.any(cost => cost.category == word)
  for at, cost in costs {
    if cost.name == word { found[0].add(at) }
    if is_category and (cost.category else cost.name) == word { found[1].add(at) }
    if cost.project == word { found[2].add(at) }
  }

  found.filter(meaning => meaning.size > 0)
}

test "a heading may use a name exactly when each of its meanings lies within the next" (
  drawn: [Drawn; 3],
) {
  costs = without_repeats(drawn[..each(1..=3)])
  word = each(Word.all)
  nested = meanings(word, costs)
  if nested.is_empty() { return }
  heading = each("heading: ", "overhead heading: ", "heading: Line = ", "heading: Line = other, ")
  text = "charity: A\n{alder}{heading}{word.name.upper_ascii()}\n{cost_with("cost", "other", "else")}{costs.map(cost => cost.lines()).join("")}"
  if [1, 2].all(at => at >= nested.size or nested[at].has_all(nested[at - 1])) {
    expect read(text).funders[0].headings[0].covers.has(word.name)
  } else {
    expect read(text) fails Mistake { line: 5, .. }
  }

  // Only a name that a heading uses has to be clear.
  unused = "heading: {word.name} = other\nexcludes: {word.name}\n#"
  expect read(text.replace_first(heading, unused)).funders[0].exclusions == [Name(word.name)]
}

test "if the headings are by category, no cost goes under another category's" (drawn: [Drawn; 3]) {
  costs = without_repeats(drawn[..each(2, 3)].map(cost => Drawn {
    ..cost,
    category: cost.category else cost.name,
  }))

  categories = Set.of(costs.filter_map(cost => cost.category?.name)).keys()
  headings = categories.map(name => "heading: {name}\n").join("")
  found = read("charity: A\n{alder}{headings}{costs.map(cost => cost.lines()).join("")}") catch _ {
    return
  }

  funder = found.funders[0]
  for cost in found.costs {
    expect funder.place(cost) is :under(at) and funder.headings[at].title == cost.item.category.text
  }
}

test "a name that could mean a project is refused with both of its meanings" {
  (label, meaning) =
    each(("cost", "the cost Garden (One)"), ("category", "the category of One (One)"))
  costs = cost_with(label, "Garden", "One") + cost_with("project", "Garden", "Two")
  expect read("charity: A\n{alder}heading: Outdoors = garden\n{costs}") fails Mistake {
    line: 5,
    message: "\"Garden\" could mean {meaning}, or a project that it isn't in, so rename one of them",
  }
}

test "costs may share a name with each other, though one has no category" {
  costs = "cost: Worker\nproject: Garden\n2027-01: 5\n{cost_with("cost", "Worker", "Club")}"
  found = read("charity: A\n{each("", "categories: Worker, Club\n")}{costs}{alder}heading: Worker")
  expect found.costs.all(cost => found.funders[0].can_pay(cost))
}
