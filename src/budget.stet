// A charity's costs and its funders' terms, and the rules for what each funder can be charged.
import time { YearMonth }
import unicode

pub type Money = Decimal(2)

// This is far above any charity's budget. It keeps sums of cents well inside an Int.
pub const max_amount: Money = 999_999_999_999.99

pub type Amount = Money where 0 <= it <= max_amount

// A percentage in hundredths, so that 12.5% is 1,250.
pub type BasisPoints = Int where 0 <= it <= 10_000

// A name as it was typed. Names are compared by key, so that "Rent" and "rent" are the same.
pub data Name { text: Text, key: Text }

// Pasting from a form or a word processor brings in odd spaces, invisible marks and curly
// apostrophes. If those made a different name, an exclusion would miss a cost that looks the same.
pub fn Name.new(typed: Str) -> Name {
  var visible = ""
  for c in typed.chars {
    if unicode.is_default_ignorable(c) { continue }
    visible.push_char(if c is '‘' | '’' { '\'' } else { c })
  }

  Name { text: typed, key: unicode.name_key(unicode.words(visible).join(" ")) }
}

// Whether this is a space, a punctuation mark or an accent, or is typed in place of one.
fn is_trimming(c: Char) -> Bool {
  c.is_space()
    or unicode.category(c).label.starts_with("P")
    or unicode.category(c) is :modifier_symbol
    or c is '\u{2b9}'..='\u{2ff}' | '\u{2212}'  // other apostrophes, and the minus sign
    or c is '\u{300}'..='\u{36f}' | '\u{3099}' | '\u{309a}'  // accents, on letters and on kana
}

// The name without its spaces, punctuation and accents, except that 1.1 stays apart from 11. Names
// with the same outline are probably one name, but that's too much of a guess to use as a key.
pub fn Name.outline(self) -> Text {
  var outline = ""
  for piece in unicode.split_where(unicode.nfkd(@key), is_trimming) {
    if piece.is_empty() { continue }
    if outline.bytes.last() is some(last) and last.is_digit() and piece[0].is_digit() {
      outline.push(' ')
    }

    outline.add(piece)
  }

  outline
}

// A run of months, which includes both ends.
pub data Period { first: YearMonth, last: YearMonth } where first <= last

pub fn Period.has(self, month: YearMonth) -> Bool { @first <= month and month <= @last }

// Something that the charity pays for.
pub data Item { name: Name, project: Name, category: Name, note: Text = "" }

// Two projects may each have a cost of the same name, so it takes the keys of both names to tell
// items apart.
pub data ItemKey { name: Text, project: Text }

pub fn Item.key(self) -> ItemKey {
  claim result.name == @name.key and result.project == @project.key

  ItemKey { name: @name.key, project: @project.key }
}

pub spec fn is_same_item(one: Item, other: Item) -> Bool {
  one.name.key == other.name.key and one.project.key == other.project.key
}

// What an item costs in one month. This is the unit that's shared out among the funders.
pub data Cost { item: Frozen<Item>, month: YearMonth, amount: Amount }

// A line of a funder's form. `covers` has the keys of items, categories and projects.
pub data Heading { title: Text, is_overhead: Bool, covers: List<Text> }

pub type OverheadLimit =
  | unlimited
  | fixed(Amount)
  | of_direct(BasisPoints)   // a share of the direct costs that are requested
  | of_request(BasisPoints)  // a share of the whole request, including the overhead

// The folder that an application was sent from, and the line of the budget file that names it.
pub data Sent { folder: Text, line: Int }

pub type AwardedAmount = Amount where it > 0

// `amount` is none for an award in full. `line` is that of the decision.
pub data Award { amount: AwardedAmount?, line: Int }

// How far a funder's application has got.
pub type Status = planned | pending(Sent) | awarded(Sent, Award) | declined

pub table Status.label(self) -> Str {
  :planned       => "Planned"
  :pending(_)    => "Pending"
  :awarded(_, _) => "Awarded"
  :declined      => "Declined"
}

// Returns none unless the funder has fixed shares.
pub fn Status.sent(self) -> Sent? {
  match self {
    :pending(sent) | :awarded(sent, _) => sent
    :planned | :declined => none
  }
}

pub fn Status.is_awarded(self) -> Bool { self is :awarded(_, _) }

pub data Funder {
  name: Name,
  period: Period,
  year_start: time.Month,
  ceiling: Amount,
  minimum: Amount = 0,
  overhead_limit: OverheadLimit = :unlimited,
  headings: List<Heading>,
  projects: List<Text> = [],    // the keys of the only projects that it funds, if it's restricted
  exclusions: List<Name> = [],  // items, categories and projects, spelled as its page gives them
  status: Status = :planned,
}

pub data Budget { charity: Text, currency: Text? = none, costs: List<Cost>, funders: List<Funder> }

pub type Refusal = excluded | other_project | no_heading | outside_grant

// Where a cost goes on a funder's form, by the heading's position, or why it can't go there.
pub type Placement = under(Size) | refused(Refusal)

pub spec fn is_excluded(funder: Funder, item: Item) -> Bool {
  any name in funder.exclusions {
    name.key == item.name.key or name.key == item.category.key or name.key == item.project.key
  }
}

pub spec fn is_in_funded_project(funder: Funder, item: Item) -> Bool {
  funder.projects.size == 0 or any key in funder.projects { key == item.project.key }
}

spec fn month_number(month: YearMonth) -> Int { month.year * 12 + month.month }

pub spec fn is_in_grant(funder: Funder, month: YearMonth) -> Bool {
  month_number(funder.period.first) <= month_number(month) <= month_number(funder.period.last)
}

pub spec fn is_covered(heading: Heading, item: Item) -> Bool {
  heading.covers.has(item.name.key)
    or heading.covers.has(item.category.key)
    or heading.covers.has(item.project.key)
}

// A cost's own name counts first, then its category, then its project.
spec fn closeness(heading: Heading, item: Item) -> Int {
  if heading.covers.has(item.name.key) { return 3 }
  if heading.covers.has(item.category.key) { return 2 }
  if heading.covers.has(item.project.key) { 1 } else { 0 }
}

// Whether this is the heading that names the item most closely, or the first of those that do.
pub spec fn is_heading_of(funder: Funder, at: Int, item: Item) -> Bool {
  0 <= at < funder.headings.size
    and is_covered(funder.headings[at], item)
    and every other_at, other in funder.headings {
      lead = closeness(funder.headings[at], item) - closeness(other, item)
      lead > 0 or (lead == 0 and at <= other_at)
    }
}

pub spec fn is_overhead(funder: Funder, item: Item) -> Bool {
  any at, heading in funder.headings { heading.is_overhead and is_heading_of(funder, at, item) }
}

// The most specific name wins, so that one item can be lifted out of its category.
fn Funder.heading_for(self, item: Item) -> Size? {
  claim (result is none) == every heading in @headings { not is_covered(heading, item) }
  claim if result is some(at) { is_heading_of(self, at, item) }

  @headings.find_where(heading => heading.covers.has(item.name.key))
    else @headings.find_where(heading => heading.covers.has(item.category.key))
    else @headings.find_where(heading => heading.covers.has(item.project.key))
}

fn Funder.excludes(self, name: Name) -> Bool { @exclusions.any(each => each.key == name.key) }

pub fn Funder.place(self, cost: Cost) -> Placement {
  claim (result is :under(_))
    == (not is_excluded(self, cost.item)
      and is_in_funded_project(self, cost.item)
      and is_in_grant(self, cost.month)
      and any heading in @headings { is_covered(heading, cost.item) })
  claim if result is :under(at) { is_heading_of(self, at, cost.item) }

  item = cost.item
  if @excludes(item.name) or @excludes(item.category) or @excludes(item.project) {
    return :refused(:excluded)
  }

  if @projects.size > 0 and not @projects.has(item.project.key) { return :refused(:other_project) }
  at = @heading_for(item) else return :refused(:no_heading)
  if not @period.has(cost.month) { return :refused(:outside_grant) }
  :under(at)
}

pub fn Funder.can_pay(self, cost: Cost) -> Bool { @place(cost) is :under(_) }

pub fn Funder.counts_as_overhead(self, cost: Cost) -> Bool {
  claim result == (@can_pay(cost) and is_overhead(self, cost.item))

  // No cost escapes the limit on overhead unless an ordinary heading names it too.
  claim if @can_pay(cost) and not result {
    any heading in @headings { not heading.is_overhead and is_covered(heading, cost.item) }
  }

  // A cost that only overhead headings list by its own name is overhead, whatever else covers it.
  spec naming = @headings.filter(heading => heading.covers.has(cost.item.name.key))
  claim if @can_pay(cost) and naming.size > 0 and every heading in naming { heading.is_overhead } {
    result
  }

  @place(cost) is :under(at) and @headings[at].is_overhead
}

// A funder can always be asked for nothing. An award isn't a request, so it may be of any size.
pub fn Funder.is_too_little(self, total: Money) -> Bool {
  0 < total < @minimum and not @status.is_awarded()
}

// Returns the calendar year in which the funder's financial year that has this month begins.
pub fn Funder.financial_year(self, month: YearMonth) -> Int {
  claim 0 <= month_number(month) - (result * 12 + @year_start) < 12

  if month.month >= @year_start { month.year } else { month.year - 1 }
}

// Percentages are compared exactly, so a limit is never passed by a fraction of a cent.
pub fn OverheadLimit.allows(self, overhead: Money, direct: Money) -> Bool {
  scaled = i128(overhead.units) * 10_000
  match self {
    :unlimited => true
    :fixed(most) => overhead <= most
    :of_direct(rate) => scaled <= i128(direct.units) * rate
    :of_request(rate) => scaled <= (i128(direct.units) + overhead.units) * rate
  }
}
