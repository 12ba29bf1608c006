// The page that a funder sees: its budget table, the other funding, and explanatory notes.
import ./application { Application, Line, OtherFunding }
import ./budget { Budget, Funder, Money }
import ./document { Block, Row, Table, money }
import ./plan { Plan }
import ./values

fn year_name(funder: Funder, year: Int) -> Text {
  if funder.year_start == 1 { "FY {year}" } else { "FY {year}/{((year + 1) % 100).zero_pad(2)}" }
}

fn percent(rate: budget.BasisPoints) -> Text {
  "{Money.units(rate).text().without_trailing_zeros()}%"
}

// How a page speaks of its own funder's shares. That of an award mustn't request it again.
table Voice | opening: Str       | column: Str      | noun: Str | of_share: Str      | of_exclusions: Str {
  asking    | "We request"       | "Asked of you"   | "request" | "We ask you for"   | "we ask for nothing"
  awarded   | "You have awarded" | "Awarded by you" | "award"   | "You have awarded" | "nothing goes"
}

fn voice(funder: Funder) -> Voice {
  if funder.status.is_awarded() { :awarded } else { :asking }
}

fn introduction(form: Application, funder: Funder, currency: Text?) -> Text {
  unit = if currency is some(name) { " Amounts are in {name}." } else { "" }
  "{voice(funder).opening} {money(form.request.total)} for {document.period_name(funder.period)}.{unit}"
    + " Financial years (FY) begin in {values.month_names[funder.year_start - 1]}."
}

// The full cost, what's asked of others, what's asked of this funder, and then each year of that.
spec fn shows_heading(row: Row, form: Application, funder: Funder, at: Int) -> Bool {
  0 <= at < min(funder.headings.size, min(form.subtotals.size, form.cells.size))
    and row.labels == [funder.headings[at].title]
    and row.amounts.size >= 3
    and row.amounts[0] == form.subtotals[at].cost
    and row.amounts[1] == form.subtotals[at].asked_of_others
    and row.amounts[2] == row.amounts[3..].sum()
    and row.amounts[3..] == form.cells[at]
}

spec fn shows_budget(grid: Table, form: Application, funder: Funder) -> Bool {
  grid.rows.size == funder.headings.size + 1
    and (every at in 0..funder.headings.size { shows_heading(grid.rows[at], form, funder, at) })
    and document.adds_up(grid)
    and grid.rows[funder.headings.size].amounts.get(2) == form.request.total
}

fn budget_table(form: Application, funder: Funder) -> Table {
  proved require form.cells.size == funder.headings.size
  proved require form.cells.sum(row => row.sum()) == form.request.total
  claim shows_budget(result, form, funder)

  years = List.filled_by(form.cells[0].size, at => year_name(funder, form.first_year + at))
  var rows = List<Row>()
  for at, heading in funder.headings {
    invariant rows.size == at and every done, row in rows { shows_heading(row, form, funder, done) }

    subtotal = form.subtotals[at]
    rows.push(Row {
      labels: [heading.title],
      amounts: [subtotal.cost, subtotal.asked_of_others, form.cells[at].sum()] + form.cells[at],
    })
  }

  header: List<Text> = ["Heading", "Full cost", "Asked of others", voice(funder).column]
  Table { header: header + years, label_columns: 1, rows }.with_total()
}

// Funders are named in alphabetical order, because the budget's order shows the charity's
// preference.
fn in_name_order(form: Application, funders: [Funder]) -> List<OtherFunding> {
  claim is_permutation(result, form.other_funding)

  form.other_funding.sorted_by(other => funders[other.funder_at].name.key[..])
}

spec fn shows_funder(row: Row, other: OtherFunding, funders: [Funder]) -> Bool {
  other.funder_at < funders.size
    and row.labels.first() == funders[other.funder_at].name.text
    and row.labels.get(2) == funders[other.funder_at].status.label()
    and row.amounts == [other.requested, other.toward_these_costs]
}

// Each funder in the other funding has a row, with its status and figures beside its name.
spec fn shows_other_funding(block: Block, form: Application, funders: [Funder]) -> Bool {
  :grid(grid) = block else return form.other_funding.size == 0
  grid.rows.size == form.other_funding.size + 1
    and document.adds_up(grid)
    and every other in form.other_funding {
      any at in 0..form.other_funding.size { shows_funder(grid.rows[at], other, funders) }
    }
}

fn other_funding(form: Application, funders: [Funder]) -> Block {
  claim shows_other_funding(result, form, funders)

  if form.other_funding.is_empty() { return :paragraph("We aren't applying to any other funder.") }
  rows = in_name_order(form, funders).map(other => {
    funder = funders[other.funder_at]
    Row {
      labels: [funder.name.text, document.period_name(funder.period), funder.status.label()],
      amounts: [other.requested, other.toward_these_costs],
    }
  })

  header: List<Text> = ["Funder", "Grant period", "Status", "Requested", "Toward the costs above"]
  :grid(Table { header, label_columns: 3, rows }.with_total())
}

fn own_share(line: Line, share: Money) -> Text {
  if share == 0 { return "none of it" }
  if share == line.cost { return "all of it" }
  if line.charged_months == line.months { return money(share) }
  "{money(share)}, toward {document.month_runs(line.charged_months)}"
}

spec fn has_awarded(funders: [Funder], other: OtherFunding) -> Bool {
  funders.get(other.funder_at) is some(funder) and funder.status is :awarded(_, _)
}

fn award_phrase(funder: Funder, share: Money) -> Text {
  "{funder.name.text} has awarded {money(share)}"
}

fn request_phrase(funder: Funder, share: Money) -> Text { "{funder.name.text} for {money(share)}" }

// A phrase for each of the other funders that have a share of a line.
type OtherShares { awards: List<Text>, requests: List<Text> }

spec fn has_share(line: Line, other: OtherFunding) -> Bool {
  (line.shares.get(other.funder_at) else 0) > 0
}

// Names each other funder that has a share of this line, with that share, and no one else.
fn others_sharing(line: Line, form: Application, funders: [Funder]) -> OtherShares {
  claim result.awards.size
    == form.other_funding.count(other => has_share(line, other) and has_awarded(funders, other))
  claim result.requests.size
    == form.other_funding.count(other => has_share(line, other) and not has_awarded(funders, other))
  claim every other in form.other_funding {
    share = line.shares.get(other.funder_at) else 0
    if share > 0 {
      if has_awarded(funders, other) {
        result.awards.has(award_phrase(funders[other.funder_at], share))
      } else {
        result.requests.has(request_phrase(funders[other.funder_at], share))
      }
    }
  }

  holders = in_name_order(form, funders).filter(other => line.shares[other.funder_at] > 0)
  OtherShares {
    awards: holders
      .filter(other => funders[other.funder_at].status.is_awarded())
      .map(other => award_phrase(funders[other.funder_at], line.shares[other.funder_at])),
    requests: holders
      .filter(other => not funders[other.funder_at].status.is_awarded())
      .map(other => request_phrase(funders[other.funder_at], line.shares[other.funder_at])),
  }
}

fn line_note(line: Line, form: Application, funders: [Funder]) -> Text {
  var note =
    "{document.item_name(line.item)}: {money(line.cost)} for {document.month_runs(line.months)}."
  own = own_share(line, line.shares[form.funder_at])
  note.add(" {voice(funders[form.funder_at]).of_share} {own}.")
  others = others_sharing(line, form, funders)
  for award in others.awards { note.add(" {award}.") }
  if not others.requests.is_empty() { note.add(" We're asking {others.requests.join(" and ")}.") }
  if not line.item.note.is_empty() { note.add(" {line.item.note}") }
  note
}

fn overhead_note(form: Application, funder: Funder) -> Text? {
  titles = funder.headings.filter(heading => heading.is_overhead).map(heading => heading.title)
  if titles.is_empty() { return none }
  limit = match funder.overhead_limit {
    :unlimited => ""
    :fixed(most) => ", within your limit of {money(most)}"
    :of_direct(rate) =>
      ", within your limit of {percent(rate)} of direct costs ({money(form.request.direct())})"
    :of_request(rate) => ", within your limit of {percent(rate)} of the {voice(funder).noun}"
  }

  "Overhead ({titles.join(", ")}) comes to {money(form.request.overhead)}{limit}."
}

fn exclusion_note(funder: Funder) -> Text? {
  if funder.exclusions.is_empty() { return none }
  excluded = Set.of(funder.exclusions.map(name => name.text)).keys()
  "As your terms require, {voice(funder).of_exclusions} toward: {excluded.join(", ")}."
}

fn notes(form: Application, funders: [Funder]) -> List<Block> {
  funder = funders[form.funder_at]
  var blocks: List<Block> = [
    :title("Notes"),
    :bullet(
      "The table has the costs that you can fund, in the months of the grant. No part of a cost is requested from more than one funder."
    ),
    :bullet("The {voice(funder).noun} is within your ceiling of {money(funder.ceiling)}."),
  ]

  if funder.minimum > 0 and form.request.total > 0 and not funder.status.is_awarded() {
    blocks.push(:bullet("The request meets your minimum of {money(funder.minimum)}."))
  }

  if overhead_note(form, funder) is some(note) { blocks.push(:bullet(note)) }
  if exclusion_note(funder) is some(note) { blocks.push(:bullet(note)) }
  for at, heading in funder.headings {
    lines = form.lines.filter(line => line.heading_at == at)
    if lines.is_empty() { continue }
    blocks.push(:paragraph("{heading.title}:"))
    for line in lines { blocks.push(:bullet(line_note(line, form, funders))) }
  }

  blocks
}

pub fn page(whole: Budget, shared: Plan, funder_at: Size) -> List<Block> {
  require funder_at < shared.funders.size
  claim if Application(shared, funder_at) returns form {
    result.size >= 5
      and result[2] is :grid(grid)
      and shows_budget(grid, form, shared.funders[funder_at])
      and shows_other_funding(result[4], form, shared.funders)
  }

  form = Application(shared, funder_at)
  funder = shared.funders[funder_at]
  figures: List<Block> = [
    :title("{whole.charity}: budget for {funder.name.text}"),
    :paragraph(introduction(form, funder, whole.currency)),
    :grid(budget_table(form, funder)),
    :title("Other funding applied for"),
    other_funding(form, shared.funders),
  ]

  figures + notes(form, shared.funders)
}
