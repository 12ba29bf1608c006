// A page of prose and tables, which can be written as plain text or for a spreadsheet.
import csv
import time { YearMonth }
import unicode
import unicode/wrapping
import ./budget { Item, Money, Period }
import ./values

// The first `label_columns` of each row are words, and the rest are amounts.
pub data Table { header: List<Text>, label_columns: Size, rows: List<Row> }
pub data Row { labels: List<Text>, amounts: List<Money> }

pub type Block = title(Text) | paragraph(Text) | bullet(Text) | grid(Table)

const page_width = 90.0

pub fn money(amount: Money) -> Text { amount.text().with_commas() }

pub fn item_name(item: Item) -> Text { "{item.name.text} ({item.project.text})" }

pub fn month_name(month: YearMonth) -> Text {
  "{values.month_names[month.month - 1].first_bytes(3)} {month.year}"
}

pub fn period_name(period: Period) -> Text {
  if period.first == period.last { return month_name(period.first) }
  "{month_name(period.first)} to {month_name(period.last)}"
}

// Joins months, which are in order, into runs: "Jan 2027 to Mar 2027, Jun 2027".
pub fn month_runs(months: [YearMonth]) -> Text {
  var runs = List<Period>()
  for month in months {
    if runs.last() is some(run) and run.last.months_until(month) == 1 {
      runs[runs.size - 1] = Period { first: run.first, last: month }
    } else {
      runs.push(Period { first: month, last: month })
    }
  }

  runs.map(run => period_name(run)).join(", ")
}

// Whether the last row has the sum of each column above it.
pub spec fn adds_up(grid: Table) -> Bool {
  total = grid.rows.last() else return false
  total.amounts.size == grid.header.size - grid.label_columns
    and every at, amount in total.amounts {
      amount == grid.rows[..grid.rows.size - 1].sum(row => row.amounts.get(at) else 0)
    }
}

pub fn Table.with_total(take self) -> Table {
  claim result.header == @header and result.label_columns == @label_columns
  claim result.rows.size == @rows.size + 1 and result.rows[..@rows.size] == @rows
  claim adds_up(result)

  var labels = List.filled(@label_columns, Text(""))
  labels[0] = "Total"
  amounts = List.filled_by(@header.size - @label_columns, at => @rows.sum(row => row.amounts[at]))
  Table { ..self, rows: @rows + [Row { labels, amounts }] }
}

fn Table.cells(self, format: fn(Money) -> Text) -> List<List<Text>> {
  [@header] + @rows.map(row => row.labels + row.amounts.map(amount => format(amount)))
}

fn wrapped(text: Str, width: F64) -> List<Text> {
  wrapping.at_spaces(text, width, word => F64(unicode.display_width(word)))
}

fn Block.as_text(self) -> Text {
  match self {
    :title(text) => "{text}\n{"-".repeat(unicode.display_width(text))}\n"
    :paragraph(text) => "{wrapped(text, page_width).join("\n")}\n"
    :bullet(text) => "- {wrapped(text, page_width - 2.0).join("\n  ")}\n"
    :grid(grid) => {
      alignments = List.filled_by<unicode.Align>(grid.header.size, at => {
        if at < grid.label_columns { :left } else { :right }
      })

      unicode.format_table(grid.cells(money), alignments)
    }
  }
}

fn has_space_before(blocks: [Block], at: Size) -> Bool {
  at > 0 and blocks[at] is not :bullet(_) and blocks[at - 1] is not :title(_)
}

pub fn as_text(blocks: [Block]) -> Text {
  var text = ""
  for at, block in blocks {
    if has_space_before(blocks, at) { text.add("\n") }
    text.add(block.as_text())
  }

  text
}

pub fn as_csv(blocks: [Block]) -> Text {
  var writer = csv.Writer.for_people(',')
  for at, block in blocks {
    if has_space_before(blocks, at) { writer.write_row([""]) }
    match block {
      :title(text) | :paragraph(text) | :bullet(text) => writer.write_row([text])
      :grid(grid) => for row in grid.cells(amount => amount.text()) { writer.write_row(row) }
    }
  }

  "\u{feff}{writer.take_text()}"  // Without this mark, Excel doesn't read the file as UTF-8.
}
