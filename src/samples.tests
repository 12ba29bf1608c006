// Short ways for tests to make costs and funders.
import time { YearMonth }
import ./budget { Amount, Cost, Funder, Heading, Item, Name, OverheadLimit, Period }

pub fn month(text: Str) -> YearMonth { YearMonth.parse(text) else panic("that's a month") }

pub fn cost(name: Str, amount: Amount, when: Str = "2027-06") -> Cost {
  item = Item { name: Name(name), project: Name("Club"), category: Name("General") }
  Cost { item: Frozen.of(item), month: month(when), amount }
}

// Returns a funder for 2027, whose headings cover the names in `direct` and `overhead`.
pub fn funder(
  ceiling: Amount,
  direct: Str,
  overhead: Str = "",
  limit: OverheadLimit = :unlimited,
) -> Funder {
  Funder {
    name: Name("Fund"),
    period: Period { first: month("2027-01"), last: month("2027-12") },
    year_start: 1,
    ceiling,
    overhead_limit: limit,
    headings: [
      Heading { title: "Direct", is_overhead: false, covers: keys(direct) },
      Heading { title: "Overhead", is_overhead: true, covers: keys(overhead) },
    ],
  }
}

fn keys(names: Str) -> List<Text> { names.words().map(word => Name(word).key) }
