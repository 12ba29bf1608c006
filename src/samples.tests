// Short ways for tests to make costs and funders.
import time { YearMonth }
import ./budget { Amount, Budget, Cost, Funder, Heading, Item, Name, OverheadLimit, Period }

pub fn month(text: Str) -> YearMonth { YearMonth.parse(text) else panic("that's a month") }

pub fn cost(name: Str, amount: Amount, when: Str = "2027-06", project: Str = "Club") -> Cost {
  item = Item { name: Name(name), project: Name(project), category: Name("General") }
  Cost { item: Frozen.of(item), month: month(when), amount }
}

// Returns a funder for 2027, whose headings cover the names in `direct` and `overhead`.
pub fn funder(
  ceiling: Amount,
  direct: Str,
  overhead: Str = "",
  limit: OverheadLimit = :unlimited,
) -> Funder {
  Funder {
    name: Name("Fund"),
    period: Period { first: month("2027-01"), last: month("2027-12") },
    year_start: 1,
    ceiling,
    overhead_limit: limit,
    headings: [
      Heading { title: "Direct", is_overhead: false, covers: keys(direct) },
      Heading { title: "Overhead", is_overhead: true, covers: keys(overhead) },
    ],
  }
}

fn keys(names: Str) -> List<Text> { names.words().map(word => Name(word).key) }

// The limits on overhead come to fractions of a cent, so a search with no cuts is left in doubt.
pub fn budget_that_needs_cuts() -> Budget {
  Budget {
    charity: "Riverside",
    costs: [cost("pay", 1000.07), cost("rent", 1000)],
    funders: [
      funder(333.33, "pay", "rent", :of_direct(1733)),
      funder(444.44, "pay", "rent", :of_request(1291)),
      funder(999, "pay", "rent", :of_direct(700)),
    ],
  }
}
