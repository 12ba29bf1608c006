// The private record that a saved folder keeps of its shares, for later runs to plan around.
import codec
import json { Json }
import sha256
import time { YearMonth }
import ./budget { Amount, Cost, ItemKey, Money, Name }
import ./plan { Plan }

pub const path = "private/shares.jsonl"

pub data Record { funders: List<Entry> }
pub Record is Json { is_saved = true }

// A funder's shares, in the order of the costs. Those of zero are left out.
pub data Entry { name: Text, items: List<ItemShares> }

pub data ItemShares {
  name: Text,
  project: Text,
  is_overhead: Bool,
  months: List<(YearMonth, Amount)>,
}

fn entry_for(shared: Plan, funder_at: Size) -> Entry {
  funder = shared.funders[funder_at]
  var items = List<ItemShares>()
  for split in shared.splits {
    if split.share(funder_at) == 0 { continue }
    item = split.cost.item
    is_begun = items.last() is some(last)
      and last.name == item.name.text
      and last.project == item.project.text
    if not is_begun {
      items.push(ItemShares {
        name: item.name.text,
        project: item.project.text,
        is_overhead: funder.counts_as_overhead(split.cost),
        months: [],
      })
    }

    items[items.size - 1].months.push((split.cost.month, split.share(funder_at)))
  }

  Entry { name: funder.name.text, items }
}

pub fn Record.new(shared: Plan) -> Record {
  Record { funders: List.filled_by(shared.funders.size, at => entry_for(shared, at)) }
}

// A changed digit would still be valid JSON, so a second line has a checksum of the first.
fn checksum_line(contents: [u8]) -> Text {
  "\{\"sha256\":\"{codec.hex(sha256.sha256(contents))}\"}\n"
}

pub fn Record.encode(self) -> Text {
  var text = json.encode(self)
  text.add("\n{checksum_line(text)}")
  text
}

// Returns none if the record is damaged.
pub fn decode(saved: [u8]) -> Record? {
  (contents, some(rest)) = saved.cut('\n') else return none
  if rest != checksum_line(contents).bytes { return none }
  json.decode_saved<Record>(contents) catch _ { none }
}

// The record of each folder that an application was sent from, by the name that the budget gives
// it, and in the order of the funders.
pub type Records = Map<Text, Record>

pub fn of_folder(records: Records, folder: Str) -> read Record {
  records.get(folder) else panic("every folder that's sent from has been read")
}

// An item as it was when a share of it was recorded.
pub data SentItem { name: Name, project: Name, is_overhead: Bool }

pub fn SentItem.key(self) -> ItemKey { ItemKey { name: @name.key, project: @project.key } }

pub data Share { item: Frozen<SentItem>, month: YearMonth, amount: Amount }

pub fn Share.is_for(self, name: Name, project: Name, month: YearMonth) -> Bool {
  @item.name.key == name.key and @item.project.key == project.key and @month == month
}

pub spec fn sum_of(shares: [Share]) -> Money { shares.sum(share => share.amount) }

// What the shares come to for one item, by its name and project, in one month.
pub spec fn sum_for(shares: [Share], name: Text, project: Text, month: YearMonth) -> Money {
  shares.sum(share => {
    is_match =
      share.item.name.key == name and share.item.project.key == project and share.month == month
    if is_match { share.amount } else { 0 }
  })
}

pub spec fn share_of(shares: [Share], cost: Cost) -> Money {
  sum_for(shares, cost.item.name.key, cost.item.project.key, cost.month)
}

pub fn total(shares: [Share]) -> Money {
  claim result == sum_of(shares)

  shares.sum(share => Money(share.amount))
}

// One funder's shares of one item, by month.
pub data Holding { item: Frozen<SentItem>, months: [(YearMonth, Amount)] }

// Every use of a record's shares goes through this. They're in the order of the costs.
pub fn Entry.holdings(self) -> List<Holding> {
  @items.map(saved => {
    item = SentItem {
      name: Name(saved.name),
      project: Name(saved.project),
      is_overhead: saved.is_overhead,
    }

    Holding { item: Frozen.of(item), months: saved.months }
  })
}

fn Holding.shares(self) -> List<Share> {
  @months.map(((month, amount)) => Share { item: @item, month, amount })
}

pub fn Holding.total_where(self, counts: fn(YearMonth) -> Bool) -> Money {
  @months.sum(((month, amount)) => if counts(month) { Money(amount) } else { 0 })
}

// Returns a funder's shares in the order of the costs, or no shares if it isn't in the record.
pub fn Record.shares_of(self, funder: Name) -> List<Share> {
  entry = @funders.first_where(each => Name(each.name).key == funder.key) else return []
  entry.holdings().flat_map(holding => holding.shares())
}
