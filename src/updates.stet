// The private sheet's "Funders to update": what each funder was told about the others, and is no
// longer true.
import ./application { Line }
import ./budget { Funder, Item, ItemKey, Money, Name, Period }
import ./document { Block, money }
import ./plan { Plan, Request }
import ./record { Record, Records }

// What a funder is asked for or has awarded, either in all or toward one item.
type Total { funder: Name, amount: Money }

// For each item, the total of each funder that has a share of it.
type ItemTotals = Map<ItemKey, List<Total>>

// The figures of an earlier round. `by_item` counts only the months of one funder's grant.
type Earlier { totals: List<Total> = [], by_item: ItemTotals = Map() }

fn Earlier.new(saved: Record, grant: Period) -> Earlier {
  var earlier = Earlier {}
  for entry in saved.funders {
    funder = Name(entry.name)
    holdings = entry.holdings()
    earlier.totals.push(Total { funder, amount: holdings.sum(each => each.total_where(_ => true)) })
    for holding in holdings {
      amount = holding.total_where(month => grant.has(month))
      earlier.by_item.get_or_insert(holding.item.key(), []).push(Total { funder, amount })
    }
  }

  earlier
}

// Takes an amount for each of the funders.
fn totals_today(funders: [Funder], amounts: [Money]) -> List<Total> {
  require amounts.size == funders.size

  List.filled_by(funders.size, at => Total { funder: funders[at].name, amount: amounts[at] })
}

type Change { funder: Name, was: Money, now: Money }

// A funder that's absent counts as nothing.
fn amount_for(totals: [Total], key: Str) -> Money {
  totals.first_where(total => total.funder.key == key)?.amount else 0
}

// Returns what the funder called `told` hasn't heard.
fn changes(told: Name, before: [Total], today: [Total]) -> List<Change> {
  // Every other funder whose total differs is there, with both totals, and no one else is.
  claim every change in result {
    change.funder.key != told.key
      and change.was == amount_for(before, change.funder.key)
      and change.now == amount_for(today, change.funder.key)
      and change.was != change.now
  }

  claim every key: Text {
    if key != told.key and amount_for(before, key) != amount_for(today, key) {
      any change in result { change.funder.key == key }
    }
  }

  removed = before.filter(then => today.all(now => now.funder.key != then.funder.key))
  (today + removed)
    .map(total => Change {
      funder: total.funder,
      was: amount_for(before, total.funder.key),
      now: amount_for(today, total.funder.key),
    })
    .filter(change => change.funder.key != told.key and change.was != change.now)
}

// What the funder with this key has of an item, in the months that `told` can pay for. One that's
// absent has nothing.
spec fn share_now(shared: Plan, told: Funder, item: Item, key: Text) -> Money {
  at = shared.funders.find_where(funder => funder.name.key == key) else return 0
  plan.total_of(application.on_line(shared.splits, told, item), at)
}

spec fn share_before(before: ItemTotals, item: Item, key: Text) -> Money {
  totals = before.get(item.key()) else return 0
  amount_for(totals, key)
}

spec fn has_changed(item: Item, told: Funder, before: ItemTotals, shared: Plan) -> Bool {
  any key: Text {
    key != told.name.key and share_before(before, item, key) != share_now(shared, told, item, key)
  }
}

fn is_out_of_date(line: Line, told: Funder, before: ItemTotals, shared: Plan) -> Bool {
  proved require line.shares.size == shared.funders.size
  proved require every at, share in line.shares {
    share == plan.total_of(application.on_line(shared.splits, told, line.item), at)
  }

  claim result == has_changed(line.item, told, before, shared)

  today = totals_today(shared.funders, line.shares)
  not changes(told.name, before.get(line.item.key()) else [], today).is_empty()
}

// Returns the items on a funder's page whose other funding isn't what it was told, in the budget's
// order.
fn changed_items(shared: Plan, told_at: Size, before: ItemTotals) -> List<Frozen<Item>> {
  require told_at < shared.funders.size

  // `itemize` has one line for each item that the funder can pay for, and for no other.
  claim if application.itemize(shared, told_at) returns lines {
    result
      == lines
        .filter(line => has_changed(line.item, shared.funders[told_at], before, shared))
        .map(line => line.item)
  }

  told = shared.funders[told_at]
  all = application.itemize(shared, told_at)
  var changed = List<Frozen<Item>>()
  for done, line in all {
    invariant changed
      == all[..done]
        .filter(each => has_changed(each.item, told, before, shared))
        .map(each => each.item)

    if is_out_of_date(line, told, before, shared) { changed.push(line.item) }
  }

  changed
}

// Returns the sentences for one funder, given the record of the folder that it was sent from.
fn updates_for(shared: Plan, told_at: Size, today: [Total], saved: Record) -> List<Text> {
  told = shared.funders[told_at]
  earlier = Earlier(saved, told.period)
  var sentences = changes(told.name, earlier.totals, today).map(change => {
    "Tell {told.name.text} that {change.funder.text} has gone from {money(change.was)} to {money(change.now)}."
  })

  names = changed_items(shared, told_at, earlier.by_item).map(item => document.item_name(item))
  if not names.is_empty() {
    sentences.push(
      "Send {told.name.text} its new page. Other funding has changed for {names.join(", ")}."
    )
  }

  sentences
}

// Takes each funder's request, and returns nothing at all if no one needs an update.
pub fn section(shared: Plan, requests: [Request], records: Records) -> List<Block> {
  today = totals_today(shared.funders, requests.map(request => request.total))
  var blocks = List<Block>()
  for at, funder in shared.funders {
    sent = funder.status.sent() else continue
    saved = record.of_folder(records, sent.folder)
    for sentence in updates_for(shared, at, today, saved) { blocks.push(:bullet(sentence)) }
  }

  if not blocks.is_empty() { blocks.insert(0, :title("Funders to update")) }
  blocks
}
