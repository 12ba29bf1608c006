// What a funder was told about the others, and is no longer true.
import ./application { Line }
import ./budget { Funder, Item, Money, Name }
import ./plan { Plan }
import ./record { ItemTotals, Total }

pub data Change { funder: Name, was: Money, now: Money }

// A funder that's absent counts as nothing.
fn amount_for(totals: [Total], key: Str) -> Money {
  totals.first_where(total => total.funder.key == key)?.amount else 0
}

// Returns what the funder called `told` hasn't heard.
pub fn changes(told: Name, before: [Total], today: [Total]) -> List<Change> {
  // Every other funder whose total differs is there, with both totals, and no one else is.
  claim every change in result {
    change.funder.key != told.key
      and change.was == amount_for(before, change.funder.key)
      and change.now == amount_for(today, change.funder.key)
      and change.was != change.now
  }

  claim every key: Text {
    if key != told.key and amount_for(before, key) != amount_for(today, key) {
      any change in result { change.funder.key == key }
    }
  }

  removed = before.filter(then => today.all(now => now.funder.key != then.funder.key))
  (today + removed)
    .map(total => Change {
      funder: total.funder,
      was: amount_for(before, total.funder.key),
      now: amount_for(today, total.funder.key),
    })
    .filter(change => change.funder.key != told.key and change.was != change.now)
}

// What the funder with this key has of an item, in the months that `told` can pay for. One that's
// absent has nothing.
spec fn share_now(shared: Plan, told: Funder, item: Item, key: Text) -> Money {
  at = shared.funders.find_where(funder => funder.name.key == key) else return 0
  plan.total_of(application.on_line(shared.splits, told, item), at)
}

spec fn share_before(before: ItemTotals, item: Item, key: Text) -> Money {
  totals = before.get(item.key()) else return 0
  amount_for(totals, key)
}

spec fn has_changed(item: Item, told: Funder, before: ItemTotals, shared: Plan) -> Bool {
  any key: Text {
    key != told.name.key and share_before(before, item, key) != share_now(shared, told, item, key)
  }
}

fn is_out_of_date(line: Line, told: Funder, before: ItemTotals, shared: Plan) -> Bool {
  proved require line.shares.size == shared.funders.size
  proved require every at, share in line.shares {
    share == plan.total_of(application.on_line(shared.splits, told, line.item), at)
  }

  claim result == has_changed(line.item, told, before, shared)

  today = List.filled_by(shared.funders.size, at => Total {
    funder: shared.funders[at].name,
    amount: line.shares[at],
  })

  not changes(told.name, before.get(line.item.key()) else [], today).is_empty()
}

// Returns the items on a funder's page whose other funding isn't what it was told, in the budget's
// order.
pub fn changed_items(shared: Plan, told_at: Size, before: ItemTotals) -> List<Frozen<Item>> {
  require told_at < shared.funders.size

  // `itemize` has one line for each item that the funder can pay for, and for no other.
  claim if application.itemize(shared, told_at) returns lines {
    result
      == lines
        .filter(line => has_changed(line.item, shared.funders[told_at], before, shared))
        .map(line => line.item)
  }

  application.itemize(shared, told_at)
    .filter(line => is_out_of_date(line, shared.funders[told_at], before, shared))
    .map(line => line.item)
}
