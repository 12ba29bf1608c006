// What a funder was told about the others, and is no longer true.
import ./budget { Money, Name }
import ./record { Total }

pub data Change { funder: Name, was: Money, now: Money }

// A funder that's absent counts as nothing.
fn amount_for(totals: [Total], key: Str) -> Money {
  totals.first_where(total => total.funder.key == key)?.amount else 0
}

// Returns what the funder called `told` hasn't heard.
pub fn changes(told: Name, before: [Total], today: [Total]) -> List<Change> {
  // Every other funder whose total differs is there, with both totals, and no one else is.
  claim every change in result {
    change.funder.key != told.key
      and change.was == amount_for(before, change.funder.key)
      and change.now == amount_for(today, change.funder.key)
      and change.was != change.now
  }

  claim every key: Text {
    if key != told.key and amount_for(before, key) != amount_for(today, key) {
      any change in result { change.funder.key == key }
    }
  }

  removed = before.filter(then => today.all(now => now.funder.key != then.funder.key))
  (today + removed)
    .map(total => Change {
      funder: total.funder,
      was: amount_for(before, total.funder.key),
      now: amount_for(today, total.funder.key),
    })
    .filter(change => change.funder.key != told.key and change.was != change.now)
}
