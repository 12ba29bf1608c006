// Scales the shares of a request down to an award.
part proofs/award

import ./budget { Amount, Cost, Money }
import ./record { Share }

// A share times award ÷ request, in whole cents, and whether anything was dropped to get that.
type Scaled { cents: Int, was_rounded: Bool }

fn scaled(share: Share, award: Amount, request: Money) -> Scaled {
  require 0 < request, award <= request
  claim result.cents == whole_cents(share, award.units, request.units)
  claim result.was_rounded == (dropped(share, award.units, request.units) > 0)

  exact = i128(share.amount.units) * award.units
  Scaled { cents: Int(exact / request.units), was_rounded: exact % request.units != 0 }
}

// How far a part is above its exact proportion of the award, in cents times the request.
spec fn excess(part: Share, share: Share, award: Int, request: Int) -> Int {
  part.amount.units * request - share.amount.units * award
}

spec fn is_part_of(part: Share, share: Share) -> Bool {
  part.item == share.item and part.month == share.month and part.amount <= share.amount
}

// Each part is its share in proportion, to less than a cent, and is never more than the share. None
// is rounded up after one that's rounded down.
spec fn is_in_proportion(parts: [Share], shares: [Share], award: Int, request: Int) -> Bool {
  parts.size == shares.size and every at, part in parts {
    over = excess(part, shares[at], award, request)
    is_part_of(part, shares[at])
      and -request < over < request
      and if over > 0 {
        every before in 0..at { excess(parts[before], shares[before], award, request) >= 0 }
      }
  }
}

// Rounds each share down, and gives the odd cents to the first of those that were rounded.
fn apportion(shares: [Share], award: Amount) -> List<Share> {
  require 0 < award <= record.total(shares)
  claim record.sum_of(result) == award
  claim is_in_proportion(result, shares, award.units, record.sum_of(shares).units)

  request = record.total(shares)
  var odd_cents = award.units - shares.sum(share => scaled(share, award, request).cents)
  var awarded = List<Share>()
  proof rounding_adds_up(shares, award.units, request.units)
  for done, share in shares {
    invariant record.sum_of(awarded).units
        + odd_cents
        + all_whole_cents(shares[done..], award.units, request.units)
      == award.units

    // There are always enough rounded shares to come for the odd cents that are left.
    invariant 0
      <= odd_cents * request.units
      <= all_dropped(shares[done..], award.units, request.units)
    invariant is_in_proportion(awarded, shares[..done], award.units, request.units)
    invariant odd_cents == 0
      or every at, part in awarded { excess(part, shares[at], award.units, request.units) >= 0 }

    proof rounding_adds_up(shares[done + 1..], award.units, request.units)
    part = scaled(share, award, request)
    extra = if part.was_rounded and odd_cents > 0 { 1 } else { 0 }
    odd_cents -= extra
    awarded.push(Share { ..share, amount: Money.units(part.cents + extra) })
  }

  awarded
}

// Direct costs get the odd cents first, so that rounding never raises the proportion of overhead.
// The result has them first too.
pub fn scale(sent: [Share], award: Amount) -> List<Share> {
  require 0 < award <= record.total(sent)

  // An award adds up exactly, and never has more of a cost than was sent.
  claim record.sum_of(result) == award
  claim every cost: Cost { record.share_of(result, cost) <= record.share_of(sent, cost) }

  in_order = sent.sorted_by(share => share.item.is_overhead)
  parts = apportion(in_order, award)
  prove every cost: Cost {
    record.share_of(parts, cost) <= record.share_of(in_order, cost)
  } by {
    parts_are_no_more(parts, in_order, cost)
  }

  parts
}
