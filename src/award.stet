// Scales the shares of a request down to an award.
import ./budget { Amount, Money }
import ./record { Share }

// A share times award ÷ request, in whole cents, and whether anything was dropped to get that.
type Scaled { cents: Int, was_rounded: Bool }

fn scaled(share: Amount, award: Amount, request: Money) -> Scaled {
  require 0 < request, award <= request

  exact = i128(share.units) * award.units
  Scaled { cents: Int(exact / request.units), was_rounded: exact % request.units != 0 }
}

// Rounds each share down, and gives the odd cents to the first of those that were rounded.
fn apportion(shares: [Share], award: Amount) -> List<Share> {
  require 0 < award <= record.total(shares)

  request = record.total(shares)
  var odd_cents = award.units - shares.sum(share => scaled(share.amount, award, request).cents)
  var awarded = List<Share>()
  for share in shares {
    part = scaled(share.amount, award, request)
    extra = if part.was_rounded and odd_cents > 0 { 1 } else { 0 }
    odd_cents -= extra
    awarded.push(Share { ..share, amount: Money.units(part.cents + extra) })
  }

  awarded
}

// Direct costs get the odd cents first, so that rounding never raises the proportion of overhead.
// The result has them first too.
pub fn scale(sent: [Share], award: Amount) -> List<Share> {
  require 0 < award <= record.total(sent)

  apportion(sent.sorted_by(share => share.item.is_overhead), award)
}
