// Lemmas about scaling an award.
part of award

spec fn whole_cents(share: Share, award: Int, request: Int) -> Int {
  if request > 0 { share.amount.units * award / request } else { 0 }
}

// What rounding down drops, in cents times the request.
spec fn dropped(share: Share, award: Int, request: Int) -> Int {
  if request > 0 { share.amount.units * award % request } else { 0 }
}

spec fn all_whole_cents(shares: [Share], award: Int, request: Int) -> Int {
  shares.sum(share => whole_cents(share, award, request))
}

spec fn all_dropped(shares: [Share], award: Int, request: Int) -> Int {
  shares.sum(share => dropped(share, award, request))
}

proof fn rounding_adds_up(shares: [Share], award: Int, request: Int) {
  require award >= 0, request > 0
  claim all_whole_cents(shares, award, request) * request + all_dropped(shares, award, request)
    == record.sum_of(shares).units * award
  claim all_dropped(shares, award, request) >= 0

  if shares.size > 0 { rounding_adds_up(shares[..shares.size - 1], award, request) }
}

proof fn parts_are_no_more(parts: [Share], shares: [Share], cost: Cost) {
  require parts.size == shares.size
  require every at, part in parts { is_part_of(part, shares[at]) }
  claim record.share_of(parts, cost) <= record.share_of(shares, cost)

  if parts.size > 0 {
    parts_are_no_more(parts[..parts.size - 1], shares[..shares.size - 1], cost)
  }
}
