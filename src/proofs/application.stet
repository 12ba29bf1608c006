// Lemmas about an application's lines.
part of application

proof fn line_grows(before: Line, after: Line, splits: [Split], split: Split, funder_at: Int) {
  require sums_up(before, splits, funder_at)
  require after.months == before.months + [split.cost.month]
  require after.charged_months == before.charged_months + charged_months([split], funder_at)
  require after.cost == before.cost + split.cost.amount
  require after.shares.size == before.shares.size, split.shares.size == before.shares.size
  require every at, share in after.shares { share == before.shares[at] + split.shares[at] }
  claim sums_up(after, splits + [split], funder_at)
}

proof fn on_line_grows(splits: [Split], done: Int, funder: Funder, item: Item) {
  require 0 <= done < splits.size

  spec split = splits[done]
  spec before = on_line(splits[..done], funder, item)
  claim identical(
    on_line(splits[..done + 1], funder, item),
    if funder.can_pay(split.cost) and budget.is_same_item(split.cost.item, item) {
      before + [split]
    } else {
      before
    },
  )
}

proof fn share_has_a_split(splits: [Split], mine: Funder, other_at: Int, item: Item) {
  require plan.total_of(on_line(splits, mine, item), other_at) != 0
  claim any split in splits {
    budget.is_same_item(split.cost.item, item) and (split.shares.get(other_at) else 0) > 0
  }
}
