// Lemmas for the loop that builds an application's lines.
part of application

proof fn line_grows(before: Line, after: Line, splits: [Split], split: Split, funder_at: Int) {
  require sums_up(before, splits, funder_at)
  require after.months == before.months + [split.cost.month]
  require after.charged_months == before.charged_months + charged_months([split], funder_at)
  require after.cost == before.cost + split.cost.amount
  require after.shares.size == before.shares.size, split.shares.size == before.shares.size
  require every at, share in after.shares { share == before.shares[at] + split.shares[at] }
  claim sums_up(after, splits + [split], funder_at)
}

proof fn on_line_grows(splits: [Split], done: Int, funder: Funder, item: Item) {
  require 0 <= done < splits.size

  spec split = splits[done]
  spec before = on_line(splits[..done], funder, item)
  claim identical(
    on_line(splits[..done + 1], funder, item),
    if funder.can_pay(split.cost) and budget.is_same_item(split.cost.item, item) {
      before + [split]
    } else {
      before
    },
  )
}
