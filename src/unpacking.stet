// What happens to an item when a trip ends. None of it changes what's left to buy.
import ./balance
import ./item { Item }
import ./quantity { Measure }
import ./rejection { Rejection }
import ./tally { Stock, Tally, Total }

// What was bought goes into the pantry. If that covers every share, they count as used up, so that
// next week's recipes and requests can't rely on the same food. Otherwise they all stay.
pub fn unpack(edit item: Item) {
  is_covered = item.lines().all(line => balance.of_line(item, line).to_buy == 0)
  if is_covered and not item.shares.is_empty() {
    item.pantry = stock_of(line => leftover(item, line))
    item.shares = []
  } else {
    bought = item.bought()
    item.pantry = stock_of(measure => item.pantry.get(measure) + bought.get(measure))
  }

  item.purchases = []
  item.lacking_at_start = Tally {}
}

// In ticks. A conversion may leave part of a tick, which counts as a whole one. If it were dropped,
// the 4 apples that are left of a bag of 7 wouldn't cover 4 apples, and another bag would be
// bought.
fn leftover(item: Item, line: Measure) -> i128 {
  if item.line_for(line) != line { return 0 }
  worth = item.tally_worth(line, item.bought()) - item.tally_worth(line, item.lacking())
  balance.steps_to_cover(worth, item.rate(line, line))
}

fn stock_of(ticks: fn(Measure) -> i128) -> Stock {
  Tally {
    weight: total(ticks(:weight)),
    volume: total(ticks(:volume)),
    count: total(ticks(:count)),
  }
}

fn total(ticks: i128) -> Total { Total.of(ticks) else fail Rejection.too_large }
