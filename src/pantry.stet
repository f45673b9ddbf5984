// Works out what the pantry has left once an item's shares are used up, by DONE or by COOKED.
import ./balance { at_home, shortfall }
import ./item { Item }
import ./quantity { max_ticks, Measure }
import ./rejection { Rejection }
import ./tally { Stock, Tally, Total }

// Whether a pantry has this much on one of the item's lines, and less than a tick more.
pub spec fn holds(item: Item, pantry: Stock, line: Measure, worth: Int) -> Bool {
  0 <= at_home(Item { ..item, pantry }, line) - worth < item.rate(line, line)
}

// The pantry has room for 200 times the largest quantity, in each measure.
pub spec fn can_hold(item: Item, line: Measure, worth: Int) -> Bool {
  worth <= 200 * max_ticks * item.rate(line, line)
}

// What's at home and in the carts beyond the item's shares. A line that's short has nothing.
pub fn leftovers(item: Item) -> Stock {
  claim if succeeds {
    every line: Measure {
      if item.line_for(line) == line { holds(item, result, line, max(-shortfall(item, line), 0)) }
    }
  }

  claim succeeds == every line: Measure { can_hold(item, line, -shortfall(item, line)) }

  stock_of(line => leftover(item, line))
}

// In ticks. A conversion may leave part of a tick, which counts as a whole one. If it were dropped,
// the 4 apples that are left of a bag of 7 wouldn't cover 4 apples, and another bag would be
// bought.
fn leftover(item: Item, line: Measure) -> i128 {
  spec rate = item.rate(line, line)
  claim result >= 0
  claim if item.line_for(line) == line {
    0 <= result * rate - max(-shortfall(item, line), 0) < rate
  } else {
    result == 0
  }

  claim (result <= 200 * max_ticks) == (-shortfall(item, line) <= 200 * max_ticks * rate)

  if item.line_for(line) != line { return 0 }
  worth = item.tally_worth(line, item.bought()) - item.tally_worth(line, item.lacking())
  balance.steps_to_cover(worth, item.rate(line, line))
}

// Fails if the pantry has no room for that much.
pub fn stock_of(ticks: fn(Measure) -> i128) -> Stock {
  Tally {
    weight: total(ticks(:weight)),
    volume: total(ticks(:volume)),
    count: total(ticks(:count)),
  }
}

fn total(ticks: i128) -> Total { Total.of(ticks) else fail Rejection.too_large }
