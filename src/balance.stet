// Works out how much of an item is left to buy, or was bought in excess. An item has a line on the
// list for each measure that it's needed in, except that a conversion joins two of them.
import ./item { Item }
import ./quantity { Measure, Quantity }

// One line's amounts, counted in steps. A step is a package, or else 1 g, 1 ml or one thing.
pub data Balance {
  step: Quantity,
  is_packaged: Bool,
  to_buy: i128,
  extra: i128,  // How much of `to_buy` is news to the shoppers, if a trip has begun.
  spare: i128,  // How much could go back on the shelf, and still leave enough.
}

// What a line needs, less what's at home and in the carts.
pub spec fn shortfall(item: Item, line: Measure) -> Int {
  shortfall_from(item, line, :weight)
    + shortfall_from(item, line, :volume)
    + shortfall_from(item, line, :count)
}

spec fn shortfall_from(item: Item, line: Measure, measure: Measure) -> Int {
  ticks = item.ticks_needed(measure) - item.pantry.get(measure) - item.ticks_bought(measure)
  ticks * item.rate(line, measure)
}

spec fn in_carts(item: Item, line: Measure) -> Int {
  item.ticks_bought(:weight) * item.rate(line, :weight)
    + item.ticks_bought(:volume) * item.rate(line, :volume)
    + item.ticks_bought(:count) * item.rate(line, :count)
}

pub fn of_line(item: Item, line: Measure) -> Balance {
  require item.line_for(line) == line

  claim never panics
  claim result.step.unit.measure == line
  claim if item.package is some(sold) and sold.unit.measure == line {
    result.step == sold
  } else {
    result.step == Quantity.one(line.base_unit)
  }

  spec size = item.worth(line, result.step)
  spec short = shortfall(item, line)

  // **Enough, and no more.** Buying this covers the shortfall, and one step fewer wouldn't.
  claim result.to_buy >= 0 and result.to_buy * size >= short
  claim result.to_buy == 0 or (result.to_buy - 1) * size < short

  // **Too much.** What's spare was bought, and returning it never leaves the household short.
  // Returning another step would, unless there isn't one in the carts.
  claim result.spare >= 0 and result.spare * size <= in_carts(item, line)
  claim result.spare == 0 or short + result.spare * size <= 0
  claim short + (result.spare + 1) * size > 0 or (result.spare + 1) * size > in_carts(item, line)

  // **Extras.** Whatever is left of a line that has been checked off is pointed out.
  claim 0 <= result.extra <= result.to_buy
  claim if in_carts(item, line) > 0 { result.extra == result.to_buy }

  package = item.package_for(line)
  step = package else Quantity.one(line.base_unit)
  step_worth = item.worth(line, step)
  lacking = max(item.tally_worth(line, item.lacking()), 0)
  bought = item.tally_worth(line, item.bought())
  to_buy = steps_to_cover(lacking - bought, step_worth)

  // Whoever checked this line off thinks that it's done, so then all that's left of it is news.
  expected = if bought > 0 { 0 } else { item.tally_worth(line, item.lacking_at_start) }
  Balance {
    step,
    is_packaged: package is not none,
    to_buy,
    extra: max(to_buy - steps_to_cover(expected, step_worth), 0),
    spare: max(bought - lacking, 0) / step_worth,
  }
}

fn steps_to_cover(amount: i128, step: i128) -> i128 {
  require step > 0

  if amount <= 0 { 0 } else { (amount + step - 1) / step }
}
