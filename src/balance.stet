// Works out how much of an item is left to buy, or was bought in excess. An item has a line on the
// list for each measure that it's needed in, except that a conversion joins two of them.
import ./item { Item }
import ./quantity { Measure, Quantity }

// One line's amounts, counted in steps. A step is a package, or else 1 g, 1 ml or one thing.
pub data Balance {
  step: Quantity,
  is_packaged: Bool,
  to_buy: i128,
  extra: i128,  // How much of `to_buy` is news to the shoppers, if a trip has begun.
  spare: i128,  // How much could go back on the shelf, and still leave enough.
}

pub fn of_line(item: Item, line: Measure) -> Balance {
  require item.line_for(line) == line

  package = item.package_for(line)
  step = package else Quantity.one(line.base_unit)
  step_worth = item.worth(line, step)
  lacking = max(item.tally_worth(line, item.lacking()), 0)
  bought = item.tally_worth(line, item.bought())
  to_buy = steps_to_cover(lacking - bought, step_worth)

  // Whoever checked this line off thinks that it's done, so then all that's left of it is news.
  expected = if bought > 0 { 0 } else { item.tally_worth(line, item.lacking_at_start) }
  Balance {
    step,
    is_packaged: package is not none,
    to_buy,
    extra: max(to_buy - steps_to_cover(expected, step_worth), 0),
    spare: max(bought - lacking, 0) / step_worth,
  }
}

fn steps_to_cover(amount: i128, step: i128) -> i128 {
  require step > 0

  if amount <= 0 { 0 } else { (amount + step - 1) / step }
}
