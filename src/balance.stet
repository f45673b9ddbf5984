// Works out how much of an item is left to buy, or was bought in excess. An item has a line on the
// list for each measure that it's needed in, except that a conversion joins two of them.
import ./item { Conversion, Item, Purchase }
import ./numbers
import ./quantity { Measure, Positive, Quantity }

// One line's amounts, counted in steps. A step is a package, or else 1 g, 1 ml or one thing.
pub data Balance {
  step: Quantity,
  is_packaged: Bool,
  to_buy: i128,
  extra: i128,  // How much of `to_buy` is news to the shoppers, if a trip has begun.
  spare: i128,  // How much could go back on the shelf, and still leave enough.
}

// What a line needs, less what's at home and in the carts.
pub spec fn shortfall(item: Item, line: Measure) -> Int {
  needed(item, line) - at_home(item, line) - in_carts(item, line)
}

pub spec fn needed(item: Item, line: Measure) -> Int {
  item.ticks_needed(:weight) * item.rate(line, :weight)
    + item.ticks_needed(:volume) * item.rate(line, :volume)
    + item.ticks_needed(:count) * item.rate(line, :count)
}

pub spec fn at_home(item: Item, line: Measure) -> Int {
  item.pantry.weight * item.rate(line, :weight)
    + item.pantry.volume * item.rate(line, :volume)
    + item.pantry.count * item.rate(line, :count)
}

pub spec fn in_carts(item: Item, line: Measure) -> Int {
  item.ticks_bought(:weight) * item.rate(line, :weight)
    + item.ticks_bought(:volume) * item.rate(line, :volume)
    + item.ticks_bought(:count) * item.rate(line, :count)
}

// Whether `count` steps would have done when the trip began, by today's conversion or by the one
// that it began with. So correcting a conversion can make an extra, and adding one can't.
spec fn would_have_done(item: Item, step: Quantity, count: Int) -> Bool {
  covers_start(item, item.conversion, step, count)
    or (item.conversion_at_start is not none
      and covers_start(item, item.conversion_at_start, step, count))
}

// It's `conversion` that gives the rates here, which may not be the item's present one.
spec fn covers_start(item: Item, conversion: Conversion?, step: Quantity, count: Int) -> Bool {
  rates = Item { conversion }
  line = rates.line_for(step.unit.measure)
  count * rates.worth(line, step)
    >= item.lacking_at_start.weight * rates.rate(line, :weight)
      + item.lacking_at_start.volume * rates.rate(line, :volume)
      + item.lacking_at_start.count * rates.rate(line, :count)
}

pub fn of_line(item: Item, line: Measure) -> Balance {
  require item.line_for(line) == line

  claim never panics
  claim result.step.unit.measure == line
  claim if item.package is some(sold) and sold.unit.measure == line {
    result.is_packaged and result.step == sold
  } else {
    not result.is_packaged
      and result.step.unit == line.base_unit
      and result.step.parts == numbers.one
  }

  spec size = item.worth(line, result.step)
  spec short = shortfall(item, line)

  // **Enough, and no more.** Buying this covers the shortfall, and one step fewer wouldn't.
  claim result.to_buy >= 0 and result.to_buy * size >= short
  claim result.to_buy == 0 or (result.to_buy - 1) * size < short

  // **Too much.** What's spare was bought, and returning it never leaves the household short.
  // Returning another step would, unless there isn't one in the carts.
  claim result.spare >= 0 and result.spare * size <= in_carts(item, line)
  claim result.spare == 0 or short + result.spare * size <= 0
  claim short + (result.spare + 1) * size > 0 or (result.spare + 1) * size > in_carts(item, line)

  // **Extras.** Whatever is left of a line that has been checked off is pointed out.
  claim 0 <= result.extra <= result.to_buy
  claim if in_carts(item, line) > 0 { result.extra == result.to_buy }

  // Of any other line, it's the steps beyond those that would have done when the trip began.
  spec expected_steps = result.to_buy - result.extra
  claim if in_carts(item, line) == 0 {
    (result.extra == 0 or would_have_done(item, result.step, expected_steps))
      and (expected_steps == 0 or not would_have_done(item, result.step, expected_steps - 1))
  }

  package = item.package_for(line)
  step = package else Quantity.one(line.base_unit)
  step_worth = item.worth(line, step)
  lacking = max(item.tally_worth(line, item.lacking()), 0)
  bought = item.tally_worth(line, item.bought())
  to_buy = steps_to_cover(lacking - bought, step_worth)

  // Whoever checked this line off thinks that it's done, so then all that's left of it is news.
  expected = if bought > 0 { 0 } else { expected_of(item, step, to_buy) }
  Balance {
    step,
    is_packaged: package is not none,
    to_buy,
    extra: to_buy - expected,
    spare: max(bought - lacking, 0) / step_worth,
  }
}

// The fewest steps that would have done when the trip began, up to `to_buy`.
fn expected_of(item: Item, step: Positive, to_buy: i128) -> i128 {
  require to_buy >= 0

  claim never panics
  claim 0 <= result <= to_buy
  claim result == to_buy or would_have_done(item, step, result)
  claim result == 0 or not would_have_done(item, step, result - 1)

  steps = min(to_buy, steps_at_start(item, item.conversion, step))
  if item.conversion_at_start is none { return steps }
  min(steps, steps_at_start(item, item.conversion_at_start, step))
}

fn steps_at_start(item: Item, conversion: Conversion?, step: Positive) -> i128 {
  claim never panics
  claim result >= 0
  claim every count: Int {
    count < 0 or covers_start(item, conversion, step, count) == (count >= result)
  }

  // Lines and rates are worked out by an Item, and `item` may have another conversion by now. So a
  // blank one stands in. It needs no package, which would only choose what its line is called.
  rates = Item { conversion }
  line = rates.line_for(step.unit.measure)
  steps_to_cover(rates.tally_worth(line, item.lacking_at_start), rates.worth(line, step))
}

// The largest check-off on a line that could go back and leave enough. It may be less than a step,
// as when the package has changed since its shopper looked.
pub fn spare_check_off(item: Item, line: Measure) -> Quantity? {
  claim if result is some(amount) {
    item.purchases.any(got => got.quantity == amount) and could_go_back(item, line, amount)
  }

  claim every got in item.purchases {
    if could_go_back(item, line, got.quantity) {
      result is some(amount) and item.worth(line, amount) >= item.worth(line, got.quantity)
    }
  }

  if item.purchases.is_empty() { return none }
  surplus = item.tally_worth(line, item.bought()) - item.tally_worth(line, item.lacking())
  item.purchases
    .map(got => got.quantity)
    .filter(amount => 0 < item.worth(line, amount) <= surplus)
    .max_by(amount => item.worth(line, amount))
}

pub spec fn could_go_back(item: Item, line: Measure, amount: Quantity) -> Bool {
  item.line_for(amount.unit.measure) == line
    and shortfall(item, line) + item.worth(line, amount) <= 0
}

pub fn steps_to_cover(amount: i128, step: i128) -> i128 {
  require step > 0

  if amount <= 0 { 0 } else { (amount + step - 1) / step }
}

// ## What shoppers rely on

// Whether `purchase` is of just the amount that the list showed for a line.
spec fn is_as_shown(purchase: Purchase, shown: Balance) -> Bool {
  purchase.quantity.unit == shown.step.unit
    and purchase.quantity.parts == shown.to_buy * shown.step.parts
}

spec fn have_same_settings(a: Item, b: Item) -> Bool {
  a.pantry == b.pantry and a.package == b.package and a.conversion == b.conversion
}

// A shopper saw a line of the item as it was in `seen`, and checks it off after the shares have
// changed in any way. An increase stays on the list, apart from what's left in the last package.
pub proof fn a_later_increase_stays(seen: Item, now: Item, got: Purchase, line: Measure) {
  require seen.line_for(line) == line and is_as_shown(got, of_line(seen, line))
  require of_line(seen, line).to_buy > 0
  require have_same_settings(seen, now) and now.purchases == seen.purchases + [got]

  spec size = seen.worth(line, of_line(seen, line).step)
  spec increase = needed(now, line) - needed(seen, line)
  claim of_line(now, line).to_buy * size > increase - size
  claim if increase <= 0 { of_line(now, line).to_buy == 0 }

  spec shown = of_line(seen, line)
  steps_add_up(seen, now, line, shown.step, shown.to_buy)
  prove now.worth(line, of_line(now, line).step) == size
  prove shortfall(now, line) == shortfall(seen, line) + increase - of_line(seen, line).to_buy * size
}

// When two check-offs are both of what the list showed, exactly one of them is spare.
pub proof fn a_double_is_spare(seen: Item, now: Item, a: Purchase, b: Purchase, line: Measure) {
  require seen.line_for(line) == line
  require is_as_shown(a, of_line(seen, line)) and is_as_shown(b, of_line(seen, line))
  require have_same_settings(seen, now) and now.shares == seen.shares
  require now.purchases == seen.purchases + [a, b]

  claim of_line(now, line).spare == of_line(seen, line).to_buy

  spec shown = of_line(seen, line)
  spec size = seen.worth(line, shown.step)

  // Each purchase is `to_buy` steps, so together they add twice that to the carts.
  ticks_as_shown(a, shown)
  ticks_as_shown(b, shown)  // The same goes for the second.
  steps_add_up(seen, now, line, shown.step, 2 * shown.to_buy)
  prove now.worth(line, of_line(now, line).step) == size
  prove needed(now, line) == needed(seen, line)
  prove shortfall(now, line) == shortfall(seen, line) - 2 * shown.to_buy * size
}

// A check-off of `count` steps arrives, whatever has happened to the item since its shopper looked.
// It covers that many of those that are still to buy, and every one beyond them is spare.
pub proof fn a_late_check_off_covers_its_steps(
  before: Item,
  now: Item,
  got: Purchase,
  line: Measure,
  count: Size,
) {
  require before.line_for(line) == line
  require got.quantity.unit == of_line(before, line).step.unit
    and got.quantity.parts == count * of_line(before, line).step.parts
  require now.is_like(before) and now.purchases == before.purchases + [got]

  spec was = of_line(before, line)
  claim of_line(now, line).to_buy == max(was.to_buy - count, 0)
  claim of_line(now, line).spare == was.spare + max(count - was.to_buy, 0)

  spec size = before.worth(line, was.step)
  prove every measure: Measure {
    got.quantity.ticks_in(measure) == count * was.step.ticks_in(measure)
  }

  steps_add_up(before, now, line, was.step, count)
  prove needed(now, line) == needed(before, line)

  // Once the amounts are known, the rest is arithmetic.
  spec short = shortfall(before, line)
  spec carts = in_carts(before, line)
  spec to_buy = max(was.to_buy - count, 0)
  spec spare = was.spare + max(count - was.to_buy, 0)
  steps_are_unique(
    of_line(now, line).to_buy,
    of_line(now, line).spare,
    to_buy,
    spare,
    size,
    short - count * size,
    carts + count * size,
  )
}

// What `of_line` claims of its two counts.
spec fn are_steps(to_buy: Int, spare: Int, size: Int, short: Int, carts: Int) -> Bool {
  size > 0
    and to_buy >= 0
    and spare >= 0
    and to_buy * size >= short
    and (to_buy == 0 or (to_buy - 1) * size < short)
    and spare * size <= carts
    and (spare == 0 or short + spare * size <= 0)
    and (short + (spare + 1) * size > 0 or (spare + 1) * size > carts)
}

proof fn steps_are_unique(
  to_buy: Int,
  spare: Int,
  other_to_buy: Int,
  other_spare: Int,
  size: Int,
  short: Int,
  carts: Int,
) {
  require are_steps(to_buy, spare, size, short, carts)
  require are_steps(other_to_buy, other_spare, size, short, carts)

  claim to_buy == other_to_buy and spare == other_spare
}

// The same for a check-off in any unit, as when the package has changed since its shopper looked.
// It covers just its own amount. If nothing was left to buy, all of its whole steps are spare.
pub proof fn a_late_check_off_covers_its_amount(
  before: Item,
  now: Item,
  got: Purchase,
  line: Measure,
) {
  require before.line_for(line) == line
  require now.is_like(before) and now.purchases == before.purchases + [got]

  spec was = of_line(before, line)
  spec size = before.worth(line, was.step)
  spec amount = before.worth(line, got.quantity)
  claim shortfall(now, line) == shortfall(before, line) - amount
  claim if was.to_buy == 0 { (of_line(now, line).spare - was.spare + 1) * size > amount }

  steps_add_up(before, now, line, got.quantity, 1)
  prove now.worth(line, of_line(now, line).step) == size
}

// Purchases that come to `count` times a quantity add just its worth to a line's carts.
proof fn steps_add_up(seen: Item, now: Item, line: Measure, step: Quantity, count: Int) {
  require have_same_settings(seen, now)
  require every measure: Measure {
    now.ticks_bought(measure) == seen.ticks_bought(measure) + count * step.ticks_in(measure)
  }

  claim every measure: Measure { now.rate(line, measure) == seen.rate(line, measure) }
  claim now.worth(line, step) == seen.worth(line, step)
    and at_home(now, line) == at_home(seen, line)
  claim in_carts(now, line) == in_carts(seen, line) + count * seen.worth(line, step)
}

proof fn ticks_as_shown(got: Purchase, shown: Balance) {
  require is_as_shown(got, shown)

  claim every measure: Measure {
    got.quantity.ticks_in(measure) == shown.to_buy * shown.step.ticks_in(measure)
  }
}
