// What one meal needs of an item, and what cooking it leaves. Only the pantry can be cooked from.
import ./balance { at_home, needed, shortfall }
import ./item { Item }
import ./names { Name }
import ./pantry { can_hold, holds }
import ./quantity { Measure }

// What the pantry has on a line beyond this meal's shares. It's negative if it has too little.
pub spec fn left_after(item: Item, meal: Name, line: Measure) -> Int {
  at_home(item, line) - needed(Item { ..item, shares: item.shares_of(:meal(meal)) }, line)
}

// The item as it would be if only this meal needed it, and nobody had checked any off.
fn for_meal(item: Item, meal: Name) -> Item {
  claim result.package == item.package and result.conversion == item.conversion
  claim result.purchases.is_empty()
  claim every line: Measure { -shortfall(result, line) == left_after(item, meal, line) }

  Item {
    shares: item.shares.filter(share => share.source == :meal(meal)),
    pantry: item.pantry,
    package: item.package,
    conversion: item.conversion,
  }
}

// The lines on which the pantry has too little for this meal.
fn short_lines(item: Item, meal: Name) -> List<Measure> {
  claim every line: Measure { result.has(line) == (left_after(item, meal, line) < 0) }

  alone = for_meal(item, meal)
  lacking = alone.lacking()
  prove every line: Measure { alone.tally_worth(line, lacking) == shortfall(alone, line) }
  Measure.all.filter(line => alone.tally_worth(line, lacking) > 0)
}

// Whether this item keeps the meal from being ready.
pub fn is_short(item: Item, meal: Name) -> Bool {
  claim result == any line: Measure { left_after(item, meal, line) < 0 }

  not short_lines(item, meal).is_empty()
}

// Whether the pantry has too little for this meal on a line that has a check-off.
pub spec fn waits_for_cart(item: Item, meal: Name) -> Bool {
  any got in item.purchases {
    left_after(item, meal, item.line_for(got.quantity.unit.measure)) < 0
  }
}

pub fn is_in_cart(item: Item, meal: Name) -> Bool {
  claim result == waits_for_cart(item, meal)

  short = short_lines(item, meal)
  item.purchases.any(got => short.has(item.line_for(got.quantity.unit.measure)))
}

// Whether `after` is `before` with this meal cooked. On each line, the pantry has all that the meal
// didn't need, and less than a tick more. Where it had too little, it has nothing.
pub spec fn is_cooked(before: Item, after: Item, meal: Name) -> Bool {
  after == Item { ..before.without(:meal(meal)), pantry: after.pantry } and every line: Measure {
    if before.line_for(line) == line {
      holds(before, after.pantry, line, max(left_after(before, meal, line), 0))
    }
  }
}

// **Nobody goes short.** Cooking a meal never leaves more to buy than there was.
pub proof fn the_list_never_grows(before: Item, after: Item, meal: Name, line: Measure) {
  require is_cooked(before, after, meal) and before.line_for(line) == line

  claim shortfall(after, line) <= shortfall(before, line)

  spec own = Item { ..before, shares: before.shares_of(:meal(meal)) }
  prove every measure: Measure {
    before.ticks_needed(measure) == after.ticks_needed(measure) + own.ticks_needed(measure)
  }

  prove every measure: Measure {
    after.rate(line, measure) == before.rate(line, measure)
      and own.rate(line, measure) == before.rate(line, measure)
  }

  prove needed(before, line) == needed(after, line) + needed(own, line)
  prove at_home(after, line) >= left_after(before, meal, line)
}

// A conversion can make what's left more than the pantry holds of its line's measure.
pub spec fn fits_in_pantry(item: Item, meal: Name) -> Bool {
  every line: Measure { can_hold(item, line, left_after(item, meal, line)) }
}

pub fn cook(edit item: Item, meal: Name) {
  claim if succeeds { is_cooked(old item, item, meal) }
  claim succeeds == fits_in_pantry(old item, meal)

  item.pantry = pantry.leftovers(for_meal(item, meal))
  item.set_shares(:meal(meal), [])
}
