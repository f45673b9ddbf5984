// What one meal needs of an item, and what cooking it leaves. Only the pantry can be cooked from.
import ./balance { at_home, needed }
import ./item { Item }
import ./names { Name }
import ./quantity { max_ticks, Measure }
import ./unpacking

// What the pantry has on a line beyond this meal's shares. It's negative if it has too little.
pub spec fn left_after(item: Item, meal: Name, line: Measure) -> Int {
  at_home(item, line) - needed(Item { ..item, shares: item.shares_of(:meal(meal)) }, line)
}

// The item as it would be if only this meal needed it, and nobody had checked any off.
fn for_meal(item: Item, meal: Name) -> Item {
  Item {
    shares: item.shares.filter(share => share.source == :meal(meal)),
    pantry: item.pantry,
    package: item.package,
    conversion: item.conversion,
  }
}

// The lines on which the pantry has too little for this meal.
pub fn short_lines(item: Item, meal: Name) -> List<Measure> {
  claim every line: Measure { result.has(line) == (left_after(item, meal, line) < 0) }

  lacking = for_meal(item, meal).lacking()
  Measure.all.filter(line => item.tally_worth(line, lacking) > 0)
}

// Whether the pantry has too little for this meal on a line that has a check-off.
pub spec fn waits_for_cart(item: Item, meal: Name) -> Bool {
  any got in item.purchases {
    left_after(item, meal, item.line_for(got.quantity.unit.measure)) < 0
  }
}

pub fn is_in_cart(item: Item, meal: Name) -> Bool {
  claim result == waits_for_cart(item, meal)

  short = short_lines(item, meal)
  item.purchases.any(got => short.has(item.line_for(got.quantity.unit.measure)))
}

// Whether `after` is `before` with this meal cooked. On each line, the pantry has all that the meal
// didn't need, and less than a tick more. Where it had too little, it has nothing.
pub spec fn is_cooked(before: Item, after: Item, meal: Name) -> Bool {
  after == Item { ..before.without(:meal(meal)), pantry: after.pantry } and every line: Measure {
    if before.line_for(line) == line {
      0 <= at_home(after, line) - max(left_after(before, meal, line), 0) < before.rate(line, line)
    }
  }
}

// A conversion can make what's left more than the pantry holds of its line's measure.
pub spec fn fits_in_pantry(item: Item, meal: Name) -> Bool {
  every line: Measure {
    left_after(item, meal, line) <= 200 * max_ticks * item.rate(line, line)
  }
}

pub fn cook(edit item: Item, meal: Name) {
  claim if succeeds { is_cooked(old item, item, meal) }
  claim succeeds == fits_in_pantry(old item, meal)

  item.pantry = unpacking.leftovers(for_meal(item, meal))
  item.set_shares(:meal(meal), [])
}
