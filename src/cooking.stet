// Compares what one meal needs of an item with the pantry. Other needs and the carts don't count.
import ./balance { at_home, needed }
import ./item { Item }
import ./names { Name }
import ./quantity { Measure }

// What the pantry has on a line beyond this meal's shares. It's negative if it has too little.
pub spec fn left_after(item: Item, meal: Name, line: Measure) -> Int {
  at_home(item, line) - needed(Item { ..item, shares: item.shares_of(:meal(meal)) }, line)
}

// The item as it would be if only this meal needed it, and nobody had checked any off.
fn for_meal(item: Item, meal: Name) -> Item {
  Item {
    shares: item.shares.filter(share => share.source == :meal(meal)),
    pantry: item.pantry,
    package: item.package,
    conversion: item.conversion,
  }
}

// The lines on which the pantry has too little for this meal.
pub fn short_lines(item: Item, meal: Name) -> List<Measure> {
  claim every line: Measure { result.has(line) == (left_after(item, meal, line) < 0) }

  lacking = for_meal(item, meal).lacking()
  Measure.all.filter(line => item.tally_worth(line, lacking) > 0)
}
