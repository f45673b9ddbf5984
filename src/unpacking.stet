// What happens to an item when a trip ends. None of it changes what's left to buy.
import ./balance { at_home, needed, shortfall }
import ./item { Item, Share }
import ./names { Name }
import ./pantry { can_hold, holds }
import ./quantity { max_ticks, Measure }
import ./tally { Tally }

// Whether `after` is `before` with its trip ended.
pub spec fn is_unpacked(before: Item, after: Item) -> Bool {
  claim if result {
    every meal: Name {
      after.shares_of(:meal(meal)) == before.shares_of(:meal(meal))
    }
  }

  proof meals_stay(before.shares)

  after == Item {
    ..before,
    shares: after.shares,
    pantry: after.pantry,
    purchases: [],
    lacking_at_start: Tally {},
    conversion_at_start: none,
  }
    and if is_used_up(before) {
      has_only_leftovers(before, after)
    } else {
      is_put_away(before, after)
    }
}

// Whether it has shares that aren't a meal's, and nothing is left to buy for any share.
spec fn is_used_up(item: Item) -> Bool {
  item.shares.size > item.meal_shares().size and every line: Measure { shortfall(item, line) <= 0 }
}

spec fn for_meals(item: Item, line: Measure) -> Int {
  needed(Item { ..item, shares: item.meal_shares() }, line)
}

// The meals' food, and all that no share needed.
spec fn to_keep(item: Item, line: Measure) -> Int { for_meals(item, line) - shortfall(item, line) }

// Just the meals' shares stay, and the pantry has what's to be kept.
spec fn has_only_leftovers(before: Item, after: Item) -> Bool {
  after.shares == before.meal_shares() and every line: Measure {
    if before.line_for(line) == line { holds(before, after.pantry, line, to_keep(before, line)) }
  }
}

spec fn is_put_away(before: Item, after: Item) -> Bool {
  after.shares == before.shares and every measure: Measure {
    after.pantry.get(measure) == before.pantry.get(measure) + before.ticks_bought(measure)
  }
}

// The pantry holds 200 times the largest quantity, in each measure.
pub spec fn fits_in_pantry(item: Item) -> Bool {
  fits(item, :weight) and fits(item, :volume) and fits(item, :count)
}

spec fn fits(item: Item, measure: Measure) -> Bool {
  if is_used_up(item) {
    can_hold(item, measure, to_keep(item, measure))
  } else {
    item.pantry.get(measure) + item.ticks_bought(measure) <= 200 * max_ticks
  }
}

// **DONE.** Ending a trip never changes what's left to buy, and leaves nothing to put back.
pub proof fn the_list_stays(before: Item, after: Item, line: Measure) {
  require is_unpacked(before, after) and before.line_for(line) == line

  claim after.line_for(line) == line
  claim balance.of_line(after, line).step == balance.of_line(before, line).step
  claim balance.of_line(after, line).to_buy == balance.of_line(before, line).to_buy
  claim balance.of_line(after, line).spare == 0

  prove every measure: Measure { after.rate(line, measure) == before.rate(line, measure) }

  if is_used_up(before) {
    prove needed(after, line) == for_meals(before, line)
    prove at_home(after, line) >= to_keep(before, line)
    prove shortfall(after, line) <= 0 and shortfall(before, line) <= 0
    prove balance.of_line(after, line).to_buy == 0 and balance.of_line(before, line).to_buy == 0
  } else {
    prove shortfall(after, line) == shortfall(before, line)
  }
}

// **Set aside.** Of what was at home or in the carts, DONE takes none that the meals need.
pub proof fn meals_keep_their_food(before: Item, after: Item, line: Measure) {
  require is_unpacked(before, after) and before.line_for(line) == line

  claim at_home(after, line)
    >= min(for_meals(before, line), at_home(before, line) + balance.in_carts(before, line))

  prove every measure: Measure { after.rate(line, measure) == before.rate(line, measure) }

  if is_used_up(before) { prove at_home(after, line) >= to_keep(before, line) }
}

proof fn meals_stay(shares: [Share]) {
  claim every meal: Name {
    shares.filter(share => share.source is :meal(_)).filter(share => share.source == :meal(meal))
      == shares.filter(share => share.source == :meal(meal))
  }

  if shares.size > 0 { meals_stay(shares[..shares.size - 1]) }
}

// Without the meals' shares, what's left over is just what's to be kept.
proof fn meals_are_left_over(item: Item, rest: Item) {
  require rest == Item { ..item, shares: item.shares.filter(share => share.source is not :meal(_)) }

  claim every line: Measure { -shortfall(rest, line) == to_keep(item, line) }
  claim every line: Measure { for_meals(item, line) >= 0 }

  spec meals = Item { ..item, shares: item.meal_shares() }
  prove every measure: Measure {
    item.ticks_needed(measure) == rest.ticks_needed(measure) + meals.ticks_needed(measure)
      and meals.ticks_needed(measure) >= 0
  }

  prove every line: Measure {
    every measure: Measure {
      rest.rate(line, measure) == item.rate(line, measure)
        and meals.rate(line, measure) == item.rate(line, measure)
    }
  }
}

// What was bought goes into the pantry. If that covers every share, those of RECIPEs and WANTs
// count as used up, so that next week's can't rely on the same food. Otherwise they all stay. A
// meal's always stay, until it's cooked.
pub fn unpack(edit item: Item) {
  claim if succeeds { is_unpacked(old item, item) }
  claim succeeds == fits_in_pantry(old item)

  if is_covered(item) and item.shares.any(share => share.source is not :meal(_)) {
    // The meals' food has to stay in the pantry, and `leftovers` subtracts every share that it
    // sees. So their shares are taken off while it runs, which saves copying the item.
    meal_shares = item.shares.filter(share => share.source is :meal(_))
    item.shares.retain(share => share.source is not :meal(_))
    proof meals_are_left_over(old item, item)
    prove is_used_up(old item)
    prove every line: Measure { to_keep(old item, line) >= 0 }
    prove fits_in_pantry(old item)
      == every line: Measure { can_hold(item, line, -shortfall(item, line)) }
    item.pantry = pantry.leftovers(item)
    item.shares = meal_shares
  } else {
    prove not is_used_up(old item)
    bought = item.bought()
    item.pantry = pantry.stock_of(measure => item.pantry.get(measure) + bought.get(measure))
  }

  item.purchases = []
  item.lacking_at_start = Tally {}
  item.conversion_at_start = none
}

fn is_covered(item: Item) -> Bool {
  claim result == every line: Measure { shortfall(item, line) <= 0 }

  prove every line: Measure { item.line_for(line) == line or shortfall(item, line) == 0 }
  item.lines().all(line => balance.of_line(item, line).to_buy == 0)
}
