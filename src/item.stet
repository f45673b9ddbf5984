// One thing that can be bought, and everything that the household has said about it.
import server/store
import ./names { Name, RequestId }
import ./quantity { max_ticks, Measure, Positive, Quantity, Ticks }
import ./rejection { Rejection }
import ./tally { max_terms, Stock, Tally }

// What an item is needed for.
pub type Source = recipe(Name) | want(person: Name) | meal(Name)

// Earlier builds saved a WANT's share under this name.
pub Source is store.Row { want as "request" }

// Each need is kept as it was given, and never merged into a total, so it can be removed exactly.
pub data Share { source: Source, quantity: Positive }

// A check-off holds an amount, and not a mark that says "done", so it can't cover a later increase.
pub data Purchase { shopper: Name, id: RequestId, quantity: Positive }

// Says that these two are the same amount of one item, as 1 cup of flour is 120 g.
pub data Conversion { from: Positive, to: Positive } where from.unit.measure != to.unit.measure

pub type Aisle = Int where 0 <= it <= 9_999

pub data Item {
  shares: List<Share> = [],
  purchases: List<Purchase> = [],
  pantry: Stock = Tally {},
  lacking_at_start: Tally = Tally {},  // What `lacking` was when the current trip began.
  package: Positive? = none,
  conversion: Conversion? = none,
  aisle: Aisle? = none,
  conversion_at_start: Conversion? = none,  // What `conversion` was when the current trip began.
} where shares.size <= max_terms and purchases.size <= max_terms

// Whether SHOW has a line for it. One that has none may still hold how the trip began, or a few
// ticks that rounding left in the pantry.
pub fn Item.is_shown(self) -> Bool {
  not @shares.is_empty()
    or not @purchases.is_empty()
    or Measure.all.any(measure => @pantry.get(measure) >= measure.base_unit.ticks_per_part)
    or @package is not none
    or @conversion is not none
    or @aisle is not none
}

pub spec fn Item.ticks_needed(self, measure: Measure) -> Int {
  @shares.sum(share => share.quantity.ticks_in(measure))
}

pub spec fn Item.ticks_bought(self, measure: Measure) -> Int {
  @purchases.sum(purchase => purchase.quantity.ticks_in(measure))
}

// Whether the item's conversion mentions this measure.
pub spec fn Item.converts(self, measure: Measure) -> Bool {
  @conversion is some(both)
    and (both.from.unit.measure == measure or both.to.unit.measure == measure)
}

pub fn Item.needed(self) -> Tally {
  claim every measure: Measure { result.get(measure) == @ticks_needed(measure) }

  tally.add_up(@shares, share => share.quantity)
}

// What's needed beyond the pantry. It's negative in a measure that the pantry has more of.
pub fn Item.lacking(self) -> Tally {
  claim never panics
  claim every measure: Measure {
    result.get(measure) == @ticks_needed(measure) - @pantry.get(measure)
  }

  needed = @needed()
  Tally.of(measure => needed.get(measure) - @pantry.get(measure))
}

pub fn Item.bought(self) -> Tally {
  claim every measure: Measure { result.get(measure) == @ticks_bought(measure) }

  tally.add_up(@purchases, purchase => purchase.quantity)
}

// A package that's sold by weight says nothing about a volume.
pub fn Item.package_for(self, measure: Measure) -> Positive? {
  package = try @package
  if package.unit.measure == measure { package } else { none }
}

// The measure of the line that amounts in `measure` are counted on. The two measures of a
// conversion share a line, which is the package's, or else the one that it converts to.
pub fn Item.line_for(self, measure: Measure) -> Measure {
  // The other claims all use this function, so these say what it has to be.
  claim if not @converts(measure) { result == measure } else { @converts(result) }
  claim if @package is some(sold) and @converts(measure) and @converts(sold.unit.measure) {
    result == sold.unit.measure
  }

  Conversion { from, to } = @conversion else return measure
  if measure != from.unit.measure and measure != to.unit.measure { return measure }
  if @package_for(from.unit.measure) is none { to.unit.measure } else { from.unit.measure }
}

pub fn Item.lines(self) -> List<Measure> {
  // No measure is left off the list.
  claim every measure: Measure { result.has(@line_for(measure)) }
  claim every line in result { @line_for(line) == line }

  Measure.all.filter(line => @line_for(line) == line)
}

// Whether these are just the people who have bought any of what's counted on a line, once each.
pub spec fn Item.was_bought_by(self, line: Measure, shoppers: [Name]) -> Bool {
  every person: Name {
    shoppers.count_of(person) == Int(
      @purchases.any(got => got.shopper == person and @line_for(got.quantity.unit.measure) == line)
    )
  }
}

// They're in the order of their names.
pub fn Item.shoppers_of(self, line: Measure) -> List<Name> {
  claim @was_bought_by(line, result)

  var shoppers = List<Name>()
  for done, purchase in @purchases {
    invariant every person: Name {
      shoppers.count_of(person) == Int(
        @purchases[..done].any(
          got => got.shopper == person and @line_for(got.quantity.unit.measure) == line
        )
      )
    }

    if @line_for(purchase.quantity.unit.measure) == line { shoppers.push_unique(purchase.shopper) }
  }

  shoppers.sorted()
}

// What one tick of `measure` is worth on a line. Each side of a conversion is multiplied by the
// other, where dividing would have to round. So worths can only be compared within one line.
pub fn Item.rate(self, line: Measure, measure: Measure) -> Ticks {
  // An amount counts on exactly one line.
  claim (result > 0) == (@line_for(measure) == line)

  // **Measures.** It only counts toward another measure if the conversion mentions both.
  claim if result > 0 and measure != line { @converts(measure) and @converts(line) }

  if @line_for(measure) != line { return 0 }
  Conversion { from, to } = @conversion else return 1
  if measure == from.unit.measure { return to.ticks() }
  if measure == to.unit.measure { from.ticks() } else { 1 }
}

pub fn Item.worth(self, line: Measure, quantity: Quantity) -> i128 {
  claim result == quantity.parts * quantity.unit.ticks_per_part * @rate(line, quantity.unit.measure)

  i128(quantity.ticks()) * @rate(line, quantity.unit.measure)
}

// A conversion is applied as it was given: its two sides share a line, and are worth the same.
pub proof fn conversion_is_exact(item: Item, both: Conversion) {
  require item.conversion == both

  spec line = item.line_for(both.from.unit.measure)
  claim item.line_for(both.to.unit.measure) == line
  claim item.worth(line, both.from) == item.worth(line, both.to) and item.worth(line, both.to) > 0
}

pub fn Item.tally_worth(self, line: Measure, amounts: Tally) -> i128 {
  // That leaves room to add a few of these up.
  claim result.abs() <= 3 * max_terms * max_ticks * max_ticks

  amounts.weight * @rate(line, :weight)
    + amounts.volume * @rate(line, :volume)
    + amounts.count * @rate(line, :count)
}

pub fn Item.has_share(self, source: Source) -> Bool {
  claim result == (@shares_of(source).size > 0)

  @shares.any(share => share.source == source)
}

pub spec fn Item.shares_of(self, source: Source) -> [Share] {
  @shares.filter(share => share.source == source)
}

pub spec fn Item.meal_shares(self) -> [Share] { @shares.filter(share => share.source is :meal(_)) }

// The item with this source's shares gone, and all else as it was.
pub spec fn Item.without(self, source: Source) -> Item {
  claim every other: Source {
    other == source or result.shares_of(other) == @shares_of(other)
  }

  proof others_stay(@shares, source)

  Item { ..self, shares: @shares.filter(share => share.source != source) }
}

proof fn others_stay(shares: [Share], source: Source) {
  claim every other: Source {
    other == source
      or shares.filter(share => share.source != source).filter(share => share.source == other)
        == shares.filter(share => share.source == other)
  }

  if shares.size > 0 { others_stay(shares[..shares.size - 1], source) }
}

// Whether this is `before` with new shares for one source, and all else as it was.
pub spec fn Item.has_new_shares(
  self,
  before: Item,
  source: Source,
  quantities: [Positive],
) -> Bool {
  @without(source) == before.without(source)
    and @shares_of(source) == quantities.map(quantity => Share { source, quantity })
}

// Whether the item could have `count` shares for this source, in place of those that it has.
pub spec fn Item.has_room(self, source: Source, count: Int) -> Bool {
  @without(source).shares.size + count <= 200
}

// Replaces what one source needs. With no quantities, that removes its share.
pub fn Item.set_shares(edit self, source: Source, quantities: [Positive]) {
  claim succeeds == (old self).has_room(source, quantities.size)
  claim if succeeds { @has_new_shares(old self, source, quantities) }
  claim if succeeds {
    @shares == old @without(source).shares + quantities.map(quantity => Share { source, quantity })
  }

  claim self == Item { ..old self, shares: @shares }

  others = @shares.filter(share => share.source != source)
  if others.size + quantities.size > max_terms { fail Rejection.full }
  @shares = others + quantities.map(quantity => Share { source, quantity })
}

// Whether the two have the same shares, pantry and settings, whatever has been bought.
pub spec fn Item.is_like(self, other: Item) -> Bool {
  self == Item {
    ..other,
    purchases: @purchases,
    lacking_at_start: @lacking_at_start,
    conversion_at_start: @conversion_at_start,
  }
}

// Whether the two say the same about how the trip began.
pub spec fn Item.began_like(self, other: Item) -> Bool {
  @lacking_at_start == other.lacking_at_start and @conversion_at_start == other.conversion_at_start
}

// The item as it is once a trip has begun.
pub spec fn Item.at_start(self) -> Item {
  Item { ..self, lacking_at_start: @lacking(), conversion_at_start: @conversion }
}

pub spec fn Item.without_purchase(self, shopper: Name, id: RequestId) -> Item {
  Item {
    ..self,
    purchases: @purchases.filter(got => not (got.shopper == shopper and got.id == id)),
  }
}

pub fn Item.has_purchase(self, shopper: Name, id: RequestId) -> Bool {
  @purchases.any(purchase => purchase.shopper == shopper and purchase.id == id)
}

pub fn Item.add_purchase(edit self, take purchase: Purchase) {
  if @purchases.size >= max_terms { fail Rejection.full }
  @purchases.push(purchase)
}

pub fn Item.remove_purchase(edit self, shopper: Name, id: RequestId) {
  @purchases.retain(purchase => purchase.shopper != shopper or purchase.id != id)
}

// Records all that there is at home, so it replaces what was recorded in any measure.
pub fn Item.set_pantry(edit self, quantity: Quantity) {
  @pantry = Tally.of(measure => quantity.ticks_in(measure))
}
