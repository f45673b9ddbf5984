// One thing that can be bought, and everything that the household has said about it.
import ./names { Name }
import ./quantity { Measure, Positive, Quantity }
import ./rejection { Rejection }
import ./tally { max_terms, Tally }

// What an item is needed for.
pub type Source = recipe(Name)

// Each need is kept as it was given, and never merged into a total, so it can be removed exactly.
pub data Share { source: Source, quantity: Positive }

pub data Item { shares: List<Share> = [], pantry: Tally = Tally {}, package: Positive? = none }
  where shares.size <= max_terms

pub fn Item.needed(self, measure: Measure) -> i128 {
  @shares.sum(share => i128(share.quantity.ticks_in(measure)))
}

// A package that's sold by weight says nothing about a volume.
pub fn Item.package_for(self, measure: Measure) -> Positive? {
  package = try @package
  if package.unit.measure == measure { package } else { none }
}

// Replaces what one source needs. With no quantities, that removes its share.
pub fn Item.set_shares(edit self, source: Source, quantities: [Positive]) {
  others = @shares.filter(share => share.source != source)
  if others.size + quantities.size > max_terms { fail Rejection.full }
  @shares = others + quantities.map(quantity => Share { source, quantity })
}

// Records all that there is at home, so it replaces what was recorded in any measure.
pub fn Item.set_pantry(edit self, quantity: Quantity) {
  @pantry = Tally.of(measure => quantity.ticks_in(measure))
}
