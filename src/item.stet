// One thing that can be bought, and everything that the household has said about it.
import ./names { Name }
import ./quantity { Quantity }
import ./rejection { Rejection }

const max_shares = 200

// What an item is needed for.
pub type Source = recipe(Name)

// Each need is kept as it was given, and never merged into a total, so it can be removed exactly.
pub data Share { source: Source, quantity: Quantity }

pub data Item { shares: List<Share> = [] } where shares.size <= max_shares

// Replaces what one source needs. With no quantities, that removes its share.
pub fn Item.set_shares(edit self, source: Source, quantities: [Quantity]) {
  others = @shares.filter(share => share.source != source)
  if others.size + quantities.size > max_shares { fail Rejection.full }
  @shares = others + quantities.map(quantity => Share { source, quantity })
}
