// An amount of each measure, in ticks, kept side by side.
import ./quantity { max_ticks, Measure, Quantity }

// The most quantities of one kind that an item has to add up. That limits its shares, its
// check-offs and its pantry. Their spec functions write 200, so that a slip here fails a proof.
pub const max_terms = 200

pub type Total = i128 where -max_total <= it <= max_total
const max_total: i128 = i128(max_terms) * max_ticks

pub data Tally { weight: Total = 0, volume: Total = 0, count: Total = 0 }

pub type Stock = Tally where it.weight >= 0 and it.volume >= 0 and it.count >= 0

pub fn Tally.of(amount: fn(Measure) -> Total) -> Tally {
  Tally { weight: amount(:weight), volume: amount(:volume), count: amount(:count) }
}

pub fn Tally.get(self, measure: Measure) -> Total {
  match measure {
    :weight => @weight
    :volume => @volume
    :count => @count
  }
}

pub fn add_up<T>(terms: [T], quantity_of: pure fn(T) -> Quantity) -> Stock {
  require terms.size <= max_terms

  claim every measure: Measure {
    result.get(measure) == terms.sum(term => quantity_of(term).ticks_in(measure))
  }

  Tally.of(measure => {
    var total: i128 = 0
    for at, term in terms {
      invariant total == terms[..at].sum(each => quantity_of(each).ticks_in(measure))

      total += quantity_of(term).ticks_in(measure)
    }

    total
  })
}
