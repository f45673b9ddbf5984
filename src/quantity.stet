// Quantities such as "2 cup", and the units that they're written in.
//
// Amounts are added up in ticks, which are so small that every quantity is a whole number of them.
// So 16 oz is exactly 1 lb, three times 1/3 cup is exactly 1 cup, and rounding never buys a package
// too many.
import ./numbers
import ./rejection { Rejection }

// Amounts of different measures can't be added together.
pub table Measure | base_unit: Unit {
  weight          | :g
  volume          | :ml
  count           | :each
}

// The ticks in one part (see numbers.one) of each of these units.
const gram = 32_000_000       // A milliliter and a single thing have this many ticks too.
const ounce = 907_184_740     // 28.349523125 g
const teaspoon = 157_725_491  // 4.92892159375 ml

// Spoons, cups and the like are those of the US.
pub table Unit | measure: Measure | ticks_per_part: Int {
  g            | :weight          | gram
  kg           | :weight          | 1000 * gram
  oz           | :weight          | ounce
  lb           | :weight          | 16 * ounce
  ml           | :volume          | gram
  l            | :volume          | 1000 * gram
  tsp          | :volume          | teaspoon
  tbsp         | :volume          | 3 * teaspoon
  floz         | :volume          | 6 * teaspoon
  cup          | :volume          | 48 * teaspoon
  pint         | :volume          | 96 * teaspoon
  quart        | :volume          | 192 * teaspoon
  gallon       | :volume          | 768 * teaspoon
  each         | :count           | gram
}

// The most that one quantity may be: 1,000 kg, 1,000 l or a million things.
pub const max_ticks = 1_000_000 * numbers.one * gram

pub type Ticks = Int where 0 <= it <= max_ticks

pub data Quantity { parts: Ticks, unit: Unit } where i128(parts) * unit.ticks_per_part <= max_ticks

pub type Positive = Quantity where it.parts > 0

pub fn Quantity.one(unit: Unit) -> Quantity { Quantity { parts: numbers.one, unit } }

pub fn Quantity.ticks(self) -> Ticks { @parts * @unit.ticks_per_part }

pub fn Quantity.ticks_in(self, measure: Measure) -> Ticks {
  claim result == if @unit.measure == measure { @parts * @unit.ticks_per_part } else { 0 }

  if @unit.measure == measure { @ticks() } else { 0 }
}

// Writes `count` times this quantity, in its own unit.
pub fn Quantity.text_times(self, count: i128) -> Text {
  "{numbers.text_of(count * @parts)} {@unit.name}"
}

pub fn Quantity.text(self) -> Text { @text_times(1) }

// Reads the quantity that begins `text`, as in "2 cup rice", and returns it with the rest.
pub fn parse_start(text: Str) -> (Quantity, Text) {
  words = text.words().list()
  (parts, unit_at) = numbers.parse_start(words)
  unit_word = words.get(unit_at) else fail Rejection.bad_syntax
  unit = Unit.from_name(unit_word.lower_ascii()) else fail Rejection.bad_unit
  if parts > max_ticks / unit.ticks_per_part { fail Rejection.too_large }
  (Quantity { parts: Int(parts), unit }, words[unit_at + 1..].join(" "))
}
