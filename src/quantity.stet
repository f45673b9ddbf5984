// Quantities such as "2 cup", and the units that they're written in.
//
// Amounts are added up in ticks, which are so small that every unit is a whole number of them. So
// 16 oz is exactly 1 lb, and rounding never buys a package too many.
import ./rejection { Rejection }

// Amounts of different measures can't be added together.
pub table Measure | base_unit: Unit {
  weight          | :g
  volume          | :ml
  count           | :each
}

const gram = 32_000_000       // A milliliter and a single thing have this many ticks too.
const ounce = 907_184_740     // 28.349523125 g
const teaspoon = 157_725_491  // 4.92892159375 ml

// Spoons, cups and the like are those of the US.
pub table Unit | measure: Measure | ticks: Int {
  g            | :weight          | gram
  kg           | :weight          | 1000 * gram
  oz           | :weight          | ounce
  lb           | :weight          | 16 * ounce
  ml           | :volume          | gram
  l            | :volume          | 1000 * gram
  tsp          | :volume          | teaspoon
  tbsp         | :volume          | 3 * teaspoon
  floz         | :volume          | 6 * teaspoon
  cup          | :volume          | 48 * teaspoon
  pint         | :volume          | 96 * teaspoon
  quart        | :volume          | 192 * teaspoon
  gallon       | :volume          | 768 * teaspoon
  each         | :count           | gram
}

// The most that one quantity may be: 1,000 kg, 1,000 l or a million things.
pub const max_ticks = 1_000_000 * gram

pub type Ticks = Int where 0 <= it <= max_ticks

pub data Quantity { number: Ticks, unit: Unit } where i128(number) * unit.ticks <= max_ticks

pub fn Quantity.ticks(self) -> Ticks { @number * @unit.ticks }

// Reads the quantity that begins `text`, as in "2 cup rice", and returns it with the rest.
pub fn parse_start(text: Str) -> (Quantity, Text) {
  words = text.words().list()
  [number_word, unit_word, ..] = words else fail Rejection.bad_syntax
  number = number_word.parse_digits(10) else fail Rejection.bad_number
  unit = Unit.from_name(unit_word.lower_ascii()) else fail Rejection.bad_unit
  if i128(number) * unit.ticks > max_ticks { fail Rejection.too_large }
  (Quantity { number, unit }, words[2..].join(" "))
}
