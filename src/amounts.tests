// Amounts for generated tests. The units are defined afresh, so that a slip in quantity.stet shows.
import ./fraction { Fraction }

pub table Kind | unit: Unit {
  weight       | :g
  volume       | :ml
  count        | :each
}

// A unit is `top / bottom` of its kind's unit. These are the legal pound and US gallon.
pub table Unit | kind: Kind | top: Int      | bottom: Int {
  g            | :weight    | 1             | 1
  kg           | :weight    | 1000          | 1
  oz           | :weight    | 45_359_237    | 100_000 * 16
  lb           | :weight    | 45_359_237    | 100_000
  ml           | :volume    | 1             | 1
  l            | :volume    | 1000          | 1
  tsp          | :volume    | 3_785_411_784 | 1_000_000 * 768
  tbsp         | :volume    | 3_785_411_784 | 1_000_000 * 256
  floz         | :volume    | 3_785_411_784 | 1_000_000 * 128
  cup          | :volume    | 3_785_411_784 | 1_000_000 * 16
  pint         | :volume    | 3_785_411_784 | 1_000_000 * 8
  quart        | :volume    | 3_785_411_784 | 1_000_000 * 4
  gallon       | :volume    | 3_785_411_784 | 1_000_000
  each         | :count     | 1             | 1
}

pub data Amount { top: Int, bottom: Int, unit: Unit }

pub fn Amount.size(self) -> Fraction {
  Fraction(@top, @bottom).times(Fraction(@unit.top, @unit.bottom))
}

pub fn Amount.times(self, count: Int) -> Amount { Amount { ..self, top: @top * count } }

// Requests write an amount this way too, so they have whole numbers, decimals and fractions.
pub fn Amount.words(self) -> Text {
  (whole, rest) = (@top / @bottom, @top % @bottom)
  if rest == 0 { return "{whole} {@unit.name}" }
  for places in 1..=3 {
    scaled = rest * 10.pow(places)
    if scaled % @bottom == 0 {
      return "{whole}.{(scaled / @bottom).zero_pad(places)} {@unit.name}"
    }
  }

  part = "{rest / rest.gcd(@bottom)}/{@bottom / rest.gcd(@bottom)} {@unit.name}"
  if whole == 0 { part } else { "{whole} {part}" }
}

// ## Generated amounts

pub type Number = Int where 1 <= it <= 12
pub type Bottom = Int where it is 1 | 2 | 3 | 8 | 10 | 16
pub data Drawn { top: Number, bottom: Bottom, unit: Unit }

pub fn Drawn.as_fraction(self) -> Amount { Amount { top: @top, bottom: @bottom, unit: @unit } }

// In whole g, ml or things. With these, amounts often tie.
pub fn Drawn.as_whole(self) -> Amount { Amount { top: @top, bottom: 1, unit: @unit.kind.unit } }
