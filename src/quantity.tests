fn ticks_of(text: Str) -> Ticks { parse_start(text).0.ticks() }

test "units have their legal sizes, exactly" {
  for (one, other) in [
    ("1 kg", "1000 g"),
    ("1 lb", "16 oz"),
    ("1 l", "1000 ml"),
    ("1 tbsp", "3 tsp"),
    ("1 floz", "2 tbsp"),
    ("1 cup", "8 floz"),
    ("1 pint", "2 cup"),
    ("1 quart", "2 pint"),
    ("1 gallon", "4 quart"),
    ("1/3 tbsp", "1 tsp"),
    ("1 1/2 lb", "24 oz"),
    ("0.001 kg", "1 g"),
  ] {
    expect ticks_of(one) == ticks_of(other)
    expect parse_start(one).0.unit.measure == parse_start(other).0.unit.measure
  }

  expect i128(ticks_of("1 lb")) * 100_000 == i128(ticks_of("1 g")) * 45_359_237
  expect i128(ticks_of("1 gallon")) * 1_000_000 == i128(ticks_of("1 ml")) * 3_785_411_784
}

expect parse_start("2  L oat milk").1 == "oat milk"
expect parse_start("2") fails :bad_syntax
expect parse_start(each("two g", "-2 g", "+2 g")) fails :bad_number
expect parse_start("2 onions") fails :bad_unit
expect ticks_of("1000 kg") == max_ticks
expect parse_start(each("1001 kg", "1000001 each", "9223372036854775807 gallon")) fails :too_large
