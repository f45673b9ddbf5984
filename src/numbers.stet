// Numbers as cooks write them: 2, 0.75, 1/3 or 1 1/2. They're held exactly, as a count of parts.
import ./rejection { Rejection }

// The parts in 1. That makes thousandths, thirds and sixteenths whole.
pub const one = 6_000

pub type Parts = i128 where it >= 0

// Reads the number that begins `words`, and returns it with how many words it took.
pub fn parse_start(words: [Str]) -> (Parts, Size) {
  match words {
    [whole, fraction, ..] if fraction.has('/') =>
      (i128(parse_digits(whole)) * one + parse_fraction(fraction), 2)
    [word, ..] => (if word.has('/') { parse_fraction(word) } else { parse_decimal(word) }, 1)
    [] => fail Rejection.bad_syntax
  }
}

fn parse_fraction(word: Str) -> Parts {
  (top, bottom) = word.cut('/')
  exactly(parse_digits(top), parse_digits(bottom else fail Rejection.bad_number))
}

fn parse_decimal(word: Str) -> Parts {
  (whole, after_point) = word.cut('.')
  places = after_point else "0"
  scale = 10.checked_pow(places.size) else fail Rejection.bad_number
  i128(parse_digits(whole)) * one + exactly(parse_digits(places), scale)
}

fn parse_digits(word: Str) -> Int { word.parse_digits(10) else fail Rejection.bad_number }

// A number that isn't a whole count of parts is refused, and not rounded.
fn exactly(top: Int, bottom: Int) -> Parts {
  scaled = i128(top) * one
  if bottom == 0 or scaled % bottom != 0 { fail Rejection.bad_number }
  scaled / bottom
}

// Writes a decimal where three places are exact, and otherwise a fraction.
pub fn text_of(parts: Parts) -> Text {
  whole = parts / one
  rest = Int(parts % one)
  if rest == 0 { return "{whole}" }
  if rest * 1000 % one == 0 {
    places = (rest * 1000 / one).zero_pad(3)
    return "{whole}.{places.trim_suffix("0").trim_suffix("0")}"
  }

  common = rest.gcd(one)
  fraction = "{rest / common}/{one / common}"
  if whole == 0 { fraction } else { "{whole} {fraction}" }
}
