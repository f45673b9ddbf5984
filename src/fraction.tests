// Exact fractions of any size, so that the model in model.tests never has to round.
import big { Integer }

pub type Fraction { top: Integer, bottom: Integer }

pub fn Fraction.new(top: Int, bottom: Int = 1) -> Fraction {
  reduced(Integer.from_int(top), Integer.from_int(bottom))
}

fn reduced(top: Integer, bottom: Integer) -> Fraction {
  require bottom.sign() > 0

  common = top.magnitude.gcd(bottom.magnitude).to_integer()
  Fraction { top: floor_of(top, common), bottom: floor_of(bottom, common) }
}

fn floor_of(top: Integer, bottom: Integer) -> Integer {
  top.div_rem_floor(bottom)?.quotient else panic("no denominator is 0")
}

pub fn Fraction.plus(self, other: Fraction) -> Fraction {
  reduced(@top.mul(other.bottom).add(other.top.mul(@bottom)), @bottom.mul(other.bottom))
}

pub fn Fraction.times(self, other: Fraction) -> Fraction {
  reduced(@top.mul(other.top), @bottom.mul(other.bottom))
}

pub fn Fraction.over(self, other: Fraction) -> Fraction {
  reduced(@top.mul(other.bottom), @bottom.mul(other.top))
}

pub fn Fraction.negated(self) -> Fraction { Fraction { ..self, top: @top.neg() } }

pub fn Fraction.is_over(self, limit: Int) -> Bool { @top.compare(@bottom.mul_int(limit)) > 0 }

// The greatest whole number that isn't above this. It's none if that doesn't fit in an Int.
pub fn Fraction.floor(self) -> Int? { floor_of(@top, @bottom).to_int() }

expect Fraction(1, 3).plus(Fraction(1, 6)) == Fraction(1, 2)
expect Fraction(2, 3).times(Fraction(3)).over(Fraction(4)) == Fraction(1, 2)
expect Fraction(7, 2).negated().floor() == -4
