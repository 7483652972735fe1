// Exact decimal numbers. Limits such as 0.1 and 9223372036854775807 are common in schemas, and a
// float can't step just past either.

import big { Integer, Nat }

// The value is digits / 10^places. No zero ends the fraction, so `==` compares values.
pub type Number { digits: Integer, pub readonly places: Size }
  claim @places == 0 or @digits.value() % 10 != 0

// Arithmetic on a number such as 1e999999999 would fill the memory.
pub const max_digits = big.max_decimal_digits

// Returns the number times 10^places, which is whole if it has no more places than that.
pub spec fn Number.scaled(self, places: Int) -> Int {
  require places >= @places

  @digits.value() * big.power(10, places - @places)
}

// Two spellings of a number, such as 1 and 1.0, are never told apart.
pub proof fn Number.equals_by_value(self, other: Number) {
  spec common = max(@places, other.places)
  claim (self == other) == (@scaled(common) == other.scaled(common))

  @digits.equals_by_value(other.digits)
}

pub fn Number.new(whole: Int) -> Number {
  claim result.places == 0
    and every places: Size { result.scaled(places) == whole * big.power(10, places) }

  Number { digits: Integer.from_int(whole), places: 0 }
}

// Returns one unit in a decimal place, such as 0.01 for the second.
pub fn Number.unit(places: Size) -> Number { Number { digits: Integer.from_int(1), places } }

// Reads a number in JSON's syntax. Returns none if it's too long to write out in `max_digits`.
pub fn Number.parse(source: Str) -> Number? {
  lower = source.lower_ascii()
  (mantissa, exponent_text) = lower.cut('e')
  (whole, after_point) = mantissa.cut('.')
  fraction = after_point else ""
  digits = try Integer.parse_decimal(whole + fraction)
  exponent = try (exponent_text else "0").to_int()
  if not -max_digits <= exponent <= max_digits { return none }

  places = fraction.size - exponent
  zeros = max(-places, 0)
  if max(digits.magnitude.decimal().size + zeros, places) > max_digits { return none }
  reduced(digits.mul(power_of_ten(zeros)), max(places, 0))
}

// Writes the number without an exponent.
pub Number is Shown {
  fn text(self) -> Text {
    sign = if @digits.negative { "-" } else { "" }
    padded = @digits.magnitude.decimal().pad_start(@places + 1, '0')
    point = padded.size - @places
    if @places == 0 { "{sign}{padded}" } else { "{sign}{padded[..point]}.{padded[point..]}" }
  }
}

// Returns none for a fraction, or for a number that doesn't fit.
pub fn Number.to_int(self) -> Int? {
  if @places == 0 { @digits.to_int() } else { none }
}

pub fn Number.sign(self) -> Int { @digits.sign() }

// Returns -1, 0 or 1, as this number is less than, equal to or greater than the other.
pub fn Number.compare(self, other: Number) -> Int {
  spec common = max(@places, other.places)
  claim result == (@scaled(common) - other.scaled(common)).sign()

  if @places == other.places { return @digits.compare(other.digits) }
  (left, right, _) = aligned(self, other)
  left.compare(right)
}

pub fn Number.negated(self) -> Number { Number { digits: @digits.neg(), places: @places } }

pub fn Number.add(self, other: Number) -> Number {
  (left, right, places) = aligned(self, other)
  reduced(left.add(right), places)
}

pub fn Number.distance(self, other: Number) -> Number {
  (left, right, places) = aligned(self, other)
  reduced(left.sub(right).abs(), places)
}

// Returns the greatest multiple of `step` that isn't above this number.
pub fn Number.round_down(self, step: Number) -> Number {
  require step.sign() > 0

  (digits, divisor, places) = aligned(self, step)
  reduced(digits.sub(divide(digits, divisor).remainder), places)
}

pub fn Number.is_multiple_of(self, step: Number) -> Bool {
  require step.sign() > 0
  spec common = max(@places, step.places)
  claim step.scaled(common) > 0 and result == (@scaled(common) % step.scaled(common) == 0)

  (digits, divisor, _) = aligned(self, step)
  divide(digits, divisor).remainder.is_zero()
}

// Returns the least positive number that's a multiple of both.
pub fn Number.common_multiple(self, other: Number) -> Number {
  require @sign() > 0 and other.sign() > 0

  (left, right, places) = aligned(self, other)
  divisor = left.magnitude.gcd(right.magnitude).to_integer()
  reduced(divide(left, divisor).quotient.mul(right), places)
}

// Returns both numbers' digits at the same count of places, and that count.
fn aligned(a: Number, b: Number) -> (Integer, Integer, Size) {
  places = max(a.places, b.places)
  (a.digits_at(places), b.digits_at(places), places)
}

fn Number.digits_at(self, places: Size) -> Integer {
  require places >= @places
  claim result.value() == @scaled(places)

  if places == @places { @digits } else { @digits.mul(power_of_ten(places - @places)) }
}

fn reduced(take digits: Integer, places: Size) -> Number {
  var kept = digits, kept_places = places
  while kept_places > 0 {
    division = divide(kept, Integer.from_int(10))
    if not division.remainder.is_zero() { break }
    kept = division.quotient
    kept_places -= 1
  }

  Number { digits: kept, places: kept_places }
}

fn divide(dividend: Integer, divisor: Integer) -> big.Division {
  dividend.div_rem_floor(divisor) else panic("a step is never zero")
}

fn power_of_ten(exponent: Size) -> Integer { Nat.from_u64(10).pow(exponent).to_integer() }
