// A length of string that a ./walk could count up to, or an endless one, which is past them all.

import ../document/number { Number }

pub type Length { is_endless: Bool, finite_count: Int }

pub Length is Ordered

pub fn Length.new(count: Int) -> Length { Length { is_endless: false, finite_count: count } }

pub fn Length.endless() -> Length { Length { is_endless: true, finite_count: 0 } }

// A walk runs out of steps long before it gets to the greatest Int, so from there on all are alike.
pub fn Length.of(number: Number) -> Length {
  count = number.to_int() else return Length.endless()
  if count < Int.max_value() { Length(count) } else { Length.endless() }
}

pub fn Length.count(self) -> Int? {
  if @is_endless { none } else { @finite_count }
}
