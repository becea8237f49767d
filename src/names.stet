// The name of a numbered folder: a prefix of digits, the course's separator, and a title.
import ./keeping { Natural }

pub const max_width = 18  // Any number of this many digits fits in an Int.

pub type Width = Int where 1 <= it <= max_width

// A number as it's written. 007 has the number 7 and the width 3.
pub data Prefix { number: Natural, width: Width }

// The first number that's too large for this width.
pub fn limit_of(width: Width) -> Natural { 10.pow(width) }

pub fn Prefix.digits(self) -> Text { @number.zero_pad(@width) }

pub fn Prefix.parse(digits: Str) -> Prefix? {
  Prefix { number: try digits.parse_digits(10), width: try Width.of(digits.size) }
}
