// The name of a numbered folder: a prefix of digits, the course's separator, and a title.
import ./keeping { Natural }

pub const max_width = 18  // Any number of this many digits fits in an Int.

pub type Width = Int where 1 <= it <= max_width

// A number as it's written. 007 has the number 7 and the width 3.
pub data Prefix { number: Natural, width: Width }

// The first number that's too large for this width.
pub fn limit_of(width: Width) -> Natural { 10.pow(width) }

pub fn Prefix.digits(self) -> Text { @number.zero_pad(@width) }

pub fn Prefix.is_padded(self) -> Bool { "{@number}".size < @width }

pub fn Prefix.is_year(self) -> Bool { @width == 4 and 1900 <= @number <= 2099 }

pub fn Prefix.parse(digits: Str) -> Prefix? {
  Prefix { number: try digits.parse_digits(10), width: try Width.of(digits.size) }
}

pub const decimal_digits = ascii_set("0123456789")

// What may stand between a number and a title, or between two numbers.
pub const punctuation = ascii_set("-_. ")

pub type Separator = Text
  where it.size > 0 and it.bytes.all(byte => punctuation.has(byte)),
    "must be made of dashes, underscores, dots and spaces"

// The extensions of lesson files as they're given, such as mp4,pdf.
pub type Extensions = Text
  where it.split(',').all(each => is_extension(each)),
    "must be ASCII letters and digits, with commas between extensions, as in mp4,pdf"

fn is_extension(text: Str) -> Bool {
  not text.is_empty() and text.bytes.all(byte => byte.is_letter() or byte.is_digit())
}

pub data Numbered { prefix: Prefix, title: Text }

// Only the first number can be a position, so 03-10-Minute Drills has the title 10-Minute Drills.
pub fn split(name: Str, separator: Separator) -> Numbered? {
  digits = leading_digits(name)
  title = try name[digits.size..].strip_prefix(separator)
  if title.is_empty() { return none }
  Numbered { prefix: try Prefix.parse(digits), title }
}

// Whether the name is the title after a number, with any separator or none.
pub fn is_loosely_numbered(name: Str, title: Str) -> Bool {
  start = name.strip_suffix(title) else return false
  not leading_digits(start).is_empty()
    and start.bytes.all(byte => byte.is_digit() or punctuation.has(byte))
}

pub fn leading_digits(text: Str) -> Str { text[..text.skip(0, decimal_digits)] }

pub fn join(prefix: Prefix, separator: Str, title: Str) -> Text {
  claim result == zero_padded(prefix.number, prefix.width) + separator.bytes + title.bytes

  prefix.digits() + separator + title
}

// Whatever digits a title has, the name that it's given splits back into the same two parts.
pub proof fn name_reads_back(prefix: Prefix, separator: Separator, title: Str) {
  require prefix.number < 10.power(prefix.width), title.size > 0
  claim split(join(prefix, separator, title), separator) is some(parts)
    and parts.prefix == prefix
    and parts.title == title

  fills_width(prefix)
}

// A name that splits is spelled just as its two parts would be, so keeping both keeps the name.
pub proof fn parts_spell_name(name: Str, separator: Separator) {
  claim if split(name, separator) is some(parts) {
    name
      == zero_padded(parts.prefix.number, parts.prefix.width) + separator.bytes + parts.title.bytes
  }

  if split(name, separator) is some(parts) {
    digits = leading_digits(name)
    fits_in_digits(digits)
    fills_width(parts.prefix)
    one_spelling(digits, zero_padded(parts.prefix.number, parts.prefix.width))
  }
}

proof fn fits_in_digits(digits: [u8]) {
  require every byte in digits { '0' <= byte <= '9' }
  decreases digits.size
  claim 0 <= value_of_digits(digits, 10) < 10.power(digits.size)

  if digits.size > 0 { fits_in_digits(digits[..digits.size - 1]) }
}

// Whatever the titles are, names of one width sort as their numbers do.
pub proof fn names_sort_by_number(first: Prefix, second: Prefix, a: [u8], b: [u8]) {
  require first.width == second.width, first.number < second.number < 10.power(first.width)
  claim (zero_padded(first.number, first.width) + a).less(
    zero_padded(second.number, second.width) + b
  )

  low = zero_padded(first.number, first.width)
  high = zero_padded(second.number, second.width)
  fills_width(first)
  fills_width(second)
  digits_sort_by_value(low, high)
}

proof fn fills_width(prefix: Prefix) {
  require prefix.number < 10.power(prefix.width)
  claim zero_padded(prefix.number, prefix.width).size == prefix.width
  claim zero_padded(prefix.number, prefix.width).parse_digits(10) == some(prefix.number)
  claim every byte in zero_padded(prefix.number, prefix.width) { '0' <= byte <= '9' }

  is_short(prefix.number, prefix.width)
}

proof fn is_short(number: Int, width: Int) {
  require width >= 1, 0 <= number < 10.power(width)
  decreases width
  claim decimal(number).size <= width

  if number >= 10 { is_short(number / 10, width - 1) }
}

proof fn digits_sort_by_value(low: [u8], high: [u8]) {
  require low.size == high.size, value_of_digits(low, 10) < value_of_digits(high, 10)
  require every byte in low { '0' <= byte <= '9' }, every byte in high { '0' <= byte <= '9' }
  decreases low.size
  claim low.less(high)

  last = low.size - 1
  if value_of_digits(low[..last], 10) < value_of_digits(high[..last], 10) {
    digits_sort_by_value(low[..last], high[..last])
    less_before(low, high, last)
  } else {
    one_spelling(low[..last], high[..last])
  }
}

proof fn one_spelling(a: [u8], b: [u8]) {
  require a.size == b.size, value_of_digits(a, 10) == value_of_digits(b, 10)
  require every byte in a { '0' <= byte <= '9' }, every byte in b { '0' <= byte <= '9' }
  decreases a.size
  claim a == b

  if a.size > 0 { one_spelling(a[..a.size - 1], b[..a.size - 1]) }
}
