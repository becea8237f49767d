// Tells whether a number is part of a title, by the word beside it.
import unicode
import ./names { leading_digits }

// Whether the title has these digits just after the last word of `before`, as Wi-Fi 6 has for
// wifi6.
pub fn has_end_number(title: Str, before: Str, digits: Str) -> Bool {
  title.bytes.find_all_bytes(digits).any(at => {
    leading_digits(title[at..]) == digits and last_words(title[..at]).has_any(last_words(before))
  })
}

// Whether the title has these digits just before the first word of `after`, as The 12-Factor App
// has for 12-factor.
pub fn has_leading_number(title: Str, digits: Str, after: Str) -> Bool {
  title.bytes.find_all_bytes(digits).any(at => {
    title.bytes[..at] is not [.., '0'..='9']
      and leading_digits(title[at..]) == digits
      and first_words(title[at + digits.size..]).has_any(first_words(after))
  })
}

// A number that starts a title needs less. A sign will do for the word, as in 5 ★ Hotels, and a
// title such as 1984 needs none.
pub fn has_opening_number(title: Str, digits: Str, after: Str) -> Bool {
  if not title.contains(digits) { return false }
  trim_breaks(title) == digits
    or (plain_words(title) is [number, word, ..]
      and number == digits
      and plain_words(after).first() == word)
}

// Whether a lesson's new title starts with its old number and then its old title's first word, as
// 12-Factors does for 12-Factor. The word may go on there.
pub fn takes_in_number(new_title: Str, digits: Str, old_title: Str) -> Bool {
  gets = trim_breaks(new_title)
  had = trim_breaks(old_title)

  // In 10-Hints <- 10-10-Tips, the new title has the old title's number, and not the position.
  if leading_digits(gets) != digits or leading_digits(had) == digits { return false }
  word = pieces_of(unicode.split_where(had, char => is_break(char))[0]).join("")
  not word.is_empty() and pieces_of(gets[digits.size..]).join("").starts_with(word)
}

// Every way to read the text's first word. For E-Mail Tips, those are e, email and emailtips.
fn first_words(text: Str) -> Set<Text> {
  var words = Set<Text>(), word = ""
  for piece in pieces_of(text) {
    word.add(piece)
    words.add(word)
  }

  words
}

// The same for its last word, which may also be a sign, as in Level ★.
fn last_words(text: Str) -> Set<Text> {
  var words = Set.of(plain_words(text).last_items(1)), word = ""
  for piece in reverse pieces_of(text) {
    word.insert(0, piece)
    words.add(word)
  }

  words
}

const ascii_breaks = ascii_set_where(byte => not byte.is_letter() and not byte.is_digit())

// The words if only ASCII breaks them. Read this way, a sign such as ★ can be a word.
pub fn plain_words(text: Str) -> List<Text> {
  text.split_in(ascii_breaks).filter(word => not word.is_empty()).map(word => unicode.lower(word))
}

// The text without its case and punctuation, cut at each place where a word may be broken.
fn pieces_of(text: Str) -> List<Text> {
  var spaced = "", is_after_capital = false
  for char in unicode.nfc(text).chars {
    is_capital = unicode.is_upper(char)
    if is_capital and not is_after_capital { spaced.push(' ') }
    spaced.push_char(if is_break(char) { ' ' } else { char })
    is_after_capital = is_capital
  }

  spaced.words().map(piece => unicode.name_key(piece))
}

fn trim_breaks(text: Str) -> Str { unicode.trim_where(text, char => is_break(char)) }

// Spaces and punctuation in any script, along with signs and characters that don't show.
fn is_break(char: Char) -> Bool {
  char.is_space()
    or unicode.is_punctuation_or_symbol(char)
    or unicode.is_default_ignorable(char)
    or unicode.category(char) is :control
}
