// Tells whether a number is part of a title, by the words beside it. There's a rule for each place
// where the number can stand, and below them are the two ways that they read words.
import unicode
import ./names { leading_digits }
import ./verdicts { Parents }

// ## A number at the end of a file's name

// Whether a title, old or new, has these digits just after the last word of `before`, as Wi-Fi 6
// has for wifi6.
pub fn has_end_number(parents: Parents, before: Str, digits: Str) -> Bool {
  parents.any_title(title => has_word_then_number(title, before, digits))
}

fn has_word_then_number(title: Str, before: Str, digits: Str) -> Bool {
  title.bytes.find_all_bytes(digits).any(at => {
    leading_digits(title[at..]) == digits
      and last_words_or_sign(title[..at]).has_any(last_words_or_sign(before))
  })
}

// A sign will do for the word in any title, as in Level ★ 3. An end number that's held back gets a
// warning, so a match by chance is seen.
fn last_words_or_sign(text: Str) -> Set<Text> {
  var words = last_words(text)
  words.extend(words_with_signs(text).last_items(1))
  words
}

// ## A number at the start of a file's name

// Whether a title, old or new, has these digits just before the first word of `after`, as The
// 12-Factor App has for 12-factor.
//
// A leading number that's held back gets no warning, so less than a word only counts where the file
// may have been named after the title. That has to be an old one. Otherwise, retitling 42-Answers
// as 42 would stop all of its files from following.
pub fn has_leading_number(parents: Parents, digits: Str, after: Str) -> Bool {
  parents.any_title(title => has_number_then_word(title, digits, after))
    or parents.old_titles.any(title => opens_with_number(title, digits, after))
}

fn has_number_then_word(title: Str, digits: Str, after: Str) -> Bool {
  title.bytes.find_all_bytes(digits).any(at => {
    title.bytes[..at] is not [.., '0'..='9']
      and leading_digits(title[at..]) == digits
      and first_words(title[at + digits.size..]).has_any(first_words(after))
  })
}

// Here a sign will do for the word, as in 5 ★ Hotels, and a title such as 1984 needs none.
fn opens_with_number(title: Str, digits: Str, after: Str) -> Bool {
  if not title.contains(digits) { return false }
  trim_breaks(title) == digits
    or (words_with_signs(title) is [number, word, ..]
      and number == digits
      and words_with_signs(after).first() == word)
}

// Whether an old title comes `after` a file's number. Unlike the rules above, this shows that the
// number is a position, as in 03-Maps/code/03-maps.py. That renames the file, so it takes the
// title's first two words, broken in the same places.
pub fn comes_after_number(parents: Parents, after: Str) -> Bool {
  parents.old_titles.any(title => {
    title_words = words_with_signs(title)
    start = title_words.first_items(2)
    not start.is_empty() and words_with_signs(after).first_items(start.size) == start
  })
}

// ## The number of a retitled lesson

// Whether the lesson's number was part of its title all along. The new title shows that if it
// starts with the number and then the old title's first word, as 12-Factors does for 12-Factor. The
// title is being reworded, so that word may go on.
pub fn was_number_in_title(new_title: Str, digits: Str, old_title: Str) -> Bool {
  gets = trim_breaks(new_title)
  had = trim_breaks(old_title)

  // In 10-Hints <- 10-10-Tips, the new title has the old title's number, and not the position.
  if leading_digits(gets) != digits or leading_digits(had) == digits { return false }
  word = pieces_of(unicode.split_where(had, char => is_break(char))[0]).join("")
  not word.is_empty() and pieces_of(gets[digits.size..]).join("").starts_with(word)
}

// ## Words, however they're punctuated

// Every way to read the text's first word. For E-Mail Tips, those are e, email and emailtips.
fn first_words(text: Str) -> Set<Text> {
  var words = Set<Text>(), word = ""
  for piece in pieces_of(text) {
    word.add(piece)
    words.add(word)
  }

  words
}

// The same for its last word.
fn last_words(text: Str) -> Set<Text> {
  var words = Set<Text>(), word = ""
  for piece in reverse pieces_of(text) {
    word.insert(0, piece)
    words.add(word)
  }

  words
}

// The text without its case and punctuation, cut at each place where a word may be broken.
fn pieces_of(text: Str) -> List<Text> {
  var spaced = "", is_after_capital = false
  for char in unicode.nfc(text).chars {
    is_capital = unicode.is_upper(char)
    if is_capital and not is_after_capital { spaced.push(' ') }
    spaced.push_char(if is_break(char) { ' ' } else { char })
    is_after_capital = is_capital
  }

  spaced.words().map(piece => unicode.name_key(piece))
}

fn trim_breaks(text: Str) -> Str { unicode.trim_where(text, char => is_break(char)) }

// Spaces and punctuation in any script, along with signs and characters that don't show.
fn is_break(char: Char) -> Bool {
  char.is_space()
    or unicode.is_punctuation_or_symbol(char)
    or unicode.is_default_ignorable(char)
    or unicode.category(char) is :control
}

// ## Words that keep their signs

const ascii_breaks = ascii_set_where(byte => not byte.is_letter() and not byte.is_digit())

// `pieces_of` drops a sign such as ★. Here only ASCII breaks a word, so a sign can be one.
fn words_with_signs(text: Str) -> List<Text> {
  text.split_in(ascii_breaks).filter(word => not word.is_empty()).map(word => unicode.lower(word))
}
