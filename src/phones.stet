// Reads the phone number in a form, whether it's a household's or the operator's.
import calls
import unicode
import ../share/units { Phone }

// No number in the world is longer (E.164), so more digits than this are two numbers.
const most_digits = 15

// The limit isn't part of `Phone`, since an earlier release may have saved a longer number.
pub fn checked(typed: Str) -> Phone {
  claim succeeds == reads_as_one_number(typed)
  claim if succeeds { result == plain(typed) }

  number = plain(typed)
  if number.bytes.count(byte => byte.is_digit()) > most_digits {
    fail calls.invalid("Enter one phone number only, of up to 15 digits.", field: "phone")
  }

  Phone.of(number)
    else fail calls.invalid("Enter a phone number, such as 77 123 45 67.", field: "phone")
}

// What a form accepts, said of the text as it was typed.
pub spec fn reads_as_one_number(typed: Str) -> Bool {
  units.has_one_or_more_numbers(plain(typed))
    and 7 <= plain(typed).bytes.count(byte => byte.is_digit()) <= 15
}

// A number that's pasted from a message or an address book often has characters that look like
// spaces and hyphens, or that can't be seen.
pub fn plain(typed: Str) -> Text {
  var number = ""
  for character in typed.chars {
    if is_space(character) {
      number.push(' ')
    } else if is_hyphen(character) {
      number.push('-')
    } else if not is_direction_mark(character) {
      number.push_char(character)
    }
  }

  number
}

// Unicode's category leaves out the tab, and the two spaces that have no width.
fn is_space(character: Char) -> Bool {
  unicode.category(character) is :space_separator or character is '\t' | '\u{200b}' | '\u{feff}'
}

// And this one the soft hyphen, the hyphen bullet and the minus sign.
fn is_hyphen(character: Char) -> Bool {
  unicode.category(character) is :dash_punctuation
    or character is '\u{ad}' | '\u{2043}' | '\u{2212}'
}

fn is_direction_mark(character: Char) -> Bool {
  character is '\u{61c}' | '\u{200e}' | '\u{200f}' | '\u{202a}'..='\u{202e}'
    | '\u{2066}'..='\u{2069}'
}
