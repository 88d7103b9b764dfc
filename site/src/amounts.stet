// How volumes and money are written and read.
import locale

pub fn liters(volume: Int) -> Text { "{locale.number(volume)}\u{a0}L" }

pub fn francs(amount: Int) -> Text { "{locale.number(amount)}\u{a0}F" }

const separators = [" ", "\u{a0}", "\u{202f}", ".", ","]

// People write 10 000, 10.000 or 10,000, and a field only reads 10000. The digits have to come in
// threes, so that 2.5 isn't taken for 25.
pub fn ungrouped(typed: Str) -> Text {
  for separator in separators {
    groups = typed.trim().split_text(separator).list()
    are_digits = groups.all(group => group.parse_digits(10) is not none)
    if are_digits and groups[1..].all(group => group.size == 3) { return groups.join("") }
  }

  typed
}

expect ungrouped(each("12000", "12 000", "12.000", " 12,000 ", "12\u{202f}000")) == "12000"
expect ungrouped("1 250 000") == "1250000"

test "what isn't a whole number is left for the field to refuse" {
  typed = each("2.5", "2,50", "1,000.500", "", ",000")
  expect ungrouped(typed) == typed
}
