// The values that people enter. A form shows the message that follows each `where`.

// The least volume catches someone who types cubic meters.
pub type Liters = Int
  where 100 <= it <= 100_000, "Enter a volume from 100 to 100,000 liters. 1 m³ is 1,000 liters."

// CFA francs, which have no smaller unit.
pub type Francs = Int where 1 <= it <= 10_000_000, "Enter an amount from 1 to 10,000,000 francs."

pub type Address = Text
  where not it.is_blank() and it.char_count() <= 200, "Enter an address of up to 200 characters."

// A number as it's saved. What's typed in a form goes through src/phones.stet first.
pub type Phone = Text
  where has_one_or_more_numbers(it), "Enter a phone number, such as 77 123 45 67."

const phone_characters = ascii_set("0123456789+-.() ")

// This sets no limit on the digits, since earlier releases saved two numbers in one field. A form
// now takes only one (`phones.reads_as_one_number`).
pub fn has_one_or_more_numbers(text: Str) -> Bool {
  text.size <= 30
    and text.bytes.all(byte => phone_characters.has(byte))
    and text.bytes.count(byte => byte.is_digit()) >= 7
}

expect has_one_or_more_numbers("77 123 45 67") and has_one_or_more_numbers("+221 33-820-00-00")
expect has_one_or_more_numbers("771234567 - 781234567")
expect not has_one_or_more_numbers(each("", "77 12", "call 77 123 45 67"))
