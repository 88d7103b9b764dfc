// Finding things on a screen, and reading them back.
import test_tabs { BrowserTab, css }

// Returns the text of each element that matches, with plain spaces for those that don't break.
pub fn shown(tab: BrowserTab, selector: Str) -> List<Text> {
  tab.texts(css(selector)).map(text => text.replace("\u{a0}", " ").replace("\u{202f}", " "))
}

pub fn day_field(number: Int) -> Text { css("[aria-label='Load {number}'] [name=day]") }

pub fn suggested_day() -> Text { css(".suggestion [name=day]") }

// Checks the drawing of the truck, whose bands' widths are given as percentages.
pub fn has_bands(tab: BrowserTab, within: Str, widths: [Int]) -> Bool {
  for at, width in widths {
    style = tab.attribute(css("{within} .band:nth-child({at + 1})"), "style") else ""
    if not style.replace(" ", "").contains("width:{width}%") { return false }
  }

  tab.count(css("{within} .band")) == widths.size
}

// What a form says of a phone number that it refuses.
pub const not_a_number = "Enter a phone number, such as 77 123 45 67."
pub const one_number_only = "Enter one phone number only, of up to 15 digits."
