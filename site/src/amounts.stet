// How volumes and money are written.
import locale

pub fn liters(volume: Int) -> Text { "{locale.number(volume)}\u{a0}L" }

pub fn francs(amount: Int) -> Text { "{locale.number(amount)}\u{a0}F" }
