// What the operator's screen remembers about the card of a load or of the suggestion.
//
// A typed day only ever flows one way:
// 1. The card's own `typed_day` leads. It's what the field shows.
// 2. `CardMemory.day` is a copy of that, for when the card leaves the screen or its load splits.
// 3. The tab's session storage has a copy of that in turn, for after a reload.
// A copy is read only to start something new: a card from its memory, and the memory from storage.
//
// A task makes the first copy, and not the field's handler. Stet also puts back what was typed, as
// when a closed tab is opened again, but only if that handler changes no list or record.
import ../../src/confirming { Quote }

// `quote` is none until this page has shown it. `has_changed` lasts until a press is stopped.
pub data CardMemory { quote: Quote? = none, day: Text? = none, has_changed: Bool = false }

pub fn CardMemory.after_showing(self, quote: Quote) -> CardMemory {
  is_different = @quote is some(before) and before != quote
  CardMemory { quote, day: @day, has_changed: @has_changed or is_different }
}
