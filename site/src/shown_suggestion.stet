// Follows a neighborhood's suggestion as it changes on the operator's screen. It counts as the one
// before it, whoever is in it, until it's confirmed there.
import json { Json }
import storage
import ../../share/neighborhoods { Neighborhood }
import ../../src/confirming { Quote }
import ./card_memory { CardMemory }

// The tab stores a list of one of these at most, since earlier releases left a list under that key.
data StoredSuggestion { typed_day: Text? }

StoredSuggestion is Json

fn showing(memory: CardMemory, quote: Quote?) -> CardMemory {
  if quote is some(shown) { memory.after_showing(shown) } else { memory }
}

// `quote` is none while there's no suggestion.
pub helper shown_suggestion(neighborhood: Neighborhood, quote: Quote?) {
  live stored =
    storage.slot("days/suggestion/{neighborhood.name}", List<StoredSuggestion>(), area: :session)

  var earlier = CardMemory { day: @stored.value.first()?.typed_day }
  var on_screen: Quote? = none  // since `quote` may be out of date after an await
  pub live memory = showing(@earlier, quote)

  live to_store: List<StoredSuggestion> = if quote is none or @memory.day is none {
    []
  } else {
    [StoredSuggestion { typed_day: @memory.day }]
  }

  task remember {
    restart on quote

    @earlier = @memory
    @on_screen = quote
  }

  task store {
    restart on @to_store

    if @to_store != @stored.value { @stored.set(@to_store) }
  }

  pub fn note_day(day: Str) { @earlier.day = day }

  // The refusal also covers a change that came with it, so this waits for that to be drawn.
  pub fn note_stopped() {
    await next_draw()
    @earlier.has_changed = false
  }

  // A suggestion that came with the server's reply counts as new.
  pub fn note_confirmed() {
    await next_draw()
    @earlier = CardMemory { quote: @on_screen }
  }
}
