// Follows a neighborhood's loads as they change on the operator's screen. They aren't saved and
// have no ids, so a load counts as the one that its oldest already-shown household was in.
import json { Json }
import storage
import ../../share/neighborhoods { Neighborhood }
import ../../src/confirming { Quote }
import ./card_memory { CardMemory }

// Stet puts back what was typed in a card by its id, so that mustn't depend on where the card is.
// It names the oldest request that the card began with, and `number` tells apart the cards that
// began with the same one.
pub data CardId { request_id: Text, number: Int }

pub data Card { id: CardId, memory: CardMemory = CardMemory {} }

// Every card that has been on the screen. `positions` says which each request was last shown in.
type Cards { all: List<Card> = [], positions: Map<Text, Int> = Map() }

// They're oldest first.
fn request_ids(quote: Quote) -> List<Text> { quote.shares.map(it => it.request_id) }

fn Cards.find(self, quote: Quote) -> Int? {
  request_ids(quote).filter_map(id => @positions.get(id)).first()
}

fn Cards.position_of(self, quote: Quote) -> Int {
  @find(quote) else panic("the load has been on this screen")
}

fn Cards.new_id(self, quote: Quote) -> CardId {
  request_id = quote.shares[0].request_id
  namesakes = @all.filter(card => card.id.request_id == request_id)
  CardId { request_id, number: namesakes.map(card => card.id.number + 1).max() else 0 }
}

fn Cards.after_showing(self, quotes: [Quote]) -> Cards {
  var next = copy self, taken = Set<Int>()
  for quote in quotes {
    earlier = @find(quote)
    was = if earlier is some(at) { @all[at].memory } else { CardMemory {} }
    memory = was.after_showing(quote)

    // If a load has split, its first part keeps its card, and the others get new ones.
    position = if earlier is some(at) and not taken.has(at) { at } else { next.all.size }
    if position < next.all.size {
      next.all[position].memory = memory
    } else {
      next.all.push(Card { id: next.new_id(quote), memory })
    }

    taken.add(position)
    for id in request_ids(quote) { next.positions[id] = position }
  }

  next
}

// ## What the tab stores

// A card that's on the screen. `id` is its CardId, as the pair that earlier releases stored.
data StoredCard { id: (Text, Int), known_by: List<Text>, typed_day: Text? }

StoredCard is Json

fn Cards.to_store(self, quotes: [Quote]) -> List<StoredCard> {
  if @all.all(card => card.memory.day is none) { return [] }
  quotes.map(quote => {
    card = @all[@position_of(quote)]
    StoredCard {
      id: (card.id.request_id, card.id.number),
      known_by: request_ids(quote),
      typed_day: card.memory.day,
    }
  })
}

fn Cards.restored(stored: [StoredCard]) -> Cards {
  var cards = Cards {}
  for position, card in stored {
    (request_id, number) = card.id
    memory = CardMemory { day: card.typed_day }
    cards.all.push(Card { id: CardId { request_id, number }, memory })
    for id in card.known_by { cards.positions[id] = position }
  }

  cards
}

// ## For the screen

pub helper shown_loads(neighborhood: Neighborhood, quotes: List<Quote>) {
  live stored = storage.slot("days/loads/{neighborhood.name}", List<StoredCard>(), area: :session)
  var earlier = Cards.restored(@stored.value)
  live cards = @earlier.after_showing(quotes)
  live to_store = @cards.to_store(quotes)

  task remember {
    restart on quotes

    @earlier = @cards
  }

  task store {
    restart on @to_store

    if @to_store != @stored.value { @stored.set(@to_store) }
  }

  pub fn card_for(quote: Quote) -> Card { @cards.all[@cards.position_of(quote)] }

  pub fn note_day(quote: Quote, day: Str) {
    @earlier.all[@earlier.position_of(quote)].memory.day = day
  }

  // The refusal also covers a change that came with it, so this waits for that to be drawn.
  pub fn note_stopped(quote: Quote) {
    await next_draw()
    @earlier.all[@earlier.position_of(quote)].memory.has_changed = false
  }
}
