// Follows a neighborhood's loads as they change on the operator's screen. They aren't saved and
// have no ids, so a load counts as the one that its oldest already-shown household was in.
import json { Json }
import storage
import ../../share/neighborhoods { Neighborhood }
import ../../src/confirming { Quote }
import ./card_memory { CardMemory }

pub data Shown { id: (Text, Int), memory: CardMemory = CardMemory {} }

// What the tab stores of a load on the screen, for after a reload.
data Kept { id: (Text, Int), known_by: List<Text>, typed_day: Text? }

Kept is Json

// `positions` says which of `loads` each request was last shown in.
type Memory { loads: List<Shown> = [], positions: Map<Text, Int> = Map() }

// What a load is known by, oldest first.
fn ids_in(quote: Quote) -> List<Text> { quote.shares.map(it => it.request_id) }

fn Memory.find(self, quote: Quote) -> Int? {
  ids_in(quote).filter_map(id => @positions.get(id)).first()
}

fn Memory.position_of(self, quote: Quote) -> Int {
  @find(quote) else panic("the load has been on this screen")
}

// Stet also puts back what was typed in a card, by this id. So it names a request and not a
// position, and is kept with the day.
fn Memory.new_id(self, quote: Quote) -> (Text, Int) {
  oldest = ids_in(quote)[0]
  (oldest, @loads.filter(load => load.id.0 == oldest).map(load => load.id.1 + 1).max() else 0)
}

fn Memory.to_keep(self, quotes: [Quote]) -> List<Kept> {
  if @loads.all(load => load.memory.day is none) { return [] }
  quotes.map(quote => {
    load = @loads[@position_of(quote)]
    Kept { id: load.id, known_by: ids_in(quote), typed_day: load.memory.day }
  })
}

fn Memory.restored(kept: [Kept]) -> Memory {
  var memory = Memory {}
  for position, load in kept {
    memory.loads.push(Shown { id: load.id, memory: CardMemory { day: load.typed_day } })
    for id in load.known_by { memory.positions[id] = position }
  }

  memory
}

fn Memory.after(self, quotes: [Quote]) -> Memory {
  var next = copy self, taken = Set<Int>()
  for quote in quotes {
    earlier = @find(quote)
    was = if earlier is some(at) { @loads[at] } else { Shown { id: next.new_id(quote) } }
    load = Shown { ..was, memory: was.memory.after_showing(quote) }

    // If a load has split, its first part takes its place, and the others are copies.
    position = if earlier is some(at) and not taken.has(at) { at } else { next.loads.size }
    if position < next.loads.size {
      next.loads[position] = load
    } else {
      next.loads.push(Shown { ..load, id: next.new_id(quote) })
    }

    taken.add(position)
    for id in ids_in(quote) { next.positions[id] = position }
  }

  next
}

pub helper shown_loads(neighborhood: Neighborhood, quotes: List<Quote>) {
  live stored = storage.slot("days/loads/{neighborhood.name}", List<Kept>(), area: :session)
  var memory = Memory.restored(@stored.value)
  live current = @memory.after(quotes)
  live to_keep = @current.to_keep(quotes)

  task remember {
    restart on quotes

    @memory = @current
  }

  task keep {
    restart on @to_keep

    if @to_keep != @stored.value { @stored.set(@to_keep) }
  }

  pub fn get(quote: Quote) -> Shown { @current.loads[@current.position_of(quote)] }

  pub fn note_day(quote: Quote, day: Str) {
    @memory.loads[@memory.position_of(quote)].memory.day = day
  }

  // The refusal also covers a change that came with it, so this waits for that to be drawn.
  pub fn note_stopped(quote: Quote) {
    await next_draw()
    @memory.loads[@memory.position_of(quote)].memory.has_changed = false
  }
}
