// Follows a neighborhood's loads as they change on the operator's screen. They aren't saved and
// have no ids, so a load counts as the one that its oldest already-shown household was in. A
// suggestion counts as the one before it, whoever is in it.
import json { Json }
import storage
import ../../src/confirming { Quote }

// What the screen remembers of a load. `has_changed` lasts until a press of Confirm is stopped.
// `quote` is none until this page has shown it.
pub data Shown {
  id: (Text, Int),
  quote: Quote? = none,
  typed_day: Text? = none,
  has_changed: Bool = false,
}

// What the tab stores of a load on the screen, for after a reload.
data Kept { id: (Text, Int), known_by: List<Text>, typed_day: Text? }

Kept is Json

// `positions` says which of `loads` each request was last shown in.
type Memory { loads: List<Shown> = [], positions: Map<Text, Int> = Map() }

// What a load is known by, oldest first.
fn ids_in(quote: Quote) -> List<Text> {
  if quote.is_suggestion { ["suggestion"] } else { quote.shares.map(it => it.request_id) }
}

fn Memory.find(self, quote: Quote) -> Int? {
  ids_in(quote).filter_map(id => @positions.get(id)).first()
}

fn Memory.position_of(self, quote: Quote) -> Int {
  @find(quote) else panic("the load has been on this screen")
}

// Stet also puts back what was typed in a card, by this id. So it names a request and not a
// position, and is kept with the day.
fn Memory.new_id(self, quote: Quote) -> (Text, Int) {
  oldest = ids_in(quote)[0]
  (oldest, @loads.filter(load => load.id.0 == oldest).map(load => load.id.1 + 1).max() else 0)
}

fn Memory.to_keep(self, quotes: [Quote]) -> List<Kept> {
  if @loads.all(load => load.typed_day is none) { return [] }
  quotes.map(quote => {
    load = @loads[@position_of(quote)]
    Kept { id: load.id, known_by: ids_in(quote), typed_day: load.typed_day }
  })
}

fn Memory.restored(kept: [Kept]) -> Memory {
  var memory = Memory {}
  for position, load in kept {
    memory.loads.push(Shown { id: load.id, typed_day: load.typed_day })
    for id in load.known_by { memory.positions[id] = position }
  }

  memory
}

fn Memory.after(self, quotes: [Quote]) -> Memory {
  var next = copy self, taken = Set<Int>()
  for quote in quotes {
    earlier = @find(quote)
    was = if earlier is some(at) { @loads[at] } else { Shown { id: next.new_id(quote) } }
    is_different = was.quote is some(before) and before != quote
    load = Shown { ..was, quote, has_changed: was.has_changed or is_different }

    // If a load has split, its first part takes its place, and the others are copies.
    position = if earlier is some(at) and not taken.has(at) { at } else { next.loads.size }
    if position < next.loads.size {
      next.loads[position] = load
    } else {
      next.loads.push(Shown { ..load, id: next.new_id(quote) })
    }

    taken.add(position)
    for id in ids_in(quote) { next.positions[id] = position }
  }

  next
}

// `name` tells these loads from the others that the tab keeps.
pub helper shown_loads(name: Text, quotes: List<Quote>) {
  live stored = storage.slot("days/{name}", List<Kept>(), area: :session)
  var memory = Memory.restored(@stored.value)
  var on_screen = List<Quote>()  // since `quotes` may be out of date after an await
  live current = @memory.after(quotes)
  live to_keep = @current.to_keep(quotes)

  task remember {
    restart on quotes

    @memory = @current
    @on_screen = quotes
  }

  task keep {
    restart on @to_keep

    if @to_keep != @stored.value { @stored.set(@to_keep) }
  }

  pub fn get(quote: Quote) -> Shown { @current.loads[@current.position_of(quote)] }

  pub fn keep_day(quote: Quote, typed: Str) {
    @memory.loads[@memory.position_of(quote)].typed_day = typed
  }

  // The refusal also covers a change that came with it, so this waits for that to be drawn.
  pub fn note_stopped(quote: Quote) {
    await next_draw()
    @memory.loads[@memory.position_of(quote)].has_changed = false
  }

  // Whatever came with the server's last reply then counts as new.
  pub fn start_afresh() {
    await next_draw()
    @memory = Memory {}.after(@on_screen)
  }
}
