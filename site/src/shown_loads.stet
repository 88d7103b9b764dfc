// Follows a neighborhood's loads as they change on the operator's screen. They aren't saved and
// have no ids, so a load counts as the one that its oldest already-shown household was in. A
// suggestion counts as the one before it, whoever is in it.
import ../../src/confirming { Quote }

// What the screen remembers of a load. `has_changed` lasts until a press of Confirm is stopped.
pub data Shown { id: (Text, Int), quote: Quote, typed_day: Text? = none, has_changed: Bool = false }

// `positions` says which of `loads` each request was last shown in.
type Memory { loads: List<Shown> = [], positions: Map<Text, Int> = Map() }

// What a load is known by, oldest first.
fn ids_in(quote: Quote) -> List<Text> {
  if quote.is_suggestion { ["suggestion"] } else { quote.shares.map(it => it.request_id) }
}

fn Memory.find(self, quote: Quote) -> Int? {
  ids_in(quote).filter_map(id => @positions.get(id)).first()
}

fn Memory.position_of(self, quote: Quote) -> Int {
  @find(quote) else panic("the load has been on this screen")
}

// After a reload, Stet puts a typed day back by this id. So it names a request, and not a position.
fn Memory.new_id(self, quote: Quote) -> (Text, Int) {
  oldest = ids_in(quote)[0]
  (oldest, @loads.count(load => load.id.0 == oldest))
}

fn Memory.after(self, quotes: [Quote]) -> Memory {
  var next = copy self, taken = Set<Int>()
  for quote in quotes {
    earlier = @find(quote)
    was = if earlier is some(at) { @loads[at] } else { Shown { id: next.new_id(quote), quote } }
    load = Shown { ..was, quote, has_changed: was.has_changed or was.quote != quote }

    // If a load has split, its first part takes its place, and the others are copies.
    position = if earlier is some(at) and not taken.has(at) { at } else { next.loads.size }
    if position < next.loads.size {
      next.loads[position] = load
    } else {
      next.loads.push(Shown { ..load, id: next.new_id(quote) })
    }

    taken.add(position)
    for id in ids_in(quote) { next.positions[id] = position }
  }

  next
}

pub helper shown_loads(quotes: List<Quote>) {
  var memory = Memory {}
  var on_screen = List<Quote>()  // since `quotes` may be out of date after an await
  live current = @memory.after(quotes)

  task remember {
    restart on quotes

    @memory = @current
    @on_screen = quotes
  }

  pub fn get(quote: Quote) -> Shown { @current.loads[@current.position_of(quote)] }

  pub fn keep_day(quote: Quote, typed: Str) {
    @memory.loads[@memory.position_of(quote)].typed_day = typed
  }

  // The refusal also covers a change that came with it, so this waits for that to be drawn.
  pub fn note_stopped(quote: Quote) {
    await next_draw()
    @memory.loads[@memory.position_of(quote)].has_changed = false
  }

  // Whatever came with the server's last reply then counts as new.
  pub fn start_afresh() {
    await next_draw()
    @memory = Memory {}.after(@on_screen)
  }
}
