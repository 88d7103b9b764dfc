// The line changes in a generated order while the operator has it open, types days, reloads and
// presses Confirm. A model that only reads the screen says which day each load should have, and
// which presses should be stopped.
import test_tabs { BrowserTab, css, wait }
import server/scenarios { TestClient }
import ./main { play }
import ./helpers/households { asking, booked_day, change_request, confirmed_share }
import ./helpers/operating {
  march, operator_with_truck, put_household_back, set_household_aside, set_truck,
}
import ./helpers/screens { day_field, shown }

const names = ["Awa", "Binta", "Coumba", "Diarra"]

type Who = Int where 0 <= it <= 3
type Units = Int where 1 <= it <= 7

type Step =
  | change(who: Who, liters: Units)
  | set_aside(Who)
  | put_back(Who)
  | set_price(Units)
  | type_day(load: Who, day: Units)
  | press(load: Who)
  | reload

// `last_in_it` has everyone who hasn't been shown in another load since they were in this one.
data Model {
  rows: List<Text> = [],
  last_in_it: List<Text> = [],
  day: Int = 2,
  has_changed: Bool = false,
}

type Office {
  operator: TestClient,
  households: List<TestClient>,
  tab: BrowserTab,
  on_screen: List<Model> = [],
  gone: List<Model> = [],
}

test "however loads change on the screen, each keeps its day, and a changed one takes two presses" (
  steps: List<Step>,
) with scenarios, test_tabs {
  set_time_limit(3m)
  play(() => act_out(steps[..min(steps.size, 15)]))
}

test "loads that split, merge, or leave the screen and return follow the same rule"
    with scenarios, test_tabs {
  steps: List<Step> = match each("split", "merge", "return", "there and back") {
    "split" => [:change(1, 7), :change(3, 7), :type_day(2, 7)]
    "merge" => [:set_aside(0)]
    "return" => [:set_aside(2), :set_aside(3), :put_back(3)]
    else => [:set_price(1), :set_price(7)]
  }

  play(() => act_out(steps + each([], [Step.reload])))
}

test "a reload after any of those steps changes no load's day" (steps: List<Step>)
    with scenarios, test_tabs {
  set_time_limit(3m)
  play(() => act_out(steps[..min(steps.size, 8)] + [Step.reload]))
}

fn act_out(steps: [Step]) {
  operator = operator_with_truck()
  households = List.filled_by(4, who => asking(names[who], [6_000, 4_000, 3_000, 2_000][who]))
  var office = Office { tab: operator.open_tab("/loads/yoff"), operator, households }
  office.look()
  office.act(:type_day(0, 3))
  office.act(:type_day(1, 6))
  for step in steps { office.act(step) }

  // Whatever is left gets booked, so that each load's first press is tried.
  while not office.on_screen.is_empty() { office.act(:press(0)) }
}

fn Office.act(edit self, step: Step) {
  match step {
    :change(who, liters) => if @is_open(who) {
      change_request(@households[who], liters: liters * 1_000)
    }
    :set_aside(who) => if @is_open(who) {
      set_household_aside(@operator, @households[who], :unreachable)
    }
    :put_back(who) => if @is_open(who) { put_household_back(@operator, @households[who]) }
    :set_price(units) => set_truck(@operator, 10_000, units * 4_000 + 2_000)
    :type_day(at, day) => if at < @on_screen.size {
      @on_screen[at].day = day + 2
      @tab.type(day_field(at + 1), "{march(day + 2)}")
    }
    :press(at) => if at < @on_screen.size { @press(at) }
    :reload => @reload()
  }

  wait(2s)
  @look()
}

fn Office.is_open(self, who: Who) -> Bool { confirmed_share(@households[who]) is none }

fn Office.press(edit self, at: Int) {
  inside = @column(at, ".household strong")
  @tab.click("Confirm load {at + 1}")
  for who, name in names {
    if not inside.has(name) { continue }
    expect booked_day(@households[who])
      == if @on_screen[at].has_changed { none } else { some(march(@on_screen[at].day)) }
  }

  @on_screen[at].has_changed = false
}

// The new page has each load's day, and knows nothing of what came before it.
fn Office.reload(edit self) {
  @tab.reload()
  @gone = []
  for at in 0..@on_screen.size {
    @on_screen[at].last_in_it = @column(at, ".household strong")
    @on_screen[at].has_changed = false
  }
}

fn Office.column(self, at: Int, selector: Str) -> List<Text> {
  shown(@tab, "[aria-label='Load {at + 1}'] {selector}")
}

fn Office.look(edit self) {
  before = @on_screen + @gone
  everyone_shown = shown(@tab, ".proposal .household strong")
  var unclaimed = copy before
  @on_screen = []
  for at in 0..@tab.count(css(".proposal")) {
    inside = @column(at, ".household strong")
    rows = inside + @column(at, "td:nth-child(3)") + @column(at, ".share")
    earlier = inside.filter_map(name => before.first_where(it => it.last_in_it.has(name))).first()
    var load = copy earlier else Model { rows }
    absent = if unclaimed.has(load) { load.last_in_it } else { [] }
    unclaimed.retain(it => it != load)
    load.last_in_it = inside + absent.filter(name => not everyone_shown.has(name))
    load.has_changed = load.has_changed or load.rows != rows
    load.rows = rows
    expect @tab.value(day_field(at + 1)) == "{march(load.day)}"
    @on_screen.push(load)
  }

  @gone = unclaimed.map(load => Model {
    ..load,
    last_in_it: load.last_in_it.filter(name => not everyone_shown.has(name)),
  })
}
