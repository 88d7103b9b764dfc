// Which day each load has on the operator's screen, and which press of Confirm is stopped.
// suggestion_screens.tests has the same for the suggestion.
import test_tabs { BrowserTab, css, wait }
import server/scenarios { TestClient, becomes_true }
import ./main { play }
import ./schedule
import ./trips
import ./helpers/accounts { invited, sign_in_by_form }
import ./helpers/households { asking, booked_day, change_request, confirmed_share, request_of }
import ./helpers/operating {
  confirm_first, march, operator_with_truck, put_household_back, seen_plan, set_household_aside,
  set_truck,
}
import ./helpers/screens { day_field, shown, suggested_day }
import ./helpers/suggesting { the_three }

fn comes_to_show(office: BrowserTab, days: [Int]) -> Bool {
  becomes_true(15s, () => office.count(css(".proposal")) == days.size)
    and List.filled_by(days.size, at => office.value(day_field(at + 1)))
      == days.map(day => "{march(day)}")
}

// ## A load that changes on the screen

test "Confirm is stopped once if the shares changed on the screen" with scenarios, test_tabs {
  play(() => {
    (operator, awa, binta) = (operator_with_truck(), asking("awa", 6_000), asking("binta", 2_000))
    office = operator.open_tab("/loads/yoff")
    change_request(binta, liters: 4_000)
    expect becomes_true(15s, () => shown(office, ".share") == ["18,000 F", "12,000 F"])
    office.click("Confirm load 1")
    expect office.has_text(css("form"), "has changed since") and confirmed_share(awa) is none
    office.click("Confirm load 1")
    expect confirmed_share(awa) == 18_000
  })
}

test "a load keeps its day when its oldest household is set aside, and the first press is stopped"
    with scenarios, test_tabs {
  play(() => {
    (operator, (other, _)) = (operator_with_truck(), invited("moussa", :operator))
    households = [asking("Awa", 4_000), asking("Binta", 3_000), asking("Coumba", 2_000)]
    office = operator.open_tab("/loads/yoff")
    office.type("Day of the trip", "2027-03-05")
    set_household_aside(other, households[0], :unreachable)
    expect becomes_true(15s, () => shown(office, ".share") == ["18,000 F", "12,000 F"])
    expect office.value("Day of the trip") == "2027-03-05"
    expect not office.has_text(css("body"), "You had typed")

    wait(1s)
    office.click("Confirm load 1")
    expect office.has_text(css("form"), "has changed since")
    expect households.all(it => booked_day(it) is none)
    office.click("Confirm load 1")
    expect households.map(booked_day) == [none, march(5), march(5)]
    expect households.map(confirmed_share) == [none, 18_000, 12_000]
  })
}

test "a load keeps its day when an older household is put back, and the first press is stopped"
    with scenarios, test_tabs {
  play(() => {
    operator = operator_with_truck()
    households = [asking("Awa", 4_000), asking("Binta", 3_000), asking("Coumba", 2_000)]
    set_household_aside(operator, households[0], :unreachable)
    office = operator.open_tab("/loads/yoff")
    office.type("Day of the trip", "2027-03-05")
    match each("on this screen", "elsewhere") {
      "on this screen" => office.click("Put Awa back")
      else => put_household_back(operator, households[0])
    }

    expect becomes_true(15s, () => shown(office, ".share") == ["13,333 F", "10,000 F", "6,667 F"])
    wait(1s)
    office.click("Confirm load 1")
    expect households.all(it => booked_day(it) is none)
    office.click("Confirm load 1")
    expect households.all(it => booked_day(it) == march(5))
  })
}

test "a load that hasn't changed keeps its day when the one above is confirmed, and takes one press"
    with scenarios, test_tabs {
  play(() => {
    (operator, awa, _) = (operator_with_truck(), asking("Awa", 6_000), asking("Binta", 4_000))
    (coumba, office) = (asking("Coumba", 7_000), operator.open_tab("/loads/yoff"))
    office.type(day_field(2), "2027-03-08")
    office.click("Confirm load 1")
    expect booked_day(awa) == march(2) and booked_day(coumba) is none

    wait(1s)
    office.click("Confirm load 1")
    expect booked_day(coumba) == march(8) and confirmed_share(coumba) == 30_000
  })
}

test "a double click on Confirm doesn't get past the stop" with scenarios, test_tabs {
  play(() => {
    (operator, awa, binta) = (operator_with_truck(), asking("awa", 6_000), asking("binta", 2_000))
    office = operator.open_tab("/loads/yoff")
    change_request(binta, liters: 4_000)
    expect becomes_true(15s, () => shown(office, ".share") == ["18,000 F", "12,000 F"])
    wait(1s)
    office.double_click("Confirm load 1")
    expect office.has_text(css("form"), "has changed since") and confirmed_share(awa) is none
  })
}

test "a change that only comes with the server's refusal doesn't stop a second press"
    with scenarios, test_tabs {
  play(() => {
    (operator, awa, binta) = (operator_with_truck(), asking("awa", 6_000), asking("binta", 2_000))
    office = operator.open_tab("/loads/yoff")
    office.set_network(:late_request(2s), only: "confirming/confirm")
    office.click("Confirm load 1")
    change_request(binta, liters: 4_000)
    wait(3s)
    expect office.has_text(css("form"), "has changed since") and confirmed_share(awa) is none
    expect shown(office, ".share") == ["18,000 F", "12,000 F"]
    office.click("Confirm load 1")
    expect confirmed_share(awa) == 18_000
  })
}

test "a load with nobody who was already shown starts at tomorrow, and takes one press"
    with scenarios, test_tabs {
  play(() => {
    (operator, _) = (operator_with_truck(), asking("awa", 6_000))
    office = operator.open_tab("/loads/yoff")
    office.type("Day of the trip", "2027-03-05")

    // The screen sees one load take the other's place.
    office.hide()
    _ = confirm_first(operator)
    binta = asking("binta", 2_000)
    office.show()
    expect becomes_true(15s, () => shown(office, ".household strong") == ["binta"])
    wait(1s)
    office.click("Confirm load 1")
    expect booked_day(binta) == march(2)
  })
}

test "a card that's left with part of a confirmed load keeps that load's day"
    with scenarios, test_tabs {
  play(() => {
    (operator, awa, binta) = (operator_with_truck(), asking("Awa", 6_000), asking("Binta", 4_000))
    office = operator.open_tab("/loads/yoff")
    office.type(day_field(1), "2027-03-05")
    set_household_aside(operator, binta, :unreachable)
    change_request(binta, liters: 7_000)
    expect becomes_true(15s, () => office.is_visible("Asks to come back"))
    wait(1s)
    office.click("Confirm load 1")  // This press is stopped, since the load has changed.

    // The screen first sees Binta back in the reply that books Awa.
    office.set_network(:late_request(2s), only: "confirming/confirm")
    office.click("Confirm load 1")
    office.hide()
    put_household_back(operator, binta)
    wait(3s)
    office.show()
    expect booked_day(awa) == march(5) and comes_to_show(office, [5])
  })
}

// ## Reloads and other screens

test "a typed day is still there after a reload" with scenarios, test_tabs {
  play(() => {
    (operator, _, _) = (operator_with_truck(), asking("awa", 6_000), asking("binta", 7_000))
    office = operator.open_tab("/loads/yoff")
    office.type(day_field(2), "2027-03-08")
    _ = confirm_first(operator)
    office.reload()
    expect office.value("Day of the trip") == "2027-03-08"
  })
}

test "both parts of a load that has split keep its day through a reload" with scenarios, test_tabs {
  play(() => {
    (operator, _, binta) = (operator_with_truck(), asking("Awa", 4_000), asking("Binta", 4_000))
    office = operator.open_tab("/loads/yoff")
    office.type(day_field(1), "2027-03-05")
    change_request(binta, liters: 7_000)
    expect comes_to_show(office, [5, 5])
    for _ in 0..each(1, 2) { office.reload() }

    expect comes_to_show(office, [5, 5])
    expect not office.has_text(css("body"), "You had typed")
    office.click("Confirm load 2")
    expect booked_day(binta) == march(5)
  })
}

test "a load whose oldest household was set aside keeps its day through a reload, and a new one doesn't get it"
    with scenarios, test_tabs {
  play(() => {
    (operator, awa, _) = (operator_with_truck(), asking("Awa", 4_000), asking("Binta", 4_000))
    office = operator.open_tab("/loads/yoff")
    office.type(day_field(1), "2027-03-05")
    set_household_aside(operator, awa, :unreachable)
    wait(2s)
    expect shown(office, ".proposal .household strong") == ["Binta"]
    office.reload()
    expect comes_to_show(office, [5])
    _ = asking("Coumba", 7_000)
    expect comes_to_show(office, [5, 2])
  })
}

test "a day belongs to its own tab and neighborhood, and is there after a look at another screen"
    with scenarios, test_tabs {
  play(() => {
    (operator, _) = (operator_with_truck(), asking("Awa", 4_000))
    _ = asking("Omar", 4_000, neighborhood: :ngor)
    (office, other) = (operator.open_tab("/loads/yoff"), operator.open_tab("/loads/yoff"))
    office.type(day_field(1), "2027-03-05")
    other.type(day_field(1), "2027-03-06")
    office.click("All loads")
    office.click("Ngor")
    expect comes_to_show(office, [2])
    office.type(day_field(1), "2027-03-08")
    office.click("All loads")
    office.click("Yoff")
    expect comes_to_show(office, [5])
    for tab in [office, other] { tab.reload() }

    expect comes_to_show(office, [5]) and comes_to_show(other, [6])
  })
}

test "a day outlasts a reload, but not signing out" with scenarios, test_tabs {
  play(() => {
    (operator, _) = (operator_with_truck(), asking("Awa", 4_000))
    office = operator.open_tab("/loads/yoff")
    office.type(day_field(1), "2027-03-05")
    office.reload()
    expect comes_to_show(office, [5])

    office.click("Sign out")
    sign_in_by_form(office, "admin", "a-password")
    office.visit("/loads/yoff")
    expect comes_to_show(office, [2])
  })
}

test "the days that an earlier release stored in a tab are read back" with scenarios, test_tabs {
  play(() => {
    (operator, (_, binta, _)) = (operator_with_truck(), the_three())
    (office, id) = (operator.open_tab("/loads"), request_of(binta).id)
    for (key, known_by, day) in [
      ("loads", id, "2027-03-08"),
      ("suggestion", "suggestion", "2027-03-05"),
    ] {
      stored = `[{"id":["ID",0],"known_by":["ID"],"typed_day":"DAY"}]`
      office.store(:session, "days/{key}/yoff", stored.replace("ID", known_by).replace("DAY", day))
    }

    office.visit("/loads/yoff")
    expect comes_to_show(office, [8, 2]) and office.value(suggested_day()) == "2027-03-05"
  })
}

test "a day that was typed in a tab that's been closed is put back in the next, with a notice"
    with scenarios, test_tabs {
  play(() => {
    (operator, _) = (operator_with_truck(), the_three())
    (closed, field) = (operator.open_tab("/loads/yoff"), each(day_field(2), suggested_day()))
    closed.type(field, "2027-03-05")
    wait(2s)
    closed.close()
    office = operator.open_tab("/loads/yoff")
    expect office.value(field) == "2027-03-05"
    expect office.is_visible("What you had typed here has been put back.")
  })
}

test "a load that was confirmed leaves no day for when its trip is canceled"
    with scenarios, test_tabs {
  play(() => {
    (operator, _) = (operator_with_truck(), the_three())
    office = operator.open_tab("/loads/yoff")
    office.type(css(".suggestion [name=day]"), "2027-03-05")
    office.type(day_field(2), "2027-03-08")
    office.click("Confirm the suggested load")
    office.click("Trips")
    trip_id = operator.send(Server.schedule.upcoming())[0].id
    operator.send(Server.trips.cancel(seen_plan(operator, trip_id)))
    office.visit("/loads/yoff")
    expect comes_to_show(office, [2, 2])
    expect office.value(css(".suggestion [name=day]")) == "2027-03-02"
  })
}

test "the operator is told if the tab can't store a day, and can still book it"
    with scenarios, test_tabs {
  play(() => {
    (operator, awa) = (operator_with_truck(), asking("Awa", 4_000))
    office = operator.open_tab("/loads/yoff")
    office.set_storage_full(true)
    office.type(day_field(1), "2027-03-05")
    expect office.is_visible("Your changes couldn't be saved on this device.")
    office.click("Confirm load 1")
    expect booked_day(awa) == march(5)
  })
}

// ## Generated steps
// The line changes in a generated order while the operator has it open, types days, reloads and
// presses Confirm. A model that only reads the screen says which day each load should have, and
// which presses should be stopped.

const names = ["Awa", "Binta", "Coumba", "Diarra"]

type Who = Int where 0 <= it <= 3
type Units = Int where 1 <= it <= 7

type Step =
  | change(who: Who, liters: Units)
  | set_aside(Who)
  | put_back(Who)
  | set_price(Units)
  | type_day(load: Who, day: Units)
  | press(load: Who)
  | reload

// `last_in_it` has everyone who hasn't been shown in another load since they were in this one.
data Model {
  rows: List<Text> = [],
  last_in_it: List<Text> = [],
  day: Int = 2,
  has_changed: Bool = false,
}

type Office {
  operator: TestClient,
  households: List<TestClient>,
  tab: BrowserTab,
  on_screen: List<Model> = [],
  gone: List<Model> = [],
}

test "however loads change on the screen, each keeps its day, and a changed one takes two presses" (
  steps: List<Step>,
) with scenarios, test_tabs {
  set_time_limit(3m)
  play(() => act_out(steps[..min(steps.size, 15)]))
}

test "loads that split, merge, or leave and return keep their days, and a changed one takes two presses"
    with scenarios, test_tabs {
  steps: List<Step> = match each("split", "merge", "return", "there and back") {
    "split" => [:change(1, 7), :change(3, 7), :type_day(2, 7)]
    "merge" => [:set_aside(0)]
    "return" => [:set_aside(2), :set_aside(3), :put_back(3)]
    else => [:set_price(1), :set_price(7)]
  }

  play(() => act_out(steps + each([], [Step.reload])))
}

test "whatever came before it, a reload changes no load's day" (steps: List<Step>)
    with scenarios, test_tabs {
  set_time_limit(3m)
  play(() => act_out(steps[..min(steps.size, 8)] + [Step.reload]))
}

fn act_out(steps: [Step]) {
  operator = operator_with_truck()
  households = List.filled_by(4, who => asking(names[who], [6_000, 4_000, 3_000, 2_000][who]))
  var office = Office { tab: operator.open_tab("/loads/yoff"), operator, households }
  office.look()
  office.act(:type_day(0, 3))
  office.act(:type_day(1, 6))
  for step in steps { office.act(step) }

  // Whatever is left gets booked, so that each load's first press is tried.
  while not office.on_screen.is_empty() { office.act(:press(0)) }
}

fn Office.act(edit self, step: Step) {
  match step {
    :change(who, liters) => if @is_open(who) {
      change_request(@households[who], liters: liters * 1_000)
    }
    :set_aside(who) => if @is_open(who) {
      set_household_aside(@operator, @households[who], :unreachable)
    }
    :put_back(who) => if @is_open(who) { put_household_back(@operator, @households[who]) }
    :set_price(units) => set_truck(@operator, 10_000, units * 4_000 + 2_000)
    :type_day(at, day) => if at < @on_screen.size {
      @on_screen[at].day = day + 2
      @tab.type(day_field(at + 1), "{march(day + 2)}")
    }
    :press(at) => if at < @on_screen.size { @press(at) }
    :reload => @reload()
  }

  wait(2s)
  @look()
}

fn Office.is_open(self, who: Who) -> Bool { confirmed_share(@households[who]) is none }

fn Office.press(edit self, at: Int) {
  inside = @column(at, ".household strong")
  @tab.click("Confirm load {at + 1}")
  for who, name in names {
    if not inside.has(name) { continue }
    expect booked_day(@households[who])
      == if @on_screen[at].has_changed { none } else { some(march(@on_screen[at].day)) }
  }

  @on_screen[at].has_changed = false
}

// The new page has each load's day, and knows nothing of what came before it.
fn Office.reload(edit self) {
  @tab.reload()
  @gone = []
  for at in 0..@on_screen.size {
    @on_screen[at].last_in_it = @column(at, ".household strong")
    @on_screen[at].has_changed = false
  }
}

fn Office.column(self, at: Int, selector: Str) -> List<Text> {
  shown(@tab, "[aria-label='Load {at + 1}'] {selector}")
}

fn Office.look(edit self) {
  before = @on_screen + @gone
  everyone_shown = shown(@tab, ".proposal .household strong")
  var unclaimed = copy before
  @on_screen = []
  for at in 0..@tab.count(css(".proposal")) {
    inside = @column(at, ".household strong")
    rows = inside + @column(at, "td:nth-child(3)") + @column(at, ".share")
    earlier = inside.filter_map(name => before.first_where(it => it.last_in_it.has(name))).first()
    var load = copy earlier else Model { rows }
    absent = if unclaimed.has(load) { load.last_in_it } else { [] }
    unclaimed.retain(it => it != load)
    load.last_in_it = inside + absent.filter(name => not everyone_shown.has(name))
    load.has_changed = load.has_changed or load.rows != rows
    load.rows = rows
    expect @tab.value(day_field(at + 1)) == "{march(load.day)}"
    @on_screen.push(load)
  }

  @gone = unclaimed.map(load => Model {
    ..load,
    last_in_it: load.last_in_it.filter(name => not everyone_shown.has(name)),
  })
}
