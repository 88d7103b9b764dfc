// One trip's sheet: where to go, and what to collect at each stop.
import icons { Icon }
import locale
import messages
import extra/data_table
import ../../src/trips { Stop }
import ./amounts { francs, liters }
import ./direction { isolated }
import ./household_label { HouseholdLabel, whole_load }
import ./layout { Shell }
import ./trip_buttons { TripButtons }

table Say                     | text: Literal? {
  back                        | `All trips`
  done                        | `Done`
  load                        | `Load`
  of_capacity(capacity: Text) | `of {capacity}`
  collected                   | `Collected`
  owed                        | `Still owed`
  stops                       | `Stops`
  household                   | `Household`
  volume                      | `Volume`
  share                       | `Share`
  paid                        | `Paid`
  has_paid(name: Text)        | `{name} has paid`
  disabled                    | `Account disabled. Phone them with the day.`
}

Say is translated

view TripScreen(id: Text) at "/trips/{id}" in Shell {
  live sheet = await Server.trips.sheet(id)
  live disabled_ids = await Server.trips.disabled_on(id)
  live collected = @sheet.stops.filter(stop => stop.is_paid).sum(stop => stop.share)

  <title>{@sheet.neighborhood.label}</title>
  <main class="flow">
    <a class="back" href="/trips"><Icon name={icons.arrow_left}/>{say(:back)}</a>
    <header>
      <hgroup>
        <h1>{@sheet.neighborhood.label}</h1><p>{locale.date(@sheet.plan.day, :full)}</p>
      </hgroup>
      if @sheet.plan.is_done {
        <span class="badge success">{say(:done)}</span>
      } else {
        <TripButtons plan={@sheet.plan}/>
      }
    </header>
    <dl class="stats">
      <div>
        <dt>{say(:load)}</dt>
        <dd>{liters(@sheet.stops.sum(stop => stop.household.liters))}</dd>
        <dd>{say(:of_capacity(liters(@sheet.capacity)))}</dd>
      </div>
      <div><dt>{say(:collected)}</dt><dd>{francs(@collected)}</dd></div>
      <div><dt>{say(:owed)}</dt><dd>{francs(@sheet.price - @collected)}</dd></div>
    </dl>
    <Stops trip_id={id} stops={@sheet.stops} disabled_ids={@disabled_ids}/>
  </main>
}

view Stops(trip_id: Text, stops: List<Stop>, disabled_ids: List<Text>) {
  live columns = [
    data_table.column("household.name", say(:household), sortable: false, cell_class: "wrap"),
    data_table.column("household.liters", say(:volume), sortable: false),
    data_table.column("share", say(:share), sortable: false),
    data_table.column("is_paid", say(:paid), sortable: false),
  ]
  live table = data_table.table(stops, stop => stop.household.request_id, @columns, whole_load)

  <data_table.Table table={@table} label={say(:stops)}>
    view cell(stop, field) {
      match field {
        "household.name" => {
          <HouseholdLabel household={stop.household}/>
          if disabled_ids.has(stop.household.request_id) {
            <strong class="disabled-account danger">{say(:disabled)}</strong>
          }
        }
        "household.liters" => "{liters(stop.household.liters)}"
        "share" => <strong class="share">{francs(stop.share)}</strong>
        else => <PaidBox trip_id={trip_id} stop={stop}/>
      }
    }
  </data_table.Table>
}

// The box shows what's being saved until the server replies. If it refuses, the box goes back.
view PaidBox(trip_id: Text, stop: Stop) {
  live request_id = stop.household.request_id
  live is_paid = Server.trips.set_paid.pending_for(@request_id)?.is_paid else stop.is_paid

  <input
    type="checkbox"
    role="switch"
    aria-label={say(:has_paid(isolated(stop.household.name)))}
    checked={@is_paid}
    on.change={Server.trips.set_paid(@request_id, trip_id, checked)}
  />
}
