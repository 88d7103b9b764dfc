// The operator's trips: those to come, and those that are done.
import icons { Icon }
import locale
import messages
import extra/data_table { DataTable, Query }
import ../../src/schedule { TripSummary }
import ./amounts { francs, liters }
import ./calendar
import ./layout { Shell }

table Say                                | text: Literal? {
  title                                  | `Trips`
  none_upcoming                          | `No trips are planned. Confirm a load to make one.`
  summary(households: Int, volume: Text) | `{households, plural, one {# household} other {# households}} · {volume}`
  today                                  | `Today`
  late                                   | `Overdue`
  done                                   | `Done`
  none_done                              | `Trips appear here once they're done.`
  day                                    | `Day`
  neighborhood                           | `Neighborhood`
  households                             | `Households`
  volume                                 | `Volume`
  price                                  | `Price`
  owed                                   | `Still owed`
}

Say is translated

view TripsScreen(
  edit search: Text = "",
  edit sort: Text = "",
  edit page: Int = 1,
  edit page_size: Int = 25,
) at "/trips" in Shell {
  live upcoming = await Server.schedule.upcoming()
  live finished = await Server.schedule.finished(Query {
    search: @search,
    sort: @sort,
    page: @page,
    page_size: @page_size,
  })

  live query = Query { search: @search, sort: @sort, page: @page, page_size: @page_size }
  live columns = finished_columns()
  live table = data_table.table(
    @finished.rows,
    trip => trip.id,
    @columns,
    @query,
    default_sort: "-day",
    server_total: @finished.total,
    is_loading: @finished.query != @query,
    on.query: (@search, _, @sort, @page, @page_size) = value.parts(),
  )

  <title>{say(:title)}</title>
  <main class="flow">
    <h1>{say(:title)}</h1>
    if @upcoming.is_empty() { <p class="empty">{say(:none_upcoming)}</p> }
    <div class="tiles">
      for trip in @upcoming { <TripCard trip={trip}/> }
    </div>
    <section>
      <h2>{say(:done)}</h2>
      <DataTable table={@table} label={say(:done)} empty={say(:none_done)}>
        view cell(trip, field) { <FinishedCell trip={trip} field={field}/> }
      </DataTable>
    </section>
  </main>
}

view TripCard(trip: TripSummary) {
  <a class="card row tile trip" href="/trips/{trip.id}">
    <span class="calendar">
      <small>{locale.date(trip.day, :short_weekday)}</small>
      <strong>{trip.day.day}</strong>
      <small>{locale.date(trip.day, :short_month)}</small>
    </span>
    <hgroup>
      <h2>{trip.neighborhood.label}</h2>
      <p>{say(:summary(trip.households, liters(trip.liters)))}</p>
      if trip.day == calendar.today { <span class="badge primary">{say(:today)}</span> }
      if trip.day < calendar.today { <span class="badge warning">{say(:late)}</span> }
    </hgroup>
    <Icon name={icons.chevron_right} class="end"/>
  </a>
}

fn finished_columns() -> List<data_table.Column> {
  [
    data_table.column("day", say(:day)),
    data_table.column("neighborhood", say(:neighborhood), sortable: false),
    data_table.column("households", say(:households), sortable: false),
    data_table.column("liters", say(:volume), sortable: false),
    data_table.column("price", say(:price), sortable: false),
    data_table.column("owed", say(:owed)),
  ]
}

view FinishedCell(trip: TripSummary, field: Str) {
  match field {
    "day" => <a class="row-link" href="/trips/{trip.id}">{locale.date(trip.day)}</a>
    "neighborhood" => "{trip.neighborhood.label}"
    "households" => "{trip.households}"
    "liters" => "{liters(trip.liters)}"
    "price" => "{francs(trip.price)}"
    else => <span class.warning={trip.owed > 0}>{francs(trip.owed)}</span>
  }
}
