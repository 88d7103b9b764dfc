// The operator's first screen, with a card for each neighborhood that's waiting.
import icons { Icon }
import messages
import ../../src/board { Household, Line }
import ../../src/truck
import ./amounts { liters }
import ./layout { Shell }
import ./load_status { LoadBadge, LoadDrawing, is_ready }

table Say                              | text: Literal? {
  title                                | `Loads`
  intro                                | `The neighborhood that has waited longest comes first.`
  households                           | `Households waiting`
  volume                               | `Volume waiting`
  ready                                | `Loads ready to confirm`
  no_truck                             | `No loads can be filled until you enter the truck's capacity and price.`
  enter_truck                          | `Enter the truck`
  nobody                               | `Nobody is waiting. Requests appear here as households make them.`
  summary(households: Int, loads: Int) | `{households, plural, one {# household} other {# households}} · {loads, plural, =0 {no loads} one {# load} other {# loads}}`
  set_aside_in                         | `Requests are set aside in:`
  asking_in                            | `Someone is asking to come back in:`
  suggested                            | `Suggested load`
  load(number: Int)                    | `Load {number}`
}

Say is translated

view BoardScreen() at "/loads" in Shell {
  live lines = await Server.board.all()
  live terms = await Server.truck.current()
  live with_set_aside = await Server.board.with_set_aside()
  live with_asking = await Server.board.with_asking()
  live households = @lines.flat_map(waiting_in)

  <title>{say(:title)}</title>
  <main class="flow">
    <hgroup><h1>{say(:title)}</h1><p>{say(:intro)}</p></hgroup>
    if @terms is none {
      <div class="alert warning row">
        {say(:no_truck)}
        <a class="button primary end" href="/truck">{say(:enter_truck)}</a>
      </div>
    }
    if not @with_asking.is_empty() {
      <div class="alert warning row asking-back">
        <span>{say(:asking_in)}</span>
        for place in @with_asking { <a href="/loads/{place}">{place.label}</a> }
      </div>
    }
    <dl class="stats">
      <div><dt>{say(:households)}</dt><dd>{@households.size}</dd></div>
      <div><dt>{say(:volume)}</dt><dd>{liters(@households.sum(it => it.liters))}</dd></div>
      <div>
        <dt>{say(:ready)}</dt><dd>{@lines.sum(ready_count)}</dd>
      </div>
    </dl>
    if @lines.is_empty() { <p class="empty">{say(:nobody)}</p> }
    <div class="tiles">
      for line in @lines { <LineCard line={line}/> }
    </div>
    if not @with_set_aside.is_empty() {
      <p class="row">
        <span class="muted">{say(:set_aside_in)}</span>
        for place in @with_set_aside { <a href="/loads/{place}">{place.label}</a> }
      </p>
    }
  </main>
}

fn waiting_in(line: Line) -> List<Household> {
  line.loads.flat_map(load => load.members.map(member => member.household)) + line.unplaced
}

fn ready_count(line: Line) -> Int {
  if line.advice is :suggested(_, _) { return 1 }
  line.loads.count(load => is_ready(load, line.review is not none))
}

view LineCard(line: Line) {
  <a class="card stack tile" href="/loads/{line.neighborhood}" aria-label={line.neighborhood.label}>
    <div class="row">
      <hgroup>
        <h2>{line.neighborhood.label}</h2>
        <p>{say(:summary(waiting_in(line).size, line.loads.size))}</p>
      </hgroup>
      <Icon name={icons.chevron_right} class="end"/>
    </div>
    if line.loads.first() is some(first) { <LoadDrawing load={first}/> }
    if line.advice is :suggested(load, _) {
      <div class="row load-state">
        <strong>{say(:suggested)}</strong>
        <LoadBadge load={load} needs_review={false}/>
      </div>
    }
    for i, load in line.loads key i {
      <div class="row load-state">
        <span>{say(:load(i + 1))}</span>
        <LoadBadge load={load} needs_review={line.review is not none}/>
      </div>
    }
  </a>
}
