// A load that hasn't been confirmed, with each household's share.
import calls { Seen }
import locale
import messages
import extra/data_table
import widgets/toasts
import ../../src/board { Household, Member, Proposal }
import ../../src/confirming { Quote }
import ./amounts { francs, liters }
import ./day_field { DayField }
import ./household_label { HouseholdLabel, HouseholdName, whole_load }
import ./load_status { LoadBadge, LoadDrawing, is_ready }
import ./set_aside { SetAsideButton }
import ./shown_loads { shown_loads }
import ./shown_suggestion { shown_suggestion }

table Say              | text: Literal? {
  load(number: Int)    | `Load {number}`
  confirm(number: Int) | `Confirm load {number}`
  suggested            | `Suggested load`
  why_suggested        | `None of the loads below can go, but these households can afford a truck together. Everyone else keeps their place.`
  passes_over          | `It would pass over:`
  passes_nobody        | `It would pass over nobody.`
  confirm_suggested    | `Confirm the suggested load`
  confirmed            | `The trip is confirmed. Its households can now see the day.`
  price                | `Trip price`
  household            | `Household`
  asked                | `Asked`
  volume               | `Volume`
  share                | `Share`
  was(amount: Text)    | `was {amount}`
  limit                | `Limit`
  actions              | `Actions`
  within               | `Within`
  over                 | `Over`
}

Say is translated

pub view ProposalCard(load: Proposal, shown: shown_loads, number: Int, needs_review: Bool) {
  live memory = shown.card_for(load.quote).memory
  var typed_day = @memory.day

  task copy_day {
    run while @typed_day is some(day)

    shown.note_day(load.quote, day)
  }

  <article class="card stack proposal" aria-label={say(:load(number))}>
    <div class="row">
      <h2>{say(:load(number))}</h2><LoadBadge load={load} needs_review={needs_review}/>
    </div>
    <LoadBody load={load} label={say(:load(number))}/>
    <ConfirmForm
      quote={load.quote}
      has_changed={@memory.has_changed}
      typed_day={@typed_day}
      label={say(:confirm(number))}
      is_enabled={is_ready(load, needs_review)}
      on.type={@typed_day = value}
      on.stop={await shown.note_stopped(load.quote)}
    />
  </article>
}

pub view SuggestionCard(load: Proposal, passed_over: List<Household>, shown: shown_suggestion) {
  var typed_day = shown.memory.day

  task copy_day {
    run while @typed_day is some(day)

    shown.note_day(day)
  }

  <article class="card stack suggestion" aria-label={say(:suggested)}>
    <div class="row">
      <h2>{say(:suggested)}</h2><LoadBadge load={load} needs_review={false}/>
    </div>
    <p class="muted">{say(:why_suggested)}</p>
    <LoadBody load={load} label={say(:suggested)}/>
    <div class="row passes-over">
      <span>
        {say(if passed_over.is_empty() { :passes_nobody } else { :passes_over })}
      </span>
      for household in passed_over { <HouseholdName household={household}/> }
    </div>
    <ConfirmForm
      quote={load.quote}
      has_changed={shown.memory.has_changed}
      typed_day={@typed_day}
      label={say(:confirm_suggested)}
      is_enabled={true}
      on.type={@typed_day = value}
      on.stop={await shown.note_stopped()}
      on.confirm={
        // The next suggestion takes this one's card, but not its day.
        @typed_day = none
        await shown.note_confirmed()
      }
    />
  </article>
}

view LoadBody(load: Proposal, label: Str) {
  <div class="load-body">
    <div class="stack">
      <LoadDrawing load={load}/>
      <dl class="facts"><div><dt>{say(:price)}</dt><dd>{francs(load.price)}</dd></div></dl>
    </div>
    <Members members={load.members} label={label} is_suggestion={load.quote.is_suggestion}/>
  </div>
}

// `on.type` hears each day that's typed, `on.stop` a press that was stopped because the load had
// changed, and `on.confirm` one that booked it.
view ConfirmForm(
  quote: Quote,
  has_changed: Bool,
  typed_day: Text?,
  label: Str,
  is_enabled: Bool,
  on.type: Text,
  on.stop,
  on.confirm,
) {
  // After a change, a press agrees to no shares, so the server stops it. If the page stopped it,
  // the second half of a double click would get through.
  live agreed = if has_changed { Quote { ..quote, shares: [] } } else { quote }

  <form
    class="decision"
    on.submit={
      // allow(unchecked-edit): `has_changed` covers even a load that has split or come back.
      _ = await Server.confirming.confirm(Seen.of(@agreed), form) catch e {
        if e.code == "changed_elsewhere" { await on.stop() }
        fail e
      }

      toasts.show(say(:confirmed), kind: :success)
      await on.confirm()
      form.reset()  // so that a card that stays shows `typed_day` as it is now
    }
  >
    <DayField typed={typed_day} on.type={on.type(value)}/>
    <button class="primary" disabled={not is_enabled}>{label}</button>
  </form>
}

// A suggestion's members can all afford it, and the operator can't pick among them.
view Members(members: List<Member>, label: Str, is_suggestion: Bool) {
  live columns = [
    data_table.column("household.name", say(:household), sortable: false, cell_class: "wrap"),
    data_table.column("household.asked_at", say(:asked), sortable: false, cell_class: "wide-only"),
    data_table.column("household.liters", say(:volume), sortable: false),
    data_table.column("share", say(:share), sortable: false),
    data_table.column("can_afford", say(:limit), sortable: false),
    data_table.actions_column(say(:actions)),
  ].filter(column => not (is_suggestion and (column.is_actions or column.field == "can_afford")))
  live table = data_table.table(members, it => it.household.request_id, @columns, whole_load)

  <data_table.Table table={@table} label={label}>
    view cell(member, field) {
      match field {
        "household.name" => <HouseholdLabel household={member.household}/>
        "household.asked_at" => "{locale.moment_date(member.household.asked_at, :month_and_day)}"
        "household.liters" => "{liters(member.household.liters)}"
        "share" => {
          <strong class="share">{francs(member.share)}</strong>
          if member.earlier_share is some(earlier) and earlier != member.share {
            <small class="earlier">{say(:was(francs(earlier)))}</small>
          }
        }
        "actions" => <SetAsideButton
          household={member.household}
          is_over_limit={not member.can_afford}
        />
        else => {
          if member.can_afford {
            <span class="verdict status success">{say(:within)}</span>
          } else {
            <span class="verdict badge danger">{say(:over)}</span>
          }
        }
      }
    }
  </data_table.Table>
}
