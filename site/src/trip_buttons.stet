// What the operator can do to a trip that isn't done.
import calls
import messages
import router
import widgets/dialog
import ../../src/trips { Plan }
import ./day_field { DayField }

table Say         | text: Literal? {
  move            | `Change the day`
  move_hint       | `The households see the new day on their page. Call them too.`
  close           | `Close`
  save            | `Save`
  cancel          | `Cancel the trip`
  cancel_question | `Cancel this trip?`
  cancel_detail   | `Its households go back to their old places in line. Call them to let them know.`
  cancel_accept   | `Cancel it`
  cancel_decline  | `Keep it`
  finish          | `Mark as done`
  finish_question | `Has every tank been emptied?`
  finish_detail   | `This can't be undone. You can still record payments afterward.`
  finish_accept   | `Yes, it's done`
}

Say is translated

pub view TripButtons(plan: Plan) {
  live decision = calls.deciding_on(plan)
  var is_moving = false

  <div class="row trip-buttons">
    <button
      class="primary"
      on.click={if await agrees_to_finish() { await Server.trips.finish(@decision.seen) }}
    >
      {say(:finish)}
    </button>
    <button on.click={@is_moving = true}>{say(:move)}</button>
    <button
      class="ghost"
      on.click={
        if await agrees_to_cancel() {
          await Server.trips.cancel(@decision.seen)
          router.replace("/trips")
        }
      }
    >
      {say(:cancel)}
    </button>
  </div>
  if @is_moving {
    <dialog.Dialog aria-label={say(:move)} on.close={@is_moving = false}>
      <hgroup><h2>{say(:move)}</h2><p>{say(:move_hint)}</p></hgroup>
      <form
        on.submit={
          await Server.trips.move_to(@decision.seen, form)
          @is_moving = false
        }
      >
        <DayField day={plan.day}/>
        <footer>
          <button type="button" on.click={@is_moving = false}>{say(:close)}</button>
          <button class="primary">{say(:save)}</button>
        </footer>
      </form>
    </dialog.Dialog>
  }
}

fn agrees_to_cancel() -> Bool {
  await dialog.confirm(
    say(:cancel_question),
    detail: say(:cancel_detail),
    accept: say(:cancel_accept),
    decline: say(:cancel_decline),
    is_destructive: true,
  )
}

fn agrees_to_finish() -> Bool {
  await dialog.confirm(
    say(:finish_question),
    detail: say(:finish_detail),
    accept: say(:finish_accept),
  )
}
