// A household's screen: its request, or else the form that makes one.
import locale
import messages
import router
import ../../share/neighborhoods { Neighborhood }
import ../../src/account
import ../../src/history { Emptying, LastRequest }
import ../../src/requests { OwnRequest }
import ./history_card { HistoryCard }
import ./invitation { InvitationCard }
import ./layout { Shell }
import ./own_request { RequestCard }
import ./request_forms { NewRequestForm }
import ./shared_load { LoadCard }
import ./standing_card { StandingCard }

table Say             | text: Literal? {
  ask_title           | `Have your septic tank emptied`
  canceled(day: Text) | `The trip of {day} was canceled. You kept your place in line.`
  passed_over         | `A load was booked without you. You keep your place in line.`
  ask_intro           | `Share the truck with your neighbors, and pay only for your part of the load.`
}

Say is translated

// A link from a neighbor has their neighborhood in it, which is only for a blank form.
view Home(neighborhood: Neighborhood? = none) at "/" in Shell {
  live me = await Server.account.me()
  live request = await Server.requests.mine()
  live emptyings = await Server.history.mine()
  live last = await Server.history.last_request()

  task send_operator_on {
    run while @me.role is not :household and @request is none

    router.replace("/loads")
  }

  if @request is some(request) {
    <OpenRequest request={request} emptyings={@emptyings} key={request.id}/>
  } else if @me.role is :household {
    <NoRequest neighborhood={neighborhood} last={@last} emptyings={@emptyings}/>
  }
}

view NoRequest(neighborhood: Neighborhood?, last: LastRequest?, emptyings: List<Emptying>) {
  <main class="flow narrow">
    if not emptyings.is_empty() { <HistoryCard emptyings={emptyings}/> }
    <hgroup><h1>{say(:ask_title)}</h1><p>{say(:ask_intro)}</p></hgroup>

    // An open form takes a newer request's address, so it has to start over for its neighborhood.
    <NewRequestForm
      first_choice={last?.neighborhood else neighborhood}
      last={last?.details}
      key={last?.neighborhood}
    />
  </main>
}

view OpenRequest(request: OwnRequest, emptyings: List<Emptying>) {
  live is_confirmed = request.standing is :confirmed(_)

  <main class="flow">
    if request.canceled_day is some(day) and not @is_confirmed {
      <p class="alert warning">{say(:canceled(locale.date(day)))}</p>
    }
    if request.was_passed_over { <p class="alert passed-over">{say(:passed_over)}</p> }
    <div class="with-side">
      <div class="stack">
        <StandingCard request={request}/>
        if request.standing is :waiting(load) { <LoadCard load={load}/> }
        if request.standing is :confirmed(booking) { <LoadCard load={booking.load}/> }
      </div>
      <div class="stack">
        <RequestCard request={request}/>
        if not @is_confirmed { <InvitationCard neighborhood={request.neighborhood}/> }
        if not emptyings.is_empty() { <HistoryCard emptyings={emptyings}/> }
      </div>
    </div>
  </main>
}
