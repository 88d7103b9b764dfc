// A household's screen: its request, or else the form that makes one.
import messages
import router
import ../../share/neighborhoods { Neighborhood }
import ../../src/account
import ../../src/requests { OwnRequest }
import ./invitation { InvitationCard }
import ./layout { Shell }
import ./own_request { RequestCard }
import ./request_forms { NewRequestForm }
import ./shared_load { LoadCard }
import ./standing_card { StandingCard }

table Say   | text: Literal? {
  ask_title | `Have your septic tank emptied`
  ask_intro | `Share the truck with your neighbors, and pay only for your part of the load.`
}

Say is translated

// A link from a neighbor has their neighborhood in it.
view Home(edit neighborhood: Neighborhood? = none) at "/" in Shell {
  live me = await Server.account.me()
  live request = await Server.requests.mine()

  task send_operator_on {
    run while @me.role is not :household and @request is none

    router.replace("/loads")
  }

  if @request is some(request) {
    <OpenRequest request={request} key={request.id}/>
  } else if @me.role is :household {
    <main class="flow narrow">
      <hgroup><h1>{say(:ask_title)}</h1><p>{say(:ask_intro)}</p></hgroup>
      <NewRequestForm neighborhood={edit @neighborhood}/>
    </main>
  }
}

view OpenRequest(request: OwnRequest) {
  <main class="flow">
    <div class="columns top">
      <div class="stack wide">
        <StandingCard request={request}/>
        if request.standing is :waiting(load) { <LoadCard load={load}/> }
        if request.standing is :confirmed(booking) { <LoadCard load={booking.load}/> }
      </div>
      <div class="stack">
        <RequestCard request={request}/>
        if request.standing is not :confirmed(_) {
          <InvitationCard neighborhood={request.neighborhood}/>
        }
      </div>
    </div>
  </main>
}
