// Every neighbor who joins a load lowers the shares, so a household can pass the address on.
import browser { window }
import icons { Icon }
import messages
import ../../share/neighborhoods { Neighborhood }

table Say                          | text: Literal? {
  title                            | `Bring in a neighbor`
  reason                           | `The fuller the truck, the less each of you pays.`
  send                             | `Invite by WhatsApp`
  message(place: Text, link: Text) | `Let's share a truck to empty our septic tanks in {place}, and split the cost: {link}`
}

Say is translated

pub view InvitationCard(neighborhood: Neighborhood) {
  var origin = ""
  live link = "{@origin}/?neighborhood={neighborhood.name}"

  // The server draws this screen too, and only a browser knows its own address.
  task find_origin { @origin = window.origin }

  <div class="card stack">
    <hgroup><h2>{say(:title)}</h2><p>{say(:reason)}</p></hgroup>
    <a
      class="button"
      href="https://wa.me/?text={say(:message(neighborhood.label, @link))}"
      target="_blank"
    >
      <Icon name={icons.message_circle}/>
      {say(:send)}
    </a>
  </div>
}
