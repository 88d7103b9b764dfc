// The first thing that a household reads: its share, and what happens next.
import icons { Icon }
import locale
import messages
import ../../share/reasons { Reason }
import ../../src/needs { Need }
import ../../src/requests { OwnRequest }
import ../../src/standing { Booking, SharedLoad }
import ./amounts { francs, liters }
import ./calendar

table Say                            | text: Literal? {
  coming(day: Text)                  | `The truck comes on {day}`
  was_due(day: Text)                 | `The truck was due on {day}`
  fixed                              | `Your share is confirmed, and won't change. Pay the operator directly.`
  paid                               | `The operator has recorded your payment.`
  call(phone: Text)                  | `Call the operator: {phone}`
  in_line                            | `You're in line`
  no_truck                           | `Your share will appear here once the operator has entered the truck's price.`
  too_large_title                    | `Your tank doesn't fit the truck`
  too_large(capacity: Text)          | `The truck now holds {capacity}. To have part of your tank emptied, lower your volume.`
  set_aside                          | `The operator has set your request aside`
  was_over_limit                     | `Your share was over your limit, which held up your neighbors.`
  was_unreachable                    | `They couldn't reach you. Check your phone number.`
  was_out_of_area                    | `The truck can't get to your address.`
  was_disabled                       | `Your request was set aside because your account was disabled.`
  may_rejoin                         | `Send your request again. If your limit then covers your share, you get your old place back at once. If not, it's up to the operator.`
  may_ask                            | `To ask to come back, send your request again. It's up to the operator.`
  has_asked                          | `You've asked to come back. The operator will decide.`
  share_so_far                       | `Your share so far`
  saving(amount: Text)               | `That's {amount} less than a truck of your own.`
  alone                              | `You're the only one in this load so far.`
  if_full(amount: Text)              | `If the truck fills up, you'll pay about {amount}.`
  within_limit                       | `That's within your limit. It can change as neighbors come and go, until the operator confirms.`
  may_regroup                        | `Your load may have to wait on others. The operator may also book you with different neighbors, at a different share, but never over your limit.`
  over_limit(amount: Text)           | `That's {amount} over your limit, so this load can't be confirmed yet.`
  one_more(volume: Text, room: Text) | `One more neighbor with at least {volume} would bring your share within your limit. There's room for {room}.`
  more_than_one                      | `One more neighbor wouldn't be enough to bring your share within your limit.`
}

Say is translated

table explanation(reason: Reason) -> Say {
  :over_limit       => :was_over_limit
  :unreachable      => :was_unreachable
  :out_of_area      => :was_out_of_area
  :account_disabled => :was_disabled
}

fn advice(need: Need) -> Say {
  match need {
    :neighbor(volume, room) => :one_more(liters(volume), liters(room))
    :more_than_one => :more_than_one
  }
}

pub view StandingCard(request: OwnRequest) {
  <div class="hero">
    <p class="place"><Icon name={icons.map_pin}/>{request.neighborhood.label}</p>
    match request.standing {
      :no_truck => {
        <h1>{say(:in_line)}</h1>
        <p>{say(:no_truck)}</p>
      }
      :too_large(capacity) => {
        <h1>{say(:too_large_title)}</h1>
        <p>{say(:too_large(liters(capacity)))}</p>
      }
      :set_aside(reason) | :asking_back(reason) => {
        <h1>{say(:set_aside)}</h1>
        <p>{say(explanation(reason))}</p>
        if request.standing is :asking_back(_) {
          <p class="verdict"><Icon name={icons.hourglass}/>{say(:has_asked)}</p>
        } else {
          <p>
            {say(if reason is :over_limit { :may_rejoin } else { :may_ask })}
          </p>
        }
      }
      :confirmed(booking) => <ConfirmedShare booking={booking}/>
      :waiting(load) => <WaitingShare
        load={load}
        limit={request.details.limit}
        need={request.need}
      />
    }
  </div>
}

view WaitingShare(load: SharedLoad, limit: Int, need: Need?) {
  <h1>{say(:share_so_far)}</h1>
  <Share load={load}/>
  if load.portions.size == 1 { <p>{say(:alone)}</p> }
  if load.share_if_full < load.own_share {
    <p>{say(:if_full(francs(load.share_if_full)))}</p>
  }
  if load.own_share <= limit {
    <p class="verdict"><Icon name={icons.circle_check}/>{say(:within_limit)}</p>
  } else {
    <p class="verdict over">
      <Icon name={icons.triangle_alert}/>
      {say(:over_limit(francs(load.own_share - limit)))}
    </p>
  }
  if need is some(needed) { <p class="need">{say(advice(needed))}</p> }

  // Everyone in a load reads this, so it says nothing of a neighbor's limit.
  <p class="may-regroup">{say(:may_regroup)}</p>
}

view ConfirmedShare(booking: Booking) {
  live day = locale.date(booking.day, :full)

  <h1>
    {say(if booking.day < calendar.today { :was_due(@day) } else { :coming(@day) })}
  </h1>
  <Share load={booking.load}/>
  <p class="verdict">
    <Icon name={icons.circle_check}/>{say(if booking.is_paid { :paid } else { :fixed })}
  </p>
  <a class="button" href={Href.tel(booking.operator_phone)}>
    <Icon name={icons.phone}/>
    {say(:call(booking.operator_phone))}
  </a>
}

view Share(load: SharedLoad) {
  <p class="amount">{francs(load.own_share)}</p>
  if load.own_share < load.price {
    <p>{say(:saving(francs(load.price - load.own_share)))}</p>
  }
}
