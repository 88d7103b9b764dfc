// What a household entered, with the buttons that change it and withdraw it.
import locale
import messages
import widgets/dialog
import ../../src/requests { OwnRequest }
import ./amounts { francs, liters }
import ./direction { isolated }
import ./request_forms { RequestEditor }

table Say           | text: Literal? {
  title             | `Your request`
  volume            | `Volume`
  limit             | `Your limit`
  address           | `Address`
  phone             | `Phone`
  since             | `In line since`
  change            | `Change`
  send_again        | `Send the request again`
  change_title      | `Change your request`
  keeps_place       | `You keep your place in line.`
  if_back           | `If you come back, it will be in your old place.`
  withdraw          | `Withdraw`
  withdraw_question | `Withdraw your request?`
  withdraw_detail   | `You'll lose your place in line, and your neighbors' shares may go up.`
  withdraw_accept   | `Withdraw it`
  withdraw_decline  | `Keep it`
}

Say is translated

pub view RequestCard(request: OwnRequest) {
  var is_editing = false
  live is_aside = request.standing is :set_aside(_) | :asking_back(_)

  <div class="card stack">
    <h2>{say(:title)}</h2>
    <dl class="facts">
      <div><dt>{say(:volume)}</dt><dd>{liters(request.details.liters)}</dd></div>
      <div><dt>{say(:limit)}</dt><dd>{francs(request.details.limit)}</dd></div>
      <div><dt>{say(:address)}</dt><dd>{isolated(request.details.address)}</dd></div>
      <div><dt>{say(:phone)}</dt><dd>{request.details.phone}</dd></div>
      <div><dt>{say(:since)}</dt><dd>{locale.moment_date(request.asked_at)}</dd></div>
    </dl>
    if request.standing is not :confirmed(_) {
      <div class="row">
        if @is_aside {
          <button class="primary" on.click={@is_editing = true}>{say(:send_again)}</button>
        } else {
          <button on.click={@is_editing = true}>{say(:change)}</button>
        }
        <button class="ghost" on.click={await withdraw(request.id)}>{say(:withdraw)}</button>
      </div>
    }
  </div>
  if @is_editing {
    <dialog.Dialog aria-label={say(:change_title)} on.close={@is_editing = false}>
      <hgroup>
        <h2>{say(:change_title)}</h2>
        <p>
          {say(if @is_aside { :if_back } else { :keeps_place })}
        </p>
      </hgroup>
      <RequestEditor request={request} on.close={@is_editing = false}/>
    </dialog.Dialog>
  }
}

fn withdraw(id: Text) {
  is_sure = await dialog.confirm(
    say(:withdraw_question),
    detail: say(:withdraw_detail),
    accept: say(:withdraw_accept),
    decline: say(:withdraw_decline),
    is_destructive: true,
  )

  if is_sure { await Server.requests.withdraw(id) }
}
