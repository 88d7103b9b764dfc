// The operator sets a request aside, and puts it back or declines to.
import icons { Icon }
import messages
import widgets/dialog
import ../../share/reasons { Reason, reasons_to_choose }
import ../../src/board { Household, SetAside }
import ../../src/setting_aside
import ./direction { isolated }
import ./household_label { HouseholdLabel }

table Say                    | text: Literal? {
  set_aside(name: Text)      | `Set {name} aside`
  explanation                | `The loads are filled again without them. They're told why, and can ask you to put them back. If it's for their limit, they can also rejoin once it covers their share.`
  why                        | `Why?`
  over_limit                 | `Their share is over their limit`
  unreachable                | `They can't be reached`
  out_of_area                | `The truck can't get there`
  account_disabled           | `Their account was disabled`
  cancel                     | `Cancel`
  accept                     | `Set aside`
  list_title                 | `Set aside`
  put_back                   | `Put back`
  put_back_label(name: Text) | `Put {name} back`
  asking                     | `Asks to come back`
  decline                    | `Decline`
  decline_label(name: Text)  | `Decline to put {name} back`
}

Say is translated

table wording(reason: Reason) -> Say {
  :over_limit       => :over_limit
  :unreachable      => :unreachable
  :out_of_area      => :out_of_area
  :account_disabled => :account_disabled
}

pub view SetAsideButton(household: Household, is_over_limit: Bool = false) {
  var is_asking = false
  live label = say(:set_aside(isolated(household.name)))
  live reasons = reasons_to_choose.filter(reason => is_over_limit or reason is not :over_limit)

  <button class="ghost icon" aria-label={@label} title={@label} on.click={@is_asking = true}>
    <Icon name={icons.user_round_minus}/>
  </button>
  if @is_asking {
    <dialog.Dialog class="asking" aria-label={@label} on.close={@is_asking = false}>
      <hgroup><h2>{@label}</h2><p>{say(:explanation)}</p></hgroup>
      <form on.submit={await Server.setting_aside.set_aside(household.request_id, form)}>
        <fieldset name="reason">
          <legend>{say(:why)}</legend>
          for reason in @reasons {
            <label>
              <input type="radio" name="reason" value={reason.name} required/>{say(wording(reason))}
            </label>
          }
        </fieldset>
        <footer>
          <button type="button" on.click={@is_asking = false}>{say(:cancel)}</button>
          <button class="primary">{say(:accept)}</button>
        </footer>
      </form>
    </dialog.Dialog>
  }
}

pub view SetAsideList(requests: List<SetAside>) {
  <section class="set-aside">
    <h2>{say(:list_title)}</h2>
    <ul class="list">
      for request in requests key request.household.request_id {
        household = request.household
        <li>
          <HouseholdLabel household={household}/>
          <span class="badge">{say(wording(request.reason))}</span>
          if request.is_asking { <span class="badge warning">{say(:asking)}</span> }
          <div class="row">
            if request.is_asking {
              <button
                class="ghost"
                aria-label={say(:decline_label(isolated(household.name)))}
                on.click={await Server.setting_aside.decline(household.request_id)}
              >
                {say(:decline)}
              </button>
            }
            <button
              aria-label={say(:put_back_label(isolated(household.name)))}
              on.click={await Server.setting_aside.put_back(household.request_id)}
            >
              {say(:put_back)}
            </button>
          </div>
        </li>
      }
    </ul>
  </section>
}
