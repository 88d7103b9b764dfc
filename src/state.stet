// What the server saves, and the rules that it follows. Rows are held in memory, and each change is
// synced to a log on disk before the reply is sent.
import server/members
import server/saved_state
import server/store
import ../share/units { Francs, Liters, Phone }
import ./roles { Role }

// A form shows the message that follows each `where`.
pub type UserName = Text
  where not it.is_blank() and it.char_count() <= 100, "Enter a name of up to 100 characters."

// `price` is for one whole trip, and `phone` is the number that households call.
pub data Truck { capacity: Liters, price: Francs, phone: Phone }

pub type State {
  pub names: store.Table<Text, UserName> = store.Table(),  // by account id
  pub truck: Truck? = none,                                // until the operator enters it
}

pub State is store.Tables

pub const database = saved_state.Database<State>.new()

// Users sign in with an email address that they've shown is theirs. Their session is in a cookie.
pub const store_options: saved_state.Options = saved_state.Options {
  members: members.Options {
    token_transport: :cookie,
    names: :confirmed_emails,
    // So that an admin who leaves can be removed by another. Any admin can then demote or disable
    // the rest, so say that in your README.
    top_role: Role.admin.rank(),
  },
}

pub State is saved_state.Stored {
  keeps_members = true
  keeps_jobs = true
  staff_role = Role.operator.rank()  // The lowest rank for an export that takes `Staff`.

  // This runs after every change, and nothing is saved if a rule is broken. `stet prove` shows that
  // no mutation breaks a rule that's followed by `proved require`.
  fn rules(before: State, after: State, edit tx: saved_state.Tx) {
    State { names, truck } = after
    is_operator = tx.role >= Role.operator.rank()

    only_own_name = names.all_changes(before.names, (member_id, _, _) => member_id == tx.user_id)
    tx.guard_rule("only an operator can set someone else's name", only_own_name or is_operator)

    kept_truck =
      tx.keeps_rule("only an operator sets the truck", truck == before.truck or is_operator)
    proved require kept_truck
  }
}
