// A household's earlier trips.
import locale
import messages
import ../../src/history { Emptying }
import ./amounts { francs, liters }

table Say             | text: Literal? {
  title               | `Your earlier trips`
  saved(amount: Text) | `Sharing has saved you {amount}.`
  paid                | `Paid`
  unpaid              | `To pay`
}

Say is translated

pub view HistoryCard(emptyings: List<Emptying>) {
  live saving = emptyings.sum(emptying => emptying.saving)

  <div class="card stack history">
    <hgroup>
      <h2>{say(:title)}</h2>
      if @saving > 0 { <p>{say(:saved(francs(@saving)))}</p> }
    </hgroup>
    <ul class="list">
      for emptying in emptyings {
        <li>
          <div>{locale.date(emptying.day)} <small>{liters(emptying.liters)}</small></div>
          if emptying.is_paid {
            <span class="badge success">{say(:paid)}</span>
          } else {
            <span class="badge warning">{say(:unpaid)}</span>
          }
          <span class="number">{francs(emptying.share)}</span>
        </li>
      }
    </ul>
  </div>
}
