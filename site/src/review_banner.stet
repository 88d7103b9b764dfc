// Tells the operator of a withdrawal, and takes their word that they've looked at the new shares.
import calls
import locale
import messages
import ../../src/reviews { NewShares }
import ./direction { isolated }

table Say                           | text: Literal? {
  withdrew(names: Text, count: Int) | `{count, plural, one {{names} has withdrawn.} other {{names} have withdrawn.}}`
  look                              | `Review the new shares below before you confirm a load here.`
  finish                            | `I've reviewed the new shares`
}

Say is translated

pub view ReviewBanner(shares: NewShares) {
  live decision = calls.deciding_on(shares)
  live names = locale.list(shares.withdrawn.map(name => isolated(name)))

  <div class="alert warning row review" role="status">
    <p>
      <strong>{say(:withdrew(@names, shares.withdrawn.size))}</strong>
      " {say(:look)}"
    </p>
    <button class="primary end" on.click={await Server.reviews.finish(@decision.seen)}>
      {say(:finish)}
    </button>
  </div>
}
