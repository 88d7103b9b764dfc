// What the operator's screens say about a load that hasn't been confirmed.
import messages
import ../../src/board { Proposal }
import ./tanker { Band, Tanker }

table Say             | text: Literal? {
  review              | `Shares to review`
  ready               | `Ready to confirm`
  blocked(count: Int) | `{count, plural, one {# household can't afford it} other {# households can't afford it}}`
}

Say is translated

pub fn is_ready(load: Proposal, needs_review: Bool) -> Bool {
  not needs_review and load.members.all(member => member.can_afford)
}

pub view LoadBadge(load: Proposal, needs_review: Bool) {
  if needs_review {
    <span class="badge primary">{say(:review)}</span>
  } else if is_ready(load, needs_review) {
    <span class="badge success">{say(:ready)}</span>
  } else {
    <span class="badge warning">{say(:blocked(load.members.count(it => not it.can_afford)))}</span>
  }
}

pub view LoadDrawing(load: Proposal) {
  live bands = load.members.map(member => Band {
    liters: member.household.liters,
    label: initials(member.household.name),
    tone: if member.can_afford { :plain } else { :warning },
  })

  <Tanker capacity={load.quote.capacity} bands={@bands}/>
}

pub fn initials(name: Str) -> Text {
  var letters = ""
  for word in name.words() {
    if letters.char_count() < 2 and word.chars.list().first() is some(letter) {
      letters.push_char(letter)
    }
  }

  letters
}

expect initials("Élise  Ndèye Sow") == "ÉN"
