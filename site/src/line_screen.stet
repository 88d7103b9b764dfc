// One neighborhood's loads, for the operator.
import icons { Icon }
import messages
import ../../share/neighborhoods { Neighborhood }
import ../../share/suggesting { most_candidates }
import ../../src/board { Household }
import ./amounts { liters }
import ./household_label { HouseholdLabel }
import ./layout { Shell }
import ./proposal_card { ProposalCard, SuggestionCard }
import ./review_banner { ReviewBanner }
import ./set_aside { SetAsideButton, SetAsideList }
import ./shown_loads { shown_loads }
import ./shown_suggestion { shown_suggestion }

table Say             | text: Literal? {
  back                | `All loads`
  nobody              | `Nobody is waiting in this neighborhood.`
  no_group(most: Int) | `No load can go, and no other group works. The search tries the {most} oldest households whose tank fits the truck and whose limit covers their part of a full one.`
  unplaced            | `In no load`
  unplaced_reason     | `These tanks need a truck that can hold them.`
}

Say is translated

view LineScreen(neighborhood: Neighborhood) at "/loads/{neighborhood}" in Shell {
  live line = await Server.board.one(neighborhood)
  live shown = shown_loads(neighborhood, @line.loads.map(load => load.quote))
  live suggestion = shown_suggestion(
    neighborhood,
    if @line.advice is :suggested(load, _) { some(load.quote) } else { none },
  )

  <title>{neighborhood.label}</title>
  <main class="flow">
    <a class="back" href="/loads"><Icon name={icons.arrow_left}/>{say(:back)}</a>
    <h1>{neighborhood.label}</h1>
    if @line.review is some(shares) { <ReviewBanner shares={shares}/> }
    if @line.loads.is_empty() and @line.unplaced.is_empty() { <p class="empty">{say(:nobody)}</p> }

    if @line.advice is :no_group {
      <p class="alert warning no-group">{say(:no_group(most_candidates))}</p>
    }
    if @line.advice is :suggested(load, passed_over) {
      <SuggestionCard load={load} passed_over={passed_over} shown={@suggestion}/>
    }

    // A card stays with its load, so that another can't slide in under a press.
    for i, load in @line.loads key @shown.card_for(load.quote).id {
      // allow(old-index): `number` is only a label, and the card's handlers go by its quote.
      <ProposalCard
        load={load}
        shown={@shown}
        number={i + 1}
        needs_review={@line.review is not none}
      />
    }
    if not @line.unplaced.is_empty() { <Unplaced households={@line.unplaced}/> }
    if not @line.set_aside.is_empty() { <SetAsideList requests={@line.set_aside}/> }
  </main>
}

view Unplaced(households: List<Household>) {
  <section class="unplaced">
    <hgroup><h2>{say(:unplaced)}</h2><p>{say(:unplaced_reason)}</p></hgroup>
    <ul class="list">
      for household in households {
        <li>
          <HouseholdLabel household={household}/>
          <span class="number">{liters(household.liters)}</span>
          <SetAsideButton household={household}/>
        </li>
      }
    </ul>
  </section>
}
