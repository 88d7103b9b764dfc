// The forms that make a request and change one.
import editing { Draft }
import messages
import ../../share/neighborhoods { Department, Neighborhood }
import ../../share/units { Liters }
import ../../src/requests { Details, OwnRequest }
import ../../src/standing
import ./amounts { francs }
import ./layout { Field }
import ./number_fields { FrancsField, LitersField }
import ./tank_measurer { TankMeasurer }

table Say      | text: Literal? {
  neighborhood | `Neighborhood`
  choose       | `Choose yours`
  liters       | `Volume in liters`
  liters_hint  | `Your best estimate. 1 m³ is 1,000 liters.`
  limit        | `The most you can pay, in francs`
  limit_hint   | `Only you are shown this amount. The operator sees whether your share is within it. You pay your share, and never more than this.`
  address      | `Address or landmark`
  address_hint | `Only the operator sees your address and phone number.`
  phone        | `Phone number`
  kept         | `Your address, phone number and limit are kept after the trip.`
  preview(neighbors: Int, share: Text, if_full: Text) | `{neighbors, plural, =0 {Alone in a load} one {With # neighbor} other {With # neighbors}}, your share so far would be {share}. In a full truck, it's about {if_full}.`
  join         | `Join the line`
  save         | `Save`
  cancel       | `Cancel`
}

Say is translated

// It starts from the household's last request, if it has made one, apart from the limit.
pub view NewRequestForm(first_choice: Neighborhood?, last: Details?) {
  var neighborhood = first_choice
  var draft = Draft<Details>.blank().preset((edit new) => {
    if last is some(details) {
      new.liters.set(details.liters)
      new.address.set(details.address)
      new.phone.set(details.phone)
    }
  })

  <form
    class="card"
    edits={edit @draft}
    key={1}  // A form that edits needs a key, and a household has one new request at a time.
    on.submit={
      await Server.requests.add(form)
      form.reset()
    }
  >
    <div class="field">
      <label>
        {say(:neighborhood)}
        <select name="neighborhood" value={edit @neighborhood} required>
          <option value="">{say(:choose)}</option>
          <NeighborhoodOptions/>
        </select>
      </label>
    </div>
    <DetailFields details={edit @draft} neighborhood={@neighborhood}/>
    <footer><button class="primary">{say(:join)}</button></footer>
  </form>
}

view NeighborhoodOptions() {
  for department in Department.all {
    <optgroup label={department.label}>
      for place in Neighborhood.all if place.department == department {
        <option value={place.name}>{place.label}</option>
      }
    </optgroup>
  }
}

pub view RequestEditor(request: OwnRequest, on.close) {
  var draft = Draft.of(request.details)

  <form
    edits={edit @draft}
    key={request.id}
    on.submit={
      await Server.requests.change(request.id, form)
      on.close()
    }
  >
    <DetailFields details={edit @draft} neighborhood={request.neighborhood}/>
    <footer>
      <button type="button" on.click={on.close()}>{say(:cancel)}</button>
      <button class="primary">{say(:save)}</button>
    </footer>
  </form>
}

view SharePreview(neighborhood: Neighborhood, volume: Liters) {
  live preview = Server.standing.preview(neighborhood, volume)

  if @preview is some(:waiting(load)) {
    <output class="alert">
      {say(:preview(load.portions.size - 1, francs(load.own_share), francs(load.share_if_full)))}
    </output>
  }
}

view DetailFields(edit details: Draft<Details>, neighborhood: Neighborhood?) {
  <LitersField label={say(:liters)} hint={say(:liters_hint)} liters={edit @details.liters}/>
  <TankMeasurer on.measure={@details.liters.set(value)}/>

  if neighborhood is some(place) and @details.liters.value() is some(volume) {
    <SharePreview neighborhood={place} volume={volume}/>
  }

  // Neighbors may share a phone, so the limit isn't left on it.
  <FrancsField
    label={say(:limit)}
    hint={say(:limit_hint)}
    francs={edit @details.limit}
    autocomplete="off"
    data-never-store=""
  />
  <Field
    label={say(:address)}
    hint={say(:address_hint)}
    autocomplete="street-address"
    value={edit @details.address}
    required
  />
  <Field label={say(:phone)} type="tel" autocomplete="tel" value={edit @details.phone} required/>
  <small class="muted">{say(:kept)}</small>
}
