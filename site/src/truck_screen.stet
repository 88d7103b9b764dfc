// Where the operator enters the truck's capacity and the price of a trip.
import editing { Draft }
import messages
import widgets/toasts
import ../../src/truck
import ./amounts { francs, liters }
import ./layout { Field, Shell }
import ./number_fields { FrancsField, LitersField }

table Say                          | text: Literal? {
  title                            | `Your truck`
  intro                            | `Changes apply at once to waiting requests. Confirmed trips keep their shares.`
  capacity                         | `Capacity in liters`
  capacity_hint                    | `A 10 m³ tank holds 10,000 liters.`
  price                            | `Trip price in francs`
  price_hint                       | `The whole trip, with the journey and the fee for unloading.`
  phone                            | `Your phone number`
  phone_hint                       | `Households call this number about a trip.`
  rate(volume: Text, amount: Text) | `In a full truck, {volume} costs {amount}.`
  save                             | `Save`
  saved                            | `The truck has been saved.`
}

Say is translated

view TruckScreen() at "/truck" in Shell {
  live saved = await Server.truck.current()
  var draft = Draft.of(@saved)

  <title>{say(:title)}</title>
  <main class="flow narrow">
    <hgroup><h1>{say(:title)}</h1><p>{say(:intro)}</p></hgroup>
    <form
      class="card"
      edits={edit @draft}
      key={1}  // A form that edits needs a key, and there's only one truck.
      on.submit={
        await Server.truck.save(form)
        toasts.show(say(:saved), kind: :success)
      }
    >
      <LitersField label={say(:capacity)} hint={say(:capacity_hint)} liters={edit @draft.capacity}/>
      <FrancsField label={say(:price)} hint={say(:price_hint)} francs={edit @draft.price}/>
      if @draft.capacity.value() is some(capacity) and @draft.price.value() is some(price) {
        <output class="alert">{say(:rate(liters(1_000), francs(price * 1_000 / capacity)))}</output>
      }
      <Field
        label={say(:phone)}
        hint={say(:phone_hint)}
        type="tel"
        autocomplete="tel"
        value={edit @draft.phone}
        required
      />
      <footer><button class="primary">{say(:save)}</button></footer>
    </form>
  </main>
}
