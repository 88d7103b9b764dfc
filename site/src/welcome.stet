// What a visitor sees: what the app is for, and the form that signs them in.
import icons { Icon }
import messages
import ./amounts { francs }
import ./language_link { LanguageLink }
import ./sign_in { SignInForm }
import ./tanker { Band, Tanker }

table Say                           | text: Literal? {
  place                             | `Septic tank emptying in Dakar`
  title                             | `One truck. Several neighbors. A smaller bill.`
  example(price: Text, share: Text) | `For example, if a trip costs {price} and a fifth of the load is yours, you pay {share}.`
  you                               | `You`
  step_ask                          | `Enter your neighborhood, your tank's volume and the most you can pay.`
  step_share                        | `Your request fills a truck with your neighbors', and you see your share.`
  step_confirm                      | `The operator confirms once everyone can afford it. Your limit stays private.`
}

Say is translated

pub view Welcome() {
  live bands = [
    Band { liters: 3_000 },
    Band { liters: 2_000, label: say(:you), tone: :highlighted },
    Band { liters: 5_000 },
  ]

  <main class="welcome">
    <div class="stack">
      <div class="row eyebrow">
        <Icon name={icons.droplets}/><p>{say(:place)}</p><LanguageLink/>
      </div>
      <h1>{say(:title)}</h1>
      <Tanker capacity={10_000} bands={@bands} has_caption={false}/>
      <p class="muted">{say(:example(francs(30_000), francs(6_000)))}</p>
    </div>
    <SignInForm/>
    <ol class="steps">
      <li>{say(:step_ask)}</li>
      <li>{say(:step_share)}</li>
      <li>{say(:step_confirm)}</li>
    </ol>
  </main>
}
