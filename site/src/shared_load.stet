// A load as one of its households sees it.
import messages
import ../../src/standing { Portion, SharedLoad }
import ./amounts { francs, liters }
import ./tanker { Band, Tanker }

table Say    | text: Literal? {
  title      | `Your load`
  you        | `You`
  neighbor   | `A neighbor`
  whole_trip | `The whole trip`
}

Say is translated

pub view LoadCard(load: SharedLoad) {
  <div class="card stack">
    <h2>{say(:title)}</h2>
    <Tanker capacity={load.capacity} bands={load.portions.map(band_for)}/>
    <ul class="list portions">
      for i, portion in load.portions key i {
        <li class.own={portion.is_own}>
          <div>
            {if portion.is_own { say(:you) } else { say(:neighbor) }}
            <small>{liters(portion.liters)}</small>
          </div>
          <span class="number">{francs(portion.share)}</span>
        </li>
      }
      <li class="total">
        <div>{say(:whole_trip)}</div><span class="number">{francs(load.price)}</span>
      </li>
    </ul>
  </div>
}

fn band_for(portion: Portion) -> Band {
  if not portion.is_own { return Band { liters: portion.liters } }
  Band { liters: portion.liters, label: say(:you), tone: :highlighted }
}
