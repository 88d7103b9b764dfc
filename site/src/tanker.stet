// A drawing of the truck, with a band in its tank for each household.
import locale
import messages
import ./amounts { liters }

table Say                              | text: Literal? {
  filled(volume: Text, capacity: Text) | `{volume} of {capacity}`
}

Say is translated

pub type Tone = plain | highlighted | warning

pub data Band { liters: Int, label: Text = "", tone: Tone = :plain }

pub view Tanker(capacity: Int, bands: List<Band>, has_caption: Bool = true) {
  live volume = bands.sum(band => band.liters)

  <figure class="tanker">
    <div class="truck" aria-hidden="true">
      <div class="tank">
        for i, band in bands key i {
          <span class="band {band.tone.name}" style.width="{percent(band.liters, capacity)}%">
            {band.label}
          </span>
        }
      </div>
      <svg viewBox="0 0 400 150">
        <path class="metal" d="M150 4h34v9h-34zM14 108h330v12H14z"/>
        <path class="cab" d="M318 42q0-8 8-8h32q8 0 12 7l20 36q4 7 4 14v23q0 6-6 6h-70z"/>
        <path class="window" d="M340 45h17q3 0 5 4l15 28h-37z"/>
        <path class="stripe" d="M318 92h76v8h-76z"/>
        for x in [62, 112, 352] {
          <circle class="tire" cx={x} cy="126" r="21"/>
          <circle class="window" cx={x} cy="126" r="8"/>
        }
      </svg>
    </div>
    if has_caption {
      <figcaption>
        <strong>{say(:filled(liters(@volume), liters(capacity)))}</strong>
        // This rounds down, so that only a full truck says 100%.
        " · {locale.percent(F64(@volume * 100 / capacity) / 100.0)}"
      </figcaption>
    }
  </figure>
}

fn percent(part: Int, whole: Int) -> F64 { F64(part) * 100.0 / F64(whole) }
