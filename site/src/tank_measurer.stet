// Works out a tank's volume from its sides, for someone who doesn't know it.
import messages
import ../../share/units { Liters }
import ./amounts { liters }

table Say              | text: Literal? {
  summary              | `Not sure? Work it out from the tank's size`
  length               | `Length in cm`
  width                | `Width in cm`
  depth                | `Depth in cm`
  accept(volume: Text) | `Use {volume}`
}

Say is translated

pub view TankMeasurer(on.measure: Liters) {
  var length = ""
  var width = ""
  var depth = ""
  live measured = volume_of(@length, @width, @depth)

  <details class="measurer">
    <summary>{say(:summary)}</summary>

    // Enter would otherwise send the form that this is in, without the volume.
    <div
      class="sides"
      on.keydown.enter.prevent={if @measured is some(volume) { on.measure(volume) }}
    >
      <label>{say(:length)} <input inputmode="numeric" value={edit @length}/></label>
      <label>{say(:width)} <input inputmode="numeric" value={edit @width}/></label>
      <label>{say(:depth)} <input inputmode="numeric" value={edit @depth}/></label>
    </div>
    if @measured is some(volume) {
      <button type="button" class="small" on.click={on.measure(volume)}>
        {say(:accept(liters(volume)))}
      </button>
    }
  </details>
}

// Rounds up, since it's better to book too much of the truck than too little.
fn volume_of(length: Str, width: Str, depth: Str) -> Liters? {
  cubic_centimeters =
    (try centimeters(length)) * (try centimeters(width)) * (try centimeters(depth))
  Liters.of(cubic_centimeters.ceil_div(1_000))
}

fn centimeters(typed: Str) -> Int? { Int(try u16.of(try typed.trim().to_int())) }

expect volume_of("200", "100", " 150") == 3_000
expect volume_of("101", "100", "101") == 1_021
expect volume_of(each("", "2", "-200", "1.5", "99999999999"), "100", "150") is none
