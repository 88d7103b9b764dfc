// The field for a trip's day, which begins at tomorrow unless it's given another.
import messages
import time
import ./calendar

table Say | text: Literal? {
  day     | `Day of the trip`
}

Say is translated

pub view DayField(day: time.Date? = none, typed: Text? = none, on.type: Text) {
  <div>
    <label>
      {say(:day)}
      <input
        name="day"
        type="date"
        value={typed else "{day else calendar.today.plus_days(1) else calendar.today}"}
        on.input={on.type(value)}
        required
      />
    </label>
  </div>
}
