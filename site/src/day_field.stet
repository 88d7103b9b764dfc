// The field for a trip's day, which begins at tomorrow unless it's given another.
import messages
import time
import ../../share/days

table Say | text: Literal? {
  day     | `Day of the trip`
}

Say is translated

pub view DayField(day: time.Date? = none) {
  var today = days.today_in_dakar(Clock.now())

  <div>
    <label>
      {say(:day)}
      <input name="day" type="date" value="{day else @today.plus_days(1) else @today}" required/>
    </label>
  </div>
}
