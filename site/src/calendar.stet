// Today's date in Dakar. Screens stay open for days, so they read it from here and keep no copy.
import tab
import ../../share/days

pub var today = days.today_in_dakar(Clock.now())

// One long sleep wouldn't count the time that a phone is asleep.
task turn_the_page {
  run while tab.visible

  loop {
    @today = days.today_in_dakar(Clock.now())
    await sleep(1m)
  }
}
