// The days that a trip may be on.
import time

// Dakar keeps UTC all year.
pub fn today_in_dakar(now: Moment) -> time.Date { time.date(now) }

// A day that's further off than this is more likely to be a slip than a plan.
pub fn last_day_to_book(today: time.Date) -> time.Date { today.plus_days(90) else today }
