// Which night it is, and when a restaurant stops taking orders on it. A night goes by the date of
// the morning on which it's planned.
import time { Date, TimeOfDay }
import tzdata
import zone { LocalTime }
import ../share/listing { TimeZone }

// The date changes at 10:00 UTC, when the whole crew is asleep, and not in the middle of dinner.
pub fn night_of(now: Moment) -> Date { time.date(now - 10h) }

pub fn closing_time(night: Date, last_orders: TimeOfDay, time_zone: TimeZone) -> Moment {
  is_after_midnight = last_orders.hour < 4
  date = if is_after_midnight { night.plus_days(1) else night } else { night }
  local = tzdata.load(time_zone.tz_name) else panic("each time zone has a real name")

  // When the clocks change, the earlier reading is the safe one.
  match local.to_moment(LocalTime { date, time: last_orders }) {
    :unique(moment) => moment
    :ambiguous(one, other) | :skipped(one, other) => min(one, other)
  }
}
