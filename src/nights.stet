// Which night it is, and when a restaurant stops taking orders on it. A night goes by the date of
// the morning on which it's planned.
import time { Date, TimeOfDay }
import tzdata
import zone { LocalTime, Zone }
import ../share/listing { TimeZone }

// The date changes at 10:00 UTC, when the whole crew is asleep, and not in the middle of dinner.
pub fn night_of(now: Moment) -> Date {
  claim if 0 < time.date(now).year < 9999 {
    result.start_of_day() + 10h <= now < result.start_of_day() + 34h
  }

  time.date(now - 10h)
}

pub fn end_of(night: Date) -> Moment {
  claim if 0 < night.year < 9998 {
    night_of(result - 1ms) == night and night_of(result) != night
  }

  night.start_of_day() + 34h
}

pub fn closing_time(night: Date, last_orders: TimeOfDay, time_zone: TimeZone) -> Moment {
  spec days_later = if last_orders.hour < 6 { 1 } else { 0 }

  // It's the first moment at which the town's clocks show the last orders, unless they skip that.
  claim if 0 < night.year < 9998
      and night.plus_days(days_later) is some(day)
      and tzdata.load(time_zone.tz_name) is some(clocks) {
    listed = LocalTime { date: day, time: last_orders }
    every moment: Moment {
      if clocks.shows(moment, listed) { clocks.shows(result, listed) and result <= moment }
    }
  }

  is_after_midnight = last_orders.hour < 4
  date = if is_after_midnight { night.plus_days(1) else night } else { night }

  // When the clocks change, the earlier reading is the safe one.
  match clocks_of(time_zone).to_moment(LocalTime { date, time: last_orders }) {
    :unique(moment) => moment
    :ambiguous(one, other) | :skipped(one, other) => min(one, other)
  }
}

pub fn time_on_clocks(moment: Moment, time_zone: TimeZone) -> TimeOfDay {
  clocks_of(time_zone).to_local(moment).time
}

fn clocks_of(time_zone: TimeZone) -> Zone {
  tzdata.load(time_zone.tz_name) else panic("each time zone has a real name")
}
