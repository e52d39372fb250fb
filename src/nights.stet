// Which night it is, and when a restaurant stops taking orders on it. A night goes by the date of
// the morning on which it's planned.
import time { Date, TimeOfDay }
import tzdata
import zone { LocalTime, Zone }
import ../share/listing { TimeZone }

const morning_hour = 6  // Last orders before this hour are after midnight.
const time_to_phone = 30m

// The date changes at 10:00 UTC, when the whole crew is asleep, and not in the middle of dinner.
pub fn night_of(now: Moment) -> Date {
  claim if 0 < time.date(now).year < 9999 {
    result.start_of_day() + 10h <= now < result.start_of_day() + 34h
  }

  time.date(now - 10h)
}

pub fn end_of(night: Date) -> Moment {
  claim if 0 < night.year < 9998 {
    night_of(result - 1ms) == night and night_of(result) != night
  }

  night.start_of_day() + 34h
}

pub fn closing_time(night: Date, last_orders: TimeOfDay, time_zone: TimeZone) -> Moment {
  spec days_later = if last_orders.hour < 6 { 1 } else { 0 }

  // It's the first moment at which the town's clocks show the last orders, unless they skip that.
  claim if 0 < night.year < 9998
      and night.plus_days(days_later) is some(day)
      and tzdata.load(time_zone.tz_name) is some(clocks) {
    listed = LocalTime { date: day, time: last_orders }
    every moment: Moment {
      if clocks.shows(moment, listed) { clocks.shows(result, listed) and result <= moment }
    }
  }

  is_after_midnight = last_orders.hour < morning_hour
  date = if is_after_midnight { night.plus_days(1) else night } else { night }

  // When the clocks change, the earlier reading is the safe one.
  match clocks_of(time_zone).to_moment(LocalTime { date, time: last_orders }) {
    :unique(moment) => moment
    :ambiguous(one, other) | :skipped(one, other) => min(one, other)
  }
}

// Last orders have to leave time to phone before the night ends, and can't be skipped by the
// clocks.
pub fn allows_last_orders(night: Date, last_orders: TimeOfDay, time_zone: TimeZone) -> Bool {
  closes_at = closing_time(night, last_orders, time_zone)
  closes_at + time_to_phone <= end_of(night) and time_on_clocks(closes_at, time_zone) == last_orders
}

// This isn't always what the clocks show at the last moment. When they go back, Pacific's show 1:30
// for the second time then, and so have already shown 1:59.
pub fn latest_last_orders(night: Date, time_zone: TimeZone) -> TimeOfDay {
  for minute in reverse 0..morning_hour * 60 {
    last_orders = TimeOfDay.from_ms_since_midnight(minute * 60_000)
    if allows_last_orders(night, last_orders, time_zone) { return last_orders }
  }

  panic("a night lasts past midnight in each time zone")
}

pub fn time_on_clocks(moment: Moment, time_zone: TimeZone) -> TimeOfDay {
  clocks_of(time_zone).to_local(moment).time
}

fn clocks_of(time_zone: TimeZone) -> Zone {
  tzdata.load(time_zone.tz_name) else panic("each time zone has a real name")
}
