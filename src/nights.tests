fn at(text: Str) -> Moment { time.parse(text) else panic("that's a time") }

fn closing(night: Str, last_orders: Str, time_zone: TimeZone) -> Moment {
  date = Date.parse(night) else panic("that's a date")
  closing_time(date, TimeOfDay.parse(last_orders) else panic("that's a time"), time_zone)
}

test "a night lasts past midnight, until 10:00 UTC" {
  expect "{night_of(at("2027-05-20T10:00:00Z"))}" == "2027-05-20"
  expect "{night_of(at("2027-05-21T09:59:59Z"))}" == "2027-05-20"
  expect "{night_of(at("2027-05-21T10:00:00Z"))}" == "2027-05-21"
}

test "last orders are in the town's own time, in summer and in winter" {
  expect closing("2027-05-20", "21:00", :eastern) == at("2027-05-21T01:00:00Z")
  expect closing("2027-05-20", "21:00", :central) == at("2027-05-21T02:00:00Z")
  expect closing("2027-05-20", "21:00", :mountain) == at("2027-05-21T03:00:00Z")
  expect closing("2027-05-20", "21:00", :arizona) == at("2027-05-21T04:00:00Z")
  expect closing("2027-01-20", "21:00", :arizona) == at("2027-01-21T04:00:00Z")
  expect closing("2027-01-20", "21:00", :pacific) == at("2027-01-21T05:00:00Z")
}

test "a time in the small hours is after midnight" {
  expect closing("2027-05-20", "00:00", :central) == at("2027-05-21T05:00:00Z")
  expect closing("2027-05-20", "03:59", :central) == at("2027-05-21T08:59:00Z")
  expect closing("2027-05-20", "04:00", :central) == at("2027-05-21T09:00:00Z")
  expect closing("2027-05-20", "05:59", :eastern) == at("2027-05-21T09:59:00Z")
  expect closing("2027-05-20", "06:00", :eastern) == at("2027-05-20T10:00:00Z")
}

test "when the clocks change, a restaurant closes at the earlier reading" {
  expect closing("2027-03-13", "02:30", :central) == at("2027-03-14T07:30:00Z")
  expect closing("2027-11-06", "01:30", :central) == at("2027-11-07T06:30:00Z")
}

// The US clock rules, written out by hand, so that this shares nothing with the tz database. An
// hour that's skipped or repeated is read as summer time, which is the earlier moment.
fn hours_behind_utc(day: Date, hour: Int, time_zone: TimeZone) -> Int {
  in_winter = match time_zone {
    :eastern => 5
    :central => 6
    :mountain => 7
    :arizona => return 7
    :pacific => 8
  }

  (spring, fall) = (sunday_from(day.year, 3, 8), sunday_from(day.year, 11, 1))
  is_summer = (spring, 2) <= (day, hour) and (day, hour) < (fall, 2)
  if is_summer { in_winter - 1 } else { in_winter }
}

fn sunday_from(year: Int, month: Int, day: Int) -> Date {
  start = Date.of(year, month, day) else panic("that's a date")
  start.plus_days(7 - start.weekday()) else panic("that's a date")
}

test "last orders follow the US clock rules, on every night of a year" {
  time_zone = each(TimeZone.all)
  first = time.date(at("2027-01-01T00:00:00Z"))
  for night in first.through(first.plus_days(364) else panic("that's a date")) {
    for hour in [0, 1, 2, 3, 4, 5, 6, 12, 23] {
      last_orders = TimeOfDay.of(hour, 30, 0) else panic("that's a time")
      day = night.plus_days(Int(hour < 6)) else panic("that's a date")
      expected = day.at(last_orders) + 1h * hours_behind_utc(day, hour, time_zone)
      expect closing_time(night, last_orders, time_zone) == expected

      // Whatever the rule is, no time may mean a night that has gone.
      expect night_of(closing_time(night, last_orders, time_zone)) >= night
    }
  }
}

test "each time up to the latest is allowed unless it's skipped, on every night of a year" {
  time_zone = each(TimeZone.all)
  first = time.date(at("2027-01-01T00:00:00Z"))
  for night in first.through(first.plus_days(364) else panic("that's a date")) {
    day = night.plus_days(1) else panic("that's a date")
    latest = latest_last_orders(night, time_zone)
    for hour in 0..6 {
      is_skipped = day == sunday_from(day.year, 3, 8) and hour == 2 and time_zone is not :arizona
      for minute in [0, 30, 31, 59] {
        last_orders = TimeOfDay.of(hour, minute, 0) else panic("that's a time")
        in_utc = (hour + hours_behind_utc(day, hour, time_zone), minute)
        is_allowed = in_utc <= (9, 30) and not is_skipped
        expect allows_last_orders(night, last_orders, time_zone) == is_allowed
        expect is_skipped or is_allowed == (last_orders <= latest)
      }
    }

    for hour in 6..24 {
      last_orders = TimeOfDay.of(hour, 0, 0) else panic("that's a time")
      expect allows_last_orders(night, last_orders, time_zone)
    }
  }
}
