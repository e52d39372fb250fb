fn at(text: Str) -> Moment { time.parse(text) else panic("that's a time") }

fn closing(night: Str, last_orders: Str, time_zone: TimeZone) -> Moment {
  date = Date.parse(night) else panic("that's a date")
  closing_time(date, TimeOfDay.parse(last_orders) else panic("that's a time"), time_zone)
}

test "a night lasts past midnight, until 10:00 UTC" {
  expect "{night_of(at("2027-05-20T10:00:00Z"))}" == "2027-05-20"
  expect "{night_of(at("2027-05-21T09:59:59Z"))}" == "2027-05-20"
  expect "{night_of(at("2027-05-21T10:00:00Z"))}" == "2027-05-21"
}

test "last orders are in the town's own time, in summer and in winter" {
  expect closing("2027-05-20", "21:00", :eastern) == at("2027-05-21T01:00:00Z")
  expect closing("2027-05-20", "21:00", :central) == at("2027-05-21T02:00:00Z")
  expect closing("2027-05-20", "21:00", :mountain) == at("2027-05-21T03:00:00Z")
  expect closing("2027-05-20", "21:00", :arizona) == at("2027-05-21T04:00:00Z")
  expect closing("2027-01-20", "21:00", :arizona) == at("2027-01-21T04:00:00Z")
  expect closing("2027-01-20", "21:00", :pacific) == at("2027-01-21T05:00:00Z")
}

test "a time in the small hours is after midnight" {
  expect closing("2027-05-20", "00:00", :central) == at("2027-05-21T05:00:00Z")
  expect closing("2027-05-20", "03:59", :central) == at("2027-05-21T08:59:00Z")
  expect closing("2027-05-20", "04:00", :central) == at("2027-05-20T09:00:00Z")
}

test "when the clocks change, a restaurant closes at the earlier reading" {
  expect closing("2027-03-13", "02:30", :central) == at("2027-03-14T07:30:00Z")
  expect closing("2027-11-06", "01:30", :central) == at("2027-11-07T06:30:00Z")
}
