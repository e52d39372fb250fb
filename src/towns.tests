import server/scenarios { kill, start, wait }
import ../share/listing { TimeZone }
import ./account { signed_in }
import ./fixtures { change_town, clock, convoy, dropping, play_evening, salina_listing }

with scenarios

test "a lead lists a town, changes it and drops it" {
  play_evening(() => {
    it = convoy()
    expect it.dana.send(Server.towns.one(it.salina)).listing == salina_listing()

    change_town(it.dana, it.salina, listing => { listing.restaurant = "The Cozy" })
    changed = it.dana.send(Server.towns.one(it.salina))
    expect changed.listing.restaurant == "The Cozy"

    it.dana.send(dropping(it.dana, it.salina))
    expect it.dana.send(Server.towns.one(it.salina)) fails e and e.kind is :not_found
  })
}

test "the crew can't change the towns" {
  play_evening(() => {
    it = convoy()
    town = it.dana.send(Server.towns.one(it.salina))
    change = Edit.of(town.listing, Listing { ..town.listing, town: "Hays" })
    expect it.ann.send(Server.towns.add(salina_listing())) fails e and e.kind is :forbidden
    expect it.ann.send(Server.towns.update(it.salina, change)) fails e and e.kind is :forbidden
    expect it.ann.send(dropping(it.dana, it.salina)) fails e and e.kind is :forbidden
  })
}

test "a town can't be changed or dropped from a screen that's behind" {
  play_evening(() => {
    it = convoy()
    (seen, as_seen) = (it.dana.send(Server.towns.one(it.salina)), dropping(it.dana, it.salina))
    change_town(it.dana, it.salina, listing => { listing.restaurant = "The Cozy" })
    change = Edit.of(seen.listing, Listing { ..seen.listing, town: "Hays" })
    expect it.dana.send(Server.towns.update(it.salina, change)) fails e
      and e.code == "changed_elsewhere"
    expect it.dana.send(as_seen) fails e and e.code == "changed_elsewhere"
  })
}

test "a town isn't added if its last orders have passed, or if there are eight" {
  play_evening(() => {
    it = convoy()
    too_late = Listing { ..salina_listing(), last_orders: clock(9, 0) }
    expect it.dana.send(Server.towns.add(too_late)) fails e and e.message.contains("already passed")

    for _ in 3..=8 { _ = it.dana.send(Server.towns.add(salina_listing())) }
    expect it.dana.send(Server.towns.add(salina_listing())) fails e
      and e.message.contains("up to 8 towns")
  })
}

// Why a town with these last orders can't be added, or none if it has been.
fn refusal(hour: Int, minute: Int, time_zone: TimeZone) -> Text? {
  listing = Listing { ..salina_listing(), last_orders: clock(hour, minute), zone: time_zone }
  _ = signed_in("admin").send(Server.towns.add(listing)) catch e { return "{e.message}" }
  none
}

// The server is stopped meanwhile, which makes the wait cheap.
fn skip_nights(count: Int) {
  kill()
  wait(24h * count)
  start([])
}

const latest_is = "That leaves too little time to phone. The latest tonight is"

test "in summer, the latest last orders are an hour later, except in Arizona" {
  play_evening(() => {
    skip_nights(92)  // to June 1
    for (hour, time_zone) in [(2, TimeZone.pacific), (2, TimeZone.arizona), (4, TimeZone.central)] {
      expect refusal(hour, 31, time_zone) == "{latest_is} {hour}:30 AM {time_zone.title}."
      expect refusal(hour, 30, time_zone) is none
    }
  })
}

test "when the clocks go forward, a time that they skip is refused" {
  play_evening(() => {
    skip_nights(12)  // to March 13
    expect refusal(2, 0, :central)
      == "The clocks go forward and skip that time. The latest tonight is 4:30 AM Central."
    expect refusal(2, 15, :pacific) == "{latest_is} 1:30 AM Pacific."
    expect refusal(1, 59, :central) is none and refusal(3, 0, :central) is none
  })
}

test "when the clocks go back, all of the hour that's repeated is early enough" {
  play_evening(() => {
    skip_nights(250)  // to November 6
    expect refusal(2, 0, :pacific) == "{latest_is} 1:59 AM Pacific."
    expect refusal(1, 59, :pacific) is none
  })
}

test "yesterday's towns can't be changed" {
  play_evening(() => {
    it = convoy()
    as_seen = dropping(it.dana, it.salina)
    wait(10h)
    expect it.dana.send(as_seen) fails e and e.message == "That town isn't on tonight's list."
  })
}

test "each restaurant's latest listing is offered again, unless it's listed tonight" {
  play_evening(() => {
    it = convoy()
    expect it.dana.send(Server.towns.earlier()).is_empty()

    wait(20h)
    _ = it.dana.send(Server.towns.add(Listing { ..salina_listing(), town: "SALINA" }))
    expect it.dana.send(Server.towns.earlier()).map(listing => copy listing.town) == ["Limon"]
    wait(24h)
    expect it.dana.send(Server.towns.earlier()).map(listing => copy listing.town)
      == ["SALINA", "Limon"]
  })
}
