// A lead lists the towns where the convoy may stop tonight.
import calls { Edit, Seen }
import time { Date }
import unicode
import zone
import server/backend { Now, Staff, Tx }
import server/store
import ../share/dish_labels { DishLabel }
import ../share/listing { Listing, max_towns }
import ./access
import ./nights { closing_time, night_of }
import ./state { Pick, State, Town }

const remembered_towns = 300

pub data TownToEdit { key id: Text, listing: Listing, taken_off: List<DishLabel> }

export query one(staff: Staff, db: State, now: Now, id: Text) -> TownToEdit {
  town = access.town(db, access.lead(staff), night_of(now), id)
  TownToEdit { id, listing: town.listing, taken_off: town.taken_off }
}

// Menus to start from, since a convoy passes through the same towns all season. This has each
// restaurant's latest listing, newest first, unless it's listed tonight.
export query earlier(staff: Staff, db: State, now: Now) -> List<Listing> {
  var seen = Set<(Text, Text)>(), listings = List<Listing>()
  for (key, town) in access.latest_towns(db, access.lead(staff), remembered_towns) {
    place = (unicode.name_key(town.listing.town), unicode.name_key(town.listing.restaurant))
    if key.0 != night_of(now) and not seen.has(place) { listings.push(town.listing) }
    seen.add(place)
  }

  listings
}

export mutation add(_: Staff, edit db: State, edit tx: Tx, listing: Listing) -> Text {
  night = night_of(tx.now)
  db.check_not_frozen(night)
  if db.towns.count_under(night) >= max_towns {
    fail calls.invalid("A night can have up to {max_towns} towns. Drop one first.")
  }

  check_last_orders(night, listing)
  closes_at = closing_time(night, listing.last_orders, listing.zone)
  if closes_at <= tx.now {
    fail calls.invalid("That time has already passed today.", field: "last_orders")
  }

  id = tx.new_id()
  db.towns.insert((night, id), Town { listing, closes_at })
  id
}

// This accepts a time that has passed, since a restaurant may close early.
export mutation update(
  staff: Staff,
  edit db: State,
  edit tx: Tx,
  id: Text,
  change: Edit<Listing>,
) -> Listing {
  spec key = (night_of((old tx).now), id)

  // Every edit is in the record of labels that have been taken off.
  claim if succeeds and (old db).towns.row(key) is some(was) {
    db.towns.row(key) is some(now)
      and now.taken_off == dish_labels.taken_off(was.taken_off, was.listing.menu, now.listing.menu)
  }

  night = night_of(tx.now)
  db.check_not_frozen(night)
  town = access.town(db, access.lead(staff), night, id)
  listing = change.over(town.listing)
  check_last_orders(night, listing)
  closes_at = closing_time(night, listing.last_orders, listing.zone)
  taken_off = dish_labels.taken_off(town.taken_off, town.listing.menu, listing.menu)
  db.towns.put((night, id), Town { ..town, listing, closes_at, taken_off })
  listing
}

fn check_last_orders(night: Date, listing: Listing) {
  if nights.allows_last_orders(night, listing.last_orders, listing.zone) { return }
  latest = nights.latest_last_orders(night, listing.zone)
  reason = if listing.last_orders > latest {
    "That leaves too little time to phone."
  } else {
    "The clocks go forward and skip that time."
  }

  limit = "{zone.format("%-I:%M %p", night.at(latest))} {listing.zone.title}"
  fail calls.invalid("{reason} The latest tonight is {limit}.", field: "last_orders")
}

// What a lead sees of a town on the board, and so decides on when they drop it.
pub data ListedTown { key id: Text, listing: Listing }

export mutation drop(staff: Staff, edit db: State, edit tx: Tx, seen: Seen<ListedTown>) {
  (night, id) = (night_of(tx.now), seen.value.id)
  db.check_not_frozen(night)
  town = access.town(db, access.lead(staff), night, id)
  seen.check_unchanged(ListedTown { id, listing: town.listing })
  db.towns.remove((night, id))
  remove_picks(edit db.picks, night, id)
}

fn remove_picks(edit picks: store.Table<(Date, Text, Text), Pick>, night: Date, town_id: Str) {
  claim every key: (Date, Text, Text) {
    identical(picks.row(key), (old picks).row(key))
      or (picks.row(key) is none and key.0 == night and key.1 == town_id)
  }

  claim picks.count_in(:under((night, town_id))) == 0

  _ = picks.remove_range(:under((night, town_id)))
}
