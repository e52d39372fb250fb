// How each of tonight's towns stands. The whole crew may see this.
import time { Date }
import server/backend { Now }
import ../share/listing { Listing }
import ../share/meals { missing_names }
import ./access { Viewer }
import ./nights
import ./state { State }

// `minutes_left` is by the server's clock, since that decides. It's 0 once last orders have passed.
pub data Outlook { key id: Text, listing: Listing, minutes_left: Int, fed: Int, unfed: List<Text> }

pub fn Outlook.new(db: State, viewer: Viewer, night: Date, id: Str, now: Now) -> Outlook {
  claim succeeds == (db.towns.row((night, id)) is not none)

  // It shows the saved listing, and counts down to when picks stop, rounding up to a minute.
  claim if succeeds and db.towns.row((night, id)) is some(saved) {
    (stops_at, minutes) = (min(saved.closes_at, nights.end_of(night)), result.minutes_left)
    result.id == id and result.listing == saved.listing and if now >= stops_at {
      minutes == 0
    } else {
      (minutes - 1) * 60_000_000 < stops_at.micros() - now.micros() <= minutes * 60_000_000
    }
  }

  town = access.town(db, viewer, night, id)

  // In the far west, last orders in the small hours can fall after the night has ended.
  time_left = min(town.closes_at, nights.end_of(night)) - now
  minutes_left = max(0, time_left.micros().ceil_div(60_000_000))
  access.Headcount { fed, unfed } = access.headcount(db, viewer, night, id)
  Outlook { id, listing: town.listing, minutes_left, fed, unfed }
}

// What a lead's choice of a town depends on. It doesn't matter if someone has switched dishes.
pub data Choice { town_id: Text, town: Text, restaurant: Text, unfed: List<Text> }

pub fn Outlook.choice(self) -> Choice {
  Choice { town_id: @id, town: @listing.town, restaurant: @listing.restaurant, unfed: @unfed }
}

// `order_id` tells an order from an earlier one for the same town, which was called off.
pub data LiveTown {
  order_id: Text,
  night: Date,
  town_id: Text,
  town: Text,
  restaurant: Text,
  missing: List<Text>,
  is_placed: Bool,
}

pub fn live_town(db: State, viewer: Viewer, night: Date) -> LiveTown? {
  order = access.order_without_dishes(db, viewer, night) else return none
  listing = access.town(db, viewer, night, order.town_id).listing
  LiveTown {
    order_id: order.id,
    night,
    town_id: order.town_id,
    town: listing.town,
    restaurant: listing.restaurant,
    missing: missing_names(order.servings),
    is_placed: order.is_placed,
  }
}
