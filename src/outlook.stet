// How each of tonight's towns stands. The whole crew may see this.
import time { Date }
import server/backend { Now }
import ../share/listing { Listing }
import ../share/meals { Serving, missing_ids, missing_names }
import ../share/menu { DishName }
import ./access { Viewer }
import ./dinners { order_in }
import ./nights
import ./state { State }

// `minutes_left` is by the server's clock, since that decides. It's 0 once last orders have passed.
pub data Outlook {
  key id: Text,
  listing: Listing,
  sold_out: List<DishName>,  // Just those on the menu, in its order and as it spells them.
  minutes_left: Int,
  fed: Int,
  unfed: List<Text>,
}

pub fn Outlook.new(db: State, viewer: Viewer, night: Date, id: Str, now: Now) -> Outlook {
  claim succeeds == (db.towns.row((night, id)) is not none)
  claim if succeeds { result.id == id and result.is_true(db, night, now) }

  town = access.town(db, viewer, night, id)

  // A town that an earlier release saved may have last orders after the night has ended.
  time_left = min(town.closes_at, nights.end_of(night)) - now
  minutes_left = max(0, time_left.micros().ceil_div(60_000_000))
  access.Headcount { fed, unfed } = access.headcount(db, viewer, night, id)
  sold_out =
    town.listing.menu.filter(dish => town.is_sold_out(dish.name)).map(dish => copy dish.name)
  Outlook { id, listing: town.listing, sold_out, minutes_left, fed, unfed }
}

// Each query that sends an Outlook claims this of it.
pub spec fn Outlook.is_true(self, db: State, night: Date, now: Moment) -> Bool {
  town = db.towns.row((night, @id)) else return false

  // It counts down to when picks stop, rounding up to a minute.
  left = min(town.closes_at, nights.end_of(night)).micros() - now.micros()
  counts_down = if left <= 0 {
    @minutes_left == 0
  } else {
    (@minutes_left - 1) * 60_000_000 < left <= @minutes_left * 60_000_000
  }

  // The unfed are those whom the town's order lists as missing, or would if it were chosen now.
  order = order_in(db, night, @id, town)
  counts_heads =
    @unfed == missing_names(order) and @fed == order.count(it => it.meal is not :missing)
  marked = town.listing.menu.filter(dish => town.is_sold_out(dish.name)).map(dish => dish.name)
  @listing == town.listing and @sold_out == marked and counts_down and counts_heads
}

// What a lead's choice of a town depends on. It doesn't matter if someone has switched dishes. Two
// people may share a name, so it has the ids of the unfed too.
pub data Choice {
  town_id: Text,
  town: Text,
  restaurant: Text,
  unfed: List<Text>,
  unfed_ids: List<Text>,
}

pub fn Choice.new(town_id: Str, listing: Listing, servings: [Serving]) -> Choice {
  Choice {
    town_id,
    town: listing.town,
    restaurant: listing.restaurant,
    unfed: missing_names(servings),
    unfed_ids: missing_ids(servings),
  }
}

// `order_id` tells an order from an earlier one for the same town, which was called off.
pub data LiveTown {
  order_id: Text,
  night: Date,
  town_id: Text,
  town: Text,
  restaurant: Text,
  missing: List<Text>,
  is_placed: Bool,
}

pub fn live_town(db: State, viewer: Viewer, night: Date) -> LiveTown? {
  claim if succeeds { is_live_town(result, db, night) }

  order = access.order_outline(db, viewer, night) else return none
  listing = access.town(db, viewer, night, order.town_id).listing
  LiveTown {
    order_id: order.id,
    night,
    town_id: order.town_id,
    town: listing.town,
    restaurant: listing.restaurant,
    missing: order.missing,
    is_placed: order.is_placed,
  }
}

// Each query that sends a LiveTown claims this of it. It's none just if no town is live.
pub spec fn is_live_town(shown: LiveTown?, db: State, night: Date) -> Bool {
  order = db.orders.row(night) else return shown is none
  town = db.towns.row((night, order.town_id)) else return false
  shown is some(it)
    and it.night == night
    and it.order_id == order.id
    and it.town_id == order.town_id
    and it.town == town.listing.town
    and it.restaurant == town.listing.restaurant
    and it.missing == missing_names(order.servings)
    and it.is_placed == order.is_placed
}
