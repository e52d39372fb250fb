// Where the convoy has stopped, and what was ordered there.
import fields
import time { Date }
import server/backend { User }
import ../share/menu { Usd }
import ./access { Viewer }
import ./outlook
import ./roles { Role }
import ./state { State }
import ./tally

// `total` is only for leads, since the crew could work out from it what the others ate.
pub data Stop {
  key night: Date,
  town: Text,
  restaurant: Text,
  my_dinner: Text,
  missing: Int,
  is_placed: Bool,
  total: Usd?,
}

pub Stop is fields.Fields

const max_stops = 365

export query stops(user: User, db: State) -> List<Stop> {
  claim if succeeds { result.size == min(db.orders.size(), 365) }

  // A lead gets each order's total, and nobody else gets any.
  claim if succeeds {
    every stop in result { stop.has_right_total(db, user.role >= Role.lead.rank()) }
  }

  viewer = access.viewer(user)
  access.latest_order_nights(db, viewer, max_stops).map(night => stop_on(db, viewer, night))
}

pub fn stop_on(db: State, viewer: Viewer, night: Date) -> Stop {
  claim if succeeds { result.has_right_total(db, viewer.is_lead) }

  chosen = outlook.live_town(db, viewer, night) else panic("that night has an order")
  Stop {
    night,
    town: chosen.town,
    restaurant: chosen.restaurant,
    my_dinner: match access.own_order(db, viewer, night) {
      some(meal) => meal.dish()?.name else "No dinner"
      none => "Not in the order"
    },
    missing: chosen.missing.size,
    is_placed: chosen.is_placed,
    total: if viewer.is_lead {
      tally.total(access.order(db, viewer, night).servings)
    } else {
      none
    },
  }
}

spec fn Stop.has_right_total(self, db: State, is_lead: Bool) -> Bool {
  order = db.orders.row(@night) else return false
  match @total {
    some(total) => is_lead and total.units == tally.cents(order.servings)
    none => not is_lead
  }
}
