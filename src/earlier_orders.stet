// The upgrade of an order from before there were marks, which was saved without its people's
// fallbacks. Such an order gets them at its first mark, or when someone leaves the crew.
import time { Date }
import ../share/meals { Fallback, Serving }
import ./state { Order, State }

// Any other order is returned as it is.
pub fn with_fallbacks(db: State, take order: Order) -> Order {
  claim identical(result, Order { ..old order, servings: result.servings, has_fallbacks: true })
  claim result.servings
    == (old order).servings.map(it => Serving { ..it, fallback: fallback_in(db, old order, it) })

  if order.has_fallbacks { return order }
  servings = order.servings.map(it => Serving { ..it, fallback: fallback_in(db, order, it) })
  Order { ..order, servings, has_fallbacks: true }
}

// Call this before someone leaves the crew, which loses their fallback.
pub fn save_fallbacks(edit db: State, night: Date) {
  order = db.orders.get(night) else return
  if not order.has_fallbacks { db.orders.put(night, with_fallbacks(db, order)) }
}

// The fallback that someone in an order had when its town was chosen.
pub fn fallback_in(db: State, order: Order, serving: Serving) -> Fallback? {
  claim if order.has_fallbacks {
    result == serving.fallback
  } else if db.crew.row(serving.person_id)?.fallback is some(frozen) {
    result == frozen
  } else {
    true
  }

  if order.has_fallbacks { return serving.fallback }

  // Fallbacks have been frozen since then, but one is lost if its owner left the crew.
  if db.crew.get(serving.person_id)?.fallback is some(fallback) { return fallback }

  // This stand-in gets the same dish while that's left, and never lacks a label that they asked
  // for.
  :fallback(dish) = serving.meal else return none
  Fallback { labels: dish.labels }
}
