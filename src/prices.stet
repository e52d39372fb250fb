// A lead corrects a price on the live town's menu.
import calls { Seen }
import time { Date }
import server/backend { Staff, Tx }
import ../share/meals { Serving }
import ../share/menu { DishName, Price }
import ./access
import ./nights { night_of }
import ./orders
import ./state { State }

// A price as a lead saw it on an order. `corrections` is how many it had had, which gives away one
// that has been changed and changed back.
pub data Quote { night: Date, order_id: Text, dish: DishName, price: Price, corrections: Int }

export mutation correct(
  staff: Staff,
  edit db: State,
  edit tx: Tx,
  seen: Seen<Quote>,
  price: Price,
) {
  (night, name) = (night_of(tx.now), seen.value.dish)
  var order = orders.live_order(db, staff, night, seen.value.night).1
  if order.id != seen.value.order_id { fail calls.invalid("That order has been called off.") }

  var town = access.town(db, access.lead(staff), night, order.town_id)
  at = town.listing.menu.find_where(dish => dish.name == name)
    else fail calls.invalid("{name} isn't on the menu in {town.listing.town}.")

  (listed, corrections) = (town.listing.menu[at].price, order.corrections.get(name) else 0)
  seen.check_unchanged(
    Quote { ..seen.value, price: listed, corrections },
    "That price has changed since you saw it. Have another look.",
  )

  if price == listed { return }
  order.chosen_menu = order.menu_as_chosen(town)
  town.listing.menu[at].price = price
  order.corrections[name] = corrections + 1
  order.servings =
    order.servings.map(it => Serving { ..it, meal: it.meal.at_prices(town.listing.menu) })
  db.towns.put((night, order.town_id), town)
  db.orders.put(night, order)
}
