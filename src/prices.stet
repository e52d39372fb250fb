// A lead corrects a price on the live town's menu.
import calls { Seen }
import time { Date }
import server/backend { Staff, Tx }
import ../share/listing { Listing }
import ../share/meals { Serving }
import ../share/menu { Dish, DishName, Price, dish_spelled_exactly }
import ./access
import ./earlier_orders { fallback_in }
import ./nights { night_of }
import ./orders
import ./state { Order, State, Town }

// A price as a lead saw it on an order. `corrections` is how many it had had, which gives away one
// that has been changed and changed back.
pub data Quote { night: Date, order_id: Text, dish: DishName, price: Price, corrections: Int }

export mutation correct(
  staff: Staff,
  edit db: State,
  edit tx: Tx,
  seen: Seen<Quote>,
  price: Price,
) {
  spec tonight = night_of((old tx).now)

  // A price can always be corrected if it's as the lead saw it, even after last orders, once the
  // order is placed, or while the dish is sold out.
  claim succeeds == seen.value.is_current(old db, tonight)

  // Nothing changes but tonight's order and its town.
  claim identical(db, State { ..old db, towns: db.towns, orders: db.orders })
  claim db.orders.differs_only_at((old db).orders, tonight)
  claim if (old db).orders.row(tonight) is some(live) {
    db.towns.differs_only_at((old db).towns, (tonight, live.town_id))
  }

  // That dish gets the new price, and all else about the town stays.
  claim if succeeds and (old db).orders.row(tonight) is some(live) {
    (old db).towns.row((tonight, live.town_id)) is some(was)
      and db.towns.row((tonight, live.town_id)) is some(now)
      and has_one_new_price(was, now, seen.value.dish, price)
  }

  // The wrong price mustn't stay on anyone's meal, and so in "Our stops".
  claim if succeeds and price != seen.value.price and db.orders.row(tonight) is some(now) {
    every it in now.servings {
      if it.meal.dish() is some(dish) and dish.name == seen.value.dish { dish.price == price }
    }
  }

  // It's no news to the kitchen, so it mustn't start or end a change to phone in, or stop a lead
  // who is about to say that they've phoned.
  claim if succeeds and (old db).orders.row(tonight) is some(was) {
    db.orders.row(tonight) is some(now) and is_same_for_kitchen(was, now)
  }

  // A price that has changed can't pass for one that was seen before.
  claim if succeeds and price != seen.value.price {
    db.orders.row(tonight)?.corrections.get(seen.value.dish) == seen.value.corrections + 1
  }

  (night, name) = (night_of(tx.now), seen.value.dish)
  var order = orders.live_order(db, staff, night, seen.value.night).1
  if order.id != seen.value.order_id { fail calls.invalid("That order has been called off.") }

  var town = access.town(db, access.lead(staff), night, order.town_id)
  at = town.listing.menu.find_where(dish => dish.name == name)
    else fail calls.invalid("{name} isn't on the menu in {town.listing.town}.")

  (listed, corrections) = (town.listing.menu[at].price, order.corrections.get(name) else 0)
  seen.check_unchanged(
    Quote { ..seen.value, price: listed, corrections },
    "That price has changed since you saw it. Have another look.",
  )

  if price == listed { return }
  order.chosen_menu = order.menu_as_chosen(town)
  town.listing.menu[at].price = price
  order.corrections[name] = corrections + 1
  spec earlier = order.servings
  order.servings =
    order.servings.map(it => Serving { ..it, meal: it.meal.at_prices(town.listing.menu) })
  prove every i, it in order.servings {
    fallback_in(db, order, it) == fallback_in(db, order, earlier[i])
  }

  db.towns.put((night, order.town_id), town)
  db.orders.put(night, order)
}

// ## What the claims mean

spec fn Quote.is_current(self, db: State, tonight: Date) -> Bool {
  @night == tonight
    and db.orders.row(tonight) is some(order)
    and order.id == @order_id
    and (order.corrections.get(@dish) else 0) == @corrections
    and db.towns.row((tonight, order.town_id)) is some(town)
    and dish_spelled_exactly(town.listing.menu, @dish)?.price == @price
}

spec fn has_one_new_price(was: Town, now: Town, name: DishName, price: Price) -> Bool {
  (earlier, later) = (was.listing.menu, now.listing.menu)
  now == Town { ..was, listing: Listing { ..was.listing, menu: now.listing.menu } }
    and later.size == earlier.size
    and dish_spelled_exactly(later, name)?.price == price
    and every i, dish in earlier {
      later[i] == dish or (dish.name == name and later[i] == Dish { ..dish, price })
    }
}

spec fn is_same_for_kitchen(was: Order, now: Order) -> Bool {
  (now.id, now.revision, now.is_placed) == (was.id, was.revision, was.is_placed)
    and now.servings.size == was.servings.size
    and every i, it in now.servings {
      it == Serving { ..was.servings[i], meal: it.meal }
        and it.meal.dish()?.name == was.servings[i].meal.dish()?.name
        and it.is_change_waiting() == was.servings[i].is_change_waiting()
    }
}
