// Works out who gets what in a town, before it's chosen and at each mark after that.
import time { Date }
import ../share/meals { Meal, Serving, meal_for }
import ../share/menu { Dish, DishName, dishes_left }
import ./state { Order, State, Town }

// `dishes` are those that the town has left.
pub fn meal_of(db: State, night: Date, town_id: Str, dishes: [Dish], person_id: Str) -> Meal {
  pick = db.picks.get((night, town_id, person_id))
  meal_for(dishes, pick?.dish, db.crew.get(person_id)?.fallback)
}

// What everyone who is on the road would get in a town.
pub fn servings_if_chosen(db: State, night: Date, town_id: Str, town: Town) -> List<Serving> {
  // Everyone who is on the road is listed once, and nobody else is.
  claim every id: Text {
    (any serving in result { serving.person_id == id }) == (db.crew.row(id)?.is_on_road == true)
  }

  claim every i in 0..result.size {
    every j in 0..i { result[i].person_id != result[j].person_id }
  }

  // Each of them is served by their own pick in this town, and their own fallback.
  claim every serving in result {
    serving.meal == meal_for(
      town.dishes_left(),
      db.picks.row((night, town_id, serving.person_id))?.dish,
      db.crew.row(serving.person_id)?.fallback,
    )
  }

  claim every serving in result {
    if serving.meal.dish() is some(dish) { not town.is_sold_out(dish.name) }
  }

  claim every serving in result {
    if serving.meal.dish() is some(dish) { town.listing.menu.has(dish) }
  }

  claim every serving in result { serving.fallback == db.crew.row(serving.person_id)?.fallback }
  claim every serving in result { serving.told is none }
  claim every serving in result { serving.name == (db.names.row(serving.person_id) else "") }

  travelers = db.crew.all().keys().filter(id => db.crew.get(id)?.is_on_road == true)
  dishes = town.dishes_left()
  travelers.map(id => Serving {
    person_id: id,
    name: db.names.get(id) else "",
    meal: meal_of(db, night, town_id, dishes, id),
    fallback: db.crew.get(id)?.fallback,
  })
}

// What a town's order has, or would have if it were chosen now. The live town's order can differ
// from `servings_if_chosen`, since people may have joined the crew or left it since.
pub fn order_in(db: State, night: Date, town_id: Str, town: Town) -> List<Serving> {
  claim result == match db.orders.row(night) {
    some(order) if order.town_id == town_id => order.servings
    else => servings_if_chosen(db, night, town_id, town)
  }

  if db.orders.get(night) is some(order) and order.town_id == town_id { return order.servings }
  servings_if_chosen(db, night, town_id, town)
}

// The live order as it would be if its town had the marks that `town` has.
pub fn order_with_marks(db: State, night: Date, order: Order, town: Town) -> Order {
  proved require order.has_fallbacks

  // Everyone gets what choosing would have given with those marks, at its corrected price.
  claim every it in result.servings {
    left = order.menu_as_chosen(town).filter(dish => not town.is_sold_out(dish.name))
    pick = db.picks.row((night, order.town_id, it.person_id))
    it.meal.unpriced() == meal_for(left, pick?.dish, it.fallback).unpriced()
  }

  claim every it in result.servings {
    if it.meal.dish() is some(dish) { not town.is_sold_out(dish.name) }
  }

  claim result.has_listed_prices(town)

  // It's still the same order. What the kitchen was told stays, and so do the fallbacks.
  claim (result.town_id, result.is_placed, result.chosen_menu)
    == (order.town_id, order.is_placed, order.chosen_menu)
  claim result.servings.map(it => it.told)
    == order.servings.map(it => if order.is_placed { some(it.told else it.meal) } else { none })

  claim result.has_fallbacks
    and result.servings.map(it => it.fallback) == order.servings.map(it => it.fallback)

  // A page counts on this to tell a lead's own mark from another's.
  claim result.revision
    == order.revision + if dishes_in(result) == dishes_in(order) { 0 } else { 1 }

  dishes = dishes_left(order.menu_as_chosen(town), town.marked_names)
  servings = order.servings.map(it => {
    pick = db.picks.get((night, order.town_id, it.person_id))
    told = if order.is_placed { some(it.told_meal()) } else { none }
    meal = meal_for(dishes, pick?.dish, it.fallback).at_prices(town.listing.menu)
    Serving { ..it, meal, told }
  })

  var marked = Order { ..order, servings }
  if dishes_in(marked) != dishes_in(order) { marked.revision += 1 }
  marked
}

fn dishes_in(order: Order) -> List<DishName?> { order.servings.map(it => it.meal.dish()?.name) }
