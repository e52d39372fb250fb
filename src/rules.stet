// What every change to the saved data has to obey. rule_list.stet names each of these, and has them
// proved for every mutation.
import time { Date }
import unicode
import server/saved_state { Tx }
import ../share/listing { Listing, max_towns }
import ../share/meals { meal_for }
import ../share/menu { Dish }
import ./dinners { servings_if_chosen }
import ./earlier_orders { fallback_in }
import ./nights { closing_time, end_of, night_of, time_on_clocks }
import ./roles { Role }
import ./state { Order, State, Town }

fn is_lead(tx: Tx) -> Bool { tx.role >= Role.lead.rank() }

// ## Who may change what

pub fn only_own_name(before: State, after: State, tx: Tx) -> Bool {
  after.names.all_changes(before.names, (id, _, _) => id == tx.user_id or is_lead(tx))
}

pub fn only_leads_set_crew(before: State, after: State, tx: Tx) -> Bool {
  after.crew.all_changes(before.crew, (_, was, now) => {
    is_lead(tx) or (was is not none and now is not none)
  })
}

// A lead may say whether someone else is on the road, and nothing more. A note that was saved under
// the wrong owner couldn't be read, and so would drop off the order.
pub fn only_own_preferences(before: State, after: State, tx: Tx) -> Bool {
  after.notes.all_changes(before.notes, (id, _, note) => {
    id == tx.user_id and (note is none or note?.owner == id)
  })
    and after.crew.all_changes(before.crew, (id, was, now) => {
      id == tx.user_id or (is_lead(tx) and (now is none or now?.fallback == was?.fallback))
    })
}

// A town's picks are removed along with it.
pub fn only_own_picks(before: State, after: State, tx: Tx) -> Bool {
  after.picks.all_changes(before.picks, (key, _, pick) => {
    (night, town_id, person_id) = key
    person_id == tx.user_id or (pick is none and not after.towns.has((night, town_id)))
  })
}

pub fn only_leads_plan(before: State, after: State, tx: Tx) -> Bool {
  after.towns.all_changes(before.towns, (_, _, _) => is_lead(tx))
    and after.orders.all_changes(before.orders, (_, _, _) => is_lead(tx))
    and after.call_offs.all_changes(before.call_offs, (_, _, _) => is_lead(tx))
}

// ## When it may change

pub fn only_tonight(before: State, after: State, tx: Tx) -> Bool {
  tonight = night_of(tx.now)
  after.towns.all_changes(before.towns, (key, _, _) => key.0 == tonight)
    and after.picks.all_changes(before.picks, (key, _, _) => key.0 == tonight)
    and after.orders.all_changes(before.orders, (night, _, _) => night == tonight)
    and after.call_offs.all_changes(before.call_offs, (night, _, _) => night == tonight)
}

pub fn picked_in_time(before: State, after: State, tx: Tx) -> Bool {
  after.picks.all_changes(before.picks, (key, _, pick) => {
    town = after.towns.get((key.0, key.1)) else return pick is none
    tx.now < town.closes_at
  })
}

// People may still join the crew or leave it. The live town's dishes may be marked, and its prices
// corrected.
pub fn stays_frozen(before: State, after: State, tx: Tx) -> Bool {
  tonight = night_of(tx.now)
  is_thawed = not before.orders.has(tonight) and not after.orders.has(tonight)
  after.picks.all_changes(before.picks, (_, _, _) => is_thawed)
    and after.towns.all_changes(before.towns, (key, was, now) => {
      is_live = before.orders.get(tonight)?.town_id == key.1 and after.orders.has(tonight)
      is_thawed
        or (is_live
          and now is some(town)
          and (is_unedited(was, town) or is_corrected(before, key, town)))
    })
    and after.notes.all_changes(before.notes, (_, _, _) => is_thawed)
    and after.crew.all_changes(
      before.crew,
      (_, was, now) => is_thawed or was is none or now is none,
    )
}

// ## Towns

// A mark doesn't count as an edit, so it can be made in a town whose time would now be refused.
fn is_unedited(was: Town?, town: Town) -> Bool {
  was is some(earlier) and earlier.listing == town.listing and earlier.closes_at == town.closes_at
}

// Nor does a correction. That's a change to the live town's prices, and to nothing else about it.
fn is_corrected(before: State, town_key: (Date, Text), town: Town) -> Bool {
  earlier = before.towns.get(town_key) else return false
  before.orders.get(town_key.0)?.town_id == town_key.1
    and town == Town { ..earlier, listing: Listing { ..earlier.listing, menu: town.listing.menu } }
    and town.listing.menu.map(it => it.unpriced()) == earlier.listing.menu.map(it => it.unpriced())
}

// Screens show the listing's last orders and time zone, while `closes_at` is what stops a pick.
pub fn closes_as_listed(before: State, after: State) -> Bool {
  after.towns.all_changes(before.towns, (key, was, now) => {
    town = now else return true
    if is_unedited(was, town) or is_corrected(before, key, town) { return true }
    town.closes_at == closing_time(key.0, town.listing.last_orders, town.listing.zone)
      and time_on_clocks(town.closes_at, town.listing.zone) == town.listing.last_orders
  })
}

// When the night ends, its order stops showing anyone's allergies.
pub fn leaves_time_to_phone(before: State, after: State) -> Bool {
  after.towns.all_changes(before.towns, (key, was, now) => {
    town = now else return true
    is_unedited(was, town)
      or is_corrected(before, key, town)
      or town.closes_at + 30m <= end_of(key.0)
  })
}

pub fn new_town_fits(before: State, after: State, tx: Tx) -> Bool {
  after.towns.all_changes(before.towns, (key, was, now) => {
    if was is not none { return true }
    town = now else return true
    tx.now < town.closes_at and after.towns.count_under(key.0) <= max_towns
  })
}

// ## Marks

pub fn only_marks_sell_out(before: State, after: State) -> Bool {
  after.towns.all_changes(before.towns, (_, was, now) => {
    town = now else return true
    earlier = was else return town.marked_names.is_empty()
    town.marked_names == earlier.marked_names or is_unedited(was, town)
  })
}

pub fn marks_leave_wishes(before: State, after: State) -> Bool {
  has_no_mark = after.towns.all_changes(before.towns, (_, was, now) => {
    was is none or now is none or was?.marked_names == now?.marked_names
  })

  after.picks.all_changes(before.picks, (_, _, _) => has_no_mark)
    and after.crew.all_changes(before.crew, (_, _, _) => has_no_mark)
    and after.notes.all_changes(before.notes, (_, _, _) => has_no_mark)
}

// ## Picks

// This compares names itself, so that it doesn't share a mistake with `dish_in_any_spelling`.
pub fn picked_from_menu(before: State, after: State) -> Bool {
  after.picks.all_changes(before.picks, (key, _, now) => {
    pick = now else return true
    town = after.towns.get((key.0, key.1)) else return false
    town.listing.menu.any(dish => dish.name == pick.dish) and not has_mark(town, pick.dish)
  })
}

// That goes for taking a pick back too, but not for one that goes with its town.
pub fn picked_on_road(before: State, after: State) -> Bool {
  after.picks.all_changes(before.picks, (key, _, _) => {
    (night, town_id, person_id) = key
    not after.towns.has((night, town_id)) or after.crew.get(person_id)?.is_on_road == true
  })
}

pub fn no_stray_picks(before: State, after: State) -> Bool {
  after.towns.all_changes(before.towns, (key, _, town) => {
    town is not none or after.picks.count_under(key) == 0
  })
}

// ## Orders

pub fn order_follows_picks(before: State, after: State, tx: Tx) -> Bool {
  after.orders.all_changes(before.orders, (night, was, now) => {
    if was is not none { return true }
    order = now else return true
    town = before.towns.get((night, order.town_id)) else return false
    tx.now < town.closes_at
      and order.has_fallbacks
      and order.servings == servings_if_chosen(before, night, order.town_id, town)
  })
}

// Otherwise the crew would be told that dinner is on its way, and nobody would phone for it.
pub fn order_starts_unplaced(before: State, after: State) -> Bool {
  after.orders.all_changes(before.orders, (_, was, now) => {
    was is not none or now?.is_placed != true
  })
}

pub fn order_stays_whole(before: State, after: State) -> Bool {
  after.orders.all_changes(before.orders, (_, was, now) => {
    order = was else return true
    later = now else return not order.is_placed
    later.id == order.id and later.town_id == order.town_id and people_in(later) == people_in(order)
  })
}

fn people_in(order: Order) -> List<(Text, Text)> {
  order.servings.map(it => (copy it.person_id, copy it.name))
}

// An order that an earlier release saved has to get its fallbacks before anyone leaves the crew.
pub fn order_keeps_fallbacks(before: State, after: State, tx: Tx) -> Bool {
  after.orders.all_changes(before.orders, (_, was, now) => {
    (some(order), some(later)) = (was, now) else return true
    (later.has_fallbacks or not order.has_fallbacks)
      and later.servings.map(it => fallback_in(after, later, it))
        == order.servings.map(it => fallback_in(before, order, it))
  })
    and after.crew.all_changes(before.crew, (_, _, now) => {
      now is not none or after.orders.get(night_of(tx.now))?.has_fallbacks != false
    })
}

// An order has to save its town's menu as the first price is corrected.
pub fn order_keeps_chosen_menu(before: State, after: State) -> Bool {
  after.orders.all_changes(before.orders, (night, was, now) => {
    later = now else return true
    if was is none {
      later.chosen_menu is none
    } else {
      chosen_menu(after, night) == chosen_menu(before, night)
    }
  })
    and after.towns.all_changes(before.towns, (key, _, _) => {
      chosen_menu(after, key.0) == chosen_menu(before, key.0)
    })
}

fn chosen_menu(db: State, night: Date) -> List<Dish>? {
  order = try db.orders.get(night)
  order.chosen_menu else (try db.towns.get((night, order.town_id))).listing.menu
}

// This looks for marks itself, so that it doesn't share a mistake with `dishes_left`. The next rule
// stops anyone's dish from changing at any other time.
pub fn no_sold_out_meal(before: State, after: State) -> Bool {
  after.orders.all_changes(before.orders, (night, was, now) => {
    (none, some(order)) = (was, now) else return true
    after.towns.get((night, order.town_id)) is some(town) and avoids_marks(order, town)
  })
    and after.towns.all_changes(before.towns, (key, _, now) => {
      (some(order), some(town)) = (after.orders.get(key.0), now) else return true
      order.town_id != key.1 or not is_marked(before, after, key) or avoids_marks(order, town)
    })
}

fn avoids_marks(order: Order, town: Town) -> Bool {
  order.servings.all(it => not (it.meal.dish() is some(dish) and has_mark(town, dish.name)))
}

// Don't merge this with `Town.is_sold_out` or `is_same_name`. A slip in those fails its claim.
fn has_mark(town: Town, name: Str) -> Bool {
  claim result == town.is_sold_out(name)

  town.marked_names.any(it => unicode.equals_no_case(unicode.trim(it), unicode.trim(name)))
}

pub fn meals_follow_marks(before: State, after: State) -> Bool {
  after.orders.all_changes(before.orders, (night, was, now) => {
    (some(order), some(later)) = (was, now) else return true
    is_marked(before, after, (night, order.town_id))
      or later.servings.map(it => it.meal.unpriced())
        == order.servings.map(it => it.meal.unpriced())
  })
    and after.towns.all_changes(before.towns, (key, _, now) => {
      (some(order), some(town)) = (after.orders.get(key.0), now) else return true
      chosen = chosen_menu(after, key.0) else return false
      dishes = chosen.filter(dish => not town.is_sold_out(dish.name))
      order.town_id != key.1 or not is_marked(before, after, key) or order.servings.all(it => {
        pick = after.picks.get((key.0, key.1, it.person_id))
        it.meal.unpriced() == meal_for(dishes, pick?.dish, fallback_in(after, order, it)).unpriced()
      })
    })
}

fn is_marked(before: State, after: State, town_key: (Date, Text)) -> Bool {
  before.towns.get(town_key)?.marked_names != after.towns.get(town_key)?.marked_names
}

// An order's costs and totals are all worked out from its meals.
pub fn meals_cost_listed_prices(before: State, after: State) -> Bool {
  after.orders.all_changes(before.orders, (night, was, now) => {
    order = now else return true
    was?.servings.map(it => copy it.meal) == order.servings.map(it => copy it.meal)
      or (after.towns.get((night, order.town_id)) is some(town) and order.has_listed_prices(town))
  })
    and after.towns.all_changes(before.towns, (key, _, now) => {
      (some(order), some(town)) = (after.orders.get(key.0), now) else return true
      order.town_id != key.1 or order.has_listed_prices(town)
    })
}

// So a screen that has an order's revision has everyone's dish, though perhaps not its price.
pub fn revision_counts_moves(before: State, after: State) -> Bool {
  after.orders.all_changes(before.orders, (_, was, now) => {
    (some(order), some(later)) = (was, now) else return true
    if later.servings.map(it => it.meal.dish()?.name)
        == order.servings.map(it => it.meal.dish()?.name) {
      later.revision == order.revision
    } else {
      later.revision > order.revision
    }
  })
}

// `told` is cleared when an order is placed, phoned again or canceled, and only a mark sets it.
pub fn told_is_kept(before: State, after: State) -> Bool {
  after.orders.all_changes(before.orders, (night, was, now) => {
    later = now else return true
    (told, is_cleared) =
      (later.servings.map(it => copy it.told), later.servings.all(it => it.told is none))
    order = was else return is_cleared
    is_as_placed = later.is_placed == order.is_placed
    if not is_marked(before, after, (night, order.town_id)) {
      is_cleared or (is_as_placed and told == order.servings.map(it => copy it.told))
    } else if order.is_placed {
      is_as_placed and told == order.servings.map(it => some(it.told else it.meal))
    } else {
      is_as_placed and is_cleared
    }
  })
}

// The record changes only as an order is called off, and then it has that order's town.
pub fn call_off_is_recorded(before: State, after: State) -> Bool {
  after.call_offs.all_changes(before.call_offs, (night, _, _) => {
    before.orders.has(night) and not after.orders.has(night)
  })
    and after.orders.all_changes(before.orders, (night, was, now) => {
      if now is not none { return true }
      order = was else return true
      town = before.towns.get((night, order.town_id)) else return false
      after.call_offs.get(night) is some(name) and name == town.listing.town
    })
}
