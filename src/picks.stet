// Each person's own picks for tonight, and what they'd get in each town.
import calls
import time { Date }
import server/backend { Now, Tx, User }
import ../share/meals { Meal }
import ../share/menu { Dish, Label, dish_in_any_spelling, is_same_name }
import ./access { Viewer }
import ./crew { Preferences }
import ./dinners { order_in }
import ./nights { night_of }
import ./outlook { LiveTown, Outlook }
import ./roles { Role }
import ./state { Pick, State, are_lost_labels }

// `picked` is spelled as on the menu, unless it has left it. `lost_labels` are those that it had
// when they picked it, and doesn't have now.
pub data MyTown { town: Outlook, picked: Text?, lost_labels: List<Label>, meal: Meal }

pub data MyNight {
  night: Date,
  towns: List<MyTown>,
  preferences: Preferences,
  is_on_road: Bool,
  live_town: LiveTown?,
  my_order: Meal?,          // This is none unless a town is live and they're in its order.
  is_change_waiting: Bool,  // Their own dish isn't the one that the kitchen was told.
  called_off: Text?,
}

export query mine(user: User, db: State, now: Now) -> MyNight {
  // Anyone on the crew gets a reply, whatever anyone has picked.
  claim succeeds
    == (user.role >= Role.crew.rank()
      and db.crew.row(user.id) is not none
      and if db.orders.row(night_of(now)) is some(order) {
        db.towns.row((night_of(now), order.town_id)) is not none
      })

  claim if succeeds {
    result.night == night_of(now)
      and outlook.is_live_town(result.live_town, db, result.night)
      and every it in result.towns { it.town.is_true(db, result.night, now) }
  }

  // It has each of tonight's towns, with the meal that this person would be ordered there.
  claim if succeeds {
    every id: Text {
      (any it in result.towns { it.town.id == id })
        == (db.towns.row((result.night, id)) is not none)
    }
  }

  claim if succeeds {
    every it in result.towns { shows_own_meal(it, db, result.night, user.id) }
  }

  // They're told of each label that a pick had when they made it, and no longer has.
  claim if succeeds {
    every it in result.towns { warns_of_lost_labels(it, db, result.night, user.id) }
  }

  // "Your dinner" is what the live order has for them, and says if the kitchen hasn't heard of it.
  claim if succeeds {
    own = db.orders.row(result.night)?.servings.first_where(it => it.person_id == user.id)
    result.my_order == own?.meal and result.is_change_waiting == (own?.is_change_waiting() == true)
  }

  (viewer, night) = (access.viewer(user), night_of(now))
  ids = access.town_ids(db, viewer, night)
  MyNight {
    night,
    towns: ids.map(id => my_town(db, viewer, night, id, now)),
    preferences: crew.preferences_of(db, viewer),
    is_on_road: access.own_diner(db, viewer).is_on_road,
    live_town: outlook.live_town(db, viewer, night),
    my_order: access.own_order(db, viewer, night),
    is_change_waiting: access.is_own_change_waiting(db, viewer, night),
    called_off: access.called_off(db, viewer, night),
  }
}

pub fn my_town(db: State, viewer: Viewer, night: Date, id: Str, now: Now) -> MyTown {
  claim succeeds == (db.towns.row((night, id)) is not none)
  claim if succeeds {
    result.town.id == id and shows_own_meal(result, db, night, viewer.id)
  }

  claim if succeeds { warns_of_lost_labels(result, db, night, viewer.id) }

  (pick, meal) = (access.own_pick(db, viewer, night, id), access.own_meal(db, viewer, night, id))
  lost_labels = access.lost_labels(db, viewer, night, id, viewer.id, meal)
  town = Outlook(db, viewer, night, id, now)
  picked = pick.map(it => Text(dish_in_any_spelling(town.listing.menu, it.dish)?.name else it.dish))
  MyTown { town, picked, lost_labels, meal }
}

spec fn shows_own_meal(shown: MyTown, db: State, night: Date, person_id: Text) -> Bool {
  town = db.towns.row((night, shown.town.id)) else return false
  order = order_in(db, night, shown.town.id, town)
  if order.first_where(it => it.person_id == person_id) is some(own) {
    shown.meal == own.meal
  } else {
    true
  }
}

spec fn warns_of_lost_labels(shown: MyTown, db: State, night: Date, person_id: Text) -> Bool {
  are_lost_labels(shown.lost_labels, db.picks.row((night, shown.town.id, person_id)), shown.meal)
}

// `dish` is as the page showed it, or none to take a pick back. Its price is ignored.
export mutation set(user: User, edit db: State, edit tx: Tx, town_id: Text, dish: Dish?) {
  // A fair pick is always accepted, and is saved as it was asked for.
  claim succeeds == may_pick(old db, user, tx.now, town_id, dish)
  claim if succeeds {
    saved = db.picks.row((night_of(tx.now), town_id, tx.user_id))
    match (saved, dish) {
      (some(pick), some(seen)) => is_same_name(pick.dish, seen.name) and pick.labels == seen.labels
      else => saved is none and dish is none
    }
  }

  claim db.picks.differs_only_at((old db).picks, (night_of(tx.now), town_id, tx.user_id))

  (viewer, night) = (access.viewer(user), night_of(tx.now))
  town = access.town(db, viewer, night, town_id)
  db.check_not_frozen(night)
  town.check_open(tx.now)
  if not access.own_diner(db, viewer).is_on_road {
    fail calls.invalid("You're marked as off the road, so nothing would be ordered for you.")
  }

  key = (night, town_id, tx.user_id)
  if dish is some(seen) {
    listed = dish_in_any_spelling(town.listing.menu, seen.name)
      else fail calls.invalid("{seen.name} is no longer on the menu.")

    if town.is_sold_out(listed.name) { fail calls.invalid("{listed.name} has sold out.") }
    db.picks.put(key, Pick { dish: listed.name, labels: seen.labels })
  } else {
    db.picks.remove(key)
  }
}

spec fn may_pick(db: State, user: User, now: Moment, town_id: Text, dish: Dish?) -> Bool {
  user.role >= Role.crew.rank()
    and db.crew.row(user.id)?.is_on_road == true
    and db.orders.row(night_of(now)) is none
    and db.towns.row((night_of(now), town_id)) is some(town)
    and now < town.closes_at
    and (dish is none or any listed in town.listing.menu {
      dish is some(seen)
        and is_same_name(listed.name, seen.name)
        and not town.is_sold_out(listed.name)
    })
}
