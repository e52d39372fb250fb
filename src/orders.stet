// A lead chooses tonight's town, places its order, or calls it off.
import calls { Seen }
import time { Date }
import server/backend { Staff, Tx }
import ../share/meals { Serving, missing_ids, missing_names }
import ./access
import ./dinners { servings_if_chosen }
import ./nights { night_of }
import ./outlook { Choice, LiveTown }
import ./state { Order, State }

// The order is made from the picks as they are now, and they're frozen from here on.
export mutation choose(staff: Staff, edit db: State, edit tx: Tx, seen: Seen<Choice>) {
  // The order is for the town that the lead chose, and is missing just those that they were shown
  // as unfed.
  claim if succeeds {
    db.orders.row(night_of(tx.now)) is some(order)
      and order.town_id == seen.value.town_id
      and missing_names(order.servings) == seen.value.unfed
  }

  // A town can always be chosen if none is live, it's open, and it's as the lead saw it.
  claim succeeds == may_choose(old db, tx.now, seen.value)

  (viewer, night, town_id) = (access.lead(staff), night_of(tx.now), seen.value.town_id)
  db.check_not_frozen(night)
  town = access.town(db, viewer, night, town_id)
  town.check_open(tx.now)
  servings = servings_if_chosen(db, night, town_id, town)
  seen.check_unchanged(
    Choice(town_id, town.listing, servings),
    "That town, or who would go unfed there, has changed. Have another look.",
  )

  db.orders.insert(night, Order { id: tx.new_id(), town_id, servings, has_fallbacks: true })
}

spec fn may_choose(db: State, now: Moment, choice: Choice) -> Bool {
  night = night_of(now)
  db.orders.row(night) is none
    and db.towns.row((night, choice.town_id)) is some(town)
    and now < town.closes_at
    and choice.town == town.listing.town
    and choice.restaurant == town.listing.restaurant
    and choice.unfed == missing_names(servings_if_chosen(db, night, choice.town_id, town))
    and choice.unfed_ids == missing_ids(servings_if_chosen(db, night, choice.town_id, town))
}

// Whenever a lead's choice is accepted, it leaves out the same people, and not just the same names.
pub proof fn choice_fixes_who_is_unfed(
  choice: Choice,
  earlier: State,
  looked_at: Moment,
  later: State,
  chosen_at: Moment,
) {
  require may_choose(earlier, looked_at, choice) and may_choose(later, chosen_at, choice)

  claim every person_id: Text {
    is_unfed(earlier, night_of(looked_at), choice.town_id, person_id)
      == is_unfed(later, night_of(chosen_at), choice.town_id, person_id)
  }
}

spec fn is_unfed(db: State, night: Date, town_id: Text, person_id: Text) -> Bool {
  db.towns.row((night, town_id)) is some(town)
    and any it in servings_if_chosen(db, night, town_id, town) {
      it.person_id == person_id and it.meal is :missing
    }
}

// The order that a lead has read out. Its id and revision settle its town and everyone's dish, by
// the rules `order_stays_whole` and `revision_counts_moves`.
pub data Edition { night: Date, order_id: Text, revision: Int, is_placed: Bool }

// The lead phones the restaurant, and this only records that they have, or that it has canceled. To
// mark a placed order as placed is to say that its changes have been phoned in.
export mutation set_placed(
  staff: Staff,
  edit db: State,
  edit tx: Tx,
  seen: Seen<Edition>,
  is_placed: Bool,
) {
  // Only the order that the lead has read is marked.
  claim if succeeds {
    seen.value.night == night_of(tx.now)
      and (old db).orders.row(night_of(tx.now)) is some(was)
      and was.id == seen.value.order_id
      and was.revision == seen.value.revision
      and was.is_placed == seen.value.is_placed
      and db.orders.row(night_of(tx.now))?.is_placed == is_placed
  }

  // That leaves no changes waiting.
  claim if succeeds and db.orders.row(night_of(tx.now)) is some(saved) {
    every serving in saved.servings { serving.told is none }
  }

  night = night_of(tx.now)
  (_, order) = live_order(db, staff, night, seen.value.night)
  seen.check_unchanged(
    Edition { night, order_id: order.id, revision: order.revision, is_placed: order.is_placed },
    has_changed,
  )

  servings = order.servings.map(it => Serving { ..it, told: none })
  db.orders.put(night, Order { ..order, servings, is_placed })
}

export mutation call_off(staff: Staff, edit db: State, edit tx: Tx, seen: Seen<LiveTown>) {
  // An order can be called off just if it's the one on the lead's screen, and isn't placed.
  claim succeeds
    == (outlook.is_live_town(seen.value, old db, night_of(tx.now)) and not seen.value.is_placed)
  claim if succeeds { db.orders.row(night_of(tx.now)) is none }

  night = night_of(tx.now)
  (live_town, order) = live_order(db, staff, night, seen.value.night)
  seen.check_unchanged(live_town, has_changed)
  if order.is_placed {
    fail calls.invalid("That order has been placed. Cancel it with the restaurant first.")
  }

  db.orders.remove(night)
  db.call_offs.put(night, access.town(db, access.lead(staff), night, order.town_id).listing.town)
}

const has_changed = "The order has changed since you saw it. Have another look."

// Refuses if the lead's screen is of an earlier night, or no town is live.
pub fn live_order(db: State, staff: Staff, night: Date, seen_night: Date) -> (LiveTown, Order) {
  if seen_night != night { fail calls.invalid("That night is over.") }
  viewer = access.lead(staff)
  current = outlook.live_town(db, viewer, night)
    else fail calls.invalid("That town has already been called off.")

  (current, access.order(db, viewer, night))
}
