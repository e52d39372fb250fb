// A lead marks a dish as sold out, or as back.
import calls { Seen }
import time { Date }
import server/backend { Now, Staff, Tx }
import ../share/meals { Serving, missing_ids, missing_names }
import ../share/menu { DishName, Label, dish_in_any_spelling, is_same_name }
import ./access { Viewer }
import ./dinners { order_in, order_with_marks, servings_if_chosen }
import ./earlier_orders { with_fallbacks }
import ./nights { night_of }
import ./state { State, Town, are_lost_labels }

pub data Mark { town_id: Text, dish: DishName, is_sold_out: Bool }

// Someone whose dish a mark would change. `dish` is none if they'd go unfed.
pub data Move { key person_id: Text, name: Text, dish: Text?, lost_labels: List<Label> }

// What a lead is shown before they confirm a mark. The unfed include those who already are. Two
// people may share a name, so it has their ids too.
pub data Effect { mark: Mark, moves: List<Move>, unfed: List<Text>, unfed_ids: List<Text> }

export query preview(staff: Staff, db: State, now: Now, mark: Mark) -> Effect {
  (viewer, night) = (access.lead(staff), night_of(now))
  effect_of(db, viewer, night, mark, town_to_mark(db, viewer, night, mark))
}

export mutation confirm(staff: Staff, edit db: State, edit tx: Tx, seen: Seen<Effect>) {
  spec mark_made = seen.value.mark
  spec key = (night_of((old tx).now), mark_made.town_id)

  // Just that dish is marked, in just that town.
  claim db.towns.differs_only_at((old db).towns, key)
  claim if succeeds {
    (old db).towns.row(key) is some(was)
      and db.towns.row(key) is some(now)
      and every name: DishName {
        now.is_sold_out(name)
          == if is_same_name(name, mark_made.dish) {
            mark_made.is_sold_out
          } else {
            was.is_sold_out(name)
          }
      }
  }

  // The town keeps its menu, and its order is worked out again with the new marks.
  claim db.orders.differs_only_at((old db).orders, key.0)
  claim if succeeds and (old db).towns.row(key) is some(was) and db.towns.row(key) is some(now) {
    identical(now, Town { ..was, marked_names: now.marked_names })
      and now.marked_names != was.marked_names
      and match (old db).orders.row(key.0) {
        some(live) => live.town_id == key.1
          and db.orders.row(key.0) is some(later)
          and identical(later, order_with_marks(old db, key.0, with_fallbacks(old db, live), now))
        none => db.orders.row(key.0) is none
      }
  }

  // It does what the lead was shown.
  claim if succeeds and (old db).towns.row(key) is some(was) and db.towns.row(key) is some(now) {
    seen.value.tells_of(
      order_in(old db, key.0, key.1, was),
      order_in(db, key.0, key.1, now),
      old db,
      key.0,
    )
  }

  // A dish can always be marked if that's as they saw it, even after last orders or once it's
  // placed.
  claim succeeds == may_mark(old db, staff, tx.now, seen.value)

  (viewer, night, mark) = (access.lead(staff), night_of(tx.now), seen.value.mark)
  town = town_to_mark(db, viewer, night, mark)
  if town.is_sold_out(mark.dish) == mark.is_sold_out {
    fail calls.invalid("{mark.dish} has already been marked that way. Have another look.")
  }

  seen.check_unchanged(
    effect_of(db, viewer, night, mark, town),
    "Who would get what has changed. Have another look.",
  )

  marked = with_mark(town, mark)
  if db.orders.get(night) is some(order) {
    db.orders.put(night, order_with_marks(db, night, with_fallbacks(db, order), marked))
  }

  db.towns.put((night, mark.town_id), marked)
}

// Refuses if the dish can't be marked now.
fn town_to_mark(db: State, viewer: Viewer, night: Date, mark: Mark) -> Town {
  town = access.town(db, viewer, night, mark.town_id)
  if db.orders.get(night)?.town_id != mark.town_id { db.check_not_frozen(night) }
  if dish_in_any_spelling(town.listing.menu, mark.dish) is none {
    fail calls.invalid("{mark.dish} is no longer on the menu.")
  }

  town
}

fn with_mark(town: Town, mark: Mark) -> Town {
  claim identical(result, Town { ..town, marked_names: result.marked_names })
  claim result.is_sold_out(mark.dish) == mark.is_sold_out

  var marked_names = town.marked_names.filter(name => not is_same_name(name, mark.dish))
  if mark.is_sold_out { marked_names.push(mark.dish) }
  Town { ..town, marked_names }
}

fn effect_of(db: State, viewer: Viewer, night: Date, mark: Mark, town: Town) -> Effect {
  (before, marked) = (order_in(db, night, mark.town_id, town), with_mark(town, mark))
  after = match db.orders.get(night) {
    some(order) => order_with_marks(db, night, with_fallbacks(db, order), marked).servings
    none => servings_if_chosen(db, night, mark.town_id, marked)
  }

  Effect {
    mark,
    moves: moves_between(db, viewer, night, mark.town_id, before, after),
    unfed: missing_names(after),
    unfed_ids: missing_ids(after),
  }
}

// `before` and `after` have the same people, in the same order.
fn moves_between(
  db: State,
  viewer: Viewer,
  night: Date,
  town_id: Str,
  before: [Serving],
  after: [Serving],
) -> List<Move> {
  require before.size == after.size

  claim if viewer.is_lead { are_moves(result, before, after, db, night, town_id) }

  var moves = List<Move>()
  for i, it in after {
    if it.meal.dish() == before[i].meal.dish() { continue }
    moves.push(Move {
      person_id: it.person_id,
      name: it.name,
      dish: it.meal.dish()?.name,
      lost_labels: access.lost_labels(db, viewer, night, town_id, it.person_id, it.meal),
    })
  }

  moves
}

// ## What the claims mean

spec fn may_mark(db: State, staff: Staff, now: Moment, effect: Effect) -> Bool {
  (viewer, night, mark) = (access.lead(staff), night_of(now), effect.mark)
  db.towns.row((night, mark.town_id)) is some(town)
    and (db.orders.row(night) is none or db.orders.row(night)?.town_id == mark.town_id)
    and (any dish in town.listing.menu { is_same_name(dish.name, mark.dish) })
    and town.is_sold_out(mark.dish) != mark.is_sold_out
    and effect == effect_of(db, viewer, night, mark, town)
}

spec fn Effect.tells_of(self, before: [Serving], after: [Serving], db: State, night: Date) -> Bool {
  before.size == after.size
    and (every i, it in after { it.person_id == before[i].person_id })
    and are_moves(@moves, before, after, db, night, @mark.town_id)
    and @unfed == missing_names(after)
    and @unfed_ids == missing_ids(after)
}

// There's a move for everyone whose dish changes, and for nobody else.
spec fn are_moves(
  moves: [Move],
  before: [Serving],
  after: [Serving],
  db: State,
  night: Date,
  town_id: Str,
) -> Bool {
  if before.size != after.size { return false }
  none_extra = every move in moves {
    any i, it in after {
      it.meal.dish() != before[i].meal.dish() and move.is_to(it, db, night, town_id)
    }
  }

  none_left_out = every i, it in after {
    it.meal.dish() == before[i].meal.dish()
      or any move in moves { move.is_to(it, db, night, town_id) }
  }

  none_extra and none_left_out
}

spec fn Move.is_to(self, serving: Serving, db: State, night: Date, town_id: Str) -> Bool {
  @person_id == serving.person_id
    and @name == serving.name
    and @dish == serving.meal.dish()?.name
    and are_lost_labels(@lost_labels, db.picks.row((night, town_id, @person_id)), serving.meal)
}
