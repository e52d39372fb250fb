// A lead marks a dish as sold out, or as back.
import calls { Seen }
import time { Date }
import server/backend { Now, Staff, Tx }
import ../share/meals { Serving, missing_ids, missing_names }
import ../share/menu { DishName, Label, dish_named }
import ./access { Viewer }
import ./nights { night_of }
import ./state { State, Town }

pub data Mark { town_id: Text, dish: DishName, is_sold_out: Bool }

// Someone whose dish a mark would change. `dish` is none if they'd go unfed.
pub data Move { key person_id: Text, name: Text, dish: Text?, lost_labels: List<Label> }

// What a lead is shown before they confirm a mark. The unfed include those who already are. Two
// people may share a name, so it has their ids too.
pub data Effect { mark: Mark, moves: List<Move>, unfed: List<Text>, unfed_ids: List<Text> }

export query preview(staff: Staff, db: State, now: Now, mark: Mark) -> Effect {
  (viewer, night) = (access.lead(staff), night_of(now))
  effect_of(db, viewer, night, mark, marked_town(db, viewer, night, mark))
}

export mutation confirm(staff: Staff, edit db: State, edit tx: Tx, seen: Seen<Effect>) {
  (viewer, night, mark) = (access.lead(staff), night_of(tx.now), seen.value.mark)
  town = marked_town(db, viewer, night, mark)
  if town.sold_out == access.town(db, viewer, night, mark.town_id).sold_out {
    fail calls.invalid("{mark.dish} has already been marked that way. Have another look.")
  }

  seen.check_unchanged(
    effect_of(db, viewer, night, mark, town),
    "Who would get what has changed. Have another look.",
  )

  if db.orders.get(night) is some(order) {
    db.orders.put(night, db.order_with_marks(night, order, town))
  }

  db.towns.put((night, mark.town_id), town)
}

// The town as it would be with `mark`. This refuses a dish that can't be marked now.
fn marked_town(db: State, viewer: Viewer, night: Date, mark: Mark) -> Town {
  var town = access.town(db, viewer, night, mark.town_id)
  if db.orders.get(night)?.town_id != mark.town_id { db.check_not_frozen(night) }
  if dish_named(town.listing.menu, mark.dish) is none {
    fail calls.invalid("{mark.dish} is no longer on the menu.")
  }

  if not mark.is_sold_out {
    town.sold_out.retain(name => name != mark.dish)
  } else if not town.sold_out.has(mark.dish) {
    town.sold_out.push(mark.dish)
  }

  town
}

fn effect_of(db: State, viewer: Viewer, night: Date, mark: Mark, marked: Town) -> Effect {
  before = access.servings(db, viewer, night, mark.town_id)
  after = match db.orders.get(night) {
    some(order) => db.order_with_marks(night, order, marked).servings
    none => db.servings(night, mark.town_id, marked)
  }

  Effect {
    mark,
    moves: moves_between(db, viewer, night, mark.town_id, before, after),
    unfed: missing_names(after),
    unfed_ids: missing_ids(after),
  }
}

// `before` and `after` have the same people, in the same order.
fn moves_between(
  db: State,
  viewer: Viewer,
  night: Date,
  town_id: Str,
  before: [Serving],
  after: [Serving],
) -> List<Move> {
  var moves = List<Move>()
  for i, it in after {
    if it.meal.dish() == before[i].meal.dish() { continue }
    moves.push(Move {
      person_id: it.person_id,
      name: it.name,
      dish: it.meal.dish()?.name,
      lost_labels: access.lost_labels(db, viewer, night, town_id, it.person_id, it.meal),
    })
  }

  moves
}
