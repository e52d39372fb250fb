// Who may see and do what. Queries and mutations get their rows from these functions, and don't
// test the user themselves. An export that's only for leads takes `Staff`.
import calls
import time { Date }
import server/backend { Staff, User }
import server/private_rows
import ../share/meals { Meal, Serving, missing_names }
import ../share/menu { Label }
import ./dinners { meal_of, order_in }
import ./roles { Role }
import ./state { Diner, NoteText, Order, Pick, State, Town, are_lost_labels }

// Someone who has been let in. Only this module can make one, so a query can't skip the check.
pub check Viewer { pub readonly id: Text, pub readonly is_lead: Bool }

pub fn viewer(user: User) -> Viewer {
  claim succeeds == (user.role >= Role.crew.rank())
  claim if succeeds {
    result.id == user.id and result.is_lead == (user.role >= Role.lead.rank())
  }

  if user.role < Role.crew.rank() {
    fail calls.forbidden("You've joined. Ask your logistics lead to let you in.")
  }

  Viewer { id: user.id, is_lead: is_lead(user) }
}

pub fn lead(staff: Staff) -> Viewer {
  claim result.id == staff.id and result.is_lead

  Viewer { id: staff.id, is_lead: true }
}

pub fn is_lead(user: User) -> Bool { user.role >= Role.lead.rank() }

// ## What the whole crew may see

pub fn town(db: State, _viewer: Viewer, night: Date, id: Str) -> Town {
  db.towns.get((night, id)) else fail calls.not_found("That town isn't on tonight's list.")
}

// In the order that they were listed.
pub fn town_ids(db: State, _viewer: Viewer, night: Date) -> List<Text> {
  claim every id: Text { result.has(id) == (db.towns.row((night, id)) is not none) }

  db.towns.all().under(night).keys().map(key => key.1)
}

pub fn latest_towns(db: State, _viewer: Viewer, count: Size) -> List<((Date, Text), Town)> {
  db.towns.all().reversed().limit(count).to_list()
}

// The crew may see who would go unfed, but not what anyone else would eat.
pub data Headcount { fed: Int, unfed: List<Text> }

pub fn headcount(db: State, viewer: Viewer, night: Date, town_id: Str) -> Headcount {
  servings = order_in(db, night, town_id, town(db, viewer, night, town_id))
  unfed = missing_names(servings)
  Headcount { fed: servings.size - unfed.size, unfed }
}

// Of an order's servings, this has only the names of those who are missing.
pub data OrderOutline { id: Text, town_id: Text, missing: List<Text>, is_placed: Bool }

pub fn order_outline(db: State, _viewer: Viewer, night: Date) -> OrderOutline? {
  Order { id, town_id, servings, is_placed, .. } = try db.orders.get(night)
  OrderOutline { id, town_id, missing: missing_names(servings), is_placed }
}

pub fn latest_order_nights(db: State, _viewer: Viewer, count: Size) -> List<Date> {
  db.orders.all().reversed().limit(count).keys()
}

pub fn called_off(db: State, _viewer: Viewer, night: Date) -> Text? { db.call_offs.get(night) }

// ## What someone may see of their own

pub fn own_diner(db: State, viewer: Viewer) -> Diner {
  db.crew.get(viewer.id) else fail calls.forbidden("You're no longer on the crew.")
}

pub fn own_pick(db: State, viewer: Viewer, night: Date, town_id: Str) -> Pick? {
  db.picks.get((night, town_id, viewer.id))
}

pub fn own_meal(db: State, viewer: Viewer, night: Date, town_id: Str) -> Meal {
  is_live = db.orders.get(night)?.town_id == town_id
  if is_live and own_order(db, viewer, night) is some(ordered) { return ordered }
  meal_of(db, night, town_id, town(db, viewer, night, town_id).dishes_left(), viewer.id)
}

pub fn own_order(db: State, viewer: Viewer, night: Date) -> Meal? {
  whole = try db.orders.get(night)
  whole.servings.first_where(serving => serving.person_id == viewer.id)?.meal
}

pub fn is_own_change_waiting(db: State, viewer: Viewer, night: Date) -> Bool {
  whole = db.orders.get(night) else return false
  whole.servings.first_where(serving => serving.person_id == viewer.id)?.is_change_waiting() == true
}

// This is blank for anyone but its owner and the leads.
pub fn kitchen_note(db: State, viewer: Viewer, person_id: Str) -> NoteText {
  claim if person_id != viewer.id and not viewer.is_lead { result == "" }

  // They do get it, so that an allergy can't drop off an order.
  claim if (person_id == viewer.id or viewer.is_lead)
      and db.notes.row(person_id) is some(saved)
      and saved.read(private_rows.read_as(person_id)) is some(note) {
    result == note.text
  }

  if person_id != viewer.id and not viewer.is_lead { return "" }
  stored = db.notes.get(person_id) else return ""
  stored.read(private_rows.read_as(person_id))?.text else ""
}

// The labels that someone picked `meal` with, and that it lacks. An order needn't save these, since
// its night's picks can't change while it stands, and outlast anyone's leaving the crew.
pub fn lost_labels(
  db: State,
  viewer: Viewer,
  night: Date,
  town_id: Str,
  person_id: Str,
  meal: Meal,
) -> List<Label> {
  claim if person_id == viewer.id or viewer.is_lead {
    are_lost_labels(result, db.picks.row((night, town_id, person_id)), meal)
  } else {
    result.is_empty()
  }

  if person_id != viewer.id and not viewer.is_lead { return [] }
  :picked(dish) = meal else return []
  pick = db.picks.get((night, town_id, person_id)) else return []
  pick.labels.filter(label => not dish.counts_as(label))
}

// ## What only a lead may see

pub fn whole_crew(db: State, viewer: Viewer) -> List<(Text, Diner)> {
  check_lead(viewer)
  db.crew.all().to_list()
}

pub fn servings(db: State, viewer: Viewer, night: Date, town_id: Str) -> List<Serving> {
  check_lead(viewer)
  order_in(db, night, town_id, town(db, viewer, night, town_id))
}

pub fn order(db: State, viewer: Viewer, night: Date) -> Order {
  check_lead(viewer)
  db.orders.get(night) else fail calls.not_found("No town is live on that night.")
}

// The crew could tell from this whether anyone had a dish that was marked.
pub fn has_changes(db: State, viewer: Viewer, night: Date) -> Bool {
  check_lead(viewer)
  whole = db.orders.get(night) else return false
  whole.servings.any(serving => serving.is_change_waiting())
}

fn check_lead(viewer: Viewer) {
  if not viewer.is_lead {
    fail calls.forbidden("Only a lead can see what the others eat.")
  }
}
