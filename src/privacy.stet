// Proves that the crew's screens don't depend on what's private to someone else. Nothing calls this
// code. Each proof runs the queries, changes a secret, and runs them again.
import time { Date }
import server/backend { Now, User }
import server/private_rows { Private }
import ../share/meals { Serving, missing_names }
import ../share/menu { Labels, is_same_name }
import ./access { Viewer }
import ./account { Me }
import ./dinners { servings_if_chosen }
import ./history { Stop }
import ./nights { night_of }
import ./outlook { Outlook }
import ./picks { MyNight }
import ./roles { Role }
import ./state { KitchenNote, Pick, State, Town }

// Every query that doesn't take `Staff`. Add a case for each new one.
pub type Query = tonight | stops | me

type Reply = tonight(MyNight) | stops(List<Stop>) | me(Me)
type Outcome<T, E> = replied(T) | refused(E)

fn reply_to(db: State, user: User, now: Now, query: Query) -> Reply {
  match query {
    :tonight => :tonight(picks.mine(user, db, now))
    :stops => :stops(history.stops(user, db))
    :me => :me(account.me(user, db))
  }
}

// A refusal could give a secret away too, so it's compared like any reply.
fn outcome<T, E>(call: fn() -> T fails E) -> Outcome<T, E> {
  :replied(call() catch refusal { return :refused(refusal) })
}

// Writing, changing or clearing a kitchen note makes no difference to anyone but its owner and the
// leads.
pub fn note_is_hidden(
  edit db: State,
  user: User,
  now: Now,
  query: Query,
  owner_id: Text,
  other_note: Private<KitchenNote>?,
) -> ProofOnly<Bool> fails nothing {
  claim result

  if user.id == owner_id or user.role >= Role.lead.rank() { return proof_only(true) }
  before = outcome(() => reply_to(db, user, now, query))
  if other_note is some(note) { db.notes.put(owner_id, note) } else { db.notes.remove(owner_id) }
  after = outcome(() => reply_to(db, user, now, query))
  proof_only(identical(before, after))
}

// The labels that a pick was made with decide its warning. They make no difference to anyone but
// its picker and the leads. That a refusal is worded the same is only tested.
pub fn warning_is_hidden(
  edit db: State,
  user: User,
  now: Now,
  query: Query,
  key: (Date, Text, Text),
  other_labels: Labels,
) -> ProofOnly<Bool> fails nothing {
  claim result

  if user.id == key.2 or user.role >= Role.lead.rank() { return proof_only(true) }
  pick = db.picks.get(key) else return proof_only(true)
  before = outcome(() => reply_to(db, user, now, query))
  db.picks.put(key, Pick { ..pick, labels: other_labels })
  spec night = night_of(now)
  prove every id: Text {
    every town: Town {
      identical(
        servings_if_chosen(db, night, id, town),
        servings_if_chosen(old db, night, id, town),
      )
    }
  }

  prove every id: Text {
    if user.role >= Role.crew.rank() and db.towns.row((night, id)) is not none {
      identical(
        picks.my_town(db, access.viewer(user), night, id, now),
        picks.my_town(old db, access.viewer(user), night, id, now),
      )
    }
  }

  after = outcome(() => reply_to(db, user, now, query))
  proof_only(identical(before, after) or (before is :refused(_) and after is :refused(_)))
}

// Someone's dish in an order, their fallback there, what the kitchen was told for them, and whether
// marks have moved anyone, make no difference to the rest of the crew. This covers "Our stops" one
// row at a time, since the prover can't tell that a changed order leaves the same nights listed.
pub fn serving_is_hidden(
  edit db: State,
  user: User,
  now: Now,
  night: Date,
  at: Size,
  other: Serving,
  other_revision: Int,
) -> ProofOnly<Bool> fails nothing {
  claim result

  var order = db.orders.get(night) else return proof_only(true)
  serving = copy order.servings.get(at) else return proof_only(true)
  if user.id == serving.person_id or user.role >= Role.lead.rank() { return proof_only(true) }
  if (other.meal is :missing) != (serving.meal is :missing) { return proof_only(true) }
  before = outcome(() => dinner_and_stop(db, user, now, night))
  spec was = order.servings
  order.servings[at] = Serving { ..other, person_id: serving.person_id, name: serving.name }
  order.revision = other_revision
  proof same_missing(was, order.servings)
  db.orders.put(night, order)
  spec tonight = night_of(now)
  prove every date: Date {
    if user.role >= Role.crew.rank() {
      identical(
        access.order_outline(db, access.viewer(user), date),
        access.order_outline(old db, access.viewer(user), date),
      )
        and identical(
          access.own_order(db, access.viewer(user), date),
          access.own_order(old db, access.viewer(user), date),
        )
        and access.is_own_change_waiting(db, access.viewer(user), date)
          == access.is_own_change_waiting(old db, access.viewer(user), date)
    }
  }

  prove every id: Text {
    if user.role >= Role.crew.rank() and db.towns.row((tonight, id)) is not none {
      identical(
        picks.my_town(db, access.viewer(user), tonight, id, now),
        picks.my_town(old db, access.viewer(user), tonight, id, now),
      )
    }
  }

  prove if user.role >= Role.crew.rank() {
    identical(
      access.town_ids(db, access.viewer(user), tonight),
      access.town_ids(old db, access.viewer(user), tonight),
    )
  }

  prove if before is :replied(_) {
    identical(
      history.stop_on(db, access.viewer(user), night),
      history.stop_on(old db, access.viewer(user), night),
    )
  }

  prove if before is :replied(_) {
    identical(picks.mine(user, db, now), picks.mine(user, old db, now))
  }

  after = outcome(() => dinner_and_stop(db, user, now, night))
  proof_only(identical(before, after) or (before is :refused(_) and after is :refused(_)))
}

fn dinner_and_stop(db: State, user: User, now: Now, night: Date) -> (MyNight, Stop) {
  (picks.mine(user, db, now), history.stop_on(db, access.viewer(user), night))
}

// Someone who is waiting to be let in is told the same whatever is saved, but for their own name.
pub fn all_is_hidden_from_newcomers(
  db: State,
  other_db: State,
  user: User,
  now: Now,
  query: Query,
) -> ProofOnly<Bool> fails nothing {
  claim result

  has_same_own_name = db.names.get(user.id) == other_db.names.get(user.id)
  if user.role >= Role.crew.rank() or not has_same_own_name { return proof_only(true) }
  before = outcome(() => reply_to(db, user, now, query))
  after = outcome(() => reply_to(other_db, user, now, query))
  proof_only(identical(before, after))
}

// Switching a pick to another dish that the town has left makes no difference to any town's
// Outlook, which is what the crew are sent about each other's picks. That they're sent nothing else
// is only tested.
pub proof fn dish_is_hidden(
  db: State,
  switched: State,
  key: (Date, Text, Text),
  viewer: Viewer,
  night: Date,
  id: Text,
  now: Now,
) {
  require identical(switched, State { ..db, picks: switched.picks })
  require switched.picks.differs_only_at(db.picks, key)
  require picks_from_menu(db, key) and picks_from_menu(switched, key)
  require db.towns.row((night, id)) is not none

  claim identical(Outlook(db, viewer, night, id, now), Outlook(switched, viewer, night, id, now))

  if db.towns.row((night, id)) is some(town) {
    (before, after) =
      (servings_if_chosen(db, night, id, town), servings_if_chosen(switched, night, id, town))
    prove before.size == after.size
    prove every i in 0..before.size { before[i].person_id == after[i].person_id }
    same_missing(before, after)
  }
}

spec fn picks_from_menu(db: State, key: (Date, Text, Text)) -> Bool {
  db.towns.row((key.0, key.1)) is some(town)
    and db.picks.row(key) is some(pick)
    and any dish in town.dishes_left() { is_same_name(dish.name, pick.dish) }
}

proof fn same_missing(a: [Serving], b: [Serving]) {
  require a.size == b.size
  require every i in 0..a.size {
    identical(a[i].name, b[i].name) and (a[i].meal is :missing) == (b[i].meal is :missing)
  }

  claim identical(
    a.filter(it => it.meal is :missing).map(it => it.name),
    b.filter(it => it.meal is :missing).map(it => it.name),
  )
  claim identical(missing_names(a), missing_names(b))

  if a.size > 0 { same_missing(a[..a.size - 1], b[..b.size - 1]) }
}
