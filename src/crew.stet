// What lasts from night to night for each person: their fallback, their note for the kitchen, and
// whether they're on the road.
import calls { Edit }
import server/backend { Tx, User }
import server/private_rows { Private }
import ../share/meals { Fallback }
import ./access { Viewer }
import ./nights { night_of }
import ./state { Diner, KitchenNote, State }

pub type NoteText = state.NoteText

pub data Preferences { fallback: Fallback?, note: NoteText = "" }

pub fn preferences_of(db: State, viewer: Viewer) -> Preferences {
  Preferences {
    fallback: access.own_diner(db, viewer).fallback,
    note: access.kitchen_note(db, viewer, viewer.id),
  }
}

export mutation set_preferences(
  user: User,
  edit db: State,
  edit tx: Tx,
  change: Edit<Preferences>,
) -> Preferences {
  // The fallback that they're told was saved is the one that orders are made from. The server
  // always passes the same person as `user` and in `tx`, but a proof doesn't know that.
  claim if succeeds and user.id == tx.user_id {
    db.crew.row(tx.user_id) is some(diner) and diner.fallback == result.fallback
  }

  // It's the one that they asked for, and their note is saved just as they wrote it.
  claim if succeeds {
    result == change.over(preferences_of(old db, access.viewer(user)))
  }

  claim if succeeds and user.id == tx.user_id {
    access.kitchen_note(db, access.viewer(user), user.id) == result.note
  }

  viewer = access.viewer(user)
  db.check_not_frozen(night_of(tx.now))
  wanted = change.over(preferences_of(db, viewer))
  _ = db.crew.update(tx.user_id, diner => { diner.fallback = wanted.fallback })
  db.notes.put(tx.user_id, Private(tx.user_id, KitchenNote { text: wanted.note }))
  wanted
}

export mutation set_on_road(user: User, edit db: State, edit tx: Tx, is_on_road: Bool) {
  claim if succeeds { db.crew.row(tx.user_id)?.is_on_road == is_on_road }

  _ = access.viewer(user)
  change_on_road(edit db, tx.now, tx.user_id, is_on_road)
}

pub fn change_on_road(edit db: State, now: Moment, id: Str, is_on_road: Bool) {
  // Nobody else's place changes, and they keep their fallback.
  claim db.crew.differs_only_at((old db).crew, id)
  claim db.crew.row(id)?.fallback == (old db).crew.row(id)?.fallback

  db.check_not_frozen(night_of(now))
  diner = db.crew.get(id) else fail calls.not_found("That person isn't on the crew.")
  db.crew.put(id, Diner { ..diner, is_on_road })
}
