// Who is traveling with the convoy.
import server/backend { User }
import ./access
import ./account
import ./state { State }

export query on_road(user: User, db: State) -> List<Text> {
  _ = access.viewer(user)
  travelers = db.crew.all().to_list().filter(((_, diner)) => diner.is_on_road)
  travelers.map(((id, _)) => account.name_of(db, id)).sorted()
}
