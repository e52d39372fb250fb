// The lead's view of tonight.
import time { Date }
import server/backend { Now, Staff }
import ./access
import ./nights { night_of }
import ./outlook { Outlook }
import ./state { State }

pub data Board { night: Date, towns: List<Outlook> }

export query board(staff: Staff, db: State, now: Now) -> Board {
  (viewer, night) = (access.lead(staff), night_of(now))
  ids = access.town_ids(db, viewer, night)
  Board { night, towns: ids.map(id => Outlook(db, viewer, night, id, now)) }
}
