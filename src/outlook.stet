// How each of tonight's towns stands. The whole crew may see this.
import time { Date }
import ../share/listing { Listing }
import ./access { Viewer }
import ./state { State }

// `minutes_left` is by the server's clock, since that decides. It's 0 once last orders have passed.
pub data Outlook { key id: Text, listing: Listing, minutes_left: Int, fed: Int, unfed: List<Text> }

pub fn Outlook.new(db: State, viewer: Viewer, night: Date, id: Str, now: Moment) -> Outlook {
  town = access.town(db, viewer, night, id)
  minutes_left = max(0, (town.closes_at - now).ms().ceil_div(60_000))
  access.Headcount { fed, unfed } = access.headcount(db, viewer, night, id)
  Outlook { id, listing: town.listing, minutes_left, fed, unfed }
}
