// An order as a lead reads it out to the restaurant.
import calls
import time { Date }
import server/backend { Now, Staff }
import ../share/menu { Usd }
import ./access { Viewer }
import ./nights { night_of }
import ./outlook { LiveTown, Outlook }
import ./state { State }
import ./tally

pub data Eater { key id: Text, name: Text, is_fallback: Bool, note: Text }
pub data Line { key dish: Text, cost: Usd, eaters: List<Eater> }

pub data Ticket {
  live_town: LiveTown,
  town: Outlook,
  lines: List<Line>,
  total: Usd,
  is_tonight: Bool,
}

export query for_night(staff: Staff, db: State, now: Now, night: Date) -> Ticket {
  (viewer, is_tonight) = (access.lead(staff), night == night_of(now))
  live_town = outlook.live_town(db, viewer, night)
    else fail calls.not_found("There's no order for that night. It may have been called off.")

  servings = access.order(db, viewer, night).servings
  lines = tally.by_dish(servings).map(group => line_for(db, viewer, group, is_tonight))
  Ticket {
    live_town,
    town: Outlook(db, viewer, night, live_town.town_id, now),
    lines: lines.sorted_by(line => (-line.eaters.size, line.dish[..])),
    total: tally.total(servings),
    is_tonight,
  }
}

// Notes are only frozen while a town is live, so they'd be wrong on an earlier night's order.
fn line_for(db: State, viewer: Viewer, group: tally.Group, with_notes: Bool) -> Line {
  eaters = group.servings.map(serving => Eater {
    id: serving.person_id,
    name: serving.name,
    is_fallback: serving.meal is :fallback(_),
    note: if with_notes { access.kitchen_note(db, viewer, serving.person_id).trim() } else { "" },
  })

  Line {
    dish: group.dish.name,
    cost: tally.total(group.servings),
    eaters: eaters.sorted_by(eater => eater.name[..]),
  }
}
