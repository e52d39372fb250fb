// An order as a lead reads it out to the restaurant.
import calls
import time { Date }
import server/backend { Now, Staff }
import ../share/meals { Serving }
import ../share/menu { Dish, DishName, Usd }
import ./access
import ./changes { Changes, changes_in }
import ./eaters { Eater, Remarks, are_eaters_for, eaters_for }
import ./nights { night_of }
import ./outlook { LiveTown, Outlook }
import ./state { State }
import ./tally

pub data Line { key dish: Text, cost: Usd, eaters: List<Eater> }

pub data Ticket {
  live_town: LiveTown,
  town: Outlook,
  changes: Changes,
  lines: List<Line>,
  total: Usd,
  revision: Int,
  corrections: Map<DishName, Int>,
  is_tonight: Bool,
}

export query for_night(staff: Staff, db: State, now: Now, night: Date) -> Ticket {
  // Any saved order can be read, along with its town and who is missing from it.
  claim succeeds
    == (db.orders.row(night) is some(order) and db.towns.row((night, order.town_id)) is not none)
  claim if succeeds {
    outlook.is_live_town(result.live_town, db, night)
      and result.town.id == result.live_town.town_id
      and result.town.is_true(db, night, now)
      and db.orders.row(night)?.revision == result.revision
      and db.orders.row(night)?.corrections == result.corrections
      and result.is_tonight == (night == night_of(now))
  }

  // Everyone is on their own dish's line or is missing, and nobody is counted twice. On the order's
  // own night, and only then, each has their own kitchen note and a warning of just the labels that
  // their pick has lost.
  claim if succeeds and db.orders.row(night) is some(order) {
    are_lines_for(result.lines, order.servings, due_remarks(staff, db, now, night, order.town_id))
      and meal_count(result.lines) + result.live_town.missing.size == order.servings.size
  }

  // The total is what the meals cost, and what the lines add up to.
  claim if succeeds and db.orders.row(night) is some(order) {
    result.total.units == tally.cents(order.servings)
      and result.total.units == result.lines.sum(line => line.cost.units)
  }

  // Whatever the rule is, a lead mustn't unknowingly order nuts for someone who picked nut-free.
  claim if succeeds and result.is_tonight and db.orders.row(night) is some(order) {
    warn_of_nuts(result.lines, order.servings, db, night, order.town_id)
  }

  // The changes are those of just the people whose dish isn't the one that the kitchen was told.
  claim if succeeds and db.orders.row(night) is some(order) {
    result.changes.are_for(order.servings, due_remarks(staff, db, now, night, order.town_id))
  }

  (viewer, is_tonight) = (access.lead(staff), night == night_of(now))
  live_town = outlook.live_town(db, viewer, night)
    else fail calls.not_found("There's no order for that night. It may have been called off.")

  order = access.order(db, viewer, night)

  // Notes are only frozen while a town is live, so they'd be wrong on an earlier night's order.
  remarks = Remarks {
    db,
    lead: viewer,
    night,
    town_id: order.town_id,
    shows_notes: is_tonight,
    shows_warnings: is_tonight,
  }

  Ticket {
    live_town,
    town: Outlook(db, viewer, night, live_town.town_id, now),
    changes: changes_in(order.servings, remarks),
    lines: lines_for(order.servings, remarks),
    total: tally.total(order.servings),
    revision: order.revision,
    corrections: order.corrections,
    is_tonight,
  }
}

fn lines_for(servings: [Serving], remarks: Remarks) -> List<Line> {
  proved require remarks.lead.is_lead

  claim are_lines_for(result, servings, remarks)
  claim meal_count(result) == servings.count(it => it.meal is not :missing)
  claim result.sum(line => line.cost.units) == tally.cents(servings)
  claim if remarks.shows_warnings {
    warn_of_nuts(result, servings, remarks.db, remarks.night, remarks.town_id)
  }

  groups = tally.by_dish(servings)
  lines = groups.map(group => Line {
    dish: group.dish.name,
    cost: tally.total(group.servings),
    eaters: eaters_for(group.servings, remarks),
  })

  prove every i, group in groups { lines[i].is_for(group.dish, servings, remarks) }
  prove every group in groups {
    any serving in servings { serving.meal.dish() == group.dish }
  }

  prove are_lines_for(lines, servings, remarks)
  prove meal_count(lines) == groups.sum(group => group.servings.size)
  prove lines.sum(line => line.cost.units) == groups.sum(group => tally.cents(group.servings))
  prove every serving in servings {
    serving.meal is :missing or any group in groups { group.servings.has(serving) }
  }

  prove if remarks.shows_warnings {
    every i, group in groups {
      every serving in group.servings {
        any eater in lines[i].eaters { eater.warns_of(serving, remarks) }
      }
    }
  }

  prove if remarks.shows_warnings {
    every serving in servings {
      serving.meal is :missing or any line in lines {
        any eater in line.eaters { eater.warns_of(serving, remarks) }
      }
    }
  }

  prove if remarks.shows_warnings {
    warn_of_nuts(lines, servings, remarks.db, remarks.night, remarks.town_id)
  }

  lines.sorted_by(line => (-line.eaters.size, line.dish[..]))
}

// ## What the claims mean

// An order has its notes and warnings on its own night, and on no other.
spec fn due_remarks(staff: Staff, db: State, now: Moment, night: Date, town_id: Text) -> Remarks {
  is_due = night == night_of(now)
  Remarks {
    db,
    lead: access.lead(staff),
    night,
    town_id,
    shows_notes: is_due,
    shows_warnings: is_due,
  }
}

// Each line is for a dish that someone gets, and each such dish has a line.
spec fn are_lines_for(lines: [Line], servings: [Serving], remarks: Remarks) -> Bool {
  none_extra = every line in lines {
    any serving in servings {
      serving.meal.dish() is some(dish) and line.is_for(dish, servings, remarks)
    }
  }

  none_lost = every serving in servings {
    if serving.meal.dish() is some(dish) {
      any line in lines { line.is_for(dish, servings, remarks) }
    }
  }

  none_extra and none_lost
}

// The line has just those who get this dish, and costs its price for each of them.
spec fn Line.is_for(self, dish: Dish, servings: [Serving], remarks: Remarks) -> Bool {
  @dish == dish.name
    and @cost.units == dish.price.units * @eaters.size
    and are_eaters_for(@eaters, servings.filter(it => it.meal.dish() == dish), remarks)
}

spec fn meal_count(lines: [Line]) -> Int { lines.sum(line => line.eaters.size) }

spec fn warn_of_nuts(
  lines: [Line],
  servings: [Serving],
  db: State,
  night: Date,
  town_id: Text,
) -> Bool {
  every serving in servings {
    if serving.meal is :picked(dish)
        and db.picks.row((night, town_id, serving.person_id)) is some(pick)
        and pick.labels.has(:nut_free)
        and not dish.labels.has(:nut_free) {
      any line in lines {
        any it in line.eaters { it.id == serving.person_id and it.lost_labels.has(:nut_free) }
      }
    }
  }
}
