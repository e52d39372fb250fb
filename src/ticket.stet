// An order as a lead reads it out to the restaurant.
import calls
import time { Date }
import server/backend { Now, Staff }
import ../share/meals { Serving }
import ../share/menu { Dish, DishName, Usd }
import ./access
import ./eaters { Eater, Remarks, are_eaters_for, are_same_people, eaters_for }
import ./nights { night_of }
import ./outlook { LiveTown, Outlook }
import ./state { State }
import ./tally

pub data Line { key dish: Text, cost: Usd, eaters: List<Eater> }

// What the kitchen has yet to hear. Someone whose dish has changed is on a line of each, unless
// they were missing or now are.
pub data Changes { to_cancel: List<Line>, to_add: List<Line> }

pub data Ticket {
  live_town: LiveTown,
  town: Outlook,
  changes: Changes,
  lines: List<Line>,
  total: Usd,
  revision: Int,
  corrections: Map<DishName, Int>,
  is_tonight: Bool,
}

export query for_night(staff: Staff, db: State, now: Now, night: Date) -> Ticket {
  // Any saved order can be read, along with its town and who is missing from it.
  claim succeeds
    == (db.orders.row(night) is some(order) and db.towns.row((night, order.town_id)) is not none)
  claim if succeeds {
    outlook.is_live_town(result.live_town, db, night)
      and result.town.id == result.live_town.town_id
      and result.town.is_true(db, night, now)
      and db.orders.row(night)?.revision == result.revision
      and db.orders.row(night)?.corrections == result.corrections
      and result.is_tonight == (night == night_of(now))
  }

  // Everyone is on their own dish's line or is missing, and nobody is counted twice. On the order's
  // own night, and only then, each has their own kitchen note and a warning of just the labels that
  // their pick has lost.
  claim if succeeds and db.orders.row(night) is some(order) {
    are_lines_for(result.lines, order.servings, due_remarks(staff, db, now, night, order.town_id))
      and meal_count(result.lines) + result.live_town.missing.size == order.servings.size
  }

  // The total is what the meals cost, and what the lines add up to.
  claim if succeeds and db.orders.row(night) is some(order) {
    result.total.units == tally.cents(order.servings)
      and result.total.units == result.lines.sum(line => line.cost.units)
  }

  // Whatever the rule is, a lead mustn't unknowingly order nuts for someone who picked nut-free.
  claim if succeeds and result.is_tonight and db.orders.row(night) is some(order) {
    warn_of_nuts(result.lines, order.servings, db, night, order.town_id)
  }

  // The changes are those of just the people whose dish isn't the one that the kitchen was told.
  claim if succeeds and db.orders.row(night) is some(order) {
    result.changes.are_for(order.servings, due_remarks(staff, db, now, night, order.town_id))
  }

  (viewer, is_tonight) = (access.lead(staff), night == night_of(now))
  live_town = outlook.live_town(db, viewer, night)
    else fail calls.not_found("There's no order for that night. It may have been called off.")

  order = access.order(db, viewer, night)

  // Notes are only frozen while a town is live, so they'd be wrong on an earlier night's order.
  remarks = Remarks {
    db,
    lead: viewer,
    night,
    town_id: order.town_id,
    shows_notes: is_tonight,
    shows_warnings: is_tonight,
  }

  Ticket {
    live_town,
    town: Outlook(db, viewer, night, live_town.town_id, now),
    changes: changes_in(order.servings, remarks),
    lines: lines_for(order.servings, remarks),
    total: tally.total(order.servings),
    revision: order.revision,
    corrections: order.corrections,
    is_tonight,
  }
}

fn changes_in(servings: [Serving], remarks: Remarks) -> Changes {
  proved require remarks.lead.is_lead

  claim result.are_for(servings, remarks)

  changed = servings.filter(it => it.is_change_waiting())
  as_told = changed.map(it => Serving { ..it, meal: it.told_meal() })
  Changes { to_cancel: lines_for(as_told, remarks), to_add: lines_for(changed, remarks) }
}

fn lines_for(servings: [Serving], remarks: Remarks) -> List<Line> {
  proved require remarks.lead.is_lead

  claim are_lines_for(result, servings, remarks)
  claim meal_count(result) == servings.count(it => it.meal is not :missing)
  claim result.sum(line => line.cost.units) == tally.cents(servings)
  claim if remarks.shows_warnings {
    warn_of_nuts(result, servings, remarks.db, remarks.night, remarks.town_id)
  }

  groups = tally.by_dish(servings)
  lines = groups.map(group => Line {
    dish: group.dish.name,
    cost: tally.total(group.servings),
    eaters: eaters_for(group.servings, remarks),
  })

  prove every i, group in groups { lines[i].is_for(group.dish, servings, remarks) }
  prove every group in groups {
    any serving in servings { serving.meal.dish() == group.dish }
  }

  prove are_lines_for(lines, servings, remarks)
  prove meal_count(lines) == groups.sum(group => group.servings.size)
  prove lines.sum(line => line.cost.units) == groups.sum(group => tally.cents(group.servings))
  prove every serving in servings {
    serving.meal is :missing or any group in groups { group.servings.has(serving) }
  }

  prove if remarks.shows_warnings {
    every i, group in groups {
      every serving in group.servings {
        any eater in lines[i].eaters { eater.warns_of(serving, remarks) }
      }
    }
  }

  prove if remarks.shows_warnings {
    every serving in servings {
      serving.meal is :missing or any line in lines {
        any eater in line.eaters { eater.warns_of(serving, remarks) }
      }
    }
  }

  prove if remarks.shows_warnings {
    warn_of_nuts(lines, servings, remarks.db, remarks.night, remarks.town_id)
  }

  lines.sorted_by(line => (-line.eaters.size, line.dish[..]))
}

// A kitchen that makes the listed changes is never asked to cancel a meal that it doesn't have, and
// ends up with just the order, person by person.
pub proof fn changes_give_the_order(
  changes: Changes,
  servings: [Serving],
  remarks: Remarks,
  at: Int,
  dish: Text,
) {
  require changes.are_for(servings, remarks) and 0 <= at < servings.size
  require every i, it in servings { i == at or it.person_id != servings[at].person_id }

  spec serving = servings[at]
  spec was_told = (serving.told else serving.meal).dish()?.name == dish
  spec is_canceled = is_on(changes.to_cancel, serving.person_id, dish)
  spec is_added = is_on(changes.to_add, serving.person_id, dish)
  claim was_told or not is_canceled
  claim (serving.meal.dish()?.name == dish) == ((was_told and not is_canceled) or is_added)
  claim not (was_told and not is_canceled and is_added)

  changed = servings.filter(it => it.is_change_waiting())
  as_told = changed.map(it => Serving { ..it, meal: it.told_meal() })
  lines_have_eaters(changes.to_cancel, as_told, remarks, serving.person_id, dish)
  lines_have_eaters(changes.to_add, changed, remarks, serving.person_id, dish)
  prove every it in changed { it.person_id != serving.person_id or it == serving }

  // So they're on one line of each list if their dish has changed, and otherwise on none.
  prove is_added == (serving.is_change_waiting() and serving.meal.dish()?.name == dish)
  prove is_canceled == (serving.is_change_waiting() and was_told)
}

proof fn lines_have_eaters(
  lines: [Line],
  servings: [Serving],
  remarks: Remarks,
  person_id: Text,
  dish: Text,
) {
  require are_lines_for(lines, servings, remarks)

  claim is_on(lines, person_id, dish)
    == (any it in servings { it.person_id == person_id and it.meal.dish()?.name == dish })

  prove every line in lines {
    every served: Dish {
      if line.is_for(served, servings, remarks) {
        (any eater in line.eaters { eater.id == person_id })
          == (any it in servings { it.person_id == person_id and it.meal.dish() == served })
      }
    }
  } by {
    line_has_eaters(line, servings.filter(it => it.meal.dish() == served), person_id)
  }
}

proof fn line_has_eaters(line: Line, servings: [Serving], person_id: Text) {
  require are_same_people(line.eaters, servings)

  claim (any eater in line.eaters { eater.id == person_id })
    == (any it in servings { it.person_id == person_id })
}

// ## What the claims mean

spec fn is_on(lines: [Line], person_id: Text, dish: Text) -> Bool {
  any line in lines {
    line.dish == dish and any eater in line.eaters { eater.id == person_id }
  }
}

// Each person with a change has what the kitchen was told canceled, and their dish added, once.
spec fn Changes.are_for(self, servings: [Serving], remarks: Remarks) -> Bool {
  changed = servings.filter(it => it.is_change_waiting())
  as_told = changed.map(it => Serving { ..it, meal: it.told_meal() })
  are_lines_for(@to_cancel, as_told, remarks)
    and meal_count(@to_cancel) == as_told.count(it => it.meal is not :missing)
    and are_lines_for(@to_add, changed, remarks)
    and meal_count(@to_add) == changed.count(it => it.meal is not :missing)
}

// An order has its notes and warnings on its own night, and on no other.
spec fn due_remarks(staff: Staff, db: State, now: Moment, night: Date, town_id: Text) -> Remarks {
  is_due = night == night_of(now)
  Remarks {
    db,
    lead: access.lead(staff),
    night,
    town_id,
    shows_notes: is_due,
    shows_warnings: is_due,
  }
}

// Each line is for a dish that someone gets, and each such dish has a line.
spec fn are_lines_for(lines: [Line], servings: [Serving], remarks: Remarks) -> Bool {
  none_extra = every line in lines {
    any serving in servings {
      serving.meal.dish() is some(dish) and line.is_for(dish, servings, remarks)
    }
  }

  none_lost = every serving in servings {
    if serving.meal.dish() is some(dish) {
      any line in lines { line.is_for(dish, servings, remarks) }
    }
  }

  none_extra and none_lost
}

// The line has just those who get this dish, and costs its price for each of them.
spec fn Line.is_for(self, dish: Dish, servings: [Serving], remarks: Remarks) -> Bool {
  @dish == dish.name
    and @cost.units == dish.price.units * @eaters.size
    and are_eaters_for(@eaters, servings.filter(it => it.meal.dish() == dish), remarks)
}

spec fn meal_count(lines: [Line]) -> Int { lines.sum(line => line.eaters.size) }

spec fn warn_of_nuts(
  lines: [Line],
  servings: [Serving],
  db: State,
  night: Date,
  town_id: Text,
) -> Bool {
  every serving in servings {
    if serving.meal is :picked(dish)
        and db.picks.row((night, town_id, serving.person_id)) is some(pick)
        and pick.labels.has(:nut_free)
        and not dish.labels.has(:nut_free) {
      any line in lines {
        any it in line.eaters { it.id == serving.person_id and it.lost_labels.has(:nut_free) }
      }
    }
  }
}
