// An order as a lead reads it out to the restaurant.
import calls
import time { Date }
import server/backend { Now, Staff }
import ../share/meals { Serving }
import ../share/menu { Dish, DishName, Label, Usd }
import ./access { Viewer }
import ./nights { night_of }
import ./outlook { LiveTown, Outlook }
import ./state { Order, State, are_lost_labels }
import ./tally

pub data Eater { key id: Text, name: Text, is_fallback: Bool, note: Text, lost_labels: List<Label> }
pub data Line { key dish: Text, cost: Usd, eaters: List<Eater> }

// What the kitchen has yet to hear. Someone whose dish has changed is on a line of each, unless
// they were missing or now are.
pub data Changes { to_cancel: List<Line>, to_add: List<Line> }

pub data Ticket {
  live_town: LiveTown,
  town: Outlook,
  changes: Changes,
  lines: List<Line>,
  total: Usd,
  revision: Int,
  corrections: Map<DishName, Int>,
  is_tonight: Bool,
}

export query for_night(staff: Staff, db: State, now: Now, night: Date) -> Ticket {
  // Any saved order can be read, along with its town and who is missing from it.
  claim succeeds
    == (db.orders.row(night) is some(order) and db.towns.row((night, order.town_id)) is not none)
  claim if succeeds {
    outlook.is_live_town(result.live_town, db, night)
      and result.town.id == result.live_town.town_id
      and result.town.is_true(db, night, now)
      and db.orders.row(night)?.revision == result.revision
      and db.orders.row(night)?.corrections == result.corrections
      and result.is_tonight == (night == night_of(now))
  }

  // Everyone is on their own dish's line or is missing, and nobody is counted twice.
  claim if succeeds and db.orders.row(night) is some(order) {
    are_lines_for(result.lines, order.servings)
      and meal_count(result.lines) + result.live_town.missing.size == order.servings.size
  }

  // The total is what the meals cost, and what the lines add up to.
  claim if succeeds and db.orders.row(night) is some(order) {
    result.total.units == tally.cents(order.servings)
      and result.total.units == result.lines.sum(line => line.cost.units)
  }

  // Each kitchen note is beside its owner, and only on the order's own night.
  claim if succeeds {
    has_own_notes(result.lines, db, access.lead(staff), result.is_tonight)
  }

  // On its own night, it warns of each label that a pick in it has lost, and of no other.
  claim if succeeds and db.orders.row(night) is some(order) {
    if result.is_tonight {
      has_own_warnings(result.lines, db, night, order.town_id, order.servings)
    } else {
      has_no_warnings(result.lines)
    }
  }

  // Whatever the rule is, a lead mustn't unknowingly order nuts for someone who picked nut-free.
  claim if succeeds and result.is_tonight and db.orders.row(night) is some(order) {
    every serving in order.servings {
      if serving.meal is :picked(dish)
          and db.picks.row((night, order.town_id, serving.person_id)) is some(pick)
          and pick.labels.has(:nut_free)
          and not dish.labels.has(:nut_free) {
        any line in result.lines {
          any it in line.eaters { it.id == serving.person_id and it.lost_labels.has(:nut_free) }
        }
      }
    }
  }

  // The changes are those of just the people whose dish isn't the one that the kitchen was told.
  claim if succeeds and db.orders.row(night) is some(order) {
    result.changes.are_for(order.servings)
      and result.changes.have_own_notes(db, access.lead(staff), night, order, result.is_tonight)
  }

  (viewer, is_tonight) = (access.lead(staff), night == night_of(now))
  live_town = outlook.live_town(db, viewer, night)
    else fail calls.not_found("There's no order for that night. It may have been called off.")

  order = access.order(db, viewer, night)
  Ticket {
    live_town,
    town: Outlook(db, viewer, night, live_town.town_id, now),
    changes: changes_in(db, viewer, night, order, is_tonight),
    lines: lines_for(db, viewer, night, live_town.town_id, order.servings, is_tonight),
    total: tally.total(order.servings),
    revision: order.revision,
    corrections: order.corrections,
    is_tonight,
  }
}

fn changes_in(db: State, viewer: Viewer, night: Date, order: Order, is_tonight: Bool) -> Changes {
  claim result.are_for(order.servings)
  claim if viewer.is_lead { result.have_own_notes(db, viewer, night, order, is_tonight) }

  changed = order.servings.filter(it => it.is_change_waiting())
  as_told = changed.map(it => Serving { ..it, meal: it.told_meal() })
  Changes {
    to_cancel: lines_for(db, viewer, night, order.town_id, as_told, is_tonight),
    to_add: lines_for(db, viewer, night, order.town_id, changed, is_tonight),
  }
}

fn lines_for(
  db: State,
  viewer: Viewer,
  night: Date,
  town_id: Str,
  servings: [Serving],
  is_tonight: Bool,
) -> List<Line> {
  claim are_lines_for(result, servings) and has_own_notes(result, db, viewer, is_tonight)
  claim meal_count(result) == servings.count(it => it.meal is not :missing)
  claim result.sum(line => line.cost.units) == tally.cents(servings)
  claim if is_tonight and viewer.is_lead { has_own_warnings(result, db, night, town_id, servings) }
  claim is_tonight or has_no_warnings(result)

  groups = tally.by_dish(servings)
  lines = groups.map(group => line_for(db, viewer, night, town_id, group, is_tonight))
  prove every i, group in groups { lines[i].is_for(group.dish, servings) }
  prove every group in groups {
    any serving in servings { serving.meal.dish() == group.dish }
  }

  prove are_lines_for(lines, servings)
  prove meal_count(lines) == groups.sum(group => group.servings.size)
  prove lines.sum(line => line.cost.units) == groups.sum(group => tally.cents(group.servings))
  prove if is_tonight and viewer.is_lead {
    every i, line in lines {
      groups.has(groups[i]) and every eater in line.eaters {
        any serving in groups[i].servings {
          servings.has(serving) and eater.warns_of(serving, db, night, town_id)
        }
      }
    }
  }

  prove every serving in servings {
    serving.meal is :missing or any group in groups { group.servings.has(serving) }
  }

  prove if is_tonight and viewer.is_lead {
    every i, group in groups {
      every serving in group.servings {
        any eater in lines[i].eaters { eater.warns_of(serving, db, night, town_id) }
      }
    }
  }

  prove if is_tonight and viewer.is_lead { has_own_warnings(lines, db, night, town_id, servings) }
  lines.sorted_by(line => (-line.eaters.size, line.dish[..]))
}

// Notes are only frozen while a town is live, so they'd be wrong on an earlier night's order.
fn line_for(
  db: State,
  viewer: Viewer,
  night: Date,
  town_id: Str,
  group: tally.Group,
  is_tonight: Bool,
) -> Line {
  claim result.dish == group.dish.name and result.cost.units == tally.cents(group.servings)
  claim result.feeds(group.servings) and has_own_notes([result], db, viewer, is_tonight)
  claim if is_tonight and viewer.is_lead {
    has_own_warnings([result], db, night, town_id, group.servings)
  }

  claim is_tonight or has_no_warnings([result])

  eaters = group.servings.map(serving => Eater {
    id: serving.person_id,
    name: serving.name,
    is_fallback: serving.meal is :fallback(_),
    note: if is_tonight { access.kitchen_note(db, viewer, serving.person_id).trim() } else { "" },
    lost_labels: if is_tonight {
      access.lost_labels(db, viewer, night, town_id, serving.person_id, serving.meal)
    } else {
      []
    },
  })

  Line {
    dish: group.dish.name,
    cost: tally.total(group.servings),
    eaters: eaters.sorted_by(eater => eater.name[..]),
  }
}

// A kitchen that makes the listed changes is never asked to cancel a meal that it doesn't have, and
// ends up with just the order, person by person.
pub proof fn changes_give_the_order(changes: Changes, servings: [Serving], at: Int, dish: Text) {
  require changes.are_for(servings) and 0 <= at < servings.size
  require every i, it in servings { i == at or it.person_id != servings[at].person_id }

  spec serving = servings[at]
  spec was_told = (serving.told else serving.meal).dish()?.name == dish
  spec is_canceled = is_on(changes.to_cancel, serving.person_id, dish)
  spec is_added = is_on(changes.to_add, serving.person_id, dish)
  claim was_told or not is_canceled
  claim (serving.meal.dish()?.name == dish) == ((was_told and not is_canceled) or is_added)
  claim not (was_told and not is_canceled and is_added)

  changed = servings.filter(it => it.is_change_waiting())
  as_told = changed.map(it => Serving { ..it, meal: it.told_meal() })
  lines_have_eaters(changes.to_cancel, as_told, serving.person_id, dish)
  lines_have_eaters(changes.to_add, changed, serving.person_id, dish)
  prove every it in changed { it.person_id != serving.person_id or it == serving }

  // So they're on one line of each list if their dish has changed, and otherwise on none.
  prove is_added == (serving.is_change_waiting() and serving.meal.dish()?.name == dish)
  prove is_canceled == (serving.is_change_waiting() and was_told)
}

proof fn lines_have_eaters(lines: [Line], servings: [Serving], person_id: Text, dish: Text) {
  require are_lines_for(lines, servings)

  claim is_on(lines, person_id, dish)
    == (any it in servings { it.person_id == person_id and it.meal.dish()?.name == dish })

  prove every line in lines {
    every served: Dish {
      if line.is_for(served, servings) {
        (any eater in line.eaters { eater.id == person_id })
          == (any it in servings { it.person_id == person_id and it.meal.dish() == served })
      }
    }
  } by {
    line_has_eaters(line, servings.filter(it => it.meal.dish() == served), person_id)
  }
}

proof fn line_has_eaters(line: Line, servings: [Serving], person_id: Text) {
  require line.feeds(servings)

  claim (any eater in line.eaters { eater.id == person_id })
    == (any it in servings { it.person_id == person_id })
}

// ## What the claims mean

spec fn is_on(lines: [Line], person_id: Text, dish: Text) -> Bool {
  any line in lines {
    line.dish == dish and any eater in line.eaters { eater.id == person_id }
  }
}

// Each person with a change has what the kitchen was told canceled, and their dish added, once.
spec fn Changes.are_for(self, servings: [Serving]) -> Bool {
  changed = servings.filter(it => it.is_change_waiting())
  as_told = changed.map(it => Serving { ..it, meal: it.told_meal() })
  are_lines_for(@to_cancel, as_told)
    and meal_count(@to_cancel) == as_told.count(it => it.meal is not :missing)
    and are_lines_for(@to_add, changed)
    and meal_count(@to_add) == changed.count(it => it.meal is not :missing)
}

spec fn Changes.have_own_notes(
  self,
  db: State,
  viewer: Viewer,
  night: Date,
  order: Order,
  is_tonight: Bool,
) -> Bool {
  changed = order.servings.filter(it => it.is_change_waiting())
  has_own_notes(@to_cancel, db, viewer, is_tonight)
    and has_own_notes(@to_add, db, viewer, is_tonight)
    and if is_tonight {
      has_own_warnings(@to_add, db, night, order.town_id, changed)
    } else {
      has_no_warnings(@to_cancel) and has_no_warnings(@to_add)
    }
}

// Each line is for a dish that someone gets, and each such dish has a line.
spec fn are_lines_for(lines: [Line], servings: [Serving]) -> Bool {
  none_extra = every line in lines {
    any serving in servings {
      serving.meal.dish() is some(dish) and line.is_for(dish, servings)
    }
  }

  none_lost = every serving in servings {
    if serving.meal.dish() is some(dish) {
      any line in lines { line.is_for(dish, servings) }
    }
  }

  none_extra and none_lost
}

// The line has just those who get this dish, and costs its price for each of them.
spec fn Line.is_for(self, dish: Dish, servings: [Serving]) -> Bool {
  @dish == dish.name
    and @cost.units == dish.price.units * @eaters.size
    and @feeds(servings.filter(it => it.meal.dish() == dish))
}

spec fn Line.feeds(self, servings: [Serving]) -> Bool {
  @eaters.size == servings.size
    and is_permutation(
      @eaters.map(it => (it.id, it.name, it.is_fallback)),
      servings.map(it => (it.person_id, it.name, it.meal is :fallback(_))),
    )
}

spec fn meal_count(lines: [Line]) -> Int { lines.sum(line => line.eaters.size) }

spec fn has_own_notes(lines: [Line], db: State, viewer: Viewer, is_tonight: Bool) -> Bool {
  every line in lines {
    every eater in line.eaters {
      if is_tonight {
        eater.note == access.kitchen_note(db, viewer, eater.id).trim()
      } else {
        eater.note == ""
      }
    }
  }
}

// Each eater has just the lost labels of their own serving, and each serving has such an eater.
spec fn has_own_warnings(
  lines: [Line],
  db: State,
  night: Date,
  town_id: Str,
  servings: [Serving],
) -> Bool {
  none_extra = every line in lines {
    every eater in line.eaters {
      any serving in servings { eater.warns_of(serving, db, night, town_id) }
    }
  }

  none_left_out = every serving in servings {
    serving.meal is :missing or any line in lines {
      any eater in line.eaters { eater.warns_of(serving, db, night, town_id) }
    }
  }

  none_extra and none_left_out
}

spec fn Eater.warns_of(self, serving: Serving, db: State, night: Date, town_id: Str) -> Bool {
  opaque

  @id == serving.person_id
    and are_lost_labels(@lost_labels, db.picks.row((night, town_id, @id)), serving.meal)
}

spec fn has_no_warnings(lines: [Line]) -> Bool {
  every line in lines {
    every eater in line.eaters { eater.lost_labels.is_empty() }
  }
}
