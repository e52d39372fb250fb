// The lead's view of tonight: what everyone would get in each town.
import fields
import time { Date }
import server/backend { Now, Staff }
import ../share/meals { Serving, missing_ids }
import ../share/menu { Label, Usd }
import ./access { Viewer }
import ./account
import ./dinners { order_in }
import ./nights { night_of }
import ./outlook { Choice, LiveTown, Outlook }
import ./state { State, are_lost_labels }
import ./tally

// A meal that lacks some of the labels that it was picked with.
pub data Warning { serving: Serving, lost_labels: List<Label> }

// The warnings aren't part of `choice`, since they never stop one.
pub data TownPlan {
  town: Outlook,
  choice: Choice,
  servings: List<Serving>,
  warnings: List<Warning>,
  total: Usd,
}

// `fallback` is in words, and is blank if they have none.
pub data Traveler { key id: Text, name: Text, fallback: Text, note: Text }

pub Traveler is fields.Fields

pub data Board {
  night: Date,
  towns: List<TownPlan>,
  travelers: List<Traveler>,
  off_road: List<Text>,
  live_town: LiveTown?,
  has_changes: Bool,  // The live order has changes to phone in.
}

export query board(staff: Staff, db: State, now: Now) -> Board {
  claim if succeeds {
    result.night == night_of(now)
      and outlook.is_live_town(result.live_town, db, result.night)
      and every plan in result.towns { plan.town.is_true(db, result.night, now) }
  }

  // No town is left off the board.
  claim if succeeds {
    every id: Text {
      (any plan in result.towns { plan.town.id == id })
        == (db.towns.row((result.night, id)) is not none)
    }
  }

  // Each town's meals and cost are those of its order.
  claim if succeeds {
    every plan in result.towns {
      db.towns.row((result.night, plan.town.id)) is some(town)
        and plan.servings == order_in(db, result.night, plan.town.id, town)
        and plan.total.units == tally.cents(plan.servings)
        and plan.choice.town_id == plan.town.id
        and plan.choice.unfed == plan.town.unfed
        and plan.choice.unfed_ids == missing_ids(plan.servings)
    }
  }

  // The lead is warned of each label that one of those meals has lost, and of no other.
  claim if succeeds {
    every plan in result.towns {
      are_warnings_for(plan.warnings, plan.servings, db, result.night, plan.town.id)
    }
  }

  claim if succeeds {
    result.has_changes
      == (db.orders.row(result.night) is some(order)
        and any it in order.servings { it.is_change_waiting() })
  }

  (viewer, night) = (access.lead(staff), night_of(now))
  var board = Board {
    night,
    towns: access.town_ids(db, viewer, night).map(id => town_plan(db, viewer, night, id, now)),
    travelers: [],
    off_road: [],
    live_town: outlook.live_town(db, viewer, night),
    has_changes: access.has_changes(db, viewer, night),
  }

  for (id, diner) in access.whole_crew(db, viewer) {
    name = account.name_of(db, id)
    if diner.is_on_road {
      fallback = diner.fallback?.description() else ""
      board.travelers.push(Traveler {
        id,
        name,
        fallback,
        note: access.kitchen_note(db, viewer, id),
      })
    } else {
      board.off_road.push(name)
    }
  }

  board
}

fn town_plan(db: State, viewer: Viewer, night: Date, id: Str, now: Now) -> TownPlan {
  servings = access.servings(db, viewer, night, id)
  town = Outlook(db, viewer, night, id, now)
  TownPlan {
    choice: Choice(id, town.listing, servings),
    town,
    warnings: warnings_for(db, viewer, night, id, servings),
    total: tally.total(servings),
    servings,
  }
}

fn warnings_for(
  db: State,
  viewer: Viewer,
  night: Date,
  town_id: Str,
  servings: [Serving],
) -> List<Warning> {
  claim if viewer.is_lead { are_warnings_for(result, servings, db, night, town_id) }

  servings.filter_map(serving => {
    lost_labels = access.lost_labels(db, viewer, night, town_id, serving.person_id, serving.meal)
    if lost_labels.is_empty() { none } else { some(Warning { serving, lost_labels }) }
  })
}

spec fn are_warnings_for(
  warnings: [Warning],
  servings: [Serving],
  db: State,
  night: Date,
  town_id: Str,
) -> Bool {
  none_extra = every it in warnings {
    servings.has(it.serving)
      and not it.lost_labels.is_empty()
      and are_lost_labels(
        it.lost_labels,
        db.picks.row((night, town_id, it.serving.person_id)),
        it.serving.meal,
      )
  }

  none_left_out = every serving in servings {
    are_lost_labels([], db.picks.row((night, town_id, serving.person_id)), serving.meal)
      or any it in warnings { it.serving == serving }
  }

  none_extra and none_left_out
}
