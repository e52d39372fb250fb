// What the kitchen has yet to hear about a placed order.
import ../share/meals { Serving }
import ../share/menu { Dish }
import ./eaters { Eater, Remarks, are_eaters_for, are_same_people, eaters_for }
import ./tally

// One dish to cancel or to add, for each of these people.
pub data Change { key dish: Text, eaters: List<Eater> }

// Someone whose dish has changed is in each list, unless they were missing or now are.
pub data Changes { to_cancel: List<Change>, to_add: List<Change> }

pub fn changes_in(servings: [Serving], remarks: Remarks) -> Changes {
  proved require remarks.lead.is_lead

  claim result.are_for(servings, remarks)

  changed = servings.filter(it => it.is_change_waiting())
  as_told = changed.map(it => Serving { ..it, meal: it.told_meal() })

  // A note tells the kitchen which meal to cancel, but nobody needs warning about that meal.
  Changes {
    to_cancel: list_for(as_told, Remarks { ..remarks, shows_warnings: false }),
    to_add: list_for(changed, remarks),
  }
}

fn list_for(servings: [Serving], remarks: Remarks) -> List<Change> {
  proved require remarks.lead.is_lead

  claim is_list_for(result, servings, remarks)

  groups = tally.by_dish(servings)
  list = groups.map(group => Change {
    dish: group.dish.name,
    eaters: eaters_for(group.servings, remarks),
  })

  prove every i, group in groups { list[i].is_for(group.dish, servings, remarks) }
  prove every group in groups {
    any serving in servings { serving.meal.dish() == group.dish }
  }

  prove list.sum(it => it.eaters.size) == groups.sum(group => group.servings.size)
  prove is_list_for(list, servings, remarks)
  list.sorted_by(it => (-it.eaters.size, it.dish[..]))
}

// A kitchen that makes the listed changes is never asked to cancel a meal that it doesn't have, and
// ends up with just the order, person by person.
pub proof fn changes_give_the_order(
  changes: Changes,
  servings: [Serving],
  remarks: Remarks,
  at: Int,
  dish: Text,
) {
  require changes.are_for(servings, remarks) and 0 <= at < servings.size
  require every i, it in servings { i == at or it.person_id != servings[at].person_id }

  spec serving = servings[at]
  spec was_told = (serving.told else serving.meal).dish()?.name == dish
  spec is_canceled = is_on(changes.to_cancel, serving.person_id, dish)
  spec is_added = is_on(changes.to_add, serving.person_id, dish)
  claim was_told or not is_canceled
  claim (serving.meal.dish()?.name == dish) == ((was_told and not is_canceled) or is_added)
  claim not (was_told and not is_canceled and is_added)

  changed = servings.filter(it => it.is_change_waiting())
  as_told = changed.map(it => Serving { ..it, meal: it.told_meal() })
  no_warnings = Remarks { ..remarks, shows_warnings: false }
  list_has_eaters(changes.to_cancel, as_told, no_warnings, serving.person_id, dish)
  list_has_eaters(changes.to_add, changed, remarks, serving.person_id, dish)
  prove every it in changed { it.person_id != serving.person_id or it == serving }

  // So they're in each list once if their dish has changed, and otherwise in neither.
  prove is_added == (serving.is_change_waiting() and serving.meal.dish()?.name == dish)
  prove is_canceled == (serving.is_change_waiting() and was_told)
}

proof fn list_has_eaters(
  list: [Change],
  servings: [Serving],
  remarks: Remarks,
  person_id: Text,
  dish: Text,
) {
  require is_list_for(list, servings, remarks)

  claim is_on(list, person_id, dish)
    == (any it in servings { it.person_id == person_id and it.meal.dish()?.name == dish })

  prove every change in list {
    every served: Dish {
      if change.is_for(served, servings, remarks) {
        (any eater in change.eaters { eater.id == person_id })
          == (any it in servings { it.person_id == person_id and it.meal.dish() == served })
      }
    }
  } by {
    change_has_eater(change, servings.filter(it => it.meal.dish() == served), person_id)
  }
}

proof fn change_has_eater(change: Change, servings: [Serving], person_id: Text) {
  require are_same_people(change.eaters, servings)

  claim (any eater in change.eaters { eater.id == person_id })
    == (any it in servings { it.person_id == person_id })
}

// ## What the claims mean

spec fn is_on(list: [Change], person_id: Text, dish: Text) -> Bool {
  any change in list {
    change.dish == dish and any eater in change.eaters { eater.id == person_id }
  }
}

// Each person with a change has what the kitchen was told canceled, and their dish added, once.
// Only what's added has warnings.
pub spec fn Changes.are_for(self, servings: [Serving], remarks: Remarks) -> Bool {
  changed = servings.filter(it => it.is_change_waiting())
  as_told = changed.map(it => Serving { ..it, meal: it.told_meal() })
  is_list_for(@to_cancel, as_told, Remarks { ..remarks, shows_warnings: false })
    and is_list_for(@to_add, changed, remarks)
}

// It has each of these meals once, and no other.
spec fn is_list_for(list: [Change], servings: [Serving], remarks: Remarks) -> Bool {
  none_extra = every change in list {
    any serving in servings {
      serving.meal.dish() is some(dish) and change.is_for(dish, servings, remarks)
    }
  }

  none_lost = every serving in servings {
    if serving.meal.dish() is some(dish) {
      any change in list { change.is_for(dish, servings, remarks) }
    }
  }

  none_extra
    and none_lost
    and list.sum(it => it.eaters.size) == servings.count(it => it.meal is not :missing)
}

spec fn Change.is_for(self, dish: Dish, servings: [Serving], remarks: Remarks) -> Bool {
  @dish == dish.name
    and are_eaters_for(@eaters, servings.filter(it => it.meal.dish() == dish), remarks)
}
