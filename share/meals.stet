// What one person gets from one town's menu.
import ./menu { Dish, Labels, dish_in_any_spelling, dish_spelled_exactly, is_same_name }

// Any dish that has all of these labels will do.
pub data Fallback { labels: Labels = [] }

pub type Meal = picked(Dish) | fallback(Dish) | missing

// One person's dinner, in an order or in a town that may be chosen.
pub data Serving {
  key person_id: Text,
  name: Text,
  meal: Meal,
  fallback: Fallback? = none,  // An order needs this for a mark, even once they've left the crew.

  // What the kitchen has for them, if there's been a mark since it was told. Its price may have
  // been corrected since, so go by its name.
  told: Meal? = none,
}

// In a placed order, this is what the kitchen was last told.
pub fn Serving.told_meal(self) -> Meal { @told else @meal }

pub fn Serving.is_change_waiting(self) -> Bool {
  claim result == (@told is some(told) and told.dish()?.name != @meal.dish()?.name)

  @told_meal().dish()?.name != @meal.dish()?.name
}

pub fn missing_names(servings: [Serving]) -> List<Text> {
  // Each of them is named once, even if two share a name.
  claim is_permutation(result, servings.filter(it => it.meal is :missing).map(it => it.name))

  servings.filter(serving => serving.meal is :missing).map(serving => copy serving.name).sorted()
}

pub fn missing_ids(servings: [Serving]) -> List<Text> {
  claim every id: Text {
    result.has(id) == (any it in servings { it.person_id == id and it.meal is :missing })
  }

  servings.filter(serving => serving.meal is :missing).map(serving => copy serving.person_id)
}

pub fn Meal.dish(self) -> Dish? {
  claim match result {
    some(dish) => self == :picked(dish) or self == :fallback(dish)
    none => self == :missing
  }

  match self {
    :picked(dish) | :fallback(dish) => dish
    :missing => none
  }
}

// The same meal, at the price that `dishes` has for it.
pub fn Meal.at_prices(self, dishes: [Dish]) -> Meal {
  claim match (self, result) {
    (:picked(was), :picked(now)) | (:fallback(was), :fallback(now)) => {
      now == Dish { ..was, price: now.price }
        and dish_spelled_exactly(dishes, now.name)?.price == now.price
    }
    else => self is :missing and result is :missing
  }

  dish = @dish() else return :missing
  listed =
    dish_spelled_exactly(dishes, dish.name) else panic("a live town's dishes stay on its menu")
  priced = Dish { ..dish, price: listed.price }
  if self is :picked(_) { :picked(priced) } else { :fallback(priced) }
}

pub fn Meal.unpriced(self) -> Meal {
  match self {
    :picked(dish) => :picked(dish.unpriced())
    :fallback(dish) => :fallback(dish.unpriced())
    :missing => :missing
  }
}

pub fn Fallback.matches(self, dish: Dish) -> Bool { @labels.all(label => dish.counts_as(label)) }

// As in "any vegetarian, nut-free dish".
pub fn Fallback.description(self) -> Text {
  words = menu.Label.all.filter(label => @labels.has(label)).map(label => Text(label.word))
  if words.is_empty() { "any dish" } else { "any {words.join(", ")} dish" }
}

// `pick` is the name of a dish, which may have been respelled or taken off the menu since.
pub fn meal_for(dishes: [Dish], pick: Str?, fallback: Fallback?) -> Meal {
  spec has_pick = pick is some(name) and any dish in dishes { is_same_name(dish.name, name) }
  spec has_match = fallback is some(wanted) and any dish in dishes { suits(dish, wanted) }

  claim match result {
    :picked(dish) => dishes.has(dish) and pick is some(name) and is_same_name(dish.name, name)
    :fallback(dish) => not has_pick
      and fallback is some(wanted)
      and dishes.has(dish)
      and suits(dish, wanted)
      and every other in dishes {
        if suits(other, wanted) { dish.price <= other.price }
      }
    :missing => not has_pick and not has_match
  }

  // Of equally cheap dishes, a fallback gets the one that's first on the menu.
  claim if result is :fallback(dish) and fallback is some(wanted) {
    any at in 0..dishes.size {
      dishes[at] == dish and every earlier in dishes[..at] {
        if suits(earlier, wanted) { earlier.price > dish.price }
      }
    }
  }

  // Whatever the rule is, a vegetarian mustn't be sent meat that they didn't pick.
  claim if result is :fallback(dish)
      and fallback is some(wanted)
      and wanted.labels.has(:vegetarian) {
    dish.labels.has(:vegetarian) or dish.labels.has(:vegan)
  }

  if pick is some(name) and dish_in_any_spelling(dishes, name) is some(dish) {
    return :picked(dish)
  }

  wanted = fallback else return :missing
  matching = dishes.filter(dish => wanted.matches(dish))
  :fallback(matching.min_by(dish => dish.price) else return :missing)
}

// This says what matching means without calling the code that does it.
spec fn suits(dish: Dish, fallback: Fallback) -> Bool {
  every label in fallback.labels {
    dish.labels.has(label)
      or (dish.labels.has(:vegan) and (label == :vegetarian or label == :dairy_free))
  }
}

// Changing only how a menu's dishes are spelled changes nobody's meal, and nothing that's sold out.
pub proof fn spelling_changes_no_meal(
  was: [Dish],
  now: [Dish],
  sold_out: [menu.DishName],
  pick: Text?,
  fallback: Fallback?,
) {
  require is_respelling(was, now)

  spec before = meal_for(menu.dishes_left(was, sold_out), pick, fallback)
  spec after = meal_for(menu.dishes_left(now, sold_out), pick, fallback)
  claim every i, dish in was {
    menu.has_name(sold_out, dish.name) == menu.has_name(sold_out, now[i].name)
  }

  claim match (before, after) {
    (:picked(a), :picked(b)) | (:fallback(a), :fallback(b)) => is_respelled(a, b)
    else => before is :missing and after is :missing
  }

  filter_keeps_respelling(was, now, dish => not menu.has_name(sold_out, dish.name))
  (left, respelled) = (menu.dishes_left(was, sold_out), menu.dishes_left(now, sold_out))
  prove is_respelling(left, respelled)
  if fallback is some(wanted) {
    filter_keeps_respelling(left, respelled, dish => wanted.matches(dish))
  }
}

proof fn filter_keeps_respelling(was: [Dish], now: [Dish], keeps: fn(Dish) -> Bool) {
  require is_respelling(was, now) and every i, dish in was { keeps(dish) == keeps(now[i]) }

  claim is_respelling(was.filter(keeps), now.filter(keeps))

  if was.size > 0 {
    filter_keeps_respelling(was[..was.size - 1], now[..now.size - 1], keeps)
  }
}

spec fn is_respelled(was: Dish, now: Dish) -> Bool {
  now == Dish { ..was, name: now.name } and is_same_name(was.name, now.name)
}

spec fn is_respelling(was: [Dish], now: [Dish]) -> Bool {
  was.size == now.size and every i, dish in was { is_respelled(dish, now[i]) }
}
