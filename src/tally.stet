// Turns what each person gets into what the restaurant is asked for.
import ../share/meals { Serving }
import ../share/menu { Dish, Usd }

pub data Group { dish: Dish, servings: List<Serving> }

pub fn by_dish(servings: [Serving]) -> List<Group> {
  // Nobody's dish is left off, or is ordered on two lines.
  claim every serving in servings {
    if serving.meal.dish() is some(dish) {
      any group in result { group.dish == dish }
    }
  }

  claim every i in 0..result.size {
    every j in 0..i { result[i].dish != result[j].dish }
  }

  // A line is for just those who get its dish, and there's at least one of them.
  claim every group in result {
    not group.servings.is_empty()
      and group.servings == servings.filter(serving => serving.meal.dish() == group.dish)
  }

  claim every group in result {
    cents(group.servings) == group.dish.price.units * group.servings.size
  }

  // So the lines add up to the whole order, in meals and in cost.
  claim result.sum(group => group.servings.size) == servings.count(it => it.meal is not :missing)
  claim result.sum(group => cents(group.servings)) == cents(servings)

  var dishes = List<Dish>()
  for serving in servings {
    if serving.meal.dish() is some(dish) and not dishes.has(dish) { dishes.push(dish) }
  }

  groups = dishes.map(dish => Group {
    dish,
    servings: servings.filter(serving => serving.meal.dish() == dish),
  })

  prove every it in servings {
    if it.meal.dish() is some(dish) { dishes.has(dish) }
  }

  // Each dish came from a serving, so no group is empty.
  prove every dish in dishes {
    any it in servings { it.meal.dish() == dish }
  }

  proof adds_up_by_dish(servings, dishes, _ => 1)
  prove groups.sum(group => group.servings.size)
    == dishes.sum(dish => servings.filter(it => it.meal.dish() == dish).sum(_ => 1))
  proof adds_up_by_dish(servings, dishes, price_of)
  prove groups.sum(group => cents(group.servings))
    == dishes.sum(dish => servings.filter(it => it.meal.dish() == dish).sum(price_of))
  groups
}

pub fn total(servings: [Serving]) -> Usd {
  claim result.units == cents(servings)

  servings.sum(serving => Usd(serving.meal.dish()?.price else 0.00))
}

pub spec fn cents(servings: [Serving]) -> Int { servings.sum(price_of) }

spec fn price_of(serving: Serving) -> Int {
  match serving.meal {
    :picked(dish) | :fallback(dish) => dish.price.units
    :missing => 0
  }
}

// Adding up one dish at a time counts each serving of those dishes once.
proof fn adds_up_by_dish(servings: [Serving], dishes: [Dish], amount: fn(Serving) -> Int) {
  require every i in 0..dishes.size {
    every j in 0..i { dishes[i] != dishes[j] }
  }

  claim dishes.sum(dish => servings.filter(it => it.meal.dish() == dish).sum(amount))
    == servings.sum(it => if it.meal.dish() is some(dish) and dishes.has(dish) {
      amount(it)
    } else {
      0
    })

  if dishes.size > 0 { adds_up_by_dish(servings, dishes[..dishes.size - 1], amount) }
}
