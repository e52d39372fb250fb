// Turns what each person gets into what the restaurant is asked for.
import ../share/meals { Serving }
import ../share/menu { Dish, Usd }

pub data Group { dish: Dish, servings: List<Serving> }

pub fn by_dish(servings: [Serving]) -> List<Group> {
  // Nobody's dish is left off, or is ordered on two lines.
  claim every serving in servings {
    if serving.meal.dish() is some(dish) {
      any group in result { group.dish == dish }
    }
  }

  claim every i in 0..result.size {
    every j in 0..i { result[i].dish != result[j].dish }
  }

  // A line is for just those who get its dish, and there's at least one of them.
  claim every group in result {
    not group.servings.is_empty()
      and group.servings == servings.filter(serving => serving.meal.dish() == group.dish)
  }

  var dishes = List<Dish>()
  for serving in servings {
    if serving.meal.dish() is some(dish) and not dishes.has(dish) { dishes.push(dish) }
  }

  dishes.map(dish => Group {
    dish,
    servings: servings.filter(serving => serving.meal.dish() == dish),
  })
}

pub fn total(servings: [Serving]) -> Usd {
  servings.sum(serving => Usd(serving.meal.dish()?.price else 0.00))
}
