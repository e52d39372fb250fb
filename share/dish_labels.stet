// Which labels have been taken off a town's dishes. A form that was begun earlier may still have
// them, however it's merged with what has been saved since.
import unicode
import ./menu { Dish, Label }

// One label of one dish. A form may know that dish by its row or by its name.
pub data DishLabel { row: Int, name_key: Text, label: Label }

pub fn DishLabel.is_among(self, others: [DishLabel]) -> Bool {
  others.any(it => it.label == @label and (it.row == @row or it.name_key == @name_key))
}

pub fn of_dish(row: Int, name: Str, labels: [Label]) -> List<DishLabel> {
  name_key = unicode.name_key(name)
  labels.map(label => DishLabel { row, name_key, label })
}

fn on_menu(dishes: [Dish]) -> List<DishLabel> {
  claim every dish in dishes {
    every label in dish.labels {
      result.has(DishLabel { row: dish.id, name_key: unicode.name_key(dish.name), label })
    }
  }

  claim every it in result {
    any dish in dishes {
      it.row == dish.id and it.name_key == unicode.name_key(dish.name) and dish.labels.has(it.label)
    }
  }

  dishes.flat_map(dish => of_dish(dish.id, dish.name, dish.labels))
}

// What's off once a menu has been changed from `was` to `now`, if `earlier` was off before. To
// remove a dish isn't to take its labels off.
pub fn taken_off(earlier: [DishLabel], was: [Dish], now: [Dish]) -> List<DishLabel> {
  // Each label that a dish has lost is off, whether the dish has kept its row or its name.
  claim every before in was {
    every after in now {
      if before.id == after.id or unicode.name_key(before.name) == unicode.name_key(after.name) {
        every label in before.labels {
          has_label(now, before, label) or is_off(result, before, label)
        }
      }
    }
  }

  // It stays off until it's put back, and no longer.
  claim every it in earlier { result.has(it) or it.is_among(on_menu(now)) }
  claim every dish in now {
    every label in dish.labels { not is_off(result, dish, label) }
  }

  (rows, names) = (now.map(it => it.id), now.map(it => unicode.name_key(it.name)))
  of_kept_dishes = on_menu(was).filter(it => rows.has(it.row) or names.has(it.name_key))
  still_on = on_menu(now)
  off = (earlier + of_kept_dishes).filter(it => not it.is_among(still_on))
  prove every dish in was {
    every label in dish.labels {
      it = DishLabel { row: dish.id, name_key: unicode.name_key(dish.name), label }
      if rows.has(it.row) or names.has(it.name_key) { off.has(it) or has_label(now, dish, label) }
    }
  }

  off
}

spec fn has_label(dishes: [Dish], dish: Dish, label: Label) -> Bool {
  any it in dishes {
    it.labels.has(label)
      and (it.id == dish.id or unicode.name_key(it.name) == unicode.name_key(dish.name))
  }
}

spec fn is_off(off: [DishLabel], dish: Dish, label: Label) -> Bool {
  any it in off {
    it.label == label and (it.row == dish.id or it.name_key == unicode.name_key(dish.name))
  }
}
