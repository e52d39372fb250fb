// What the page works out from an order about who gets what.
import ../../src/changes { Change }
import ../../src/eaters { Eater }
import ../../src/ticket { Ticket }

// Each meal's person and dish. An order's are sorted, so that two can be compared.
pub type Meals = List<(Text, Text)>

pub fn has_changes(order: Ticket) -> Bool {
  not order.changes.to_cancel.is_empty() or not order.changes.to_add.is_empty()
}

pub fn meals_in(order: Ticket) -> Meals {
  order.lines.flat_map(line => meals_of(line.dish, line.eaters)).sorted()
}

// What the kitchen was last told, which is the order with its changes undone.
pub fn told_meals(order: Ticket) -> Meals {
  added = Set.of(meals_on(order.changes.to_add))
  unchanged = meals_in(order).filter(it => not added.has(it))
  (unchanged + meals_on(order.changes.to_cancel)).sorted()
}

fn meals_on(changes: [Change]) -> Meals { changes.flat_map(it => meals_of(it.dish, it.eaters)) }

fn meals_of(dish: Str, eaters: [Eater]) -> Meals { eaters.map(it => (copy it.id, Text(dish))) }
