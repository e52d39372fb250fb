// What the page works out from an order about who gets what.
import ../../src/ticket { Line, Ticket }

// Each meal's person and dish, sorted so that two lists can be compared.
pub type Meals = List<(Text, Text)>

pub fn has_changes(order: Ticket) -> Bool {
  not order.changes.to_cancel.is_empty() or not order.changes.to_add.is_empty()
}

pub fn meals_in(order: Ticket) -> Meals { meals_on(order.lines) }

// What the kitchen was last told, which is the order with its changes undone.
pub fn told_meals(order: Ticket) -> Meals {
  added = Set.of(meals_on(order.changes.to_add))
  unchanged = meals_in(order).filter(it => not added.has(it))
  (unchanged + meals_on(order.changes.to_cancel)).sorted()
}

fn meals_on(lines: [Line]) -> Meals {
  lines.flat_map(line => line.eaters.map(it => (copy it.id, copy line.dish))).sorted()
}
