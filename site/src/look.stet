// What a lead can be taken to have read of an open order. Their screen updates itself, so that may
// be older than what it shows.
import ../../src/orders { Edition }
import ../../src/ticket { Line, Ticket }
import ./order_changes { has_changes }

pub type Tap = placed | phoned | canceled

pub type Look {
  order_id: Text,
  revision: Int,
  list_revision: Int? = none,  // That of the first list of changes that they've been shown since.
  meals: List<(Text, Text)>? = none,  // As last drawn, unless the order had changed by then.
  is_placed: Bool,
  has_had_both_buttons: Bool = false,  // Those are "placed" and "canceled".
}

pub fn Look.new(order: Ticket) -> Look {
  Look {
    order_id: order.live_town.order_id,
    revision: order.revision,
    is_placed: order.live_town.is_placed,
  }.after_drawing(order)
}

// What to send with a tap. The server refuses it unless that's the order as it stands.
pub fn Look.edition(self, order: Ticket, tap: Tap) -> Edition {
  Edition {
    night: order.live_town.night,
    order_id: @order_id,
    revision: if tap is :phoned { @list_revision else @revision } else { @revision },
    is_placed: tap is :phoned or @is_placed,
  }
}

// Being drawn doesn't make an order read, but a lead can't miss a list or a button that's new.
pub fn Look.after_drawing(self, order: Ticket) -> Look {
  claim result.order_id == @order_id and result.revision == @revision
  claim @list_revision is none or result.list_revision == @list_revision

  var look = copy self
  if order.live_town.is_placed != @is_placed and not @has_had_both_buttons {
    look.is_placed = order.live_town.is_placed
    look.has_had_both_buttons = true
  }

  if @list_revision is not none { return look }
  if has_changes(order) {
    // A list only stands for all that's new if it starts from the order that they read.
    look.list_revision = if @meals == told_meals(order) { order.revision } else { @revision }
  } else {
    look.meals = if order.revision == @revision { meals_on(order.lines) } else { none }
  }

  look
}

// They were shown who their own mark would move, so it counts as read, unlike any before it.
pub fn Look.after_own_move(self) -> Look {
  Look { ..self, revision: @revision + 1, list_revision: @list_revision.map(it => it + 1) }
}

// `order` is what was drawn when they tapped.
pub fn Look.after_saving(self, order: Ticket, tap: Tap) -> Look {
  Look {
    order_id: @order_id,
    revision: @edition(order, tap).revision,
    meals: meals_on(order.lines),
    is_placed: tap is not :canceled,
    has_had_both_buttons: @has_had_both_buttons or tap is not :phoned,
  }
}

// Each meal's person and dish.
fn meals_on(lines: [Line]) -> List<(Text, Text)> {
  lines.flat_map(line => line.eaters.map(it => (copy it.id, copy line.dish))).sorted()
}

fn told_meals(order: Ticket) -> List<(Text, Text)> {
  added = Set.of(meals_on(order.changes.to_add))
  (
    meals_on(order.lines).filter(it => not added.has(it)) + meals_on(order.changes.to_cancel)
  ).sorted()
}
