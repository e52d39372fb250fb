// What a lead can be taken to have read of an open order. Their screen updates itself, so that may
// be older than what it shows. A tap sends what they've read, and the server refuses it unless
// that's the order as it stands.
import ../../src/orders { Edition }
import ../../src/ticket { Ticket }
import ./order_meals { Meals, has_changes, meals_in, told_meals }

pub type Tap = placed | phoned | canceled

// They've read the dishes of this order at this revision.
pub type Look { order_id: Text, revision: Int, news: News, placing: Placing }

// What their screen has shown of those dishes since then.
type News =
  // It still has the meals that they read.
  | nothing(meals: Meals)
  // Some have changed with no list to say so, which they may have missed.
  | unlisted_change
  // It has a list of changes, which they can't miss. Phoning those in tells the kitchen the order
  // as it was at this revision. They may miss a later change to the list.
  | list(revision: Int)

// Whether they take the order to be placed, which they can tell by its button.
type Placing =
  // They've only had one of "placed" and "canceled", so they'd notice if the other appeared.
  | had_one_button(is_placed: Bool)
  // They've had both, so another lead could bring either back without their noticing.
  | had_both_buttons(is_placed: Bool)

pub fn Look.new(order: Ticket) -> Look {
  Look {
    order_id: order.live_town.order_id,
    revision: order.revision,
    news: if has_changes(order) { :list(order.revision) } else { :nothing(meals_in(order)) },
    placing: :had_one_button(order.live_town.is_placed),
  }
}

// What to send with a tap on `order`.
pub fn Look.edition(self, order: Ticket, tap: Tap) -> Edition {
  (:had_one_button(is_placed) | :had_both_buttons(is_placed)) = @placing
  Edition {
    night: order.live_town.night,
    order_id: @order_id,
    revision: @revision_told_by(tap),
    is_placed: is_placed or tap is :phoned,  // Only a placed order has changes to phone.
  }
}

fn Look.revision_told_by(self, tap: Tap) -> Int {
  if tap is :phoned and @news is :list(listed) { listed } else { @revision }
}

// Being drawn doesn't make an order read, but a lead can't miss a list or a button that's new.
pub fn Look.after_drawing(self, order: Ticket) -> Look {
  claim result.order_id == @order_id and result.revision == @revision
  claim @news is not :list(_) or result.news == @news

  is_placed = order.live_town.is_placed
  has_new_button = @placing == :had_one_button(not is_placed)
  Look {
    ..self,
    news: @news_in(order),
    placing: if has_new_button { :had_both_buttons(is_placed) } else { @placing },
  }
}

fn Look.news_in(self, order: Ticket) -> News {
  if @news is :list(_) { return @news }
  if not has_changes(order) {
    return if order.revision == @revision { :nothing(meals_in(order)) } else { :unlisted_change }
  }

  // A list only stands for all that's new if it starts from the meals that they read.
  has_all_news = @news is :nothing(meals) and meals == told_meals(order)
  :list(if has_all_news { order.revision } else { @revision })
}

// They were shown who their own mark would move, so it counts as read. The server adds exactly 1 to
// the revision for a mark that moves anyone, as `dinners.order_with_marks` claims. So adding 1 here
// keeps up with their own mark, and still falls short if another lead has moved someone too.
pub fn Look.after_own_move(self) -> Look {
  news: News = if @news is :list(listed) { :list(listed + 1) } else { @news }
  Look { ..self, revision: @revision + 1, news }
}

// The server has accepted their tap on `order`, so that's what they've now read.
pub fn Look.after_saving(self, order: Ticket, tap: Tap) -> Look {
  Look {
    order_id: @order_id,
    revision: @revision_told_by(tap),
    news: :nothing(meals_in(order)),
    placing: match (tap, @placing) {
      (:phoned, :had_one_button(_)) => :had_one_button(true)
      else => :had_both_buttons(tap is not :canceled)
    },
  }
}
