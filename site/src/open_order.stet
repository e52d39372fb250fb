// Keeps a lead's look at an order for as long as they stay at its address, and saves what they do
// there. calls.deciding_on won't do, since it forgets a change with time, with the lead's own
// saves, and when its view goes.
import calls { Seen }
import router
import time { Date }
import ../../src/marks { Effect }
import ../../src/orders
import ../../src/ticket { Ticket }
import ./look { Look, Tap }
import ./shell { Shell }

// While this is none, the next order that's drawn is a fresh look.
var kept: Look? = none

// Back shows an order as it last was, and then starts its screen over if it has changed. While this
// is true, that counts as a fresh look too.
var is_coming_back = false

// A working signal replaces the old order sooner than this, and nobody could read one out in less.
// If it's slower, as with no signal, they may have passed the old one on.
const too_brief_to_read = 2s

// This stays while the order's screen gives way to "There's no order".
pub view OrderVisit(night: Date, children: view()) at "/orders/{night}" in Shell {
  task visit {
    @kept = none
    @is_coming_back = router.arrival is :back_forward
    await sleep(too_brief_to_read)
    @is_coming_back = false
  }

  children()
}

// Follows `order` as it's drawn, and sends the lead's saves with what they've read of it.
pub helper kept_look(order: Ticket) {
  live current = @kept else Look(order)

  task start_over {
    if @is_coming_back { @kept = none }
  }

  task follow {
    restart on order, @kept

    @kept = @current.after_drawing(order)
  }

  pub fn save_tap(tap: Tap) {
    look = @current

    // allow(unchecked-edit): this is the edition that they read, and not the one that's drawn.
    seen = Seen.of(look.edition(order, tap))
    await Server.orders.set_placed(seen, tap is not :canceled) catch error {
      // They're asked to look again, at the order that came with the refusal.
      if error.code == "changed_elsewhere" { @kept = none }
      fail error
    }

    @kept = look.after_saving(order, tap)
  }

  pub fn save_mark(seen: Seen<Effect>) {
    look = @current
    await Server.marks.confirm(seen)
    if not seen.value.moves.is_empty() { @kept = look.after_own_move() }
  }
}
