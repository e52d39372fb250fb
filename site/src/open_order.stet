// Keeps a lead's look at an order for as long as they stay at its address, and saves what they do
// there. calls.deciding_on won't do, since it forgets a change with time, with the lead's own
// saves, and when its view goes.
import calls { Seen }
import router
import time { Date }
import ../../src/marks { Effect }
import ../../src/orders
import ../../src/ticket { Ticket }
import ./look { Look, Tap }
import ./shell { Shell }

// While this is none, the next order that's drawn is a fresh look.
var kept: Look? = none

// Back shows an order as it last was, and then starts its screen over if it has changed. If that's
// slow to come, as with no signal, they may have read out the old one.
var is_coming_back = false

// This stays while the order's screen gives way to "There's no order".
pub view OrderVisit(night: Date, children: view()) at "/orders/{night}" in Shell {
  task visit {
    @kept = none
    @is_coming_back = router.arrival is :back_forward
    await sleep(2s)
    @is_coming_back = false
  }

  children()
}

pub helper reading(order: Ticket) {
  live current = @kept else Look(order)

  task start_over {
    if @is_coming_back { @kept = none }
  }

  task follow {
    restart on order, @kept

    @kept = @current.after_drawing(order)
  }

  pub fn record(tap: Tap) {
    look = @current

    // allow(unchecked-edit): this is the edition that they read, and not the one that's drawn.
    seen = Seen.of(look.edition(order, tap))
    await Server.orders.set_placed(seen, tap is not :canceled) catch error {
      // They're asked to look again, at the order that came with the refusal.
      if error.code == "changed_elsewhere" { @kept = none }
      fail error
    }

    @kept = look.after_saving(order, tap)
  }

  pub fn mark(seen: Seen<Effect>) {
    look = @current
    await Server.marks.confirm(seen)
    if not seen.value.moves.is_empty() { @kept = look.after_own_move() }
  }
}
