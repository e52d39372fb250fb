// What a lead does with tonight's order: phone it in, or call the town off.
import calls
import icons { Icon }
import router
import unicode
import widgets/dialog
import ../../src/orders
import ../../src/outlook { LiveTown, Outlook }
import ./look { Tap }
import ./parts { Deadline }

pub view OrderSteps(live_town: LiveTown, town: Outlook, on.tap: Tap) {
  live decision = calls.deciding_on(live_town)
  live number = dialable(town.listing.phone)

  action mark_canceled() {
    skip if running

    question = "Has {live_town.restaurant} canceled the order?"
    detail = "Phone them first, or they'll still cook it. You can then choose another town."
    if await dialog.confirm(question, detail, accept: "Yes, it's canceled") {
      await on.tap(:canceled)
    }
  }

  action call_off() {
    skip if running

    detail = "Its order will be thrown away, and the crew can change their picks again."
    question = "Call off {live_town.town}?"
    if await dialog.confirm(question, detail, accept: "Call it off", is_destructive: true) {
      await Server.orders.call_off(@decision.seen)
      router.replace("/towns")
    }
  }

  <aside class="card stack order-steps screen-only">
    if live_town.is_placed {
      <h2 class="success"><Icon name={icons.circle_check}/>"The order is placed"</h2>
      <p class="muted">"The crew can see that dinner is on its way."</p>
    } else {
      <h2><Icon name={icons.phone}/>"Phone it in"</h2>
      <Deadline town={town}/>
    }
    if not @number.is_empty() {
      <a class="button" href="tel:{@number}">"Phone {town.listing.phone}"</a>
    }
    if live_town.is_placed {
      <button class="ghost" on.click={mark_canceled()}>"It's been canceled"</button>
    } else {
      <button class="primary" on.click={await on.tap(:placed)}>"I've placed the order"</button>
      <button class="ghost" on.click={call_off()}>"Call off and reopen picks"</button>
    }
  </aside>
}

// The ten digits of the first whole US number in `phone`, without any extension or remark. It's
// blank if there's none.
fn dialable(phone: Str) -> Text {
  for part in unicode.split_where(phone, c => not may_be_in_number(c)) {
    var digits = ""
    for group in unicode.split_where(part, c => not c.is_digit()) {
      digits.add(group)
      number = digits.strip_prefix("1") else digits

      // A number ends with four digits in a row, so "555-0142 (365 days)" isn't one.
      if number.size == 10 and group.size >= 4 { return number }
    }
  }

  ""
}

fn may_be_in_number(c: Char) -> Bool {
  c.is_digit() or c.is_space() or c is '(' | ')' | '.' | '-' | '‐'..='—'
}
