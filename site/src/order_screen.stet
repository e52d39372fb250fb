// A night's order, which a lead reads out to the restaurant.
import icons { Icon }
import locale
import time { Date }
import unicode
import widgets/toasts
import ../../src/ticket { Line, Ticket }
import ./mark_dialog { MarkDialog }
import ./order_steps { OrderSteps }
import ./parts { LabelWarning, SoldOutList, dollars, night_title, no_longer_marked }
import ./shell { Shell }

const night_is_over = "This night is over, so kitchen notes and label warnings are no longer shown."

view OrderScreen(night: Date) at "/orders/{night}" in Shell {
  live order = await Server.ticket.for_night(night)

  action copy_text() {
    skip if running

    if await Clipboard.write(as_text(@order)) {
      toasts.show("The order has been copied.", kind: :success)
    } else {
      toasts.show("This browser wouldn't copy the order.", kind: :error)
    }
  }

  <title>"Order for {@order.live_town.town}"</title>
  <header>
    <hgroup><h1>"Order for {@order.live_town.town}"</h1><p>{night_title(night)}</p></hgroup>
    <div class="row screen-only">
      <button class="ghost" on.click={copy_text()}><Icon name={icons.clipboard}/>"Copy"</button>
      <button class="ghost" on.click={Window.print()}><Icon name={icons.printer}/>"Print"</button>
    </div>
  </header>
  if @order.is_tonight { <Marking order={@order}/> }
  <div class="with-aside">
    <Slip order={@order}/>
    if @order.is_tonight {
      <OrderSteps live_town={@order.live_town} revision={@order.revision} town={@order.town}/>
    } else if not @order.live_town.is_placed {
      <p class="alert warning">"This order was never marked as placed."</p>
    }
  </div>
}

// This is above the order, so that it's in reach on a phone however long that is.
view Marking(order: Ticket) {
  var is_open = false

  <div class="row screen-only">
    <button on.click={@is_open = true}>
      <Icon name={icons.ban}/>"Mark a dish sold out or back"
    </button>
    <SoldOutList town={order.town}/>
  </div>
  if @is_open {
    <MarkDialog
      town={order.town}
      ordered={order.lines.map(it => copy it.dish)}
      on.close={@is_open = false}
    />
  }
}

view Slip(order: Ticket) {
  live missing = order.live_town.missing

  <article class="card slip">
    <hgroup><h2>{order.live_town.restaurant}</h2><p>{order.town.listing.phone}</p></hgroup>
    if not order.is_tonight { <p class="alert warning" role="alert">{night_is_over}</p> }
    <ul>
      for line in order.lines { <SlipLine line={line}/> }
    </ul>
    <p class="total">
      <span>"{meal_count(order)}, before tax and tip"</span>
      <strong class="number">{dollars(order.total)}</strong>
    </p>
    if not @missing.is_empty() {
      <p class="alert danger">"Missing: nothing is ordered for {locale.list(@missing)}."</p>
    }
  </article>
}

view SlipLine(line: Line) {
  live names =
    line.eaters.map(it => if it.is_fallback { "{it.name} (fallback)" } else { "{it.name}" })

  <li>
    <span class="quantity">"{line.eaters.size}×"</span>
    <div>
      <strong>{line.dish}</strong>
      <small>{@names.join(", ")}</small>
      for eater in line.eaters {
        if not eater.note.is_empty() { <p class="kitchen-note">"{eater.name}: {eater.note}"</p> }
        <LabelWarning subject="{eater.name}'s pick" lost_labels={eater.lost_labels}/>
      }
    </div>
    <span class="number">{dollars(line.cost)}</span>
  </li>
}

fn meal_count(order: Ticket) -> Text {
  order.lines.sum(line => line.eaters.size).with_noun("meal", "meals")
}

// For a text message to the restaurant, which needn't know whose each note or warning is.
fn as_text(order: Ticket) -> Text {
  var text = one_line("Order for {order.live_town.restaurant}, {order.live_town.town}") + "\n"
  if not order.is_tonight { text.add("{night_is_over}\n") }
  for line in order.lines {
    text.add("{line.eaters.size} x {one_line(line.dish)}\n")
    for eater in line.eaters {
      note = one_line(eater.note)
      if not note.is_empty() { text.add("  - for one: {note}\n") }
      if not eater.lost_labels.is_empty() {
        text.add("  - for one: {no_longer_marked(eater.lost_labels)}\n")
      }
    }
  }

  text + "{meal_count(order)}, {dollars(order.total)} before tax and tip"
}

// What follows a line break would read as another dish.
fn one_line(text: Str) -> Text { unicode.words(text).join(" ") }
