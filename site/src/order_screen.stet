// A night's order, which a lead reads out to the restaurant.
import calls { Seen }
import icons { Icon }
import locale
import time { Date }
import ../../src/marks { Effect }
import ../../src/ticket { Ticket }
import ./mark_dialog { MarkDialog }
import ./open_order { OrderVisit, kept_look }
import ./order_changes { OrderChanges, never_phoned }
import ./order_lines { CopyButton, SlipLine, line_text, night_is_over, one_line }
import ./order_meals { has_changes }
import ./order_steps { OrderSteps }
import ./parts { SoldOutList, dollars, night_title }
import ./price_dialog { PriceDialog }

view OrderScreen(night: Date) at "/orders/{night}" in OrderVisit {
  live order = await Server.ticket.for_night(night)
  live look = kept_look(@order)

  <title>"Order for {@order.live_town.town}"</title>
  <header>
    <hgroup><h1>"Order for {@order.live_town.town}"</h1><p>{night_title(night)}</p></hgroup>
    <div class="row screen-only">
      <CopyButton label="Copy" text={as_text(@order)} done="The order has been copied."/>
      <button class="ghost" on.click={Window.print()}><Icon name={icons.printer}/>"Print"</button>
    </div>
  </header>
  if @order.is_tonight {
    <MenuActions order={@order} on.mark={await @look.save_mark(value)}/>
  }
  <div class="with-aside">
    <div class="stack">
      if has_changes(@order) {
        <OrderChanges order={@order} on.phoned={await @look.save_tap(:phoned)}/>
      }
      <Slip order={@order}/>
    </div>
    if @order.is_tonight {
      <OrderSteps
        live_town={@order.live_town}
        town={@order.town}
        on.tap={await @look.save_tap(value)}
      />
    } else if not @order.live_town.is_placed {
      <p class="alert warning">"This order was never marked as placed."</p>
    }
  </div>
}

// This is above the order, so that it's in reach on a phone however long that is.
view MenuActions(order: Ticket, on.mark: Seen<Effect>) {
  var is_marking = false
  var is_pricing = false

  <div class="row screen-only">
    <button on.click={@is_marking = true}>
      <Icon name={icons.ban}/>"Mark a dish sold out or back"
    </button>
    <button on.click={@is_pricing = true}><Icon name={icons.dollar_sign}/>"Correct a price"</button>
    <SoldOutList town={order.town}/>
  </div>
  if @is_marking {
    <MarkDialog
      town={order.town}
      ordered={order.lines.map(it => copy it.dish)}
      on.mark={await on.mark(value)}
      on.close={@is_marking = false}
    />
  }
  if @is_pricing {
    <PriceDialog order={order} on.close={@is_pricing = false}/>
  }
}

view Slip(order: Ticket) {
  live missing = order.live_town.missing

  <article class="card slip">
    <hgroup><h2>{order.live_town.restaurant}</h2><p>{order.town.listing.phone}</p></hgroup>
    if not order.is_tonight { <p class="alert warning" role="alert">{night_is_over}</p> }
    if has_changes(order) {
      <p class="muted">"This is the whole order, with those changes made."</p>
    }
    <ul>
      for line in order.lines {
        <SlipLine dish={line.dish} eaters={line.eaters}>
          <span class="number">{dollars(line.cost)}</span>
        </SlipLine>
      }
    </ul>
    <p class="total">
      <span>"{meal_count(order)}, before tax and tip"</span>
      <strong class="number">{dollars(order.total)}</strong>
    </p>
    if not @missing.is_empty() {
      <p class="alert danger">"Missing: nothing is ordered for {locale.list(@missing)}."</p>
    }
  </article>
}

fn meal_count(order: Ticket) -> Text {
  order.lines.sum(line => line.eaters.size).with_noun("meal", "meals")
}

fn as_text(order: Ticket) -> Text {
  var text = one_line("Order for {order.live_town.restaurant}, {order.live_town.town}") + "\n"
  if not order.is_tonight { text.add("{night_is_over}\n") }
  if not order.is_tonight and has_changes(order) { text.add("{never_phoned}\n") }
  for line in order.lines { text.add("{line_text(line.dish, line.eaters)}\n") }
  text + "{meal_count(order)}, {dollars(order.total)} before tax and tip"
}
