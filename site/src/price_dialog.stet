// A lead corrects a price, perhaps with the kitchen on the line.
import calls
import widgets/dialog
import widgets/toasts
import ../../share/menu { Dish, DishName, Price, dish_spelled_exactly }
import ../../src/prices { Quote }
import ../../src/ticket { Ticket }
import ./dish_list { DishList, DishTitle }
import ./layout { Field }
import ./parts { dollars }

pub view PriceDialog(order: Ticket, on.close) {
  var name: DishName? = none

  <dialog.Dialog
    class="pricing"
    aria-label="Prices in {order.live_town.town}"
    on.close={on.close()}
  >
    if @name is some(name) and dish_spelled_exactly(order.town.listing.menu, name) is some(dish) {
      <PriceForm quote={quote_of(order, dish)} on.cancel={@name = none} on.done={on.close()}/>
    } else {
      <DishList
        town={order.town}
        ordered={order.lines.map(it => copy it.dish)}
        on.close={on.close()}
      >
        view row(dish) {
          <button
            class="plain"
            aria-label="Correct {dish.name}, listed at {dollars(dish.price)}"
            on.click={@name = dish.name}
          >
            <DishTitle name={dish.name} is_sold_out={order.town.sold_out.has(dish.name)}/>
            <small class="number">{dollars(dish.price)}</small>
          </button>
        }
      </DishList>
    }
  </dialog.Dialog>
}

fn quote_of(order: Ticket, dish: Dish) -> Quote {
  Quote {
    night: order.live_town.night,
    order_id: order.live_town.order_id,
    dish: dish.name,
    price: dish.price,
    corrections: order.corrections.get(dish.name) else 0,
  }
}

// This follows other people's corrections while it's open. After one, the next press is stopped
// once. The field starts blank, so that there's nothing to delete on a phone.
view PriceForm(quote: Quote, on.cancel, on.done) {
  live decision = calls.deciding_on(quote)

  fn save(price: Price) {
    await Server.prices.correct(@decision.seen, price)
    toasts.show("{quote.dish} is now {dollars(price)}.", kind: :success)
    await on.done()
  }

  <form data-never-store="" on.submit={await save(form)}>
    <hgroup><h2>{quote.dish}</h2><p>"It's listed at {dollars(quote.price)}."</p></hgroup>
    <Field
      label="New price"
      name="price"
      inputmode="decimal"
      autocomplete="off"
      autofocus
      required
    />
    <footer>
      <button type="button" class="ghost" on.click={on.cancel()}>"Not now"</button>
      <button class="primary">"Save the price"</button>
    </footer>
  </form>
}
