// A lead marks a dish as sold out, or as back, perhaps with the kitchen on the line.
import calls { Seen }
import locale
import widgets/dialog
import ../../src/marks { Effect, Mark }
import ../../src/outlook { Outlook }
import ./dish_list { DishList, DishTitle }
import ./parts { LabelWarning }

// `ordered` has the names of the dishes in the live order. `on.mark` saves the mark.
pub view MarkDialog(town: Outlook, ordered: List<Text>, on.mark: Seen<Effect>, on.close) {
  var mark: Mark? = none

  <dialog.Dialog class="marking" aria-label="Sold out in {town.listing.town}" on.close={on.close()}>
    if @mark is some(mark) {
      <Question
        mark={mark}
        on.cancel={@mark = none}
        on.confirm={
          await on.mark(value)
          on.close()
        }
      />
    } else {
      <DishList town={town} ordered={ordered} on.close={on.close()}>
        view row(dish) {
          is_sold_out = town.sold_out.has(dish.name)
          <button
            class="plain"
            aria-label="Mark {dish.name} as {stock_word(not is_sold_out)}"
            on.click={@mark = Mark {
              town_id: town.id,
              dish: dish.name,
              is_sold_out: not is_sold_out,
            }}
          >
            <DishTitle name={dish.name} is_sold_out={is_sold_out}/>
            <small>"Mark as {stock_word(not is_sold_out)}"</small>
          </button>
        }
      </DishList>
    }
  </dialog.Dialog>
}

fn stock_word(is_sold_out: Bool) -> Text {
  if is_sold_out { "sold out" } else { "back" }
}

view Question(mark: Mark, on.cancel, on.confirm: Seen<Effect>) {
  live effect = Server.marks.preview(mark)

  // The focus starts here, and not on a button, so that a long list is read from its top.
  <h2 tabindex="-1" autofocus>"Mark {mark.dish} as {stock_word(mark.is_sold_out)}?"</h2>
  if @effect is some(effect) {
    <Confirmation effect={effect} on.cancel={on.cancel()} on.confirm={await on.confirm(value)}/>
  } else {
    if @effect.failure is some(error) {
      <p class="alert danger" role="alert">{error.message}</p>
    } else {
      <p class="muted" role="status">"Seeing who would get what…"</p>
    }
    <footer><button class="ghost" on.click={on.cancel()}>"Not now"</button></footer>
  }
}

// This follows other people's changes while it's open. After one, the next press is stopped once.
view Confirmation(effect: Effect, on.cancel, on.confirm: Seen<Effect>) {
  live decision = calls.deciding_on(effect)

  <form on.submit={await on.confirm(@decision.seen)}>
    if effect.moves.is_empty() { <p>"Nobody's dinner would change."</p> }
    <ul class="moves">
      for it in effect.moves.sorted_by(it => it.name[..]) {
        dish = it.dish else continue
        <li>
          <p>"{it.name} would get "<strong>{dish}</strong>"."</p>
          <LabelWarning subject="{it.name}'s pick" lost_labels={it.lost_labels}/>
        </li>
      }
    </ul>
    if effect.unfed.is_empty() {
      <p class="alert success">"Everyone would be fed."</p>
    } else {
      <p class="alert danger">"{locale.list(effect.unfed)} would go unfed."</p>
    }
    <footer>
      <button type="button" class="ghost" on.click={on.cancel()}>"Not now"</button>
      <button class="primary">"Yes, it's {stock_word(effect.mark.is_sold_out)}"</button>
    </footer>
  </form>
}
