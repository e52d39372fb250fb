// One town's menu, from which someone picks their meal.
import icons { Icon }
import ../../share/menu { Dish, Label }
import ../../src/picks { MyTown }
import ./parts { Deadline, Headcount, dollars, no_longer_marked }

// `is_counted` is false for someone who is off the road, or isn't in the live order.
pub view TownMenu(mine: MyTown, is_counted: Bool, may_pick: Bool, is_frozen: Bool) {
  live town = mine.town
  live is_locked = not may_pick or @town.minutes_left == 0

  // A pick shows at once, and goes back if it can't be saved.
  live saving = Server.picks.set.pending_for(@town.id)
  live picked: Text? = if @saving is some(call) { call.dish?.name } else { mine.picked }

  <header class="menu-header">
    <hgroup><h2>{@town.listing.restaurant}</h2><Deadline town={@town}/></hgroup>
    if is_frozen {
      <span class="badge"><Icon name={icons.lock}/>"Frozen"</span>
    }
  </header>
  <PickWarning mine={mine} is_counted={is_counted} is_locked={@is_locked}/>
  <fieldset
    class="dishes"
    class.warned={not mine.lost_labels.is_empty()}
    aria-label="Your pick in {@town.listing.town}"
    disabled={@is_locked}
  >
    for dish in @town.listing.menu key dish.name {
      <DishRow
        dish={dish}
        is_picked={@picked == dish.name}
        is_fallback={mine.meal == :fallback(dish)}
        is_sold_out={@town.sold_out.has(dish.name)}
        on.pick={Server.picks.set(@town.id, dish)}
      />
    }
  </fieldset>
  if @picked is not none and not @is_locked {
    <div class="row">
      <button class="small" on.click={Server.picks.set(@town.id, none)}>"Clear my pick"</button>
      <span class="muted" role="status">
        if @saving is none { "Saved" } else { "Saving…" }
      </span>
    </div>
  }
  if not is_frozen { <Headcount town={@town}/> }
}

// The name of their pick, if that has sold out.
pub fn sold_out_pick(mine: MyTown) -> Text? {
  name = try mine.picked
  if mine.town.sold_out.any(it => it == name) { name } else { none }
}

view PickWarning(mine: MyTown, is_counted: Bool, is_locked: Bool) {
  name = mine.picked else return

  if sold_out_pick(mine) is not none {
    <p class="alert warning">
      "Your pick, {name}, has sold out."
      if is_counted {
        if mine.meal.dish() is some(dish) {
          " You get {dish.name} instead."
        } else {
          " You have no dinner here."
        }
      }
    </p>
  } else if mine.meal is not :picked(_) {
    <p class="alert warning">"You picked {name}, which is no longer on the menu."</p>
  } else if not mine.lost_labels.is_empty() {
    <p class="alert danger">"Your pick, {name}, is {no_longer_marked(mine.lost_labels)}."</p>

    // To keep a dish is to pick it again, with the labels that are on this screen.
    if not is_locked and mine.meal is :picked(dish) {
      <div class="row">
        <button on.click={Server.picks.set(mine.town.id, copy dish)}>
          "Keep it as it's now marked"
        </button>
      </div>
    }
  }
}

view DishRow(dish: Dish, is_picked: Bool, is_fallback: Bool, is_sold_out: Bool, on.pick) {
  <label class="dish" class.is-sold-out={is_sold_out}>
    <input
      type="radio"
      name="dish"
      checked={is_picked}
      disabled={is_sold_out}
      on.change={on.pick()}
    />
    <span class="about">
      <span class="name">{dish.name}</span>
      for label in Label.all if dish.labels.has(label) {
        <span class="badge">{label.word}</span>
      }
      if is_sold_out { <span class="badge danger">"Sold out"</span> }
      if is_fallback { <span class="badge primary">"Your fallback"</span> }
    </span>
    <span class="number">{dollars(dish.price)}</span>
  </label>
}
