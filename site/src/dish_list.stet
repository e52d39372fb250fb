// A town's dishes, from which a lead picks the one that the kitchen has named.
import ../../share/menu { Dish }
import ../../src/outlook { Outlook }

// `ordered` has the names of the dishes in the live order. `row` draws a dish's button.
pub view DishList(town: Outlook, ordered: List<Text>, row: view(Dish), on.close) {
  // A menu may be long, so the dishes that the kitchen is likely to name come first.
  live dishes = town.listing.menu.sorted_by(
    dish => not ordered.has(dish.name) and not town.sold_out.has(dish.name)
  )

  <header>
    <h2>"Which dish in {town.listing.town}?"</h2>
    <button class="ghost" on.click={on.close()}>"Close"</button>
  </header>
  <div class="dishes">
    for dish in @dishes key dish.name { row(dish) }
  </div>
}

pub view DishTitle(name: Str, is_sold_out: Bool) {
  <span>
    {name}" "if is_sold_out { <span class="badge danger">"Sold out"</span> }
  </span>
}
