// The part of a town's form that has its dishes.
import calls
import editing { Draft }
import icons { Icon }
import ../../share/menu { Dish, Menu }
import ./label_boxes { LabelBoxes }
import ./pasted_menu { PastedDish, read_line }
import ./taken_off { TakenOffNote, taken_off_labels }

// `pasted_text` is what's in the paste box, and isn't part of the menu until it has been added.
pub view MenuFields(edit dishes: Draft<Menu>, edit pasted_text: Text, taken_off: taken_off_labels) {
  var is_pasting = false

  fn close_paste_box() {
    @pasted_text = ""
    @is_pasting = false
  }

  fn add_dish() {
    id = new_dish_id()
    @dishes.add().id.set(id)
    Window.focus("dish-{id}")
  }

  fn add_pasted(pasted: [PastedDish]) {
    @dishes.retain(row => not (row.name.text().is_blank() and row.price.text().is_blank()))
    for dish in pasted {
      @dishes.add()
        .set(Dish { id: new_dish_id(), name: dish.name, price: dish.price, labels: dish.labels })
    }

    close_paste_box()
  }

  <div class="card stack" form-part={edit @dishes}>
    <hgroup>
      <h2>"Menu"</h2>
      <p>"List whole meals only, since a fallback gets the cheapest dish that matches it."</p>
    </hgroup>
    for i, _ in @dishes {
      <DishFields
        dish={edit @dishes[i]}
        number={i + 1}
        taken_off={taken_off}
        on.remove={_ = @dishes.remove(i)}
      />
    }
    <div class="row">
      <button type="button" on.click={add_dish()}><Icon name={icons.plus}/>"Add a dish"</button>
      <button type="button" class="ghost" on.click={@is_pasting = true}>
        <Icon name={icons.clipboard_paste}/>"Paste a menu"
      </button>
    </div>
    if @is_pasting {
      <PasteBox text={edit @pasted_text} on.add={add_pasted(value)} on.close={close_paste_box()}/>
    }
  </div>
}

pub fn check_all_added(pasted_text: Str) {
  if not pasted_text.is_blank() {
    fail calls.invalid("The pasted dishes aren't on the menu yet. Add them, or press Never mind.")
  }
}

// Two leads may add rows at once, and a row mustn't get an id that another has had.
fn new_dish_id() -> Int { Random.below(1 << 50) }

view DishFields(edit dish: Draft<Dish>, number: Int, taken_off: taken_off_labels, on.remove) {
  <div class="dish-fields">
    <div>
      <input
        id="dish-{@dish.id.value() else 0}"
        aria-label="Dish {number}"
        placeholder="Dish"
        value={edit @dish.name}
      />
    </div>
    <div>
      <input
        aria-label="Price of dish {number}"
        placeholder="Price"
        inputmode="decimal"
        value={edit @dish.price}
      />
    </div>
    <LabelBoxes
      labels={edit @dish.labels}
      title="Labels of dish {number}"
      on.tick={taken_off.tick(@dish, value)}
    />
    <button
      type="button"
      class="ghost icon"
      aria-label="Remove dish {number}"
      on.click={on.remove()}
    >
      <Icon name={icons.x}/>
    </button>
    <TakenOffNote dish={@dish} off={taken_off.now}/>
  </div>
}

view PasteBox(edit text: Text, on.add: List<PastedDish>, on.close) {
  live lines = @text.lines().filter(line => not line.is_blank()).map(line => Text(line))
  live dishes = @lines.filter_map(line => read_line(line))
  live unreadable = @lines.first_where(line => read_line(line) is none)

  <div class="paste-box stack">
    <label>
      "A dish on each line, then its price, then any labels"
      <textarea
        rows="5"
        autofocus
        placeholder="Cheeseburger 10.00\nBean chili 9.50 vegan, gluten-free"
        value={edit @text}
      ></textarea>
    </label>
    if @unreadable is some(line) {
      <p class="danger" role="status">
        "“{line}” needs a name and a price, with only labels after that. If it has other numbers, put a $ before just the price."
      </p>
    }
    <div class="row">
      <button
        type="button"
        disabled={@dishes.is_empty() or @unreadable is not none}
        on.click={on.add(@dishes)}
      >
        "Add {@dishes.size.with_noun("dish", "dishes")}"
      </button>
      <button type="button" class="ghost" on.click={on.close()}>"Never mind"</button>
    </div>
  </div>
}
