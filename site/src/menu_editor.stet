// The part of a town's form that has its dishes.
import calls
import editing { Draft }
import icons { Icon }
import locale
import ../../share/dish_labels { DishLabel }
import ../../share/menu { Dish, Label, Labels, Menu }
import ./pasted_menu { PastedDish, read_line }

// `pasted_text` is what's in the paste box, and isn't part of the menu until it has been added.
// `on.tick` hears of each label that the lead ticks while it's shown as taken off.
pub view MenuFields(
  edit dishes: Draft<Menu>,
  edit pasted_text: Text,
  taken_off: List<DishLabel>,
  on.tick: DishLabel,
) {
  var is_pasting = false

  fn close_paste_box() {
    @pasted_text = ""
    @is_pasting = false
  }

  fn add_dish() {
    id = new_dish_id()
    @dishes.add().id.set(id)
    Window.focus("dish-{id}")
  }

  fn add_pasted(pasted: [PastedDish]) {
    @dishes.retain(row => not (row.name.text().is_blank() and row.price.text().is_blank()))
    for dish in pasted {
      @dishes.add()
        .set(Dish { id: new_dish_id(), name: dish.name, price: dish.price, labels: dish.labels })
    }

    close_paste_box()
  }

  <div class="card stack" form-part={edit @dishes}>
    <hgroup>
      <h2>"Menu"</h2>
      <p>"List whole meals only, since a fallback gets the cheapest dish that matches it."</p>
    </hgroup>
    for i, _ in @dishes {
      <DishFields
        dish={edit @dishes[i]}
        number={i + 1}
        taken_off={taken_off}
        on.tick={on.tick(value)}
        on.remove={_ = @dishes.remove(i)}
      />
    }
    <div class="row">
      <button type="button" on.click={add_dish()}><Icon name={icons.plus}/>"Add a dish"</button>
      <button type="button" class="ghost" on.click={@is_pasting = true}>
        <Icon name={icons.clipboard_paste}/>"Paste a menu"
      </button>
    </div>
    if @is_pasting {
      <PasteBox text={edit @pasted_text} on.add={add_pasted(value)} on.close={close_paste_box()}/>
    }
  </div>
}

pub fn check_all_added(pasted_text: Str) {
  if not pasted_text.is_blank() {
    fail calls.invalid("The pasted dishes aren't on the menu yet. Add them, or press Never mind.")
  }
}

// Unticks each label that has been taken off, unless the lead has `ticked` it since. Returns the
// dishes that it changed.
pub fn untick_taken_off(
  edit dishes: Draft<Menu>,
  taken_off: [DishLabel],
  ticked: [DishLabel],
) -> List<Text> {
  var changed = List<Text>()
  for edit dish in dishes {
    unseen = labels_off(dish, taken_off).filter(it => not it.is_among(ticked)).map(it => it.label)
    labels = dish.labels.value() else []
    if labels.any(label => unseen.has(label)) {
      dish.labels.set(labels.filter(label => not unseen.has(label)))
      changed.push(dish.name.text())
    }
  }

  changed
}

fn labels_off(dish: Draft<Dish>, taken_off: [DishLabel]) -> List<DishLabel> {
  if taken_off.is_empty() { return [] }
  possible = dish_labels.of_dish(dish.id.value() else 0, dish.name.text(), Label.all)
  possible.filter(it => it.is_among(taken_off))
}

// Two leads may add rows at once, and a row mustn't get an id that another has had.
fn new_dish_id() -> Int { Random.below(1 << 50) }

view DishFields(
  edit dish: Draft<Dish>,
  number: Int,
  taken_off: List<DishLabel>,
  on.tick: DishLabel,
  on.remove,
) {
  live off = labels_off(@dish, taken_off)

  <div class="dish-fields">
    <div>
      <input
        id="dish-{@dish.id.value() else 0}"
        aria-label="Dish {number}"
        placeholder="Dish"
        value={edit @dish.name}
      />
    </div>
    <div>
      <input
        aria-label="Price of dish {number}"
        placeholder="Price"
        inputmode="decimal"
        value={edit @dish.price}
      />
    </div>
    <LabelBoxes
      labels={edit @dish.labels}
      title="Labels of dish {number}"
      on.tick={if @off.first_where(it => it.label == value) is some(it) { on.tick(it) }}
    />
    <button
      type="button"
      class="ghost icon"
      aria-label="Remove dish {number}"
      on.click={on.remove()}
    >
      <Icon name={icons.x}/>
    </button>
    if not @off.is_empty() {
      <small class="warning taken-off">
        "Taken off this dish: {locale.list(@off.map(it => Text(it.label.word)))}."
      </small>
    }
  </div>
}

pub view LabelBoxes(edit labels: Draft<Labels>, title: Str, on.tick: Label) {
  <div class="label-boxes" role="group" aria-label={title}>
    for label in Label.all {
      <label>
        <input
          type="checkbox"
          value={label.name}
          checked={edit @labels}
          on.change={if checked { on.tick(label) }}
        />
        {label.word}
      </label>
    }
  </div>
}

view PasteBox(edit text: Text, on.add: List<PastedDish>, on.close) {
  live lines = @text.lines().filter(line => not line.is_blank()).map(line => Text(line))
  live dishes = @lines.filter_map(line => read_line(line))
  live unreadable = @lines.first_where(line => read_line(line) is none)

  <div class="paste-box stack">
    <label>
      "A dish on each line, then its price, then any labels"
      <textarea
        rows="5"
        autofocus
        placeholder="Cheeseburger 10.00\nBean chili 9.50 vegan, gluten-free"
        value={edit @text}
      ></textarea>
    </label>
    if @unreadable is some(line) {
      <p class="danger" role="status">
        "“{line}” needs a name and a price, with only labels after that. If it has other numbers, put a $ before just the price."
      </p>
    }
    <div class="row">
      <button
        type="button"
        disabled={@dishes.is_empty() or @unreadable is not none}
        on.click={on.add(@dishes)}
      >
        "Add {@dishes.size.with_noun("dish", "dishes")}"
      </button>
      <button type="button" class="ghost" on.click={on.close()}>"Never mind"</button>
    </div>
  </div>
}
