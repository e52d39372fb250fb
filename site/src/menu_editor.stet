// The part of a town's form that has its dishes.
import editing { Draft }
import icons { Icon }
import ../../share/menu { Dish, Label, Labels, Menu }

pub view MenuFields(edit dishes: Draft<Menu>) {
  fn add_dish() {
    id = new_dish_id()
    @dishes.add().id.set(id)
    Window.focus("dish-{id}")
  }

  <div class="card stack" form-part={edit @dishes}>
    <hgroup>
      <h2>"Menu"</h2>
      <p>"List whole meals only, since a fallback gets the cheapest dish that matches it."</p>
    </hgroup>
    for i, _ in @dishes {
      <DishFields dish={edit @dishes[i]} number={i + 1} on.remove={_ = @dishes.remove(i)}/>
    }
    <div class="row">
      <button type="button" on.click={add_dish()}><Icon name={icons.plus}/>"Add a dish"</button>
    </div>
  </div>
}

// Two leads may add rows at once, and a row mustn't get an id that another has had.
fn new_dish_id() -> Int { Random.below(1 << 50) }

view DishFields(edit dish: Draft<Dish>, number: Int, on.remove) {
  <div class="dish-fields">
    <div>
      <input
        id="dish-{@dish.id.value() else 0}"
        aria-label="Dish {number}"
        placeholder="Dish"
        value={edit @dish.name}
      />
    </div>
    <div>
      <input
        aria-label="Price of dish {number}"
        placeholder="$0.00"
        inputmode="decimal"
        value={edit @dish.price}
      />
    </div>
    <LabelBoxes labels={edit @dish.labels} title="Labels of dish {number}"/>
    <button
      type="button"
      class="ghost icon"
      aria-label="Remove dish {number}"
      on.click={on.remove()}
    >
      <Icon name={icons.x}/>
    </button>
  </div>
}

pub view LabelBoxes(edit labels: Draft<Labels>, title: Str) {
  <div class="label-boxes" role="group" aria-label={title}>
    for label in Label.all {
      <label><input type="checkbox" value={label.name} checked={edit @labels}/>{label.word}</label>
    }
  </div>
}
