// Keeps a town's form from putting back a label that has been taken off a dish. The form may still
// have one, from a kept draft, a pasted row or "Keep mine". So it says what's off under each dish,
// and at Save it unticks whatever the lead hasn't ticked since.
import calls { Edit }
import editing { Draft }
import locale
import ../../share/dish_labels { DishLabel }
import ../../share/listing { Listing }
import ../../share/menu { Dish, Label, Menu }
import ../../src/towns

pub type TakenOff {
  recorded: List<DishLabel>,  // What the server has as taken off this town's dishes.
  ticked: List<DishLabel>,    // Those that this lead has put back, having seen them off.
}

// Keeps a form's TakenOff up to date, as the lead ticks labels and other leads save the town.
pub helper taken_off_labels(recorded: List<DishLabel>) {
  var ticked: List<DishLabel> = []
  pub live now = TakenOff { recorded, ticked: @ticked }

  // A tick doesn't count for the next time that its label is taken off.
  task forget_ticks {
    restart on recorded

    @ticked.retain(it => it.is_among(recorded))
  }

  pub fn tick(dish: Draft<Dish>, label: Label) {
    if @now.of_dish(dish).first_where(it => it.label == label) is some(it) { @ticked.push(it) }
  }
}

fn TakenOff.of_dish(self, dish: Draft<Dish>) -> List<DishLabel> {
  if @recorded.is_empty() { return [] }
  possible = dish_labels.of_dish(dish.id.value() else 0, dish.name.text(), Label.all)
  possible.filter(it => it.is_among(@recorded))
}

// Returns the names of the dishes that it changed.
pub fn untick_unseen(edit dishes: Draft<Menu>, off: TakenOff) -> List<Text> {
  var changed = List<Text>()
  for edit dish in dishes {
    unseen = off.of_dish(dish).filter(it => not it.is_among(off.ticked)).map(it => it.label)
    labels = dish.labels.value() else []
    if labels.any(label => unseen.has(label)) {
      dish.labels.set(labels.filter(label => not unseen.has(label)))
      changed.push(dish.name.text())
    }
  }

  changed
}

// `unticked` is from `untick_unseen`. That's a step of its own, since it has to edit the draft
// before the form is read.
pub fn save_unless_unticked(unticked: List<Text>, town_id: Text, change: Edit<Listing>) {
  if not unticked.is_empty() {
    fail calls.invalid(
      "A label that was taken off {locale.list(unticked)} has been unticked here too. Have another look."
    )
  }

  await Server.towns.update(town_id, change)
}

pub view TakenOffNote(dish: Draft<Dish>, off: TakenOff) {
  live words = off.of_dish(dish).map(it => Text(it.label.word))

  if not @words.is_empty() {
    <small class="warning taken-off">"Taken off this dish: {locale.list(@words)}."</small>
  }
}
