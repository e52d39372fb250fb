// The parts that an order and its changes share, on screen and when they're copied.
import icons { Icon }
import unicode
import widgets/toasts
import ../../src/eaters { Eater }
import ./parts { LabelWarning, no_longer_marked }

pub const night_is_over =
  "This night is over, so kitchen notes and label warnings are no longer shown."

// `children` go at its end.
pub view SlipLine(dish: Str, eaters: List<Eater>, children: view()) {
  live names = eaters.map(it => if it.is_fallback { "{it.name} (fallback)" } else { "{it.name}" })

  <li>
    <span class="quantity">"{eaters.size}×"</span>
    <div>
      <strong>{dish}</strong>
      <small>{@names.join(", ")}</small>
      for eater in eaters {
        if not eater.note.is_empty() { <p class="kitchen-note">"{eater.name}: {eater.note}"</p> }
        <LabelWarning subject="{eater.name}'s pick" lost_labels={eater.lost_labels}/>
      }
    </div>
    children()
  </li>
}

// For a text message to the restaurant, which needn't know whose each note or warning is.
pub fn line_text(dish: Str, eaters: [Eater]) -> Text {
  var text = "{eaters.size} x {one_line(dish)}"
  for eater in eaters {
    note = one_line(eater.note)
    if not note.is_empty() { text.add("\n  - for one: {note}") }
    if not eater.lost_labels.is_empty() {
      text.add("\n  - for one: {no_longer_marked(eater.lost_labels)}")
    }
  }

  text
}

// What follows a line break would read as another dish.
pub fn one_line(text: Str) -> Text { unicode.words(text).join(" ") }

// `done` is what's said once it has been copied.
pub view CopyButton(label: Str, text: Str, done: Str) {
  action copy_text() {
    skip if running

    if await Clipboard.write(text) {
      toasts.show(done, kind: :success)
    } else {
      toasts.show("This browser wouldn't copy the order.", kind: :error)
    }
  }

  <button class="ghost" on.click={copy_text()}><Icon name={icons.clipboard}/>{label}</button>
}
