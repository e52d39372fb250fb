// A row of checkboxes for the labels of a dish, or of a fallback.
import editing { Draft }
import ../../share/menu { Label, Labels }

pub view LabelBoxes(edit labels: Draft<Labels>, title: Str, on.tick: Label) {
  <div class="label-boxes" role="group" aria-label={title}>
    for label in Label.all {
      <label>
        <input
          type="checkbox"
          value={label.name}
          checked={edit @labels}
          on.change={if checked { on.tick(label) }}
        />
        {label.word}
      </label>
    }
  </div>
}
