// Someone's fallback and their note for the kitchen, and whether they're on the road.
import editing { Draft }
import icons { Icon }
import widgets/dialog
import ../../share/meals { Fallback, meal_for }
import ../../share/menu { dishes_left }
import ../../src/crew
import ../../src/picks { MyNight }
import ./label_boxes { LabelBoxes }
import ./parts { MealText }

pub view PreferencesCard(mine: MyNight) {
  live saved = mine.preferences
  live is_on_road = Server.crew.set_on_road.pending.last()?.args.is_on_road else mine.is_on_road
  live is_frozen = mine.live_town is not none
  var is_editing = false

  <aside class="card stack preferences">
    <h2><Icon name={icons.life_buoy}/>"If I haven't picked"</h2>
    if @saved.fallback is some(fallback) {
      <p>"Order me " <strong>{fallback.description()}</strong> ", whichever is cheapest."</p>
    } else {
      <p class="muted">"You have no fallback, so you only eat where you've picked."</p>
    }
    if not @saved.note.is_blank() {
      <p class="note"><Icon name={icons.message_square}/>{@saved.note}</p>
    }
    <button disabled={@is_frozen} on.click={@is_editing = true}>
      if @saved.fallback is none { "Set a fallback or note" } else { "Change fallback or note" }
    </button>
    <label class="on-road">
      <input
        type="checkbox"
        role="switch"
        checked={@is_on_road}
        disabled={@is_frozen}
        on.change={Server.crew.set_on_road(checked)}
      />
      "I'm on the road with the convoy"
    </label>
    if @is_frozen {
      <small class="muted">"These are frozen too, until the morning."</small>
    }
  </aside>
  if @is_editing {
    <dialog.Dialog aria-label="Fallback and note" on.close={@is_editing = false}>
      <PreferencesForm mine={mine} on.close={@is_editing = false}/>
    </dialog.Dialog>
  }
}

view PreferencesForm(mine: MyNight, on.close) {
  var draft = Draft.of(mine.preferences)

  <form
    edits={edit @draft}
    key={1}
    on.submit={
      await Server.crew.set_preferences(form)
      on.close()
    }
  >
    <hgroup><h2>"Fallback and note"</h2><p>"Both last until you change them."</p></hgroup>
    <label>
      <input type="checkbox" role="switch" checked={edit @draft.fallback}/>
      "Order for me wherever I haven't picked"
    </label>
    if @draft.fallback.is_on() {
      <p class="muted">"You get the cheapest dish that has every label you choose here."</p>
      <LabelBoxes labels={edit @draft.fallback.labels} title="The dish has to be"/>
      <Preview mine={mine} fallback={Fallback { labels: @draft.fallback.labels.value() else [] }}/>
    }
    <label>
      "Note for the kitchen"
      <input value={edit @draft.note} placeholder="No onions, please" data-never-store=""/>
      <small>"Only you and the leads see it. It doesn't change which dish you get."</small>
    </label>
    <footer>
      <button type="button" class="ghost" on.click={on.close()}>"Cancel"</button>
      <button class="primary">"Save"</button>
    </footer>
  </form>
}

// What a fallback would get in each of tonight's towns.
view Preview(mine: MyNight, fallback: Fallback?) {
  if mine.towns.is_empty() { return }
  <dl class="preview">
    for it in mine.towns key it.town.id {
      <dt>{it.town.listing.town}</dt>
      dishes = dishes_left(it.town.listing.menu, it.town.sold_out)
      <dd><MealText meal={meal_for(dishes, none, fallback)} lost_labels={[]}/></dd>
    }
  </dl>
}
