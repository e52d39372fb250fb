// The screens on which a lead adds a town, or changes one.
import drafts
import editing { Draft }
import router
import text_search
import widgets/combobox
import ../../share/listing { Listing, TimeZone }
import ../../src/towns
import ./layout { Field }
import ./menu_editor { MenuFields, check_all_added }
import ./shell { Shell }
import ./taken_off { save_unless_unticked, taken_off_labels, untick_unseen }

view NewTown() at "/towns/new" in Shell {
  live earlier = await Server.towns.earlier()
  var draft = Draft<Listing>.blank().preset((edit new) => { _ = new.menu.add().id.set(0) })
  var pasted_text = ""
  live taken_off = taken_off_labels([])

  <title>"Add a town"</title>
  <h1>"Add a town"</h1>
  if not @earlier.is_empty() {
    <EarlierTowns listings={@earlier} on.pick={@draft.set(value)}/>
  }
  <form
    class="town-form"
    edits={edit @draft}
    key={1}
    on.submit={
      check_all_added(@pasted_text)
      _ = await Server.towns.add(form)
      router.push("/towns")
    }
  >
    <PlaceFields listing={edit @draft}/>
    <MenuFields dishes={edit @draft.menu} pasted_text={edit @pasted_text} taken_off={@taken_off}/>
    <drafts.Autosave name="town"/>
    <Buttons label="Add to tonight"/>
  </form>
}

view EarlierTowns(listings: List<Listing>, on.pick: Listing) {
  var typed = ""
  live matches = listings.filter(listing => text_search.contains(place_name(listing), @typed))

  <label class="earlier-towns">
    "Start from an earlier town"
    <combobox.Combobox
      placeholder="Town or restaurant"
      text={@typed}
      options={@matches}
      mode={:auto_highlight}
      no_options="No earlier town matches that."
      on.input={@typed = value}
      on.pick={
        @typed = ""
        on.pick(value)
      }
    >
      view row(listing) { {place_name(listing)} }
    </combobox.Combobox>
  </label>
}

fn place_name(listing: Listing) -> Text { "{listing.town} · {listing.restaurant}" }

view EditTown(id: Text) at "/towns/{id}/edit" in Shell {
  live town = await Server.towns.one(id)
  var draft = Draft.of(@town.listing)
  var pasted_text = ""
  live taken_off = taken_off_labels(@town.taken_off)

  <title>"Edit {@town.listing.town}"</title>
  <hgroup>
    <h1>"Edit {@town.listing.town}"</h1>
    <p>"If you rename or remove a dish, whoever picked it will be asked to pick again."</p>
  </hgroup>
  <form
    class="town-form"
    edits={edit @draft}
    key={@town.id}
    on.submit={
      check_all_added(@pasted_text)
      unticked = untick_unseen(edit @draft.menu, @taken_off.now)
      await save_unless_unticked(unticked, @town.id, form)
      router.push("/towns")
    }
  >
    <PlaceFields listing={edit @draft}/>
    <MenuFields dishes={edit @draft.menu} pasted_text={edit @pasted_text} taken_off={@taken_off}/>
    <drafts.Autosave name="town"/>
    <Buttons label="Save"/>
  </form>
}

view PlaceFields(edit listing: Draft<Listing>) {
  <div class="card place-fields">
    <Field label="Town" value={edit @listing.town} required/>
    <Field label="Restaurant" value={edit @listing.restaurant} required/>
    <Field label="Phone" type="tel" value={edit @listing.phone}/>
    <Field label="Last orders" type="time" value={edit @listing.last_orders} required/>
    <label>
      "Its time zone"
      <select value={edit @listing.zone}>
        for zone in TimeZone.all { <option value={zone.name}>{zone.title}</option> }
      </select>
    </label>
  </div>
}

view Buttons(label: Str) {
  <footer>
    <button
      type="button"
      class="ghost"
      on.click={
        form.reset()
        router.push("/towns")
      }
    >
      "Cancel"
    </button>
    <button class="primary">{label}</button>
  </footer>
}
