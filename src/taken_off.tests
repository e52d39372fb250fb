// One lead takes a label off a dish while another has the town's form open, through the page.
import test_tabs { BrowserTab, css }
import server/scenarios { kill, start, wait }
import ../share/menu { Dish, Label }
import ./fixtures { Convoy, call_off, change_town, chili_convoy, choice, play_evening }
import ./planning
import ./towns

with scenarios, test_tabs

fn label_box(row: Int, label: Label) -> Text {
  css("[aria-label='Labels of dish {row}'] [value={label.name}]")
}

fn saved_menu(it: Convoy) -> List<Dish> { it.dana.send(Server.towns.one(it.salina)).listing.menu }

fn names_warned(it: Convoy) -> List<Text> {
  warnings = it.dana.send(Server.planning.board()).towns[0].warnings
  warnings.map(warning => copy warning.serving.name).sorted()
}

// Presses Save until the form closes, and gives `answer` whenever there's one question.
fn save_answering(tab: BrowserTab, answer: Str) {
  for _ in 0..4 {
    wait(3s)
    if tab.address() == "/towns" { return }
    if tab.count(css("button", text: answer)) == 1 { tab.click(answer) }
    tab.click("Save")
  }
}

test "a label that another lead took off stays off, until it's ticked again" {
  set_time_limit(2m)
  play_evening(() => {
    ((it, _), answer) = (chili_convoy(), each("Keep mine", "Use theirs"))
    tab = it.dana.open_tab("/towns/{it.salina}/edit")
    tab.click(label_box(2, :halal))
    tab.type("Price of dish 1", "26.00")
    change_town(it.admin, it.salina, listing => { listing.menu[1].labels = [:vegan] })
    wait(3s)
    tab.click("Save")
    tab.click(answer)
    if answer == "Use theirs" { tab.click(label_box(2, :halal)) }
    save_answering(tab, answer)
    expect saved_menu(it)[1].labels == [:vegan, :halal] and saved_menu(it)[0].price == 26.00
    expect names_warned(it) == ["Ann", "Bo", "Cy"]

    tab.visit("/towns/{it.salina}/edit")
    tab.click(label_box(2, :gluten_free))
    tab.click("Save")
    expect saved_menu(it)[1].labels.has(:gluten_free) and names_warned(it).is_empty()
  })
}

type OwnEdit = tick_another | untick_and_tick | rename_and_tick | paste_afresh | price_only
type TheirEdit = untick | untick_and_rename | untick_then_remove | replace_row
type Reach = watching | no_signal | reloading | reopening

// The admin takes gluten-free off the chili.
fn take_off(it: Convoy, way: TheirEdit) {
  change_town(it.admin, it.salina, listing => {
    listing.menu[1].labels = [:vegan]
    if way is :untick_and_rename { listing.menu[1].name = "Texas chili" }
    if way is :replace_row { listing.menu[1].id = 9 }
  })

  if way is :untick_then_remove {
    change_town(it.admin, it.salina, listing => { _ = listing.menu.remove(1) })
  }
}

fn paste_chili(tab: BrowserTab) {
  tab.click("Remove dish 2")
  wait(1s)
  tab.click("Paste a menu")
  tab.type(css("textarea"), "Bean Chili 9.50 vegan, gluten-free")
  tab.click("Add 1 dish")
}

test "whatever two leads do in a town's form, a label isn't put back by one who didn't see it off" (
  own: OwnEdit,
  theirs: TheirEdit,
  reach: Reach,
  keeps_own: Bool,
) {
  set_time_limit(5m)
  play_evening(() => {
    (it, _) = chili_convoy()
    address = "/towns/{it.salina}/edit"
    var tab = it.dana.open_tab(address)
    tab.type("Price of dish 1", "26.00")
    match own {
      :tick_another => tab.click(label_box(2, :halal))
      :untick_and_tick => {
        for box in [Label.gluten_free, :gluten_free, :halal] { tab.click(label_box(2, box)) }
      }
      :rename_and_tick => {
        tab.type("Dish 2", "House chili")
        tab.click(label_box(2, :halal))
      }
      :paste_afresh => paste_chili(tab)
      :price_only => tab.type("Price of dish 2", "9.75")
    }

    wait(2s)
    if reach is :no_signal { tab.set_network(:offline) }
    if reach is :reopening { tab.close() }
    take_off(it, theirs)
    match reach {
      :watching => {}
      :no_signal => {
        tab.click("Save")
        tab.set_network(:ok)
      }
      :reloading => tab.reload()
      :reopening => tab = it.dana.open_tab(address)
    }

    save_answering(tab, if keeps_own { "Keep mine" } else { "Use theirs" })
    expect not saved_menu(it)
      .any(dish => dish.name.contains("hili") and dish.labels.has(:gluten_free))

    // She can always finish if the dish was only unticked, and keeps her other edits.
    if theirs is :untick and own is not :paste_afresh {
      expect tab.address() == "/towns" and saved_menu(it)[0].price == 26.00
    }
  })
}

test "a lead is shown what was taken off a dish that they've pasted, and can tick it again" {
  play_evening(() => {
    (it, _) = chili_convoy()
    tab = it.dana.open_tab("/towns/{it.salina}/edit")
    expect tab.count(css(".taken-off")) == 0
    take_off(it, :untick)
    tab.reload()
    paste_chili(tab)
    tab.click("Save")
    expect tab.has_text(css("form"), "A label that was taken off Bean Chili has been unticked")
    expect tab.texts(css(".taken-off")) == ["Taken off this dish: gluten-free."]
    expect tab.is_checked(label_box(4, :vegan)) and not tab.is_checked(label_box(4, :gluten_free))

    tab.click(label_box(4, :gluten_free))
    save_answering(tab, "Keep mine")
    expect saved_menu(it)[3].labels == [:vegan, :gluten_free]
    tab.visit("/towns/{it.salina}/edit")
    expect tab.count(css(".taken-off")) == 0
  })
}

test "a lead's tick doesn't put a label back once it has been taken off a second time" {
  play_evening(() => {
    (it, _) = chili_convoy()
    take_off(it, :untick)
    tab = it.dana.open_tab("/towns/{it.salina}/edit")
    for label in [Label.gluten_free, :halal] { tab.click(label_box(2, label)) }
    change_town(it.dana, it.salina, listing => { listing.menu[1].labels = [:vegan, :gluten_free] })
    wait(3s)
    take_off(it, :untick)
    save_answering(tab, "Keep mine")
    expect saved_menu(it)[1].labels == [:vegan, :halal]
  })
}

test "what was taken off outlasts a call-off and a restart, but isn't copied to a new town" {
  play_evening(() => {
    (it, _) = chili_convoy()
    take_off(it, :untick)
    it.dana.send(choice(it.dana, it.salina))
    call_off(it.admin)
    kill()
    start([])
    var tab = it.dana.open_tab("/towns/{it.salina}/edit")
    expect tab.texts(css(".taken-off")) == ["Taken off this dish: gluten-free."]

    tab.close()
    wait(20h)
    tab = it.dana.open_tab("/towns/new")
    tab.type("Start from an earlier town", "salina")
    tab.click("Salina · Wheat State Diner")
    expect tab.count(css(".taken-off")) == 0
    tab.click("Add to tonight")
    added = copy it.dana.send(Server.planning.board()).towns[0].town
    expect added.listing.menu[1].labels == [:vegan]
    tab.visit("/towns/{added.id}/edit")
    expect tab.value("Dish 2") == "Bean chili" and tab.count(css(".taken-off")) == 0
  })
}
