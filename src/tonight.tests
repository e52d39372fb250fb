// The crew see to their own dinner through the page.
import test_tabs { css }
import server/scenarios { becomes_true, wait }
import ./fixtures {
  call_off, change_town, choice, clock, convoy, meals_of, pick, play_evening, set_fallback,
  set_placed,
}
import ./page_steps { dish, meals_shown, open_town }
import ./people { invited }

with scenarios, test_tabs

test "someone picks in each town, and sees their gaps close" {
  play_evening(() => {
    tab = convoy().ann.open_tab("/")
    expect tab.has_text(css(".coverage"), "You'd go unfed in Salina or Limon.")
    expect tab.texts(css(".dish .number")) == ["$24.00", "$9.50", "$7.25", "$5.00"]
    expect tab.texts(css(".dish .badge")) == ["gluten-free", "vegan", "gluten-free", "vegetarian"]

    tab.click(dish("Bean chili"))
    expect meals_shown(tab) == ["Bean chili", "No dinner"]
    expect tab.has_text(css(".coverage"), "You'd go unfed in Limon.")

    open_town(tab, "Limon")
    tab.click(dish("Brisket"))
    expect tab.is_visible("You have dinner wherever we stop.")
    tab.click("Clear my pick")
    expect meals_shown(tab) == ["Bean chili", "No dinner"] and tab.count(css(".dish :checked")) == 0
  })
}

test "a town shows who would go unfed there, as the others make up their minds" {
  play_evening(() => {
    it = convoy()
    tab = it.ann.open_tab("/")
    expect tab.texts(css(".headcount")) == ["0 of 3 fed. Ann, Bo, and Dana would go unfed."]

    set_fallback(it.bo, [:vegan])
    it.dana.send(pick(it.salina, "Ribeye"))
    expect becomes_true(
      3s,
      () => tab.has_text(css(".headcount"), "2 of 3 fed. Ann would go unfed."),
    )
    expect tab.count(css(".seats span")) == 3 and tab.count(css(".seats .unfed")) == 1

    wait(1s)
    open_town(tab, "Limon")
    expect tab.has_text(css(".headcount"), "0 of 3 fed.")
  })
}

test "someone is told if their pick loses a label, or leaves the menu" {
  play_evening(() => {
    it = convoy()
    set_fallback(it.ann, [:vegetarian])
    tab = it.ann.open_tab("/")
    tab.click(dish("Bean chili"))
    change_town(it.dana, it.salina, listing => { listing.menu[1].labels = [:vegan] })
    warning = "Your pick, Bean chili, is no longer marked gluten-free."
    expect becomes_true(3s, () => tab.is_visible(warning)) and tab.is_visible("Check your pick")

    change_town(it.dana, it.salina, listing => { listing.menu[1].name = "Beef chili" })
    gone = "You picked Bean chili, which is no longer on the menu."
    expect becomes_true(3s, () => tab.is_visible(gone)) and tab.is_visible("Check your pick")
    expect meals_shown(tab) == ["Grilled cheese (fallback)", "No dinner"]
    expect tab.has_text(dish("Grilled cheese"), "Your fallback")
  })
}

test "a pick made with no signal goes back, and one whose reply is lost is kept" {
  play_evening(() => {
    it = convoy()
    tab = it.ann.open_tab("/")
    tab.set_network(:offline)
    tab.click(dish("Ribeye"))
    expect tab.is_visible("Saving…") and meals_shown(tab)[0] == "No dinner"
    wait(1m)
    expect tab.count(css(".dish :checked")) == 0
    expect tab.has_text(css("body"), "The server can't be reached")

    tab.set_network(:lost_reply(1))
    tab.click(dish("Hot dog"))
    expect becomes_true(45s, () => meals_shown(tab)[0] == "Hot dog")
    expect meals_of(it.ann)[0] == "Hot dog"
  })
}

test "a menu locks at its last orders, and no longer counts as a gap" {
  play_evening(() => {
    it = convoy()
    wait(29m)
    tab = it.ann.open_tab("/")
    expect tab.count(css(".dishes[disabled]")) == 0
    expect becomes_true(63s, () => tab.count(css(".dishes[disabled]")) == 1)
    expect tab.has_text(css(".coverage"), "You'd go unfed in Limon.")
  })
}

test "a town's tab turns amber in its last hour, and the crew are told when all have closed" {
  play_evening(() => {
    it = convoy()
    change_town(it.dana, it.limon, listing => { listing.last_orders = clock(18, 1) })
    tab = it.ann.open_tab("/")
    expect tab.texts(css("[role=tab] .deadline")) == ["30m left", "1h 1m left"]
    expect tab.texts(css("[role=tab] .deadline.warning")) == ["30m left"]

    tab.hide()
    wait(2h)
    tab.show()
    expect tab.texts(css("[role=tab] .deadline")) == ["Closed", "Closed"]
    expect tab.is_visible("Last orders have passed in every town.")
  })
}

test "before any town is listed, the crew are told so" {
  play_evening(() => {
    tab = invited("Ann").0.open_tab("/")
    expect tab.has_text(css("main"), "No towns yet.") and not tab.is_visible("Add a town")
  })
}

test "someone tries a fallback against tonight's menus, saves it, and turns it off" {
  play_evening(() => {
    tab = convoy().ann.open_tab("/")
    tab.click("Set a fallback or note")
    tab.click("Order for me wherever I haven't picked")
    expect tab.texts(css(".preview dd")) == ["Hot dog", "Pulled pork"]
    tab.click("gluten-free")
    expect tab.texts(css(".preview dd")) == ["Bean chili", "Brisket"]
    tab.click("vegetarian")
    tab.type(css("[data-never-store]"), "No onions")
    tab.click("Save")
    expect tab.has_text(css(".preferences"), "Order me any vegetarian, gluten-free dish")
    expect tab.is_visible("No onions")
    expect meals_shown(tab) == ["Bean chili (fallback)", "No dinner"]

    tab.click("Change fallback or note")
    tab.click("Order for me wherever I haven't picked")
    tab.click("Save")
    expect meals_shown(tab) == ["No dinner", "No dinner"]
  })
}

test "someone who goes off the road is told that they won't be ordered for" {
  play_evening(() => {
    tab = convoy().ann.open_tab("/")
    tab.click("I'm on the road with the convoy")
    expect tab.has_text(css(".coverage"), "You're off the road")
    expect tab.texts(css(".headcount")) == ["0 of 2 fed. Bo and Dana would go unfed."]
    expect meals_shown(tab).is_empty() and tab.count(css(".dishes[disabled]")) == 1
  })
}

test "a screen that's already open freezes when a town is chosen, and thaws if it's called off" {
  play_evening(() => {
    it = convoy()
    it.ann.send(pick(it.salina, "Hot dog"))
    it.ann.send(pick(it.limon, "Brisket"))
    tab = it.ann.open_tab("/")
    it.dana.send(choice(it.dana, it.limon))
    expect becomes_true(3s, () => tab.texts(css(".live-banner h2")) == ["Limon"])
    expect tab.texts(css(".my-order .meal")) == ["Brisket"]
    expect tab.is_visible("Missing from the order: Bo and Dana")
    expect tab.has_text(css("[role=tabpanel]"), "High Plains Smokehouse")
    expect tab.count(css(".dishes[disabled]")) == 1 and not tab.is_visible("Clear my pick")
    expect tab.is_disabled("Set a fallback or note")
    expect tab.is_disabled("I'm on the road with the convoy")
    expect not tab.is_visible("Open the order")

    call_off(it.dana)
    expect becomes_true(3s, () => tab.is_visible("Limon was called off, so picks are open again."))
    wait(1s)
    tab.click(dish("Pulled pork"))
    expect meals_shown(tab) == ["Hot dog", "Pulled pork"]
  })
}

test "a pick from a screen that hasn't heard of the freeze is refused, and goes back" {
  play_evening(() => {
    it = convoy()
    it.ann.send(pick(it.salina, "Hot dog"))
    tab = it.ann.open_tab("/")
    tab.set_network(:offline)
    it.dana.send(choice(it.dana, it.salina))
    tab.click(dish("Ribeye"))
    tab.set_network(:ok)
    expect becomes_true(30s, () => tab.has_text(css("body"), "Salina has been chosen"))
    expect tab.texts(css(".dish:has(:checked) .name")) == ["Hot dog"]
    expect tab.texts(css(".my-order .meal")) == ["Hot dog"]
  })
}

test "a fallback that's being edited when a town is chosen can't be saved" {
  play_evening(() => {
    it = convoy()
    tab = it.ann.open_tab("/")
    tab.click("Set a fallback or note")
    tab.click("Order for me wherever I haven't picked")
    it.dana.send(choice(it.dana, it.salina))
    wait(3s)
    tab.click("Save")
    expect tab.has_text(css("dialog"), "Salina has been chosen")
    expect tab.texts(css(".my-order .meal")) == ["No dinner"]
    expect tab.is_visible("Tell your lead.") and not tab.has_text(css(".my-order"), "open")
  })
}

test "the crew see when the order is placed, and a latecomer that they aren't in it" {
  play_evening(() => {
    it = convoy()
    it.dana.send(choice(it.dana, it.salina))
    tab = invited("Cy").0.open_tab("/")
    expect tab.has_text(css(".my-order"), "You aren't in this order.")
    expect tab.has_text(css(".live-banner"), "hasn't been placed")
    set_placed(it.dana, true)
    expect becomes_true(
      3s,
      () => tab.is_visible("The order has been placed with Wheat State Diner."),
    )
  })
}
