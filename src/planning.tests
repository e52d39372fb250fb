// A lead lists towns, compares them and chooses one, through the page.
import test_tabs { css }
import server/scenarios { TestClient, becomes_true, wait }
import ./fixtures {
  Convoy, choice, convoy, dropping, live_town, pick, play_evening, set_fallback, set_note,
}
import ./page_steps { fill_in_hays }
import ./people { id_of, invited }
import ./towns
import ./picks

with scenarios, test_tabs

fn first_menu(lead: TestClient) -> List<Text> {
  lead.send(Server.planning.board()).towns[0].town.listing.menu.map(dish => {
    "{dish.name} {dish.price} {dish.labels.map(label => label.name).join(",")}"
  })
}

test "a lead adds the day's first town" {
  play_evening(() => {
    (dana, _) = invited("Dana", :lead)
    tab = dana.open_tab("/towns")
    expect tab.has_text(css("main"), "No towns yet.")
    tab.click("Add a town")
    fill_in_hays(tab)
    tab.type("Its time zone", "Mountain")
    tab.click("Add a dish")
    tab.type("Dish 2", "Garden plate")
    tab.type("Price of dish 2", "8")
    tab.click(css("[aria-label='Labels of dish 2'] [value=vegan]"))
    tab.click("Add to tonight")

    expect tab.texts(css(".town-card h2")) == ["Hays"]
    expect tab.texts(css(".deadline")) == ["Until 9:00 PM Mountain · 4h left"]
    expect first_menu(dana) == ["Fried chicken 11.50 ", "Garden plate 8.00 vegan"]
  })
}

test "a lead pastes a menu, once every line of it can be read" {
  play_evening(() => {
    (dana, _) = invited("Dana", :lead)
    tab = dana.open_tab("/towns/new")
    fill_in_hays(tab)
    tab.click("Add a dish")
    tab.click("Paste a menu")
    tab.type(css("textarea"), "Catfish 13 gf\n\nSides\nOkra plate $7.50 vegan")
    expect tab.has_text(css(".paste-box"), "“Sides” needs a name and a price")
    expect tab.is_disabled("Add 2 dishes")

    tab.type(css("textarea"), "Catfish 13 gf\n\nOkra plate $7.50 vegan")
    tab.click("Add 2 dishes")
    tab.click("Add to tonight")
    expect first_menu(dana)
      == ["Fried chicken 11.50 ", "Catfish 13.00 gluten_free", "Okra plate 7.50 vegan"]
  })
}

test "a town isn't saved without the dishes that are still in the paste box" {
  play_evening(() => {
    it = convoy()
    tab = it.dana.open_tab("/towns/{it.salina}/edit")
    tab.click("Paste a menu")
    tab.type(css("textarea"), "Catfish 13 gf")
    tab.click("Save")
    expect tab.has_text(css("main"), "The pasted dishes aren't on the menu yet.")

    tab.click("Add 1 dish")
    tab.click("Save")
    expect first_menu(it.dana).last() == "Catfish 13.00 gluten_free"
  })
}

test "a new town's menu outlasts a reload" {
  play_evening(() => {
    (dana, _) = invited("Dana", :lead)
    tab = dana.open_tab("/towns/new")
    fill_in_hays(tab)
    tab.click("Paste a menu")
    tab.type(css("textarea"), "Catfish 13 gf")
    tab.click("Add 1 dish")
    wait(2s)
    tab.reload()
    expect tab.value("Town") == "Hays"
    tab.click("Add to tonight")
    expect first_menu(dana) == ["Fried chicken 11.50 ", "Catfish 13.00 gluten_free"]
  })
}

test "a town that has been added or canceled doesn't come back in the next form" {
  play_evening(() => {
    tab = invited("Dana", :lead).0.open_tab("/towns/new")
    fill_in_hays(tab)
    wait(2s)
    tab.click(each("Add to tonight", "Cancel"))
    tab.click("Add a town")
    expect tab.value("Town") == "" and tab.value("Dish 1") == ""
  })
}

test "a lead can still read their edit of a town that another has dropped" {
  play_evening(() => {
    it = convoy()
    tab = it.dana.open_tab("/towns/{it.salina}/edit")
    tab.type("Dish 1", "Catfish")
    wait(2s)
    it.dana.send(dropping(it.dana, it.salina))
    expect becomes_true(3s, () => tab.is_visible("That town isn't on tonight's list."))
    expect tab.screen().contains("Catfish")
  })
}

type Entry = typed | pasted | left_in_paste_box
type Departure = submit | reload | link_and_back | close_and_reopen

test "however a dish is entered and its form is left, it's saved or is still on the screen" {
  set_time_limit(5m)
  play_evening(() => {
    it = convoy()
    address = each("/towns/new", "/towns/{it.salina}/edit")
    var tab = it.dana.open_tab(address)
    fill_in_hays(tab)
    entry = each(Entry.all)
    if entry is :typed {
      tab.click("Add a dish")
      row = tab.count(css(".dish-fields"))
      tab.type("Dish {row}", "Catfish")
      tab.type("Price of dish {row}", "13")
    } else {
      tab.click("Paste a menu")
      tab.type(css("textarea"), "Catfish 13")
      if entry is :pasted { tab.click("Add 1 dish") }
    }

    wait(2s)
    match each(Departure.all) {
      :submit => tab.click(css(".town-form footer .primary"))
      :reload => tab.reload()
      :link_and_back => {
        tab.click("My dinner")
        tab.back()
      }
      :close_and_reopen => {
        tab.close()
        tab = it.dana.open_tab(address)
      }
    }

    wait(2s)
    plans = it.dana.send(Server.planning.board()).towns
    is_saved = plans.any(plan => plan.town.listing.menu.any(dish => dish.name == "Catfish"))
    expect is_saved or tab.screen().contains("Catfish")
  })
}

test "a lead starts from yesterday's menu" {
  play_evening(() => {
    dana = convoy().dana
    wait(20h)
    tab = dana.open_tab("/towns/new")
    tab.type("Start from an earlier town", "smoke")
    tab.click("Limon · High Plains Smokehouse")
    tab.click("Add to tonight")
    expect tab.texts(css(".deadline")) == ["Until 6:00 PM Mountain · 5h left"]
    expect first_menu(dana) == ["Brisket 18.00 gluten_free", "Pulled pork 12.75 "]
  })
}

test "each mistake in a town's form is explained" {
  play_evening(() => {
    tab = invited("Dana", :lead).0.open_tab("/towns/new")
    fill_in_hays(tab)
    tab.click("Add a dish")
    tab.type("Dish 2", "fried chicken")
    tab.type("Price of dish 2", "-1")
    tab.click("Add to tonight")
    expect tab.is_visible("Enter a price from 0 to 999.99.")

    tab.type("Price of dish 2", "9")
    tab.click("Add to tonight")
    expect tab.has_text(css("form"), "Give each dish a name of its own.")

    tab.click("Remove dish 2")
    tab.type("Last orders", "09:00")
    tab.click("Add to tonight")
    expect tab.has_text(css("form"), "That time has already passed today.")
    expect tab.value("Town") == "Hays"
  })
}

test "a lead edits one town and drops another" {
  play_evening(() => {
    it = convoy()
    tab = it.dana.open_tab("/towns")
    tab.click("Change Salina")
    tab.click("Edit the menu and times")
    tab.click("Remove dish 1")
    tab.type("Last orders", "20:15")
    tab.click("Save")
    expect it.dana.send(Server.towns.one(it.salina)).listing.menu.map(dish => dish.id) == [2, 3, 4]

    tab.click("Change Limon")
    tab.click("Drop this town")
    tab.click("Drop it")
    expect tab.texts(css(".deadline")) == ["Until 8:15 PM Central · 2h 15m left"]
  })
}

test "each town counts down to its own last orders" {
  play_evening(() => {
    tab = convoy().dana.open_tab("/towns")
    expect tab.texts(css(".deadline"))
      == ["Until 6:30 PM Central · 30m left", "Until 6:00 PM Mountain · 1h left"]

    tab.hide()  // A hidden tab rests, which makes the wait cheap.
    wait(30m)
    tab.show()
    expect tab.texts(css(".deadline"))
      == ["Closed at 6:30 PM Central", "Until 6:00 PM Mountain · 30m left"]
    expect not tab.is_visible("Stop in Salina") and tab.is_visible("Stop in Limon")
  })
}

test "the crew aren't shown the lead's screens" {
  play_evening(() => {
    it = convoy()
    tab = it.ann.open_tab(each("/towns", "/towns/new", "/towns/{it.salina}/edit"))
    expect tab.count(css("form, .town-card")) == 0 and tab.is_visible("Go to tonight's dinner")
  })
}

// Salina would leave Dana unfed, and Limon would leave Ann.
fn after_picking() -> Convoy {
  it = convoy()
  set_fallback(it.ann, [:vegetarian])
  set_note(it.ann, "No onions")
  set_fallback(it.bo, [])
  it.bo.send(pick(it.salina, "Ribeye"))
  it.dana.send(pick(it.limon, "Brisket"))
  it
}

test "the board shows each town's cost and who would go unfed, and what each person would get" {
  play_evening(() => {
    tab = after_picking().dana.open_tab("/towns")
    expect tab.texts(css(".headcount"))
      == ["2 of 3 fed. Dana would go unfed.", "2 of 3 fed. Ann would go unfed."]
    expect tab.texts(css(".town-card .number")) == ["$31.25", "$30.75"]
    expect tab.texts(css(".traveler strong")) == ["Ann", "Bo", "Dana"]
    expect tab.texts(css(".traveler small"))
      == ["Fallback: any vegetarian dish", "Note: No onions", "Fallback: any dish", "No fallback"]
    expect tab.texts(css(".meal-grid .meal")).chunks(2).map(row => row.join(" | ")) == [
      "Grilled cheese (fallback) | No dinner",
      "Ribeye | Pulled pork (fallback)",
      "No dinner | Brisket",
    ]
    expect tab.is_visible("Off the road, so not counted: Admin.")
  })
}

test "a lead chooses a town and gets its order, after which the board has no buttons" {
  play_evening(() => {
    tab = after_picking().dana.open_tab("/towns")
    tab.click("Stop in Limon")
    expect tab.is_visible("Nothing will be ordered for Ann.")
    tab.click("Freeze picks and get the order")
    expect tab.address() == "/orders/2027-03-01"
    expect tab.texts(css(".slip li strong")) == ["Brisket", "Pulled pork"]

    tab.click("Towns")
    expect tab.texts(css(".live-banner h2, .is-live h2")) == ["Limon", "Limon"]
    expect tab.count(css(".town-card button")) == 0 and not tab.is_visible("Add a town")
  })
}

test "the live town's card shows its order, whoever joins or leaves the crew after that" {
  play_evening(() => {
    it = after_picking()
    it.dana.send(choice(it.dana, it.salina))
    it.dana.send(Server.people.set_disabled(id_of(it.dana, "Bo"), true))
    _ = invited("Cy")

    tab = it.dana.open_tab("/towns")
    expect tab.is_visible("Missing from the order: Dana")
    expect tab.texts(css(".is-live .headcount")) == ["2 of 3 fed. Dana would go unfed."]
    expect tab.texts(css(".is-live .number")) == ["$31.25"]
    expect tab.texts(css(".meal-grid .meal")).chunks(2).map(row => row.join(" | ")) == [
      "Grilled cheese (fallback) | No dinner",
      "Not in the order | No dinner",
      "No dinner | Brisket",
    ]
  })
}

test "a lead is stopped once if someone loses their dinner while the question is open" {
  play_evening(() => {
    it = after_picking()
    tab = it.dana.open_tab("/towns")
    tab.click("Stop in Salina")
    set_fallback(it.ann, [:halal])
    expect becomes_true(3s, () => tab.is_visible("Nothing will be ordered for Ann and Dana."))
    wait(1s)
    tab.click("Freeze picks and get the order")
    expect it.ann.send(Server.picks.mine()).live_town is none
    tab.click("Freeze picks and get the order")
    expect live_town(it.ann).missing == ["Ann", "Dana"]
  })
}

test "a lead who is beaten to it is told which town is live" {
  play_evening(() => {
    it = after_picking()
    eve = invited("Eve", :lead).0.open_tab("/towns")
    eve.click("Stop in Limon")
    eve.set_network(:late_request(2s))
    eve.click("Freeze picks and get the order")
    it.dana.send(choice(it.dana, it.salina))
    expect becomes_true(10s, () => eve.has_text(css("body"), "Salina has been chosen"))
    expect live_town(it.ann).town == "Salina"
  })
}
