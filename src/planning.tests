// A lead lists towns through the page.
import test_tabs { BrowserTab, css }
import server/scenarios { becomes_true, wait }
import ./fixtures { clock, convoy, play_evening }
import ./people { invited }
import ./towns

with scenarios, test_tabs

fn fill_in_hays(tab: BrowserTab) {
  tab.type("Town", "Hays")
  tab.type("Restaurant", "Al's Chickenette")
  tab.type("Last orders", "21:00")
  tab.type("Dish 1", "Fried chicken")
  tab.type("Price of dish 1", "11.5")
}

test "a lead adds the day's first town" {
  play_evening(() => {
    (dana, _) = invited("Dana", :lead)
    tab = dana.open_tab("/towns")
    expect tab.has_text(css("main"), "No towns yet.")
    tab.click("Add a town")
    fill_in_hays(tab)
    tab.type("Its time zone", "Mountain")
    tab.click("Add a dish")
    tab.type("Dish 2", "Garden plate")
    tab.type("Price of dish 2", "8")
    tab.click(css("[aria-label='Labels of dish 2'] [value=vegan]"))
    tab.click("Add to tonight")

    expect tab.texts(css(".town-card h2")) == ["Hays"]
    expect tab.texts(css(".deadline")) == ["Until 9:00 PM Mountain · 4h left"]
    dishes = dana.send(Server.planning.board()).towns[0].listing.menu
    expect dishes.map(
      dish => "{dish.name} {dish.price} {dish.labels.map(label => label.name).join(",")}"
    ) == ["Fried chicken 11.50 ", "Garden plate 8.00 vegan"]
  })
}

test "each mistake in a town's form is explained" {
  play_evening(() => {
    tab = invited("Dana", :lead).0.open_tab("/towns/new")
    fill_in_hays(tab)
    tab.click("Add a dish")
    tab.type("Dish 2", "fried chicken")
    tab.type("Price of dish 2", "-1")
    tab.click("Add to tonight")
    expect tab.is_visible("Enter a price from 0 to 999.99.")

    tab.type("Price of dish 2", "9")
    tab.click("Add to tonight")
    expect tab.has_text(css("form"), "Give each dish a name of its own.")

    tab.click("Remove dish 2")
    tab.type("Last orders", "09:00")
    tab.click("Add to tonight")
    expect tab.has_text(css("form"), "That time has already passed today.")
    expect tab.value("Town") == "Hays"
  })
}

test "a lead edits one town and drops another" {
  play_evening(() => {
    it = convoy()
    tab = it.dana.open_tab("/towns")
    tab.click("Change Salina")
    tab.click("Edit the menu and times")
    tab.click("Remove dish 1")
    tab.type("Last orders", "20:15")
    tab.click("Save")
    expect it.dana.send(Server.towns.one(it.salina)).listing.menu.map(dish => dish.id) == [2, 3, 4]

    tab.click("Change Limon")
    tab.click("Drop this town")
    tab.click("Drop it")
    expect tab.texts(css(".deadline")) == ["Until 8:15 PM Central · 2h 15m left"]
  })
}

test "each town counts down to its own last orders" {
  play_evening(() => {
    tab = convoy().dana.open_tab("/towns")
    expect tab.texts(css(".deadline"))
      == ["Until 6:30 PM Central · 30m left", "Until 6:00 PM Mountain · 1h left"]

    wait(30m + 3s)  // A query that takes the time runs every two seconds.
    expect tab.texts(css(".deadline"))
      == ["Closed at 6:30 PM Central", "Until 6:00 PM Mountain · 30m left"]
  })
}

test "the crew aren't shown the lead's screens" {
  play_evening(() => {
    it = convoy()
    tab = it.ann.open_tab(each("/towns", "/towns/new", "/towns/{it.salina}/edit"))
    expect tab.count(css("form, .town-card")) == 0 and tab.is_visible("Go to tonight's dinner")
  })
}
