// A lead changes the capitals in a dish's name, or the spaces at its ends.
import test_tabs { css }
import server/scenarios { kill, start }
import ../share/menu
import ./fixtures {
  call_off, change_town, chili_convoy, choice, correct, live_in_salina, mark, marking, meals_of,
  order_read_by, pick, pick_as_listed, play_evening, total_read_by,
}
import ./page_steps { correct_on, mark_on, meals_shown, order_address }

with scenarios, test_tabs

test "a respelled dish keeps its picks and its mark" {
  play_evening(() => {
    (it, _) = chili_convoy()
    mark(it.dana, it.salina, "Hot dog", :sold_out)
    tab = it.dana.open_tab("/towns/{it.salina}/edit")
    tab.type("Dish 4", "Hot dog ")
    tab.type("Dish 2", "Bean Chili")
    tab.click("Save")
    expect tab.texts(css(".town-card .sold-out")) == ["Sold out: Hot dog"]

    ann = it.ann.open_tab("/")
    expect ann.texts(css(".dish:has(:checked) .name")) == ["Bean Chili"]
    expect ann.texts(css(".dish:has(:disabled) .name")) == ["Hot dog"]
    expect not ann.screen().contains("no longer on the menu")

    it.dana.send(choice(it.dana, it.salina))
    expect order_read_by(it.dana) == ["Bean Chili: Ann, Bo, Cy", "Grilled cheese: Dana", "35.75"]
    kill()
    start([])
    tab.visit(order_address)
    mark_on(tab, "Hot dog", "back")
    expect order_read_by(it.dana) == ["Bean Chili: Ann, Bo, Cy", "Hot dog : Dana", "33.50"]
  })
}

test "any other change of name is a rename" {
  play_evening(() => {
    (it, cy) = chili_convoy()
    name: menu.DishName = each("Chili", "Bean  chili", "Beanchili", "Bean chilí", "Bean chili.")
    change_town(it.dana, it.salina, listing => { listing.menu[1].name = name })
    expect [copy it.ann, copy it.bo, cy].map(member => copy meals_of(member)[0])
      == ["Grilled cheese", name, "missing"]
  })
}

test "a respelled pick keeps its warning, and is called sold out by its new name" {
  play_evening(() => {
    (it, _) = chili_convoy()
    change_town(it.dana, it.salina, listing => { listing.menu[1].labels = [:vegan] })
    change_town(it.dana, it.salina, listing => { listing.menu[1].name = "BEAN CHILI" })
    expect it.ann.open_tab("/")
      .is_visible("Your pick, BEAN CHILI, is no longer marked gluten-free.")

    mark(it.dana, it.salina, "BEAN CHILI", :sold_out)
    expect it.ann.open_tab("/").has_text(css("main"), "Your pick, BEAN CHILI, has sold out.")
  })
}

test "a pick or a mark from a screen that has the old spelling is of the same dish" {
  play_evening(() => {
    (it, cy) = chili_convoy()
    change_town(it.dana, it.salina, listing => { listing.menu[0].name = "Café steak" })
    steak = pick_as_listed(it.dana, it.salina, "Café steak")
    no_hot_dog = marking(it.dana, it.salina, "Hot dog", :sold_out)
    change_town(it.dana, it.salina, listing => {
      listing.menu[0].name = "CAFÉ STEAK\u{a0}"
      listing.menu[3].name = " hot dog"
    })

    cy.send(steak)
    it.dana.send(no_hot_dog)
    expect meals_of(cy)[0] == "CAFÉ STEAK\u{a0}" and meals_of(it.dana)[0] == "Grilled cheese"
    expect cy.send(pick(it.salina, each("Hot dog", " hot dog"))) fails e
      and e.message.ends_with("has sold out.")
  })
}

test "an accent that's typed another way is a rename, and yet can't tell two dishes apart" {
  play_evening(() => {
    (it, cy) = chili_convoy()
    change_town(it.admin, it.salina, listing => { listing.menu[0].name = "Caf\u{e9} steak" })
    cy.send(pick_as_listed(it.admin, it.salina, "Caf\u{e9} steak"))
    tab = it.dana.open_tab("/towns/{it.salina}/edit")
    tab.type("Dish 4", "Cafe\u{301} steak")
    tab.click("Save")
    expect tab.has_text(css("form"), "Give each dish a name of its own.")

    tab.type("Dish 4", "Hot dog")
    tab.type("Dish 1", "Cafe\u{301} steak")
    tab.click("Save")
    cys = cy.open_tab("/")
    expect cys.is_visible("You picked Caf\u{e9} steak, which is no longer on the menu.")
    expect meals_shown(cys)[0] == "No dinner"
  })
}

test "a dish that's respelled between two orders is corrected by its new spelling" {
  play_evening(() => {
    (it, _) = live_in_salina()
    correct(it.dana, "Hot dog", 8.00)
    expect total_read_by(it.dana) == 36.50
    call_off(it.admin)
    change_town(it.admin, it.salina, listing => { listing.menu[1].name = "BEAN CHILI" })
    it.dana.send(choice(it.dana, it.salina))
    expect order_read_by(it.dana) == ["BEAN CHILI: Ann, Bo, Cy", "Grilled cheese: Dana", "35.75"]

    tab = it.dana.open_tab(order_address)
    correct_on(tab, "BEAN CHILI", "10.00")
    expect tab.texts(css(".slip .number")) == ["$30.00", "$7.25", "$37.25"]
  })
}

test "a sold-out dish that's respelled is shown that way, and a fallback that's tried skips it" {
  play_evening(() => {
    (it, cy) = chili_convoy()
    mark(it.admin, it.salina, "Hot dog", :sold_out)
    change_town(it.admin, it.salina, listing => { listing.menu[3].name = "HOT DOG" })
    expect it.dana.open_tab("/towns").texts(css(".town-card .sold-out")) == ["Sold out: HOT DOG"]

    tab = cy.open_tab("/")
    tab.click("Set a fallback or note")
    tab.click("Order for me wherever I haven't picked")
    expect tab.texts(css(".preview dd")) == ["Grilled cheese", "Pulled pork"]
  })
}
