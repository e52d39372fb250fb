// A kitchen runs out of a dish, through the page.
import test_tabs { BrowserTab, css }
import server/scenarios { becomes_true, wait }
import ./crew
import ./fixtures {
  change_town, chili_convoy, live_in_salina, live_town, mark, meals_of, pick, play_evening,
}
import ./page_steps {
  ask_to_mark, dish, mark_a_dish, mark_on, meals_shown, order_address, placed, question,
}

with scenarios, test_tabs

// Each line's count, dish and notes, and then the total.
fn slip(tab: BrowserTab) -> List<Text> {
  tab.texts(css(".slip :is(.quantity, li strong, .kitchen-note, .total strong)"))
}

test "a lead marks a dish from the board, after seeing who would get what" {
  play_evening(() => {
    (it, _) = chili_convoy()
    tab = it.dana.open_tab("/towns")
    tab.click("Change Salina")
    tab.click(mark_a_dish)
    tab.click("Mark Ribeye as sold out")
    expect question(tab) == ["Nobody's dinner would change.", "Everyone would be fed."]
    expect tab.is_focused(css("dialog h2"))

    tab.click("Not now")
    tab.click("Mark Bean chili as sold out")
    expect question(tab)
      == ["Ann would get Grilled cheese.", "Bo would get Ribeye.", "Cy would go unfed."]
    expect meals_of(it.ann)[0] == "Bean chili"

    tab.click("Yes, it's sold out")
    expect tab.count(css("dialog[open]")) == 0
    expect tab.texts(css(".town-card .sold-out")) == ["Sold out: Bean chili"]
    expect tab.texts(css(".town-card .headcount"))[0] == "3 of 4 fed. Cy would go unfed."
    expect tab.texts(css(".town-card .number"))[0] == "$36.25"
  })
}

test "the crew see a mark on an open menu, and a picker is told what they get instead" {
  play_evening(() => {
    (it, cy) = chili_convoy()
    (ann, cys) = (it.ann.open_tab("/"), cy.open_tab("/"))
    mark(it.dana, it.salina, "Bean chili", :sold_out)
    told = "Your pick, Bean chili, has sold out."
    expect becomes_true(3s, () => ann.is_visible("{told} You get Grilled cheese instead."))
    expect becomes_true(3s, () => cys.is_visible("{told} You have no dinner here."))
    expect ann.has_text(dish("Bean chili"), "Sold out")
    expect ann.texts(css(".dish:has(:disabled) .name")) == ["Bean chili"]
    expect ann.texts(css(".dish:has(:checked) .name")) == ["Bean chili"]

    wait(1s)
    cys.click(dish("Hot dog"))
    expect meals_shown(cys)[0] == "Hot dog" and not cys.screen().contains(told)
    it.ann.send(Server.crew.set_on_road(false))
    expect becomes_true(3s, () => ann.is_visible(told))
  })
}

test "a marked dish that has left the menu isn't called sold out" {
  play_evening(() => {
    (it, _) = chili_convoy()
    mark(it.dana, it.salina, "Bean chili", :sold_out)
    change_town(it.dana, it.salina, listing => { listing.menu[1].name = "Beef chili" })
    expect it.ann.open_tab("/").is_visible("You picked Bean chili, which is no longer on the menu.")
    expect it.dana.open_tab("/towns").count(css(".sold-out")) == 0
  })
}

test "a fallback that's being tried out skips what's sold out" {
  play_evening(() => {
    (it, cy) = chili_convoy()
    mark(it.dana, it.salina, "Hot dog", :sold_out)
    tab = cy.open_tab("/")
    tab.click("Set a fallback or note")
    tab.click("Order for me wherever I haven't picked")
    expect tab.texts(css(".preview dd")) == ["Grilled cheese", "Pulled pork"]
  })
}

test "a lead marks a dish from the order, and it and the open screens follow" {
  play_evening(() => {
    (it, cy) = live_in_salina()
    (tab, cys) = (it.dana.open_tab(order_address), cy.open_tab("/"))
    (board, stops) = (it.dana.open_tab("/towns"), it.ann.open_tab("/orders"))
    first = slip(tab)
    expect first == ["3×", "Bean chili", "Ann: Peanut allergy", "1×", "Hot dog", "$33.50"]

    tab.click(mark_a_dish)
    expect tab.texts(css(".marking .dishes span"))
      == ["Bean chili", "Hot dog", "Ribeye", "Grilled cheese"]
    tab.click("Mark Bean chili as sold out")
    expect question(tab)
      == ["Ann would get Grilled cheese.", "Bo would get Ribeye.", "Cy would go unfed."]
    tab.click("Yes, it's sold out")
    expect slip(tab)
      == ["1×", "Grilled cheese", "Ann: Peanut allergy", "1×", "Hot dog", "1×", "Ribeye", "$36.25"]
    expect tab.is_visible("3 meals, before tax and tip") and tab.count(css(".changes")) == 0
    expect tab.is_visible("Missing: nothing is ordered for Cy.")

    expect becomes_true(
      3s,
      () => cys.texts(css(".my-order .meal, .my-order .notice"))
        == ["No dinner", "Your pick, Bean chili, has sold out."],
    )
    expect becomes_true(3s, () => board.texts(css(".is-live .number")) == ["$36.25"])
    expect becomes_true(3s, () => stops.has_text(css("tbody"), "Grilled cheese"))
    expect cy.send(pick(it.salina, "Hot dog")) fails e and e.message.contains("frozen")

    mark_on(tab, "Bean chili", "back")
    expect slip(tab) == first
    tab.click(placed)
    expect live_town(cy).is_placed
  })
}

test "a lead has to look again if another's mark changes what theirs would do" {
  play_evening(() => {
    (it, _) = live_in_salina()
    (tab, admins) = (it.dana.open_tab(order_address), it.admin.open_tab(order_address))
    ask_to_mark(tab, "Bean chili", "sold out")

    // Dana's screen may or may not hear of this before she confirms.
    if each(true, false) { tab.set_network(:offline) }
    mark_on(admins, "Ribeye", "sold out")
    wait(3s)
    tab.click("Yes, it's sold out")
    tab.set_network(:ok)
    expect becomes_true(30s, () => tab.has_text(css("dialog"), "Bo and Cy would go unfed."))
    expect tab.has_text(css("dialog"), "changed") and meals_of(it.ann)[0] == "Bean chili"

    admins.set_network(:offline)
    wait(1s)
    tab.click("Yes, it's sold out")
    expect slip(tab) == ["1×", "Grilled cheese", "Ann: Peanut allergy", "1×", "Hot dog", "$12.25"]

    admins.click(placed)
    admins.set_network(:ok)
    expect becomes_true(30s, () => admins.has_text(css("body"), "The order has changed"))
    expect not live_town(it.ann).is_placed
  })
}
