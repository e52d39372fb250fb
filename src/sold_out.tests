// A kitchen runs out of a dish, through the page.
import test_tabs { BrowserTab, css }
import server/scenarios { becomes_true, wait }
import ./fixtures { change_town, chili_convoy, mark, play_evening }
import ./crew
import ./picks { meals_of }
import ./tonight { dish, meals_shown }

with scenarios, test_tabs

const mark_a_dish = "Mark a dish sold out or back"

// What the open question says that a mark would do.
pub fn question(tab: BrowserTab) -> List<Text> { tab.texts(css("dialog form p")) }

test "a lead marks a dish from the board, after seeing who would get what" {
  play_evening(() => {
    (it, _) = chili_convoy()
    tab = it.dana.open_tab("/towns")
    tab.click("Change Salina")
    tab.click(mark_a_dish)
    tab.click("Mark Ribeye as sold out")
    expect question(tab) == ["Nobody's dinner would change.", "Everyone would be fed."]

    tab.click("Not now")
    tab.click("Mark Bean chili as sold out")
    expect question(tab)
      == ["Ann would get Grilled cheese.", "Bo would get Ribeye.", "Cy would go unfed."]
    expect meals_of(it.ann)[0] == "Bean chili"

    tab.click("Yes, it's sold out")
    expect tab.count(css("dialog[open]")) == 0
    expect tab.texts(css(".town-card .sold-out")) == ["Sold out: Bean chili"]
    expect tab.texts(css(".town-card .headcount"))[0] == "3 of 4 fed. Cy would go unfed."
    expect tab.texts(css(".town-card .number"))[0] == "$36.25"
  })
}

test "the crew see a mark on an open menu, and a picker is told what they get instead" {
  play_evening(() => {
    (it, cy) = chili_convoy()
    (ann, cys) = (it.ann.open_tab("/"), cy.open_tab("/"))
    mark(it.dana, it.salina, "Bean chili", :sold_out)
    told = "Your pick, Bean chili, has sold out."
    expect becomes_true(3s, () => ann.is_visible("{told} You get Grilled cheese instead."))
    expect becomes_true(3s, () => cys.is_visible("{told} You have no dinner here."))
    expect ann.has_text(dish("Bean chili"), "Sold out")
    expect ann.texts(css(".dish:has(:disabled) .name")) == ["Bean chili"]
    expect ann.texts(css(".dish:has(:checked) .name")) == ["Bean chili"]

    wait(1s)
    cys.click(dish("Hot dog"))
    expect meals_shown(cys)[0] == "Hot dog" and not cys.screen().contains(told)
    it.ann.send(Server.crew.set_on_road(false))
    expect becomes_true(3s, () => ann.is_visible(told))
  })
}

test "a marked dish that has left the menu isn't called sold out" {
  play_evening(() => {
    (it, _) = chili_convoy()
    mark(it.dana, it.salina, "Bean chili", :sold_out)
    change_town(it.dana, it.salina, listing => { listing.menu[1].name = "Beef chili" })
    expect it.ann.open_tab("/").is_visible("You picked Bean chili, which is no longer on the menu.")
    expect it.dana.open_tab("/towns").count(css(".sold-out")) == 0
  })
}

test "a fallback that's being tried out skips what's sold out" {
  play_evening(() => {
    (it, cy) = chili_convoy()
    mark(it.dana, it.salina, "Hot dog", :sold_out)
    tab = cy.open_tab("/")
    tab.click("Set a fallback or note")
    tab.click("Order for me wherever I haven't picked")
    expect tab.texts(css(".preview dd")) == ["Grilled cheese", "Pulled pork"]
  })
}
