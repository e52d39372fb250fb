// A pick loses a label, and its picker and the lead are warned, through the page.
import test_tabs { BrowserTab, css }
import server/scenarios { becomes_true, wait }
import ../share/menu { Labels }
import ./fixtures { Convoy, change_town, choice, convoy, pick_as_listed, play_evening }

with scenarios, test_tabs

const anns_warning = "Ann's pick is no longer marked nut-free."

fn mark_chili(it: Convoy, labels: Labels) {
  change_town(it.dana, it.salina, listing => { listing.menu[1].labels = labels })
}

// Ann picked Salina's chili while it was marked nut-free.
fn after_losing_nut_free() -> Convoy {
  it = convoy()
  mark_chili(it, [:vegan, :gluten_free, :nut_free])
  it.ann.send(pick_as_listed(it.dana, it.salina, "Bean chili"))
  mark_chili(it, [:vegan, :gluten_free])
  it
}

fn warnings(tab: BrowserTab) -> List<Text> { tab.texts(css(".label-warning")) }

fn ticked_meals(tab: BrowserTab) -> List<Text> { tab.texts(css(".meal.picked")) }

test "the board, the question and the order warn of a lost label, but not for a later pick" {
  play_evening(() => {
    it = after_losing_nut_free()
    it.bo.send(pick_as_listed(it.dana, it.salina, "Bean chili"))
    it.ann.send(pick_as_listed(it.dana, it.limon, "Brisket"))
    tab = it.dana.open_tab("/towns")
    expect warnings(tab) == [anns_warning] and ticked_meals(tab) == ["Brisket", "Bean chili"]
    expect tab.texts(css(".meal-grid .meal, .meal-grid .label-warning"))[..4]
      == ["Bean chili", anns_warning, "Brisket", "Bean chili"]

    tab.click("Stop in Salina")
    expect tab.texts(css("dialog .label-warning"))
      == ["Ann's pick, Bean chili, is no longer marked nut-free."]

    tab.click("Freeze picks and get the order")
    expect tab.texts(
      css(".slip .quantity, .slip li strong, .slip li .label-warning, .slip .number")
    ) == ["2×", "Bean chili", anns_warning, "$19.00", "$19.00"]
    tab.click("Copy")
    expect tab.copied() == """
      Order for Wheat State Diner, Salina
      2 x Bean chili
        - for one: no longer marked nut-free
      2 meals, $19.00 before tax and tip
      """

    tab.set_printing(true)
    expect tab.is_visible(anns_warning) and not tab.is_visible("Copy")
  })
}

test "once the town is live, the picker's own dinner has the warning, and nobody else's does" {
  play_evening(() => {
    it = after_losing_nut_free()
    it.bo.send(pick_as_listed(it.dana, it.salina, "Bean chili"))
    (ann, bo) = (it.ann.open_tab("/"), it.bo.open_tab("/"))
    it.dana.send(choice(it.dana, it.salina))
    expect becomes_true(3s, () => ann.is_visible("Your dinner") and bo.is_visible("Your dinner"))
    expect ann.texts(css(".my-order .label-warning")) == ["Your pick is no longer marked nut-free."]
    expect ticked_meals(ann).is_empty()
    expect ticked_meals(bo) == ["Bean chili", "Bean chili"]
    expect not bo.screen().contains("no longer marked")
  })
}

test "a dish that's now vegan hasn't lost vegetarian, and a warning names each label that's lost" {
  play_evening(() => {
    it = convoy()
    mark_chili(it, [:vegan, :gluten_free, :nut_free])
    it.ann.send(pick_as_listed(it.dana, it.salina, "Grilled cheese"))
    it.bo.send(pick_as_listed(it.dana, it.salina, "Bean chili"))
    mark_chili(it, [:vegan])
    change_town(it.dana, it.salina, listing => { listing.menu[2].labels = [:vegan] })
    tab = it.dana.open_tab("/towns")
    expect warnings(tab) == ["Bo's pick is no longer marked gluten-free or nut-free."]
    expect ticked_meals(tab) == ["Grilled cheese"]
  })
}

test "a warning that comes while the question is open is shown, and doesn't stop the choice" {
  play_evening(() => {
    it = convoy()
    it.ann.send(pick_as_listed(it.dana, it.salina, "Bean chili"))
    tab = it.dana.open_tab("/towns")
    tab.click("Stop in Salina")
    mark_chili(it, [:vegan])
    expect becomes_true(3s, () => tab.count(css("dialog .label-warning")) == 1)
    wait(1s)
    tab.click("Freeze picks and get the order")
    expect tab.address() == "/orders/2027-03-01"
  })
}
