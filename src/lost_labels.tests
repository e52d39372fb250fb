// A pick loses a label, and its picker and the lead are warned, through the page.
import tasks
import test_tabs { BrowserTab, css }
import server/scenarios { becomes_true, kill, start, wait }
import ../share/menu { Labels }
import ./fixtures {
  Convoy, change_town, choice, convoy, pick_as_listed, play_evening, ticket_read_by,
}
import ./page_steps { order_address }
import ./people { id_of }
import ./crew

with scenarios, test_tabs

const anns_warning = "Ann's pick is no longer marked nut-free."
const keep = "Keep it as it's now marked"

fn label_chili(it: Convoy, labels: Labels) {
  change_town(it.dana, it.salina, listing => { listing.menu[1].labels = labels })
}

// Ann picked Salina's chili while it was marked nut-free.
fn after_losing_nut_free() -> Convoy {
  it = convoy()
  label_chili(it, [:vegan, :gluten_free, :nut_free])
  it.ann.send(pick_as_listed(it.dana, it.salina, "Bean chili"))
  label_chili(it, [:vegan, :gluten_free])
  it
}

fn warnings(tab: BrowserTab) -> List<Text> { tab.texts(css(".label-warning")) }

fn ticked_meals(tab: BrowserTab) -> List<Text> { tab.texts(css(".meal.picked")) }

test "the board, the question and the order warn of a lost label, but not for a later pick" {
  play_evening(() => {
    it = after_losing_nut_free()
    it.bo.send(pick_as_listed(it.dana, it.salina, "Bean chili"))
    it.ann.send(pick_as_listed(it.dana, it.limon, "Brisket"))
    tab = it.dana.open_tab("/towns")
    expect warnings(tab) == [anns_warning] and ticked_meals(tab) == ["Brisket", "Bean chili"]
    expect tab.texts(css(".meal-grid .meal, .meal-grid .label-warning"))[..4]
      == ["Bean chili", anns_warning, "Brisket", "Bean chili"]

    tab.click("Stop in Salina")
    expect tab.texts(css("dialog .label-warning"))
      == ["Ann's pick, Bean chili, is no longer marked nut-free."]

    tab.click("Freeze picks and get the order")
    expect tab.texts(
      css(".slip .quantity, .slip li strong, .slip li .label-warning, .slip .number")
    ) == ["2×", "Bean chili", anns_warning, "$19.00", "$19.00"]
    tab.click("Copy")
    expect tab.copied() == """
      Order for Wheat State Diner, Salina
      2 x Bean chili
        - for one: no longer marked nut-free
      2 meals, $19.00 before tax and tip
      """

    tab.set_printing(true)
    expect tab.is_visible(anns_warning) and not tab.is_visible("Copy")
  })
}

test "once the town is live, the picker's own dinner has the warning, and nobody else's does" {
  play_evening(() => {
    it = after_losing_nut_free()
    it.bo.send(pick_as_listed(it.dana, it.salina, "Bean chili"))
    (ann, bo) = (it.ann.open_tab("/"), it.bo.open_tab("/"))
    it.dana.send(choice(it.dana, it.salina))
    expect becomes_true(3s, () => ann.is_visible("Your dinner") and bo.is_visible("Your dinner"))
    expect ann.texts(css(".my-order .label-warning")) == ["Your pick is no longer marked nut-free."]
    expect ticked_meals(ann).is_empty()
    expect ticked_meals(bo) == ["Bean chili", "Bean chili"]
    expect not bo.screen().contains("no longer marked")
  })
}

test "a dish that's now vegan hasn't lost vegetarian, and a warning names each label that's lost" {
  play_evening(() => {
    it = convoy()
    label_chili(it, [:vegan, :gluten_free, :nut_free])
    it.ann.send(pick_as_listed(it.dana, it.salina, "Grilled cheese"))
    it.bo.send(pick_as_listed(it.dana, it.salina, "Bean chili"))
    label_chili(it, [:vegan])
    change_town(it.dana, it.salina, listing => { listing.menu[2].labels = [:vegan] })
    tab = it.dana.open_tab("/towns")
    expect warnings(tab) == ["Bo's pick is no longer marked gluten-free or nut-free."]
    expect ticked_meals(tab) == ["Grilled cheese"]
  })
}

test "a warning that comes while the question is open is shown, and doesn't stop the choice" {
  play_evening(() => {
    it = convoy()
    it.ann.send(pick_as_listed(it.dana, it.salina, "Bean chili"))
    tab = it.dana.open_tab("/towns")
    tab.click("Stop in Salina")
    label_chili(it, [:vegan])
    expect becomes_true(3s, () => tab.count(css("dialog .label-warning")) == 1)
    wait(1s)
    tab.click("Freeze picks and get the order")
    expect tab.address() == order_address
  })
}

test "a warning ends when the picker keeps the dish, or the label comes back" {
  play_evening(() => {
    it = after_losing_nut_free()
    (ann, dana) = (it.ann.open_tab("/"), it.dana.open_tab("/towns"))
    expect warnings(dana) == [anns_warning]
    ann.click(keep)
    expect becomes_true(3s, () => warnings(dana).is_empty()) and not ann.is_visible(keep)
    expect ticked_meals(ann) == ["Bean chili"] and ticked_meals(dana) == ["Bean chili"]

    label_chili(it, [:vegan])
    expect becomes_true(3s, () => warnings(dana) == ["Ann's pick is no longer marked gluten-free."])
    label_chili(it, [:vegan, :gluten_free])
    expect becomes_true(3s, () => warnings(dana).is_empty())
  })
}

test "keeping a dish doesn't accept the loss of a label that the picker hasn't heard of" {
  play_evening(() => {
    it = after_losing_nut_free()
    ann = it.ann.open_tab("/")
    ann.set_network(:offline)
    label_chili(it, [:vegan])
    ann.click(keep)
    ann.set_network(:ok)
    still = "Your pick, Bean chili, is no longer marked gluten-free."
    expect becomes_true(30s, () => ann.is_visible(still))
  })
}

test "a dish can't be kept by someone who may no longer pick" {
  play_evening(() => {
    it = after_losing_nut_free()
    if each(true, false) { wait(30m) } else { it.ann.send(Server.crew.set_on_road(false)) }
    ann = it.ann.open_tab("/")
    expect ann.is_visible("Check your pick") and not ann.is_visible(keep)
  })
}

test "an order's warning outlasts a late tap to keep the dish, a restart, and its picker's leaving" {
  play_evening(() => {
    it = after_losing_nut_free()
    ann = it.ann.open_tab("/")
    ann.set_network(:offline)
    it.dana.send(choice(it.dana, it.salina))
    ann.click(keep)
    ann.set_network(:ok)
    expect becomes_true(30s, () => ann.has_text(css("body"), "Salina has been chosen"))
    expect warnings(ann).size == 1 and not ann.is_visible(keep)
    ann.close()

    kill()
    start([])
    dana = it.dana.open_tab(order_address)
    expect warnings(dana) == [anns_warning]
    it.dana.send(Server.people.set_disabled(id_of(it.dana, "Ann"), true))
    dana.reload()
    expect warnings(dana) == [anns_warning]
  })
}

test "if keeping a dish races the choice, the order has the warning just if that was refused" {
  play_evening(() => {
    it = after_losing_nut_free()
    senders = [copy it.dana, copy it.ann]
    racing = [choice(it.dana, it.salina), pick_as_listed(it.dana, it.salina, "Bean chili")]
    simulate(only: [], () => {
      accepted = tasks.map_index(2, i => senders[i].post_call(racing[i]).status() == 200)
      order = ticket_read_by(it.dana)
      expect accepted[0] and order.lines[0].eaters[0].lost_labels.is_empty() == accepted[1]
    })
  })
}
