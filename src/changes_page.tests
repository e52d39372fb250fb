// A lead phones in a placed order's changes, through the page.
import test_tabs { BrowserTab, css }
import server/scenarios { becomes_true, kill, start, wait }
import ./fixtures {
  change_town, chili_convoy, choice, correct, mark, placed_in_salina, play_evening, set_placed,
}
import ./page_steps { ask_to_mark, mark_on, order_address, phoned, placed, question, total_shown }

with scenarios, test_tabs

const not_phoned = "Your change hasn't been phoned in yet."
const waiting = "The order has changes waiting to be phoned in."
const never_phoned = "This order's changes were never marked as phoned."

fn changes_shown(tab: BrowserTab) -> Text {
  tab.texts(css(".changes :is(h3, .quantity, li strong, li small, li p)")).join(" | ")
}

test "an order begins with its changes, until they've been phoned in" {
  set_time_limit(2m)
  play_evening(() => {
    (it, _) = placed_in_salina()
    wait(40m)
    (tab, board) = (it.dana.open_tab(order_address), it.dana.open_tab("/towns"))
    ann = it.ann.open_tab("/")
    expect tab.count(css(".changes")) == 0 and not board.is_visible(waiting)
    mark_on(tab, "Bean chili", "sold out")
    mark_on(tab, "Hot dog", "sold out")
    if each(false, true) {
      kill()
      start([])
      tab.reload()
    }

    listed = [
      "Cancel | 3× | Bean chili | Ann, Bo, Cy | Ann: Peanut allergy",
      "1× | Hot dog | Dana (fallback)",
      "Add | 2× | Grilled cheese | Ann (fallback), Dana (fallback) | Ann: Peanut allergy",
      "1× | Ribeye | Bo (fallback)",
    ].join(" | ")
    expect changes_shown(tab) == listed
    expect tab.is_visible("This is the whole order, with those changes made.")
    expect becomes_true(30s, () => ann.is_visible(not_phoned) and board.is_visible(waiting))
    expect not ann.is_visible(waiting)

    tab.click("Copy the changes")
    expect tab.copied() == """
      Changes to the order for Wheat State Diner, Salina
      Cancel 3 x Bean chili
        - for one: Peanut allergy
      Cancel 1 x Hot dog
      Add 2 x Grilled cheese
        - for one: Peanut allergy
      Add 1 x Ribeye
      """

    tab.set_printing(true)
    expect tab.texts(css("main h2")) == ["Changes to phone in", "Wheat State Diner"]
    expect changes_shown(tab) == listed and not tab.is_visible(phoned)
    tab.set_printing(false)

    tab.click(phoned)
    expect tab.count(css(".changes")) == 0
    expect becomes_true(30s, () => not ann.is_visible(not_phoned) and not board.is_visible(waiting))
    expect it.dana.open_tab("/orders").texts(css("tbody td")).reversed()[..2] == ["$38.50", "1"]
  })
}

test "changes can't be marked as phoned if a dish has changed since the lead saw them" {
  play_evening(() => {
    (it, _) = placed_in_salina()
    mark(it.dana, it.salina, "Bean chili", :sold_out)
    tab = it.dana.open_tab(order_address)
    if each(true, false) { tab.set_network(:offline) }
    mark(it.dana, it.salina, "Hot dog", :sold_out)
    wait(3s)
    tab.click(phoned)
    tab.set_network(:ok)
    expect becomes_true(30s, () => tab.has_text(css("body"), "changed"))
    expect changes_shown(tab).contains("Hot dog")

    wait(1s)
    tab.click(phoned)
    expect tab.count(css(".changes")) == 0
  })
}

test "label warnings follow the marks, in the question, the order and the lines to add" {
  play_evening(() => {
    (it, _) = chili_convoy()
    change_town(it.dana, it.salina, listing => { listing.menu[1].labels = [:vegan] })
    it.dana.send(choice(it.dana, it.salina))
    tab = it.dana.open_tab(order_address)
    warnings = ["Ann", "Bo", "Cy"].map(name => "{name}'s pick is no longer marked gluten-free.")
    expect tab.texts(css(".label-warning")) == warnings
    mark_on(tab, "Bean chili", "sold out")
    expect tab.count(css(".label-warning")) == 0

    tab.click(placed)
    ask_to_mark(tab, "Bean chili", "back")
    expect question(tab) == [
      "Ann would get Bean chili.", copy warnings[0], "Bo would get Bean chili.", copy warnings[1],
      "Cy would get Bean chili.", copy warnings[2], "Everyone would be fed.",
    ]
    tab.click("Yes, it's back")
    expect tab.texts(css(".slip .label-warning")) == warnings
    expect tab.texts(css(".changes .label-warning")) == warnings
    tab.click("Copy the changes")
    expect tab.copied() == """
      Changes to the order for Wheat State Diner, Salina
      Cancel 1 x Grilled cheese
        - for one: Peanut allergy
      Cancel 1 x Ribeye
      Add 3 x Bean chili
        - for one: Peanut allergy
        - for one: no longer marked gluten-free
        - for one: no longer marked gluten-free
        - for one: no longer marked gluten-free
      """

    (dana, bo) = (it.dana.open_tab("/"), it.bo.open_tab("/"))
    expect not dana.screen().contains("phoned") and bo.is_visible(not_phoned)
    expect not bo.screen().contains("Ann")

    tab.click(phoned)
    mark_on(tab, "Bean chili", "sold out")
    expect changes_shown(tab).starts_with("Cancel | 3× | Bean chili")
    expect tab.count(css(".label-warning")) == 0
  })
}

test "if the night ends with changes waiting, its order says so, and shows no note" {
  play_evening(() => {
    (it, _) = placed_in_salina()
    mark(it.dana, it.salina, "Bean chili", :sold_out)
    wait(10h)
    tab = it.dana.open_tab(order_address)
    expect tab.texts(css(".slip .total .number")) == ["$36.25"]
    expect not tab.is_visible(phoned) and not tab.screen().contains("Mark a dish")

    var readings: List<Text> = [tab.screen()]
    for button in ["Copy", "Copy the changes"] {
      tab.click(button)
      readings.push(tab.copied() else panic("it was copied"))
    }

    tab.set_printing(true)
    for text in readings + [tab.screen()] {
      expect text.contains(never_phoned) and text.contains("no longer shown")
      expect not text.contains("Peanut")
    }
  })
}

test "a dish to cancel has no price and no label warning" {
  play_evening(() => {
    (it, _) = chili_convoy()
    change_town(it.admin, it.salina, listing => { listing.menu[1].labels = [:vegan] })
    it.dana.send(choice(it.dana, it.salina))
    set_placed(it.dana, true)
    mark(it.admin, it.salina, "Bean chili", :sold_out)
    correct(it.admin, "Bean chili", 10.00)
    tab = it.dana.open_tab(order_address)
    expect total_shown(tab) == "$36.25"
    expect not tab.has_text(css(".changes"), "$") and tab.count(css(".label-warning")) == 0

    tab.click("Copy the changes")
    expect tab.copied() == """
      Changes to the order for Wheat State Diner, Salina
      Cancel 3 x Bean chili
        - for one: Peanut allergy
      Add 1 x Grilled cheese
        - for one: Peanut allergy
      Add 1 x Ribeye
      """
  })
}
