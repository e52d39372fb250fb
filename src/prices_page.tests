// A lead corrects a price from the order, through the page.
import test_tabs { BrowserTab, css }
import server/scenarios { becomes_true, kill, start, wait }
import ./fixtures { correct, live_in_salina, live_town, placed_in_salina, play_evening, set_placed }
import ./page_steps {
  begin_correcting, correct_a_price, correct_on, mark_on, order_address, placed, save_the_price,
}
import ./picks

with scenarios, test_tabs

// Each line's cost, and then the total.
fn costs(tab: BrowserTab) -> List<Text> { tab.texts(css(".slip .number")) }

test "a corrected price shows on every screen, and outlasts a restart" {
  set_time_limit(2m)
  play_evening(() => {
    (it, _) = live_in_salina()
    (tab, ann) = (it.dana.open_tab(order_address), it.ann.open_tab("/"))
    (board, stops) = (it.dana.open_tab("/towns"), it.dana.open_tab("/orders"))
    tab.click(correct_a_price)
    expect tab.texts(css(".pricing .dishes :is(span, small)")).join(" ")
      == "Bean chili $9.50 Hot dog $5.00 Ribeye $24.00 Grilled cheese $7.25"
    tab.click("Correct Bean chili, listed at $9.50")
    expect tab.is_focused("New price") and tab.value("New price") == ""
    tab.type("New price", "10.25")
    tab.press("enter")
    expect tab.count(css("dialog[open]")) == 0 and tab.is_visible("Bean chili is now $10.25.")
    if each(false, true) {
      kill()
      start([])
      for open in [copy tab, copy ann, copy board, copy stops] { open.reload() }
    }

    expect costs(tab) == ["$30.75", "$5.00", "$35.75"]
    expect becomes_true(
      3s,
      () => ann.texts(css(".dish .number")) == ["$24.00", "$10.25", "$7.25", "$5.00"],
    )
    expect ann.texts(css(".dish:has(:checked) .name")) == ["Bean chili"]
    expect becomes_true(3s, () => board.texts(css(".is-live .number")) == ["$35.75"])
    expect becomes_true(3s, () => stops.has_text(css("tbody"), "$35.75"))

    tab.click("Copy")
    expect tab.copied()?.ends_with("4 meals, $35.75 before tax and tip") == true
    tab.set_printing(true)
    expect costs(tab) == ["$30.75", "$5.00", "$35.75"] and not tab.is_visible(correct_a_price)
  })
}

test "a new price doesn't stop another lead from placing the order, whether or not they've seen it" {
  set_time_limit(2m)
  play_evening(() => {
    (it, _) = live_in_salina()
    (tab, admins) = (it.dana.open_tab(order_address), it.admin.open_tab(order_address))
    if each(true, false) { admins.set_network(:offline) }
    correct_on(tab, "Hot dog", "5.50")
    wait(3s)
    admins.click(placed)
    admins.set_network(:ok)
    expect becomes_true(30s, () => live_town(it.ann).is_placed)

    wait(40m)
    correct_on(tab, "Bean chili", "9")
    expect costs(tab) == ["$27.00", "$5.50", "$32.50"] and tab.is_visible("The order is placed")
    expect tab.count(css(".changes")) == 0
    expect not it.ann.open_tab("/").screen().contains("phoned")
  })
}

test "a sold-out dish is corrected, and costs that when it's back" {
  play_evening(() => {
    (it, cy) = placed_in_salina()
    (tab, cys) = (it.dana.open_tab(order_address), cy.open_tab("/"))
    correct_on(tab, "Ribeye", "26")
    wait(40m)
    mark_on(tab, "Bean chili", "sold out")
    expect becomes_true(3s, () => cys.is_visible("Tell your lead."))
    expect cys.texts(css(".my-order .meal")) == ["No dinner"]

    listed = tab.texts(css(".changes li"))
    correct_on(tab, "Bean chili", "10")
    expect tab.is_visible("Sold out: Bean chili") and tab.texts(css(".changes li")) == listed
    expect costs(tab) == ["$7.25", "$5.00", "$26.00", "$38.25"] and listed.size == 3

    mark_on(tab, "Bean chili", "back")
    expect costs(tab) == ["$30.00", "$5.00", "$35.00"] and tab.count(css(".changes")) == 0
  })
}

test "a price that the town's form would refuse is refused" {
  play_evening(() => {
    tab = live_in_salina().0.dana.open_tab(order_address)
    (name, price) =
      each(("Ribeye", "1000.00"), ("Hot dog", "-1.00"), ("Hot dog", "5.005"), ("Hot dog", ""))
    correct_on(tab, name, price)
    expect tab.count(css("dialog .field-error")) == 1
    expect tab.is_visible("Enter a price from 0 to 999.99.") == price.ends_with(".00")

    // What was typed for one dish isn't offered for the next.
    tab.click("Not now")
    tab.click("Correct Grilled cheese, listed at $7.25")
    expect tab.value("New price") == ""
    tab.click("Not now")
    expect tab.texts(css(".pricing small")) == ["$9.50", "$5.00", "$24.00", "$7.25"]
  })
}

test "a lead has to look again if another has corrected that price" {
  play_evening(() => {
    (it, _) = live_in_salina()
    (tab, admins) = (it.dana.open_tab(order_address), it.admin.open_tab(order_address))
    begin_correcting(tab, "Bean chili", "10.50")

    // Dana's screen may or may not hear of this before she saves.
    if each(true, false) { tab.set_network(:offline) }
    correct_on(admins, "Bean chili", "10.00")
    wait(3s)
    tab.click(save_the_price)
    tab.set_network(:ok)
    expect becomes_true(30s, () => tab.is_visible("It's listed at $10.00."))
    expect tab.has_text(css("dialog"), "changed") and costs(admins)[2] == "$35.00"

    wait(1s)
    tab.click(save_the_price)
    expect costs(tab) == ["$31.50", "$5.00", "$36.50"]
  })
}

test "a corrected price outlasts a call-off, and the town's form can then change it" {
  play_evening(() => {
    (it, _) = live_in_salina()
    tab = it.dana.open_tab(order_address)
    correct_on(tab, "Bean chili", "10.25")
    tab.click("Call off and reopen picks")
    tab.click("Call it off")
    expect tab.texts(css(".town-card .number"))[0] == "$35.75"

    tab.visit("/towns/{it.salina}/edit")
    expect tab.value("Price of dish 2") == "10.25"
    tab.type("Price of dish 2", "9.75")
    tab.click("Save")
    tab.click("Stop in Salina")
    tab.click("Freeze picks and get the order")
    expect costs(tab) == ["$29.25", "$5.00", "$34.25"]
  })
}

test "once the night is over its prices stand, and a new town starts from them" {
  play_evening(() => {
    (it, _) = live_in_salina()
    correct(it.dana, "Bean chili", 10.25)
    set_placed(it.dana, true)
    wait(9h + 59m)
    tab = it.dana.open_tab(order_address)
    begin_correcting(tab, "Bean chili", "12")
    tab.set_network(:offline)
    wait(1m)
    tab.click(save_the_price)
    tab.set_network(:ok)
    expect becomes_true(30s, () => tab.screen().contains("That night is over."))

    tab.visit("/towns/new")
    tab.type("Start from an earlier town", "salina")
    tab.click("Salina · Wheat State Diner")
    expect tab.value("Price of dish 2") == "10.25"
    tab.type("Price of dish 2", "11.00")
    tab.click("Add to tonight")
    expect it.dana.send(Server.picks.mine()).towns[0].town.listing.menu[1].price == 11.00

    tab.visit(order_address)
    expect costs(tab) == ["$30.75", "$5.00", "$35.75"] and not tab.is_visible(correct_a_price)
  })
}
