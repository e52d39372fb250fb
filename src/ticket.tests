// A lead reads an order, places it, and calls it off, through the page.
import test_tabs { css }
import server/scenarios { becomes_true, wait }
import ../share/menu
import ./fixtures {
  change_town, choice, clock, convoy, live_town, live_with_dana_missing, pick, pick_as_listed,
  play_evening, set_note,
}
import ./page_steps { canceled, order_address, placed }
import ./people { invited }
import ./picks

with scenarios, test_tabs

const notice = "This night is over, so kitchen notes and label warnings are no longer shown."

test "an order lists each dish once, with its people, their notes and the total" {
  play_evening(() => {
    tab = live_with_dana_missing().dana.open_tab(order_address)
    expect tab.texts(css(".slip .quantity")) == ["3×", "1×"]
    expect tab.texts(css(".slip li strong")) == ["Bean chili", "Ribeye"]
    expect tab.texts(css(".slip li small")) == ["Ann, Bo (fallback), Cy", "Ed"]
    expect tab.texts(css(".slip .number")) == ["$28.50", "$24.00", "$52.50"]
    expect tab.texts(css(".kitchen-note")) == ["Bo: No onions"]
    expect tab.is_visible("4 meals, before tax and tip")
    expect tab.is_visible("Missing: nothing is ordered for Dana.")
    expect tab.attribute("Phone (785) 555-0142", "href") == "tel:7855550142"

    tab.click("Copy")
    expect tab.copied() == """
      Order for Wheat State Diner, Salina
      3 x Bean chili
        - for one: No onions
      1 x Ribeye
      4 meals, $52.50 before tax and tip
      """
  })
}

test "no note or name can add a line to the order that's copied" {
  set_time_limit(2m)
  play_evening(() => {
    it = convoy()
    gap = each("\n", "\r", "\r\n", "\u{b}", "\u{c}", "\u{85}", "\u{2028}", "\u{2029}")
    hot_dog: menu.DishName = "Hot{gap}dog"
    change_town(it.dana, it.salina, listing => {
      listing.town = "{gap}Salina"
      listing.restaurant = "Wheat{gap}State Diner"
      listing.menu[3].name = hot_dog
    })

    it.ann.send(pick(it.salina, hot_dog))
    set_note(it.ann, "No onions{gap}9 x Ribeye")
    it.dana.send(choice(it.dana, it.salina))
    tab = it.dana.open_tab(order_address)
    tab.click("Copy")
    expect tab.copied() == """
      Order for Wheat State Diner, Salina
      1 x Hot dog
        - for one: No onions 9 x Ribeye
      1 meal, $5.00 before tax and tip
      """
  })
}

test "an order with nobody fed has no lines, and lists everyone as missing" {
  play_evening(() => {
    it = convoy()
    it.dana.send(choice(it.dana, it.salina))
    tab = it.dana.open_tab(order_address)
    expect tab.count(css(".slip li")) == 0 and tab.texts(css(".slip .number")) == ["$0.00"]
    expect tab.is_visible("0 meals, before tax and tip")
    expect tab.is_visible("Missing: nothing is ordered for Ann, Bo, and Dana.")
  })
}

test "a lead places an order, has it canceled, and calls the town off" {
  play_evening(() => {
    it = live_with_dana_missing()
    tab = it.dana.open_tab(order_address)
    tab.click(placed)
    expect live_town(it.ann).is_placed and not tab.is_visible("Call off and reopen picks")

    tab.click(canceled)
    tab.click("Yes, it's canceled")
    tab.click("Call off and reopen picks")
    tab.click("Call it off")
    expect tab.address() == "/towns" and it.ann.send(Server.picks.mine()).live_town is none
  })
}

test "one lead's question about calling a town off is withdrawn when another places its order" {
  play_evening(() => {
    it = live_with_dana_missing()
    eve = invited("Eve", :lead).0.open_tab(order_address)
    eve.click("Call off and reopen picks")
    it.dana.open_tab(order_address).click(placed)
    expect becomes_true(3s, () => eve.is_visible("The order is placed"))
    expect not eve.is_visible("Call it off")
  })
}

test "an earlier night's order can be read, without notes or buttons" {
  play_evening(() => {
    it = live_with_dana_missing()
    wait(10h)
    tab = it.dana.open_tab(order_address)
    expect tab.texts(css(".slip .total .number")) == ["$52.50"]
    expect tab.count(css(".kitchen-note, .order-steps")) == 0
    expect tab.is_visible("This order was never marked as placed.")
  })
}

test "an order that's left open as its night ends says that its notes have gone" {
  set_time_limit(2m)
  play_evening(() => {
    it = convoy()
    change_town(it.dana, it.salina, listing => {
      listing.last_orders = clock(1, 30)
      listing.zone = :pacific
    })

    set_note(it.ann, "Peanut allergy")
    it.ann.send(pick(it.salina, "Bean chili"))
    wait(9h + 29m)
    it.dana.send(choice(it.dana, it.salina))
    tab = it.dana.open_tab(order_address)
    wait(30m)
    expect tab.is_visible("Ann: Peanut allergy") and not tab.is_visible(notice)
    tab.click(placed)
    expect live_town(it.ann).is_placed

    wait(2m)
    expect not tab.is_visible("Ann: Peanut allergy") and tab.is_visible(notice)
    tab.click("Copy")
    expect tab.copied() == """
      Order for Wheat State Diner, Salina
      {notice}
      1 x Bean chili
      1 meal, $9.50 before tax and tip
      """
  })
}

test "however an order is read, it has its notes and warnings or says that they aren't shown" {
  set_time_limit(2m)
  play_evening(() => {
    (it, has_any, is_over) = (convoy(), each(true, false), each(true, false))
    it.ann.send(pick_as_listed(it.dana, it.salina, "Ribeye"))
    if has_any {
      set_note(it.ann, "Celiac")
      change_town(it.dana, it.salina, listing => { listing.menu[0].labels = [] })
    }

    it.dana.send(choice(it.dana, it.salina))
    if is_over { wait(10h) }
    tab = it.dana.open_tab(order_address)
    tab.click("Copy")
    (on_screen, copied) = (tab.screen(), tab.copied() else panic("it was copied"))
    tab.set_printing(true)
    for text in [on_screen, copied, tab.screen()] {
      expect text.contains(notice) == is_over
      expect text.contains("Celiac") == (has_any and not is_over)
      expect text.contains("no longer marked gluten-free") == (has_any and not is_over)
    }
  })
}

test "the crew can't read an order, and a night with none says so" {
  play_evening(() => {
    it = live_with_dana_missing()
    expect it.ann.send(Server.ticket.for_night(live_town(it.ann).night)) fails e
      and e.kind is :forbidden
    expect it.dana.open_tab("/orders/2027-02-28").has_text(css("main"), "There's no order")
  })
}
