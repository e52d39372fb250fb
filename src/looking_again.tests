// An order changes while a lead is passing it on, through the page.
import test_tabs { css }
import server/scenarios { wait }
import ./fixtures {
  call_off, changes_read_by, choice, correct, limon_listing, live_in_salina, live_town, mark,
  order_read_by, pick, placed_in_salina, play_evening, set_placed,
}
import ./page_steps {
  ask_to_mark, begin_correcting, canceled, correct_on, mark_on, order_address, phoned, placed,
  save_the_price, tap, total_shown, wait_eleven_minutes,
}
import ./towns

with scenarios, test_tabs

test "an order that has replaced the one that a lead opened isn't placed at their first tap" {
  set_time_limit(2m)
  play_evening(() => {
    (it, _) = live_in_salina()
    (is_salina_again, is_hidden) = (each(false, true), each(false, true))
    tab = it.dana.open_tab(order_address)
    call_off(it.admin)
    wait(3s)
    expect tab.has_text(css("main"), "There's no order")
    if is_hidden { tab.hide() }
    if is_salina_again { it.ann.send(pick(it.salina, "Grilled cheese")) }
    wait(7s)
    it.admin.send(choice(it.admin, if is_salina_again { copy it.salina } else { copy it.limon }))
    wait(if is_hidden { 1m } else { 10s })
    if is_hidden { tab.show() }

    expect not tap(tab, it.admin, placed) and not live_town(it.admin).is_placed
    expect total_shown(tab) == if is_salina_again { "$31.25" } else { "$30.75" }
    expect tap(tab, it.admin, placed)
  })
}

type Timing = with_no_signal | during_her_save | long_before

test "a lead's own correction doesn't hide another's mark from them" {
  set_time_limit(2m)
  play_evening(() => {
    ((it, _), timing) = (live_in_salina(), each(Timing.all))
    tab = it.dana.open_tab(order_address)
    begin_correcting(tab, "Hot dog", "5.50")
    if timing is :with_no_signal { tab.set_network(:offline) }
    if timing is :during_her_save {
      tab.set_network(:late_request(1s))
      tab.click(save_the_price)
    }

    mark(it.admin, it.salina, "Bean chili", :sold_out)
    if timing is :long_before { wait_eleven_minutes(tab) }
    if timing is not :during_her_save { tab.click(save_the_price) }
    if timing is :with_no_signal { tab.set_network(:ok) }
    wait(10s)

    expect total_shown(tab) == "$36.75"
    expect not tap(tab, it.admin, placed)
    expect tap(tab, it.admin, placed)
  })
}

test "another's mark still stops a lead eleven minutes later, after a save of their own" {
  play_evening(() => {
    (it, _) = live_in_salina()
    tab = it.dana.open_tab(order_address)
    mark(it.admin, it.salina, "Hot dog", :sold_out)
    wait_eleven_minutes(tab)
    mark_on(tab, "Ribeye", "sold out")
    expect not tap(tab, it.admin, placed)
    expect tap(tab, it.admin, placed)
    expect order_read_by(it.admin) == ["Bean chili: Ann, Bo, Cy", "Grilled cheese: Dana", "35.75"]

    mark(it.admin, it.salina, "Hot dog", :back)
    wait(10s)
    mark(it.admin, it.salina, "Bean chili", :sold_out)
    wait_eleven_minutes(tab)
    correct_on(tab, "Hot dog", "5.50")
    expect not tap(tab, it.admin, phoned) and tab.count(css(".changes li")) == 4
  })
}

test "changes that have replaced those that a lead was shown aren't cleared at their first tap" {
  play_evening(() => {
    (it, _) = placed_in_salina()
    mark(it.admin, it.salina, "Bean chili", :sold_out)
    tab = it.dana.open_tab(order_address)
    if each(true, false) {
      mark(it.admin, it.salina, "Bean chili", :back)
    } else {
      set_placed(it.admin, true)
    }

    wait(10s)
    mark(it.admin, it.salina, "Hot dog", :sold_out)
    expect not tap(tab, it.admin, phoned)
    expect changes_read_by(it.admin) == ["cancel Hot dog: Dana", "add Grilled cheese: Dana"]
    expect tap(tab, it.admin, phoned) and tab.count(css(".changes")) == 0
  })
}

test "a new price, a mark that moves nobody, a first list and their own mark don't stop a lead" {
  play_evening(() => {
    (it, _) = live_in_salina()
    tab = it.dana.open_tab(order_address)
    mark(it.admin, it.salina, "Ribeye", :sold_out)
    correct(it.admin, "Hot dog", 5.50)
    expect tap(tab, it.admin, placed) and total_shown(tab) == "$34.00"

    mark(it.admin, it.salina, "Bean chili", :sold_out)
    expect tap(tab, it.admin, phoned)
    wait(1s)
    mark_on(tab, "Hot dog", "sold out")
    expect tap(tab, it.admin, phoned) and tab.count(css(".changes")) == 0
    expect order_read_by(it.admin) == ["Grilled cheese: Ann, Dana", "14.50", "Bo", "Cy"]
  })
}

test "opening the order again, or reloading it, is a fresh look" {
  set_time_limit(2m)
  play_evening(() => {
    (it, _) = live_in_salina()
    (way, is_replaced) = (each("reload", "back", "link"), each(false, true))
    tab = it.dana.open_tab(order_address)
    if is_replaced { call_off(it.admin) } else { mark(it.admin, it.salina, "Hot dog", :sold_out) }
    wait(3s)
    if way != "reload" { tab.click("Towns") }
    if is_replaced { it.admin.send(choice(it.admin, it.salina)) }
    mark(it.admin, it.salina, "Bean chili", :sold_out)
    wait(3s)
    match way {
      "reload" => tab.reload()
      "back" => tab.back()
      else => tab.click("Open the order")
    }

    expect tap(tab, it.admin, placed)
  })
}

test "a lead is stopped once if another's placing or canceling brings their button back" {
  play_evening(() => {
    (it, _) = live_in_salina()
    tab = it.dana.open_tab(order_address)
    if each(true, false) { set_placed(it.admin, true) } else { expect tap(tab, it.admin, placed) }
    wait(10s)
    set_placed(it.admin, false)
    expect not tap(tab, it.admin, placed)
    expect tap(tab, it.admin, placed)
  })
}

test "a double tap doesn't get past the request to look again" {
  play_evening(() => {
    (it, _) = live_in_salina()
    tab = it.dana.open_tab(order_address)
    mark(it.admin, it.salina, "Hot dog", :sold_out)
    wait(3s)
    tab.double_click(placed)
    expect not live_town(it.admin).is_placed
    expect tap(tab, it.admin, placed)
  })
}

test "an order that Back shows with no signal has been read as it was shown" {
  play_evening(() => {
    (it, _) = live_in_salina()
    tab = it.dana.open_tab(order_address)
    tab.click("Our stops")
    tab.set_network(:offline)
    mark(it.admin, it.salina, "Bean chili", :sold_out)
    tab.back()
    wait(20s)
    expect total_shown(tab) == "$33.50"
    tab.set_network(:ok)
    expect not tap(tab, it.admin, placed) and total_shown(tab) == "$36.25"
    expect tap(tab, it.admin, placed)
  })
}

test "a lead's own mark doesn't stop them, or hide another's, however its save goes" {
  set_time_limit(2m)
  play_evening(() => {
    (it, _) = live_in_salina()
    tab = it.dana.open_tab(order_address)
    ask_to_mark(tab, "Hot dog", "sold out")
    tab.set_network(each(:offline, :late_request(1s), :late_reply(1s), :lost_reply(1)))
    tab.click("Yes, it's sold out")

    // These leave her mark's effect as she saw it.
    has_changed = each(true, false)
    if has_changed {
      mark(it.admin, it.salina, "Bean chili", :sold_out)
      mark(it.admin, it.salina, "Bean chili", :back)
    }

    tab.set_network(:ok)
    wait(10s)
    expect total_shown(tab) == "$35.75" and tap(tab, it.admin, placed) != has_changed
  })
}

test "a tap with no signal is refused when that returns, and the next is saved" {
  play_evening(() => {
    (it, _) = placed_in_salina()
    tab = it.dana.open_tab(order_address)
    tab.set_network(:offline)
    mark(it.admin, it.salina, "Bean chili", :sold_out)
    tab.click(canceled)
    tab.click("Yes, it's canceled")
    tab.set_network(:ok)
    wait(10s)
    expect live_town(it.admin).is_placed and tab.has_text(css("body"), "Have another look.")
    expect tap(tab, it.admin, canceled)
  })
}

test "a lead is stopped again if the order changes again after they were asked to look" {
  play_evening(() => {
    (it, _) = live_in_salina()
    tab = it.dana.open_tab(order_address)
    mark(it.admin, it.salina, "Bean chili", :sold_out)
    expect not tap(tab, it.admin, placed) and total_shown(tab) == "$36.25"
    mark(it.admin, it.salina, "Hot dog", :sold_out)
    expect not tap(tab, it.admin, placed)
    expect tap(tab, it.admin, placed) and total_shown(tab) == "$38.50"
    expect live_town(it.admin).is_placed and live_town(it.admin).missing == ["Cy"]
  })
}

test "a list of changes that appears stops canceled once" {
  play_evening(() => {
    (it, _) = placed_in_salina()
    tab = it.dana.open_tab(order_address)
    mark(it.admin, it.salina, "Hot dog", :sold_out)
    expect not tap(tab, it.admin, canceled)
    expect live_town(it.admin).is_placed and tab.count(css(".changes")) == 1
    expect tap(tab, it.admin, canceled) and not live_town(it.admin).is_placed
    expect tab.count(css(".changes")) == 0 and total_shown(tab) == "$35.75"
  })
}

test "a look at one night's order doesn't carry over to the next night's" {
  play_evening(() => {
    (it, _) = placed_in_salina()
    wait(20h)
    it.dana.send(choice(it.dana, it.dana.send(Server.towns.add(limon_listing()))))
    tab = it.dana.open_tab(order_address)
    tab.click("Our stops")
    tab.click("Mar 2, 2027")
    expect total_shown(tab) == "$30.75" and tap(tab, it.admin, placed)
  })
}
