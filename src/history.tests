import test_tabs { BrowserTab, css }
import server/scenarios { wait }
import ./fixtures {
  Convoy, choice, convoy, limon_listing, live_with_dana_missing, play_evening, set_placed,
}
import ./towns

with scenarios, test_tabs

// Monday's order was placed in Salina. On Tuesday only Bo's fallback is left, and Limon has no
// match.
fn after_two_nights() -> Convoy {
  it = live_with_dana_missing()
  set_placed(it.dana, true)
  wait(20h)
  it.dana.send(choice(it.dana, it.dana.send(Server.towns.add(limon_listing()))))
  it
}

fn rows(tab: BrowserTab, columns: Int) -> List<Text> {
  tab.texts(css("tbody :is(th, td)")).chunks(columns).map(cells => cells.join(" | "))
}

test "a lead sees each night's total, newest first, and opens its order" {
  play_evening(() => {
    tab = after_two_nights().dana.open_tab("/orders")
    expect rows(tab, 7) == [
      "Mar 2, 2027 | Limon | High Plains Smokehouse | No dinner | Not placed | 5 | $0.00",
      "Mar 1, 2027 | Salina | Wheat State Diner | No dinner | Placed | 1 | $52.50",
    ]
    tab.click("Mar 1, 2027")
    expect tab.is_visible("Order for Salina")
  })
}

test "the crew see their own dinners, and no totals" {
  play_evening(() => {
    ann = after_two_nights().ann
    expect rows(ann.open_tab("/orders"), 6) == [
      "Mar 2, 2027 | Limon | High Plains Smokehouse | No dinner | Not placed | 5",
      "Mar 1, 2027 | Salina | Wheat State Diner | Bean chili | Placed | 1",
    ]
    expect ann.send(Server.history.stops()).all(stop => stop.total is none)
  })
}

test "before any town has been chosen, there are no stops" {
  play_evening(() => {
    expect convoy().ann.open_tab("/orders").has_text(css("main"), "No town has been chosen yet.")
  })
}
