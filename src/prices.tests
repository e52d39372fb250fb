// A lead corrects a price, by calls to the server. prices_page.tests goes through the page.
import tasks
import server/scenarios { kill, start, wait }
import ./fixtures {
  Stock, call_off, changes_read_by, chili_convoy, choice, correct, edition, is_waiting,
  live_in_salina, live_town, mark, marking, order_read_by, placed_in_salina, play_evening, quote,
  set_placed, total_read_by,
}
import ./picks

with scenarios

const look_again = "That price has changed since you saw it. Have another look."

test "a correction changes that one price, and nothing else that the crew are sent" {
  play_evening(() => {
    (it, _) = live_in_salina()
    var expected = it.bo.send(Server.picks.mine())
    correct(it.dana, "Hot dog", each(0.00, 999.99))
    hot_dog = quote(it.dana, "Hot dog").price
    expected.towns[0].town.listing.menu[3].price = hot_dog
    expect it.bo.send(Server.picks.mine()) == expected
    expect hot_dog != 5.00 and total_read_by(it.dana) == hot_dog + 28.50
  })
}

test "a new price doesn't stop a late tap on placed, and isn't a change to phone in" {
  play_evening(() => {
    (it, cy) = live_in_salina()
    seen = edition(it.admin)
    correct(it.dana, "Hot dog", 5.50)
    it.admin.send(Server.orders.set_placed(seen, true))
    wait(40m)
    correct(it.dana, "Bean chili", 9.00)
    expect total_read_by(it.dana) == 32.50 and live_town(cy).is_placed
    expect changes_read_by(it.dana).is_empty() and not [it.ann, it.bo, cy, it.dana].any(is_waiting)
  })
}

test "a sold-out dish can be corrected, which leaves the changes as they were" {
  play_evening(() => {
    (it, cy) = placed_in_salina()
    correct(it.dana, "Ribeye", 26.00)
    expect total_read_by(it.dana) == 33.50
    wait(40m)
    mark(it.dana, it.salina, "Bean chili", :sold_out)
    waiting = changes_read_by(it.dana)
    expect total_read_by(it.dana) == 38.25
    expect waiting
      == ["cancel Bean chili: Ann, Bo, Cy", "add Grilled cheese: Ann", "add Ribeye: Bo"]

    correct(it.dana, "Bean chili", 10.00)
    expect cy.send(Server.picks.mine()).towns[0].town.sold_out == ["Bean chili"]
    expect total_read_by(it.dana) == 38.25 and changes_read_by(it.dana) == waiting

    mark(it.dana, it.salina, "Bean chili", :back)
    expect total_read_by(it.dana) == 35.00
      and changes_read_by(it.dana).is_empty()
      and not is_waiting(cy)
  })
}

test "a new price doesn't stop a mark or the phoning of its changes, and nor do they stop it" {
  play_evening(() => {
    (it, _) = live_in_salina()
    (ribeye, no_chili) =
      (quote(it.dana, "Ribeye"), marking(it.dana, it.salina, "Bean chili", :sold_out))
    set_placed(it.dana, true)
    correct(it.dana, "Grilled cheese", 7.00)
    it.dana.send(no_chili)
    seen = edition(it.dana)
    it.dana.send(Server.prices.correct(Seen.of(ribeye), 25.00))
    correct(it.dana, "Hot dog", 6.00)
    expect changes_read_by(it.dana).size == 3 and not is_waiting(it.dana)

    it.dana.send(Server.orders.set_placed(seen, true))
    expect total_read_by(it.dana) == 38.00 and changes_read_by(it.dana).is_empty()
  })
}

test "a fallback goes by the prices that the town was chosen with, until it's called off" {
  play_evening(() => {
    (it, _) = placed_in_salina()
    correct(it.dana, "Hot dog", 8.00)
    correct(it.dana, "Ribeye", 1.00)
    kill()
    start([])
    corrected: List<Text> = ["Bean chili: Ann, Bo, Cy", "Hot dog: Dana", "36.50"]
    expect order_read_by(it.dana) == corrected

    // Nobody has this dish, so its mark mustn't move anyone.
    for stock in [Stock.sold_out, :back] {
      mark(it.dana, it.salina, "Grilled cheese", stock)
      expect order_read_by(it.dana) == corrected and changes_read_by(it.dana).is_empty()
    }

    mark(it.dana, it.salina, "Hot dog", :sold_out)
    expect changes_read_by(it.dana) == ["cancel Hot dog: Dana", "add Grilled cheese: Dana"]
    mark(it.dana, it.salina, "Hot dog", :back)
    expect order_read_by(it.dana) == corrected and changes_read_by(it.dana).is_empty()

    set_placed(it.dana, false)
    call_off(it.dana)
    it.dana.send(choice(it.dana, it.salina))
    expect order_read_by(it.dana) == ["Bean chili: Ann, Bo, Cy", "Ribeye: Dana", "29.50"]
  })
}

test "a mark gives a fallback the dish that was cheapest, though its price has been raised since" {
  play_evening(() => {
    (it, _) = live_in_salina()
    correct(it.dana, "Grilled cheese", 12.00)
    mark(it.dana, it.salina, "Hot dog", :sold_out)
    expect order_read_by(it.dana) == ["Bean chili: Ann, Bo, Cy", "Grilled cheese: Dana", "40.50"]
  })
}

test "only a lead corrects a price, and only on the order that's live" {
  play_evening(() => {
    (it, _) = chili_convoy()
    it.dana.send(choice(it.dana, it.limon))
    brisket = quote(it.dana, "Brisket")
    in_limon = Server.prices.correct(Seen.of(brisket), 19.00)
    call_off(it.dana)
    expect it.dana.send(in_limon) fails e and e.message == "That town has already been called off."

    it.dana.send(choice(it.dana, it.salina))
    (before, chili) = (it.ann.send(Server.picks.mine()), quote(it.dana, "Bean chili"))
    expect it.ann.post_call(Server.prices.correct(Seen.of(chili), 10.00)).status() == 403
    expect it.dana.send(in_limon) fails e and e.message == "That order has been called off."

    forged = Seen.of(Quote { ..brisket, order_id: chili.order_id })
    expect it.dana.send(Server.prices.correct(forged, 19.00)) fails e
      and e.message == "Brisket isn't on the menu in Salina."
    expect it.ann.send(Server.picks.mine()) == before
  })
}

test "a lead has to look again if the price has changed, even if it was changed back" {
  play_evening(() => {
    (it, _) = live_in_salina()
    late = Server.prices.correct(Seen.of(quote(it.dana, "Bean chili")), 10.50)
    correct(it.admin, "Bean chili", 10.00)
    expect it.dana.send(late) fails e and e.message == look_again
    expect total_read_by(it.dana) == 35.00

    correct(it.admin, "Bean chili", 9.50)
    expect it.dana.send(late) fails e and e.message == look_again

    // Saving the price that it already has changes nothing, and so stops nobody.
    seen = Seen.of(quote(it.dana, "Bean chili"))
    correct(it.admin, "Bean chili", 9.50)
    it.dana.send(Server.prices.correct(seen, 10.50))
    expect total_read_by(it.dana) == 36.50
  })
}

test "of two corrections of a price that race, one is saved, and so is a mark that races them" {
  play_evening(() => {
    (it, _) = placed_in_salina()
    seen = Seen.of(quote(it.dana, "Ribeye"))
    racing = [
      Server.prices.correct(seen, 25.00),
      Server.prices.correct(seen, 26.00),
      marking(it.dana, it.salina, "Bean chili", :sold_out),
    ]
    simulate(only: [], () => {
      accepted = tasks.map_index(3, i => it.dana.post_call(racing[i]).status() == 200)
      expect accepted[0] != accepted[1] and accepted[2]
      expect total_read_by(it.dana) == if accepted[0] { 37.25 } else { 38.25 }
    })
  })
}

test "a correction that's sent again is made whole, even if the server crashes or its disk fails" {
  play_evening(() => {
    (it, _) = live_in_salina()
    same_call = it.dana.with_header("idempotency-key", "k")
    dearer = Server.prices.correct(Seen.of(quote(it.dana, "Bean chili")), 10.25)
    _ = simulate(() => same_call.post_call(dearer))
    same_call.send(dearer)
    expect quote(it.dana, "Bean chili").price == 10.25 and total_read_by(it.dana) == 35.75
  })
}
