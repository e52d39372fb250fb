// A kitchen runs out of a dish, by calls to the server. marks_page.tests goes through the page.
import tasks
import server/scenarios { TestClient, kill, start, wait }
import ./fixtures {
  call_off, change_town, chili_convoy, choice, edition, live_in_salina, live_town, mark, marking,
  meals_of, order_read_by, pick, pick_as_listed, play_evening, set_fallback,
}
import ./orders
import ./people { id_of, invited }
import ./picks
import ./towns

with scenarios

fn sold_out_in(member: TestClient) -> List<List<DishName>> {
  member.send(Server.picks.mine()).towns.map(it => copy it.town.sold_out)
}

fn in_salina(members: [TestClient]) -> List<Text> { members.map(it => copy meals_of(it)[0]) }

test "a pick of a sold-out dish is kept, and counts again when the dish is back" {
  play_evening(() => {
    (it, cy) = chili_convoy()
    crew = [copy it.ann, copy it.bo, copy cy, copy it.dana]
    mark(it.dana, it.salina, "Bean chili", :sold_out)
    kill()
    start([])
    expect in_salina(crew) == ["Grilled cheese", "Ribeye", "missing", "Hot dog"]
    expect sold_out_in(cy)[0] == ["Bean chili"] and sold_out_in(cy)[1].is_empty()
    expect cy.send(Server.picks.mine()).towns[0].picked == "Bean chili"
    expect it.dana.send(pick(it.salina, "Bean chili")) fails e
      and e.message == "Bean chili has sold out."

    mark(it.dana, it.salina, "Bean chili", :back)
    expect in_salina(crew) == ["Bean chili", "Bean chili", "Bean chili", "Hot dog"]
  })
}

test "no fallback gets a sold-out dish, even after last orders" {
  play_evening(() => {
    (it, _) = chili_convoy()
    wait(40m)
    mark(it.dana, it.salina, "Hot dog", :sold_out)
    expect meals_of(it.dana)[0] == "Grilled cheese"
    for name in ["Grilled cheese", "Bean chili", "Ribeye"] {
      mark(it.dana, it.salina, name, :sold_out)
    }

    expect it.dana.send(Server.picks.mine()).towns[0].town.unfed == ["Ann", "Bo", "Cy", "Dana"]
  })
}

test "a mark goes by the dish's name, and outlasts edits of the town" {
  play_evening(() => {
    (it, cy) = chili_convoy()
    mark(it.dana, it.salina, "Bean chili", :sold_out)
    change_town(it.dana, it.salina, listing => { listing.menu[1].name = "Beef chili" })
    it.ann.send(pick(it.salina, "Beef chili"))
    expect mark(it.dana, it.salina, "Bean chili", :back) fails e
      and e.message == "Bean chili is no longer on the menu."

    change_town(it.dana, it.salina, listing => { listing.menu[0].name = "Bean chili" })
    expect in_salina([copy it.ann, copy cy]) == ["Beef chili", "missing"]
  })
}

test "a mark is refused if a move, a warning or who would go unfed has changed since it was shown" {
  play_evening(() => {
    (it, cy) = chili_convoy()
    mark(it.dana, it.salina, "Bean chili", :sold_out)
    as_seen = marking(it.dana, it.salina, "Bean chili", :back)
    match each(0..3) {
      0 => it.bo.send(pick(it.salina, "Hot dog"))
      1 => change_town(it.dana, it.salina, listing => { listing.menu[1].labels = [:vegan] })
      else => set_fallback(it.dana, [:halal])
    }

    expect it.dana.send(as_seen) fails e and e.code == "changed_elsewhere"
    expect meals_of(cy)[0] == "missing"
  })
}

test "a mark isn't stopped by a pick that makes no difference to it, but is only made once" {
  play_evening(() => {
    (it, _) = chili_convoy()
    as_seen = marking(it.dana, it.salina, "Bean chili", :sold_out)
    it.dana.send(pick_as_listed(it.dana, it.salina, "Ribeye"))
    it.dana.send(as_seen)
    expect it.dana.send(as_seen) fails e and e.message.contains("already been marked")
  })
}

test "the crew can't mark a dish, or see what that would do" {
  play_evening(() => {
    (it, _) = chili_convoy()
    chili = Mark { town_id: it.salina, dish: "Bean chili", is_sold_out: true }
    expect it.ann.send(Server.marks.preview(chili)) fails e and e.kind is :forbidden
    expect it.ann.send(marking(it.dana, it.salina, "Bean chili", :sold_out)) fails e
      and e.kind is :forbidden
  })
}

test "a town that starts from an earlier one has nothing sold out" {
  play_evening(() => {
    (it, _) = chili_convoy()
    mark(it.dana, it.salina, "Bean chili", :sold_out)
    wait(10h)
    for listing in it.dana.send(Server.towns.earlier()) {
      _ = it.dana.send(Server.towns.add(listing))
    }

    expect sold_out_in(it.ann).map(names => names.size) == [0, 0]
  })
}

test "an order keeps its people and their fallbacks, and only its own town is marked" {
  play_evening(() => {
    (it, _) = chili_convoy()
    in_limon = marking(it.dana, it.limon, "Brisket", :sold_out)
    it.dana.send(choice(it.dana, it.salina))
    it.dana.send(Server.people.set_disabled(id_of(it.dana, "Bo"), true))
    if each(true, false) {
      it.dana.send(Server.people.set_disabled(id_of(it.dana, "Bo"), false))
    }

    _ = invited("Eve")
    mark(it.dana, it.salina, "Bean chili", :sold_out)
    expect order_read_by(it.dana)
      == ["Grilled cheese: Ann", "Hot dog: Dana", "Ribeye: Bo", "36.25", "Cy"]

    expect it.ann.send(marking(it.dana, it.salina, "Bean chili", :back)) fails e
      and e.kind is :forbidden
    expect it.dana.send(in_limon) fails e and e.message.starts_with("Salina has been chosen")
  })
}

test "a mark outlasts a call-off and an edit, and a new pick outlasts the dish's coming back" {
  play_evening(() => {
    (it, cy) = live_in_salina()
    mark(it.dana, it.salina, "Bean chili", :sold_out)
    call_off(it.dana)
    change_town(it.dana, it.salina, listing => { listing.phone = "(785) 555-0199" })
    salina = copy cy.send(Server.picks.mine()).towns[0].town
    expect salina.sold_out == ["Bean chili"] and salina.unfed == ["Cy"]
    expect it.dana.send(pick(it.salina, "Bean chili")) fails e
      and e.message == "Bean chili has sold out."

    cy.send(pick(it.salina, "Hot dog"))
    it.dana.send(choice(it.dana, it.salina))
    expect order_read_by(it.dana)
      == ["Hot dog: Cy, Dana", "Grilled cheese: Ann", "Ribeye: Bo", "41.25"]
    mark(it.dana, it.salina, "Bean chili", :back)
    expect order_read_by(it.dana) == ["Bean chili: Ann, Bo", "Hot dog: Cy, Dana", "29.00"]
  })
}

// Dana's move changes nothing that the crew can see.
test "an order can't be marked as placed if a dish has changed since it was seen, even changed back" {
  play_evening(() => {
    (it, _) = live_in_salina()
    as_seen = Server.orders.set_placed(edition(it.dana), true)
    mark(it.dana, it.salina, "Hot dog", :sold_out)
    if each(true, false) { mark(it.dana, it.salina, "Hot dog", :back) }
    expect it.dana.send(as_seen) fails e and e.code == "changed_elsewhere"
  })
}

test "a mark that moves nobody doesn't stop an order from being marked as placed" {
  play_evening(() => {
    (it, _) = live_in_salina()
    as_seen = Server.orders.set_placed(edition(it.dana), true)
    mark(it.dana, it.salina, "Ribeye", :sold_out)
    it.dana.send(as_seen)
    expect live_town(it.ann).is_placed
  })
}

test "if a mark races the choice, the order never has the sold-out dish" {
  play_evening(() => {
    (it, _) = chili_convoy()
    racing = [choice(it.dana, it.salina), marking(it.dana, it.salina, "Hot dog", :sold_out)]
    simulate(only: [], () => {
      expect tasks.map_index(2, i => it.dana.post_call(racing[i]).status()) == [200, 200]
      expect order_read_by(it.dana) == ["Bean chili: Ann, Bo, Cy", "Grilled cheese: Dana", "35.75"]
    })
  })
}
