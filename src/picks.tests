import server/scenarios { kill, start, wait }
import ./account { joined }
import ./fixtures { change_town, clock, convoy, dropping, meals_of, pick, play_evening }

with scenarios

test "each person has their own pick in each town, which they can change or take back" {
  play_evening(() => {
    it = convoy()
    it.ann.send(pick(it.salina, "Ribeye"))
    it.ann.send(pick(it.limon, "Brisket"))
    it.bo.send(pick(it.salina, "Hot dog"))
    expect meals_of(it.ann) == ["Ribeye", "Brisket"] and meals_of(it.bo) == ["Hot dog", "missing"]

    it.ann.send(pick(it.salina, "Bean chili"))
    it.ann.send(Server.picks.set(it.limon, none))
    kill()
    start([])
    expect meals_of(it.ann) == ["Bean chili", "missing"]
  })
}

test "a pick has to be on that town's menu, and stops counting if it's taken off" {
  play_evening(() => {
    it = convoy()
    expect it.ann.send(pick(it.salina, "Brisket")) fails e
      and e.message == "Brisket is no longer on the menu."

    it.ann.send(pick(it.salina, "Ribeye"))
    change_town(it.dana, it.salina, listing => { listing.menu[0].name = "Liver" })
    expect meals_of(it.ann) == ["missing", "missing"]
  })
}

test "a town takes no picks after its own last orders" {
  play_evening(() => {
    it = convoy()
    it.ann.send(pick(it.salina, "Ribeye"))
    wait(30m)
    expect it.ann.send(each(pick(it.salina, "Hot dog"), Server.picks.set(it.salina, none))) fails e
      and e.message == "Last orders in Salina have passed."

    it.ann.send(pick(it.limon, "Brisket"))
    expect meals_of(it.ann) == ["Ribeye", "Brisket"]
  })
}

test "a closed town opens again when its time zone alone is corrected" {
  play_evening(() => {
    it = convoy()
    wait(30m)
    change_town(it.dana, it.salina, listing => { listing.zone = :mountain })
    it.ann.send(pick(it.salina, "Ribeye"))
    wait(1h)
    expect it.ann.send(pick(it.salina, "Hot dog")) fails e
      and e.message == "Last orders in Salina have passed."
  })
}

test "a town with the latest last orders counts down to them, and takes picks until then" {
  play_evening(() => {
    it = convoy()
    change_town(it.dana, it.limon, listing => {
      listing.last_orders = clock(1, 30)  // This is 9:30 UTC.
      listing.zone = :pacific
    })

    wait(9h + 29m)
    expect it.ann.send(Server.picks.mine()).towns[1].town.minutes_left == 1
    it.ann.send(pick(it.limon, "Brisket"))
    wait(1m)
    expect it.ann.send(pick(it.limon, "Brisket")) fails e
      and e.message == "Last orders in Limon have passed."
    wait(30m)
    expect it.ann.send(pick(it.limon, "Brisket")) fails e and e.kind is :not_found
  })
}

test "a town that has picks can be dropped" {
  play_evening(() => {
    it = convoy()
    it.ann.send(pick(it.salina, "Ribeye"))
    it.ann.send(pick(it.limon, "Brisket"))
    it.dana.send(dropping(it.dana, it.salina))
    expect meals_of(it.ann) == ["Brisket"]
    expect it.ann.send(pick(it.salina, "Ribeye")) fails e and e.kind is :not_found
  })
}

test "someone who is off the road can't pick, and has their picks again when they're back" {
  play_evening(() => {
    it = convoy()
    it.ann.send(pick(it.salina, "Ribeye"))
    it.ann.send(Server.crew.set_on_road(false))
    expect it.ann.send(pick(it.salina, "Hot dog")) fails e and e.message.contains("off the road")
    it.ann.send(Server.crew.set_on_road(true))
    expect meals_of(it.ann) == ["Ribeye", "missing"]
  })
}

test "someone who is waiting to be let in can't pick" {
  play_evening(() => {
    expect joined("mal").send(pick(convoy().salina, "Ribeye")) fails e and e.kind is :forbidden
  })
}

test "the next morning has no towns, and yesterday's take no picks" {
  play_evening(() => {
    it = convoy()
    wait(10h)
    expect meals_of(it.ann).is_empty()
    expect it.ann.send(pick(it.salina, "Ribeye")) fails e and e.kind is :not_found
  })
}
