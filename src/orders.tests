import calls { Edit, ExportCall }
import tasks
import server/scenarios { TestClient, kill, start, wait }
import ./account { signed_in }
import ./crew { Preferences }
import ./fixtures {
  call_off, choice, convoy, dropping, edition, limon_listing, live_town, meals_of, pick,
  play_evening, salina_listing, set_fallback, set_placed,
}
import ./people { id_of, invited }
import ./picks
import ./towns

with scenarios

fn my_dinner(member: TestClient) -> Text {
  meal = member.send(Server.picks.mine()).my_order else return "not in the order"
  meal.dish()?.name else "missing"
}

const frozen = "Salina has been chosen, so tonight's picks and menus are frozen."

test "each person gets their pick in the chosen town, or their fallback, or is missing" {
  play_evening(() => {
    it = convoy()
    it.ann.send(pick(it.salina, "Ribeye"))
    it.dana.send(pick(it.limon, "Brisket"))
    set_fallback(it.ann, [])
    set_fallback(it.bo, [:vegetarian])
    it.dana.send(choice(it.dana, it.salina))
    kill()
    start([])
    expect [it.ann, it.bo, it.dana].map(my_dinner) == ["Ribeye", "Grilled cheese", "missing"]
    expect live_town(it.ann).missing == ["Dana"]
  })
}

test "choosing a town freezes the picks, the fallbacks and the menus, in every town" {
  play_evening(() => {
    it = convoy()
    limon = it.dana.send(Server.towns.one(it.limon))
    it.dana.send(choice(it.dana, it.salina))

    attempts: List<ExportCall<()>> = [
      pick(it.salina, "Ribeye"),
      pick(it.limon, "Brisket"),
      Server.picks.set(it.salina, none),
      Server.crew.set_on_road(false),
      Server.people.set_on_road(id_of(it.dana, "Bo"), false),
      dropping(it.dana, it.limon),
      choice(it.dana, it.limon),
      choice(it.dana, it.salina),
    ]
    for attempt in attempts { expect it.dana.send(attempt) fails e and e.message == frozen }

    note = Edit.of(Preferences { fallback: none }, Preferences { fallback: none, note: "Hot" })
    same_menu = Edit.of(limon.listing, limon.listing)
    expect it.ann.send(Server.crew.set_preferences(note)) fails e and e.message == frozen
    expect it.dana.send(Server.towns.add(salina_listing())) fails e and e.message == frozen
    expect it.dana.send(Server.towns.update(it.limon, same_menu)) fails e and e.message == frozen
  })
}

test "a choice is stopped if someone else would now go unfed, but not if they change dishes" {
  play_evening(() => {
    it = convoy()
    it.ann.send(pick(it.salina, "Ribeye"))
    as_seen = choice(it.dana, it.salina)
    it.ann.send(Server.picks.set(it.salina, none))
    expect it.dana.send(as_seen) fails e and e.message.contains("who would go unfed there")

    it.ann.send(pick(it.salina, "Hot dog"))
    it.dana.send(as_seen)
    expect my_dinner(it.ann) == "Hot dog"
  })
}

test "a choice is stopped if a namesake would now go unfed in someone's place" {
  play_evening(() => {
    it = convoy()
    _ = it.bo.send(Server.account.rename(Edit.of("Bo", "Ann")))
    it.ann.send(pick(it.salina, "Ribeye"))
    as_seen = choice(it.dana, it.salina)
    it.ann.send(Server.picks.set(it.salina, none))
    it.bo.send(pick(it.salina, "Hot dog"))
    expect it.dana.send(as_seen) fails e and e.message.contains("who would go unfed there")
  })
}

test "a town can't be chosen after its last orders, though a later one can" {
  play_evening(() => {
    it = convoy()
    as_seen = choice(it.dana, it.salina)
    wait(30m)
    expect it.dana.send(as_seen) fails e and e.message == "Last orders in Salina have passed."
    it.dana.send(choice(it.dana, it.limon))
  })
}

test "the crew can't choose a town, place its order or call it off" {
  play_evening(() => {
    it = convoy()
    expect it.ann.send(choice(it.dana, it.salina)) fails e and e.kind is :forbidden
    it.dana.send(choice(it.dana, it.salina))
    seen = Seen.of(live_town(it.ann))
    expect it.ann.send(Server.orders.set_placed(edition(it.dana), true)) fails e
      and e.kind is :forbidden
    expect it.ann.send(Server.orders.call_off(seen)) fails e and e.kind is :forbidden
  })
}

test "calling a town off thaws the picks as they were, and another can be chosen" {
  play_evening(() => {
    it = convoy()
    it.ann.send(pick(it.salina, "Ribeye"))
    it.dana.send(choice(it.dana, it.salina))
    call_off(it.dana)
    expect it.ann.send(Server.picks.mine()).called_off == "Salina"

    it.ann.send(pick(it.limon, "Brisket"))
    expect meals_of(it.ann) == ["Ribeye", "Brisket"]
    it.dana.send(choice(it.dana, it.limon))
    expect my_dinner(it.ann) == "Brisket"
  })
}

test "a placed order can't be called off until the restaurant has canceled it" {
  play_evening(() => {
    it = convoy()
    it.dana.send(choice(it.dana, it.salina))
    (before_placing, unplaced) = (Seen.of(live_town(it.dana)), edition(it.dana))
    it.dana.send(Server.orders.set_placed(unplaced, true))
    placed = Seen.of(live_town(it.dana))
    expect it.dana.send(Server.orders.call_off(before_placing)) fails e
      and e.code == "changed_elsewhere"
    expect it.dana.send(Server.orders.call_off(placed)) fails e and e.message.contains("placed")

    set_placed(it.dana, false)
    call_off(it.dana)
    expect it.dana.send(Server.orders.set_placed(unplaced, true)) fails e
      and e.message == "That town has already been called off."
  })
}

test "a screen that shows an earlier order for the same town can't mark this one placed" {
  play_evening(() => {
    it = convoy()
    it.ann.send(pick(it.salina, "Ribeye"))
    it.dana.send(choice(it.dana, it.salina))
    earlier = edition(it.dana)
    call_off(it.dana)
    it.ann.send(pick(it.salina, "Hot dog"))
    it.dana.send(choice(it.dana, it.salina))
    expect it.dana.send(Server.orders.set_placed(earlier, true)) fails e
      and e.code == "changed_elsewhere"
  })
}

test "an order stays as it is when people join or leave, and the freeze ends with the night" {
  play_evening(() => {
    it = convoy()
    it.dana.send(choice(it.dana, it.salina))
    (cy, _) = invited("Cy")
    it.dana.send(Server.people.set_disabled(id_of(it.dana, "Bo"), true))
    last_night = live_town(cy)
    expect last_night.missing == ["Ann", "Bo", "Dana"] and my_dinner(cy) == "not in the order"

    wait(10h)
    set_fallback(it.ann, [])
    expect it.dana.send(Server.orders.call_off(Seen.of(last_night))) fails e
      and e.message == "That night is over."
  })
}

test "the live town shows someone their order, though they've since lost their fallback" {
  play_evening(() => {
    it = convoy()
    set_fallback(it.bo, [:vegetarian])
    it.dana.send(choice(it.dana, it.salina))
    for is_disabled in [true, false] {
      it.dana.send(Server.people.set_disabled(id_of(it.dana, "Bo"), is_disabled))
    }

    bo = signed_in("Bo")
    expect my_dinner(bo) == "Grilled cheese" and meals_of(bo)[0] == "Grilled cheese"
    expect bo.send(Server.picks.mine()).towns[0].town.unfed == ["Ann", "Dana"]
  })
}

test "of two leads who choose different towns at once, exactly one succeeds" {
  play_evening(() => {
    (it, (eve, _)) = (convoy(), invited("Eve", :lead))
    leads = [copy it.dana, eve]
    choices = [choice(it.dana, it.salina), choice(it.dana, it.limon)]
    simulate(only: [], () => {
      replies = tasks.map_index(2, i => leads[i].post_call(choices[i]).status())
      expect replies.count(status => status == 200) == 1
      expect live_town(it.ann).town_id == if replies[0] == 200 { it.salina } else { it.limon }
    })
  })
}

test "a pick that races the choice is either in the order or refused" {
  play_evening(() => {
    it = convoy()
    set_fallback(it.ann, [])
    (senders, racing) =
      ([copy it.dana, copy it.ann], [choice(it.dana, it.salina), pick(it.salina, "Ribeye")])
    simulate(only: [], () => {
      replies = tasks.map_index(2, i => senders[i].post_call(racing[i]).status())
      expected = if replies[1] == 200 { "Ribeye" } else { "Hot dog" }
      expect replies[0] == 200 and my_dinner(it.ann) == expected and meals_of(it.ann)[0] == expected
    })
  })
}

// The admin has several screens open.
test "an order that's placed and called off at once ends up as one or the other" {
  play_evening(() => {
    admin = signed_in("admin")
    admin.send(choice(admin, admin.send(Server.towns.add(salina_listing()))))
    seen = Seen.of(live_town(admin))
    racing = [Server.orders.set_placed(edition(admin), true), Server.orders.call_off(seen)]
    simulate(only: [], () => {
      replies = tasks.map_index(2, i => admin.post_call(racing[i]).status())
      expect replies.count(status => status == 200) == 1
      is_placed = admin.send(Server.picks.mine()).live_town?.is_placed
      expect is_placed == if replies[0] == 200 { some(true) } else { none }
    })
  })
}

test "of two choices and a pick at once, one choice wins, and its order has what was accepted" {
  play_evening(() => {
    admin = signed_in("admin")
    set_fallback(admin, [])
    ids = [salina_listing(), limon_listing()].map(it => admin.send(Server.towns.add(it)))
    racing = [choice(admin, ids[0]), choice(admin, ids[1]), pick(ids[0], "Ribeye")]
    simulate(only: [], () => {
      accepted = tasks.map_index(3, i => admin.post_call(racing[i]).status() == 200)
      in_salina = if accepted[2] { "Ribeye" } else { "Hot dog" }
      expect accepted[0] != accepted[1] and meals_of(admin)[0] == in_salina
      expect my_dinner(admin) == if accepted[0] { in_salina } else { "Pulled pork" }
    })
  })
}

test "a choice that's sent again makes one order, even if the server crashes or its disk fails" {
  play_evening(() => {
    it = convoy()
    it.ann.send(pick(it.salina, "Ribeye"))
    (same_call, choosing) =
      (it.dana.with_header("idempotency-key", "k"), choice(it.dana, it.salina))
    _ = simulate(() => same_call.post_call(choosing))
    same_call.send(choosing)
    expect my_dinner(it.ann) == "Ribeye"
    expect it.ann.send(pick(it.salina, "Hot dog")) fails e and e.message == frozen
  })
}
