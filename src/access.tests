import calls { Edit, ExportCall, Seen }
import server/access_test { Customer }
import server/scenarios { TestClient, anonymous }
import server/two_worlds
import ../share/listing { Listing }
import ../share/meals { Fallback }
import ../share/menu { Dish, Label, Labels }
import ./account { joined, signed_in }
import ./crew { Preferences }
import ./fixtures {
  Convoy, choice, convoy, dropping, edition, live_town, mark, marking, pick, play_evening, quote,
  salina_listing, set_fallback, set_placed,
}
import ./marks { Mark }
import ./people { id_of, invited }
import ./towns
import ./picks
import ./prices
import ./ticket
import ./orders

// This finds each export by itself, and fails if someone can use one that their role may not. The
// crew all work on the same night, so what they may not learn of each other is tested below.
test "each route refuses the roles that it isn't for" with scenarios {
  set_time_limit(5m)
  access_test.run(play_evening, set_up_users, [:shared("/*")])
}

// The test above lets a `:shared` route send anything. This one plays a scene twice, changing only
// a secret, and fails if any route then sends an outsider something different.
test "only a lead can tell what a member's email address is" with scenarios {
  set_time_limit(5m)
  two_worlds.run(play_evening, worlds => {
    (it, admin) = (convoy(), signed_in("admin"))
    _ = worlds.secretly_either(
      owner: admin,
      outsiders: [copy it.bo, anonymous()],
      () => admin.post_call(Server.people.invite("Cy", "cy@example.com", :crew)),
      () => admin.post_call(Server.people.invite("Cy", "cyrus@example.com", :crew)),
    )
    try_the_evening(it, it.bo)
  })
}

test "the crew can't tell what's in someone else's kitchen note" with scenarios {
  set_time_limit(5m)
  two_worlds.run(play_evening, worlds => {
    it = convoy()
    it.ann.send(pick(it.salina, "Ribeye"))
    _ = worlds.secretly_either(
      owner: it.ann,
      outsiders: [copy it.bo, anonymous()],
      () => it.ann.post_call(first_note("Peanut allergy")),
      () => it.ann.post_call(first_note("Type 1 diabetes")),
    )
    try_the_evening(it, it.bo)
  })
}

fn first_note(note: crew.NoteText) -> ExportCall<Preferences> {
  blank = Preferences { fallback: none }
  Server.crew.set_preferences(Edit.of(blank, Preferences { ..blank, note }))
}

test "the crew can't tell which dish someone else picked, even once it's ordered" with scenarios {
  set_time_limit(5m)
  two_worlds.run(play_evening, worlds => {
    it = convoy()
    _ = worlds.secretly_either(
      owner: it.ann,
      outsiders: [copy it.bo, anonymous()],
      () => it.ann.post_call(pick(it.salina, "Ribeye")),
      () => it.ann.post_call(pick(it.salina, "Hot dog")),
    )
    try_the_evening(it, it.bo)
  })
}

// Salina's ribeye isn't marked nut-free, so only the first of these picks has a warning.
test "the crew can't tell whether someone else's pick has lost a label" with scenarios {
  set_time_limit(5m)
  two_worlds.run(play_evening, worlds => {
    it = convoy()
    nut_free = Dish { ..salina_listing().menu[0], labels: [:nut_free] }
    _ = worlds.secretly_either(
      owner: it.ann,
      outsiders: [copy it.bo, anonymous()],
      () => it.ann.post_call(Server.picks.set(it.salina, nut_free)),
      () => it.ann.post_call(pick(it.salina, "Ribeye")),
    )
    try_the_evening(it, it.bo)
  })
}

// Only the first of these picks gives the order a change.
test "the crew can't tell whether a mark changed someone else's dish" with scenarios {
  set_time_limit(5m)
  two_worlds.run(play_evening, worlds => {
    it = convoy()
    set_fallback(it.ann, [])
    _ = worlds.secretly_either(
      owner: it.ann,
      outsiders: [copy it.bo, anonymous()],
      () => it.ann.post_call(pick(it.salina, "Ribeye")),
      () => it.ann.post_call(pick(it.salina, "Bean chili")),
    )
    try_the_evening(it, it.bo)
    set_placed(it.dana, true)
    mark(it.dana, it.salina, "Ribeye", :sold_out)
    _ = it.bo.post_call(Server.picks.mine())
  })
}

// Each of these fallbacks has a match in both towns, since who would go unfed is no secret.
test "the crew can't tell what someone else's fallback is" with scenarios {
  set_time_limit(5m)
  two_worlds.run(play_evening, worlds => {
    it = convoy()
    _ = worlds.secretly_either(
      owner: it.ann,
      outsiders: [copy it.bo, anonymous()],
      () => it.ann.post_call(first_fallback([])),
      () => it.ann.post_call(first_fallback([:gluten_free])),
    )
    try_the_evening(it, it.bo)
  })
}

fn first_fallback(labels: Labels) -> ExportCall<Preferences> {
  blank = Preferences { fallback: none }
  Server.crew.set_preferences(Edit.of(blank, Preferences { fallback: Fallback { labels } }))
}

test "someone who is waiting to be let in can't tell where the convoy may stop" with scenarios {
  set_time_limit(5m)
  two_worlds.run(play_evening, worlds => {
    (it, newcomer) = (convoy(), joined("mal"))
    _ = worlds.secretly(
      owner: it.dana,
      outsiders: [copy newcomer, anonymous()],
      () => it.dana.post_call(Server.towns.add(Listing { ..salina_listing(), town: "Hays" })),
    )
    try_the_evening(it, newcomer)
  })
}

// `two_worlds` can't make up the arguments for these calls. The outsider reads tonight before and
// after Salina is chosen, and their replies are compared like any others.
fn try_the_evening(it: Convoy, outsider: TestClient) {
  _ = outsider.post_call(Server.picks.mine())
  _ = outsider.post_call(pick(it.salina, "Hot dog"))
  _ = outsider.post_call(first_note("Peanut allergy"))
  _ = outsider.post_call(Server.people.set_on_road(id_of(it.dana, "Ann"), false))

  town = it.dana.send(Server.towns.one(it.salina))
  _ = outsider.post_call(Server.towns.add(town.listing))
  _ = outsider.post_call(Server.towns.update(town.id, Edit.of(town.listing, town.listing)))
  _ = outsider.post_call(dropping(it.dana, it.salina))
  _ = outsider.post_call(Server.marks.preview(Mark {
    town_id: town.id,
    dish: "Ribeye",
    is_sold_out: true,
  }))

  _ = outsider.post_call(marking(it.dana, it.salina, "Ribeye", :sold_out))
  _ = outsider.post_call(choice(it.dana, it.salina))

  it.dana.send(choice(it.dana, it.salina))
  chosen = live_town(it.dana)
  _ = outsider.post_call(Server.ticket.for_night(chosen.night))
  _ = outsider.post_call(Server.orders.set_placed(edition(it.dana), true))
  _ = outsider.post_call(Server.prices.correct(Seen.of(quote(it.dana, "Ribeye")), 26.00))
  _ = outsider.post_call(Server.orders.call_off(Seen.of(chosen)))
}

// Each of these lists what a role may use after `except`, so a route that's added later is refused.
const not_for_newcomers = """
  /_calls/* except /_calls/account/* /_calls/reset/* /_calls/session /_calls/sign_out
  """

const only_for_admins = """
  /_calls/people/* except /_calls/people/list /_calls/people/invite /_calls/people/withdraw
  /_calls/people/set_disabled /_calls/people/let_in /_calls/people/set_on_road
  /_calls/people/turn_away /_calls/people/waiting_count
  """

// This is called for each of two users, on one server.
fn set_up_users(name: Str) -> Customer {
  (newcomer, signed_out, admin) = (joined("new-{name}"), joined("old-{name}"), signed_in("admin"))
  expect signed_out.post("/_calls/sign_out", "").status() == 204
  ((member, _), (lead, _)) = (invited(name), invited("lead-{name}", :lead))
  (leaver, leaver_id) = invited("left-{name}", :lead)
  admin.send(Server.people.set_disabled(leaver_id, true))
  every_label = Dish { id: 1, name: "Plain rice", price: 3.00, labels: Label.all.map(it => it) }
  one_each =
    Label.all.map(it => Dish { id: 2 + Int(it), name: "Rice {Int(it)}", price: 3.00, labels: [it] })
  _ = lead.send(Server.towns.add(Listing { ..salina_listing(), menu: [every_label] + one_each }))
  Customer {
    people: [member],
    staff: [admin, copy lead],
    staff_only: [
      "/_calls/marks/*", "/_calls/orders/*", "/_calls/people/*", "/_calls/planning/*",
      "/_calls/prices/*", "/_calls/ticket/*", "/_calls/towns/*",
    ],
    refused: [
      (signed_out, "/_calls/account/me"),
      (newcomer, not_for_newcomers),
      (leaver, not_for_newcomers),
      (lead, only_for_admins),
    ],
  }
}
