// These tests break each rule in `State.rules` on purpose. The mutations never do, so nothing else
// would notice if a rule were weakened or removed.
import ./dinners { order_with_marks, servings_if_chosen }
import ./earlier_orders { save_fallbacks, with_fallbacks }
import ./fixtures { clock, salina_listing }

const now = time.parse("2027-05-20T23:00:00Z") else panic("that's a time")
const tonight = time.date(now)
const last_night = time.date(now - 24h)

fn salina() -> Town { Town { listing: salina_listing(), closes_at: now + 30m } }

// It has just closed.
fn hays() -> Town {
  Town { listing: Listing { ..salina_listing(), last_orders: clock(18, 0) }, closes_at: now }
}

const ribeye = Pick { dish: "Ribeye" }
const hot_dog = Pick { dish: "Hot dog" }

// Ann and Bo are on the crew, and Dana is its lead. Tonight, as last night, Ann has picked in
// Salina. She has also picked in Hays, which has just closed.
fn sample_state() -> State {
  var sample = State {}
  for id in ["ann", "bo", "dana"] { sample.crew.insert(id, Diner {}) }
  for night in [last_night, tonight] {
    sample.towns.insert((night, "salina"), salina())
    sample.picks.insert((night, "salina", "ann"), ribeye)
  }

  sample.towns.insert((tonight, "hays"), hays())
  sample.picks.insert((tonight, "hays", "ann"), ribeye)
  sample
}

fn order_for(town_id: Str) -> Order {
  Order {
    id: "1",
    town_id,
    servings: servings_if_chosen(sample_state(), tonight, town_id, salina()),
    has_fallbacks: true,
  }
}

fn live_state(is_placed: Bool = false) -> State {
  var sample = sample_state()
  sample.orders.insert(tonight, Order { ..order_for("salina"), is_placed })
  sample
}

fn drop_salina(edit db: State, night: Date) {
  db.towns.remove((night, "salina"))
  db.picks.remove((night, "salina", "ann"))
}

fn mark_salina(edit db: State, marked_names: List<DishName>) {
  db.towns.put((tonight, "salina"), Town { ..salina(), marked_names })
}

fn call_off_salina(edit db: State) {
  db.orders.remove(tonight)
  db.call_offs.put(tonight, "Salina")
}

// Returns the name of the first rule that stops `user_id` from making this edit. The tests compare
// that name, so that one rule can't cover for another that has been weakened.
fn broken_by(
  user_id: Str,
  before: State = sample_state(),
  at: Moment = now,
  make_edit: fn(edit State),
) -> Text? {
  role: Role = if user_id == "dana" { :lead } else { :crew }
  var after = copy before, tx = saved_state.fake_tx(user_id, at, role.rank())
  make_edit(edit after)
  saved_state.run_rules(before, after, edit tx)
  tx.broken_rule.map(refusal => "{refusal.text()}")
}

test "only a lead can set someone else's name" {
  rule = "only a lead can set someone else's name"
  expect broken_by(each("ann", "dana"), db => db.names.put("ann", "Ann")) is none
  expect broken_by("bo", db => db.names.put("ann", "Ann")) == rule
}

test "only a lead changes who is on the crew" {
  rule = "only a lead changes who is on the crew"
  expect broken_by("dana", db => db.crew.put("cy", Diner {})) is none
  expect broken_by("dana", db => db.crew.remove("bo")) is none
  expect broken_by(each("ann", "cy"), db => db.crew.put("cy", Diner {})) == rule
  expect broken_by("ann", db => db.crew.remove("bo")) == rule
}

test "only a lead changes the towns" {
  rule = "only a lead changes the towns, or chooses one"
  expect broken_by("dana", db => db.towns.put((tonight, "colby"), salina())) is none
  expect broken_by("dana", db => drop_salina(edit db, tonight)) is none
  expect broken_by("ann", db => db.towns.put((tonight, "colby"), salina())) == rule
  expect broken_by("ann", db => drop_salina(edit db, tonight)) == rule
}

test "a night that's over never changes" {
  rule = "a night that's over never changes"
  expect broken_by("dana", db => db.towns.put((last_night, "colby"), salina())) == rule
  expect broken_by("dana", db => drop_salina(edit db, last_night)) == rule
  expect broken_by("ann", db => db.picks.put((last_night, "salina", "ann"), hot_dog)) == rule
  expect broken_by("dana", db => db.orders.put(last_night, order_for("salina"))) == rule
  expect broken_by("dana", db => db.call_offs.put(last_night, "Salina")) == rule

  var called_off = sample_state()
  called_off.call_offs.insert(last_night, "Salina")
  expect broken_by("dana", called_off, db => db.call_offs.remove(last_night)) == rule
}

test "nobody changes your picks but you, unless their town is dropped" {
  rule = "nobody changes your picks but you"
  anns = (tonight, Text("salina"), Text("ann"))
  expect broken_by("ann", db => db.picks.put(anns, hot_dog)) is none
  expect broken_by(each("bo", "dana"), db => db.picks.put(anns, hot_dog)) == rule
  expect broken_by(each("bo", "dana"), db => db.picks.remove(anns)) == rule
  expect broken_by("dana", db => drop_salina(edit db, tonight)) is none
}

test "a town's picks are dropped with it" {
  expect broken_by("dana", db => db.towns.remove((tonight, "salina")))
    == "a town's picks are dropped with it"
}

test "nobody picks in a town that has closed, or isn't listed" {
  rule = "nobody picks in a town once its last orders have passed"
  expect broken_by("ann", db => db.picks.put((tonight, each("hays", "colby"), "ann"), hot_dog))
    == rule
  expect broken_by("ann", db => db.picks.remove((tonight, "hays", "ann"))) == rule
}

test "a pick is of a dish on that town's menu, though the menu may change under it" {
  rule = "a pick is of a dish on that town's menu that hasn't sold out"
  anns = (tonight, Text("salina"), Text("ann"))
  expect broken_by("ann", db => db.picks.put(anns, Pick { dish: each("Brisket", "ribeye") }))
    == rule
  expect broken_by("ann", db => db.picks.remove(anns)) is none

  var marked = sample_state()
  mark_salina(edit marked, [each("Hot dog", "HOT DOG ")])
  expect broken_by("ann", marked, db => db.picks.put(anns, hot_dog)) == rule

  var without_ribeye = salina()
  without_ribeye.listing.menu[0].name = "Liver"
  expect broken_by("dana", db => db.towns.put((tonight, "salina"), without_ribeye)) is none
}

test "only someone who is on the road picks, or takes a pick back" {
  rule = "only someone who is on the road picks"
  var at_home = sample_state()
  at_home.crew.put("ann", Diner { is_on_road: false })
  expect broken_by("ann", at_home, db => db.picks.put((tonight, "salina", "ann"), hot_dog)) == rule
  expect broken_by("ann", at_home, db => db.picks.remove((tonight, "salina", "ann"))) == rule
  expect broken_by("cy", db => db.picks.put((tonight, "salina", "cy"), hot_dog)) == rule
  expect broken_by("dana", at_home, db => drop_salina(edit db, tonight)) is none
}

test "nobody changes your fallback or your note but you" {
  rule = "nobody changes your fallback or your note but you"
  (easy, note) =
    (Diner { fallback: Fallback {} }, Private("ann", KitchenNote { text: "No onions" }))
  expect broken_by("ann", db => db.crew.put("ann", easy)) is none
  expect broken_by("ann", db => db.notes.put("ann", note)) is none
  expect broken_by(each("bo", "dana"), db => db.crew.put("ann", easy)) == rule
  expect broken_by("dana", db => db.crew.put("cy", easy)) == rule
  expect broken_by(each("bo", "dana"), db => db.notes.put("ann", note)) == rule
  expect broken_by("bo", db => db.notes.put("bo", note)) == rule
}

test "only you or a lead can take you off the road" {
  at_home = Diner { is_on_road: false }
  expect broken_by(each("ann", "dana"), db => db.crew.put("ann", at_home)) is none
  expect broken_by("bo", db => db.crew.put("ann", at_home))
    == "nobody changes your fallback or your note but you"
}

test "a town closes at its listed last orders, in its own time zone" {
  rule = "a town closes at its listed last orders, in its own time zone"
  var (later, further_west) = (salina(), salina())
  later.listing.last_orders = clock(19, 30)
  further_west.listing.zone = :mountain
  for id in ["salina", "colby"] {
    for town in [later, further_west] {
      expect broken_by("dana", db => db.towns.put((tonight, id), town)) == rule
      moved = Town { ..town, closes_at: now + 90m }
      expect broken_by("dana", db => db.towns.put((tonight, id), moved)) is none
    }

    extended = Town { ..salina(), closes_at: now + 31m }
    expect broken_by("dana", db => db.towns.put((tonight, id), extended)) == rule
  }
}

test "a town doesn't close an hour early because the clocks skip its last orders" {
  evening = time.parse("2027-03-13T23:00:00Z") else panic("that's a time")
  skipped = Listing { ..salina_listing(), last_orders: clock(2, 0) }
  broken = broken_by("dana", at: evening, db => {
    db.towns.put((time.date(evening), "colby"), Town { listing: skipped, closes_at: evening + 8h })
  })

  expect broken == "a town closes at its listed last orders, in its own time zone"
}

test "a town closes at least 30 minutes before its night ends" {
  (id, minute) = (each("salina", "colby"), each(30, 31))
  listing = Listing { ..salina_listing(), last_orders: clock(4, minute) }
  town = Town { listing, closes_at: now + 10h + 1m * minute }
  broken = broken_by("dana", db => db.towns.put((tonight, id), town))
  if minute == 30 {
    expect broken is none
  } else {
    expect broken == "a town closes at least 30 minutes before its night ends"
  }
}

test "a town is only added before its last orders, and while the night has room" {
  rule = "a town is only added before its last orders, and while the night has room"
  expect broken_by("dana", db => db.towns.put((tonight, "colby"), hays())) == rule
  expect broken_by("dana", db => db.towns.put((tonight, "salina"), hays())) is none

  var crowded = sample_state()
  for number in 3..=7 { crowded.towns.insert((tonight, "{number}"), salina()) }
  expect broken_by("dana", crowded, db => db.towns.put((tonight, "8"), salina())) is none
  crowded.towns.insert((tonight, "8"), salina())
  expect broken_by("dana", crowded, db => db.towns.put((tonight, "9"), salina())) == rule
}

test "only a lead marks a dish" {
  expect broken_by("dana", db => mark_salina(edit db, ["Ribeye"])) is none
  expect broken_by("ann", db => mark_salina(edit db, ["Ribeye"]))
    == "only a lead changes the towns, or chooses one"
}

test "a dish can be marked in a town that an earlier release let close too late" {
  var earlier = sample_state()
  late = Town { ..salina(), closes_at: now + 12h }
  earlier.towns.put((tonight, "salina"), late)
  marked = Town { ..late, marked_names: ["Ribeye"] }
  expect broken_by("dana", earlier, db => db.towns.put((tonight, "salina"), marked)) is none
}

test "a new town has nothing sold out, and an edit keeps its marks" {
  rule = "a new town has nothing sold out, and an edit keeps its marks"
  var marked = sample_state(), edited = salina()
  mark_salina(edit marked, ["Ribeye"])
  edited.listing.phone = "555-0199"
  expect broken_by("dana", marked, db => db.towns.put((tonight, "salina"), edited)) == rule

  edited.marked_names = ["Ribeye"]
  expect broken_by("dana", marked, db => db.towns.put((tonight, "salina"), edited)) is none
  expect broken_by("dana", marked, db => db.towns.put((tonight, "colby"), edited)) == rule
}

test "a mark changes nobody's pick, fallback or note" {
  wish = each(0..3)
  broken = broken_by("dana", db => {
    mark_salina(edit db, ["Ribeye"])
    match wish {
      0 => db.picks.put((tonight, "salina", "dana"), hot_dog)
      1 => db.crew.put("dana", Diner { fallback: Fallback {} })
      else => db.notes.put("dana", Private("dana", KitchenNote { text: "No onions" }))
    }
  })

  expect broken == "a mark changes nobody's pick, fallback or note"
}

test "only a lead chooses a town, or calls it off" {
  rule = "only a lead changes the towns, or chooses one"
  expect broken_by("dana", db => db.orders.put(tonight, order_for("salina"))) is none
  expect broken_by("ann", db => db.orders.put(tonight, order_for("salina"))) == rule
  expect broken_by("ann", live_state(), db => db.orders.remove(tonight)) == rule
  expect broken_by("ann", db => db.call_offs.put(tonight, "Salina")) == rule
}

test "an order is made from the picks, for one of tonight's towns that's still open" {
  rule = "an order is made from the picks, before last orders"
  expect broken_by("dana", db => db.orders.put(tonight, order_for(each("hays", "colby")))) == rule

  var (starved, short) = (order_for("salina"), order_for("salina"))
  starved.servings[0].meal = :missing
  _ = short.servings.pop()
  unsaved = Order { ..order_for("salina"), has_fallbacks: false }
  expect broken_by("dana", db => db.orders.put(tonight, each(starved, short, unsaved))) == rule
}

test "a new order isn't marked as placed" {
  placed = Order { ..order_for("salina"), is_placed: true }
  expect broken_by("dana", db => db.orders.put(tonight, placed))
    == "a new order isn't marked as placed"
}

test "while a town is live, picks, fallbacks and menus don't change" {
  rule = "while a town is live, picks, fallbacks and menus don't change"
  (live, note) = (live_state(), Private("ann", KitchenNote { text: "No onions" }))
  expect broken_by("ann", live, db => db.picks.put((tonight, "salina", "ann"), hot_dog)) == rule
  expect broken_by("ann", live, db => db.crew.put("ann", Diner { fallback: Fallback {} })) == rule
  expect broken_by("ann", live, db => db.crew.put("ann", Diner { is_on_road: false })) == rule
  expect broken_by("ann", live, db => db.notes.put("ann", note)) == rule
  expect broken_by("dana", live, db => drop_salina(edit db, tonight)) == rule
  expect broken_by("dana", live, db => db.towns.put((tonight, "colby"), salina())) == rule
  marked_hays = Town { ..hays(), marked_names: ["Ribeye"] }
  expect broken_by("dana", live, db => db.towns.put((tonight, "hays"), marked_hays)) == rule
  expect broken_by("dana", live, db => {
    _ = db.towns.update((tonight, "hays"), town => { town.listing.menu[0].price = 1.00 })
  }) == rule

  expect broken_by("dana", live, db => db.crew.put("cy", Diner {})) is none
}

test "nothing can slip in with the change that chooses a town" {
  broken = broken_by("dana", db => {
    db.orders.put(tonight, order_for("salina"))
    db.picks.put((tonight, "salina", "dana"), hot_dog)
  })

  expect broken == "while a town is live, picks, fallbacks and menus don't change"
}

test "an order keeps its town and its people, and isn't called off while it's placed" {
  rule = "an order keeps its town and its people, and isn't called off while it's placed"
  placed = Order { ..order_for("salina"), is_placed: true }
  emptied = Order { ..placed, servings: [] }
  expect broken_by("dana", live_state(), db => db.orders.put(tonight, placed)) is none
  expect broken_by("dana", live_state(), db => db.orders.put(tonight, emptied)) == rule
  expect broken_by("dana", live_state(), db => db.orders.put(tonight, order_for("hays"))) == rule
  expect broken_by("dana", live_state(), db => call_off_salina(edit db)) is none
  expect broken_by("dana", live_state(is_placed: true), db => call_off_salina(edit db)) == rule
}

fn change_order(edit db: State, change: fn(edit Order)) { _ = db.orders.update(tonight, change) }

test "an order keeps the fallbacks that it was chosen with" {
  rule = "an order keeps the fallbacks that it was chosen with"
  expect broken_by("dana", live_state(), db => {
    change_order(edit db, order => { order.servings[0].fallback = Fallback {} })
  }) == rule

  expect broken_by("dana", live_state(), db => {
    change_order(edit db, order => { order.has_fallbacks = false })
  }) == rule
}

test "an order's meals change only by a mark, to what choosing would have given" {
  rule = "an order's meals change only by a mark, to what choosing would have given"
  expect broken_by("dana", live_state(), db => mark_salina(edit db, ["Hot dog"])) is none
  for name in ["Ribeye", " RIBEYE "] {
    expect broken_by("dana", live_state(), db => mark_salina(edit db, [name]))
      == "nobody's meal is a sold-out dish"
  }

  (is_marked, meal) = (each(true, false), each(Meal.missing, :picked(salina_listing().menu[3])))
  broken = broken_by("dana", live_state(), db => {
    if is_marked { mark_salina(edit db, ["Ribeye"]) }
    change_order(edit db, order => {
      order.servings[0].meal = meal
      order.revision += 1
    })
  })

  if is_marked and meal is :missing { expect broken is none } else { expect broken == rule }
}

// Gives Salina's ribeye, which is Ann's dinner, a new price on the menu and in the order.
fn correct_ribeye(edit db: State, listed: menu.Price = 26.00, ordered: menu.Price = 26.00) {
  _ = db.towns.update((tonight, "salina"), town => { town.listing.menu[0].price = listed })
  change_order(edit db, order => {
    order.chosen_menu = salina_listing().menu
    order.servings[0].meal = :picked(Dish { ..salina_listing().menu[0], price: ordered })
  })
}

test "only a lead corrects a price, and that changes nothing else about the town" {
  expect broken_by("dana", live_state(), db => correct_ribeye(edit db)) is none
  expect broken_by("ann", live_state(), db => correct_ribeye(edit db))
    == "only a lead changes the towns, or chooses one"

  slip = each(0..6)
  broken = broken_by("dana", live_state(), db => {
    correct_ribeye(edit db)
    _ = db.towns.update((tonight, "salina"), town => match slip {
      0 => town.listing.menu[1].name = "Beef chili"
      1 => town.listing.menu[1].labels = []
      2 => town.listing.menu.swap(1, 2)
      3 => town.listing.phone = "555-0199"
      4 => town.closes_at += 1m
      else => town.marked_names = ["Hot dog"]
    })
  })

  expect broken == "while a town is live, picks, fallbacks and menus don't change"
}

test "a town that an earlier release let close too late can be corrected, but only if it's live" {
  var (live, thawed) = (live_state(), sample_state())
  late = Town { ..salina(), closes_at: now + 12h }
  live.towns.put((tonight, "salina"), late)
  thawed.towns.put((tonight, "salina"), late)
  expect broken_by("dana", live, db => correct_ribeye(edit db)) is none
  expect broken_by("dana", thawed, db => correct_ribeye(edit db))
    == "a town closes at its listed last orders, in its own time zone"
}

test "an order's meals have the prices that are on its town's menu" {
  (listed, ordered): (menu.Price, menu.Price) = each((26.00, 24.00), (24.00, 26.00), (26.00, 25.00))
  expect broken_by(
    "dana",
    live_state(),
    db => correct_ribeye(edit db, listed: listed, ordered: ordered),
  ) == "an order's meals have the prices that are on its town's menu"
}

test "an order keeps the prices that it was chosen with" {
  rule = "an order keeps the prices that it was chosen with"
  expect broken_by("dana", live_state(), db => {
    correct_ribeye(edit db)
    change_order(edit db, order => { order.chosen_menu = none })
  }) == rule

  expect broken_by("dana", live_state(), db => {
    _ = db.towns.update((tonight, "salina"), town => { town.listing.menu[3].price = 1.00 })
  }) == rule

  var other = order_for("salina")
  other.chosen_menu = salina_listing().menu.reversed()
  expect broken_by("dana", each(sample_state(), live_state()), db => db.orders.put(tonight, other))
    == rule
}

test "a correction moves nobody, and doesn't count as a move" {
  expect broken_by("dana", live_state(), db => {
    correct_ribeye(edit db)
    change_order(edit db, order => { order.servings[0].meal = :missing })
  }) == "an order's meals change only by a mark, to what choosing would have given"

  expect broken_by("dana", live_state(), db => {
    correct_ribeye(edit db)
    change_order(edit db, order => { order.revision += 1 })
  }) == "an order's revision goes up just when someone's dish changes"
}

test "an order's revision goes up just when someone's dish changes" {
  rule = "an order's revision goes up just when someone's dish changes"
  expect broken_by("dana", live_state(), db => {
    change_order(edit db, order => { order.revision += 1 })
  }) == rule

  expect broken_by("dana", live_state(), db => {
    mark_salina(edit db, ["Ribeye"])
    change_order(edit db, order => { order.servings[0].meal = :missing })
  }) == rule
}

test "what the kitchen was told only changes to the whole order, and never by a mark" {
  rule = "what the kitchen was told only changes to the whole order, and never by a mark"
  (is_placed, told) = (each(true, false), each(none, some(Meal.missing), some(anns_ribeye())))
  broken = broken_by("dana", live_state(is_placed: is_placed), db => sell_ribeye(edit db, told))
  is_right = if is_placed { told == anns_ribeye() } else { told is none }
  if is_right { expect broken is none } else { expect broken == rule }
}

test "an order's changes are phoned or canceled whole" {
  rule = "what the kitchen was told only changes to the whole order, and never by a mark"
  var changed = live_state(is_placed: true)
  sell_ribeye(edit changed, anns_ribeye())
  expect broken_by("dana", changed, db => change_order(edit db, order => {
    for edit it in order.servings { it.told = none }
  })) is none

  expect broken_by("dana", changed, db => change_order(edit db, order => {
    order.servings[0].told = Meal.missing
  })) == rule

  expect broken_by("dana", changed, db => change_order(edit db, order => {
    order.is_placed = false
  })) == rule
}

fn anns_ribeye() -> Meal { :picked(salina_listing().menu[0]) }

// Marks it as sold out, and saves `told` as what the kitchen has for Ann.
fn sell_ribeye(edit db: State, told: Meal?) {
  mark_salina(edit db, ["Ribeye"])
  order = db.orders.get(tonight) else panic("a town is live")
  var marked = order_with_marks(db, tonight, order, Town { ..salina(), marked_names: ["Ribeye"] })
  marked.servings[0].told = told
  db.orders.put(tonight, marked)
}

// Ann has picked the ribeye, with a vegetarian fallback, and Bo's gluten-free one gets the chili.
// The order is as an earlier release saved it, without their fallbacks.
fn earlier_live_state() -> State {
  var db = sample_state()
  db.crew.put("ann", Diner { fallback: Fallback { labels: [:vegetarian] } })
  db.crew.put("bo", Diner { fallback: Fallback { labels: [:gluten_free] } })
  servings =
    servings_if_chosen(db, tonight, "salina", salina()).map(it => Serving { ..it, fallback: none })
  db.orders.insert(tonight, Order { id: "1", town_id: "salina", servings })
  db
}

fn dishes_without(db: State, marked_names: List<DishName>) -> List<Text> {
  order = db.orders.get(tonight) else panic("a town is live")
  marked =
    order_with_marks(db, tonight, with_fallbacks(db, order), Town { ..salina(), marked_names })
  marked.servings.map(it => Text(it.meal.dish()?.name else "missing"))
}

test "an order that an earlier release saved follows a mark, even after someone has left" {
  var db = earlier_live_state()
  expect broken_by("dana", db, it => it.crew.remove("bo"))
    == "an order keeps the fallbacks that it was chosen with"
  expect broken_by("dana", db, it => save_fallbacks(edit it, tonight)) is none
  if each(true, false) {
    save_fallbacks(edit db, tonight)
    for id in ["ann", "bo"] { db.crew.remove(id) }
  }

  expect dishes_without(db, ["Ribeye"]) == ["Grilled cheese", "Bean chili", "missing"]
  expect dishes_without(db, ["Bean chili"]) == ["Ribeye", "Ribeye", "missing"]
}

test "someone whose fallback an earlier release lost keeps their dish, and gets nothing unsuitable" {
  var db = earlier_live_state()
  for id in ["ann", "bo"] { db.crew.remove(id) }
  expect dishes_without(db, ["Ribeye"]) == ["missing", "Bean chili", "missing"]
  expect dishes_without(db, ["Bean chili"]) == ["Ribeye", "missing", "missing"]
}

test "a call-off is recorded under its town's name, and nothing else is" {
  rule = "the record of a call-off names the town that was called off"
  expect broken_by("dana", live_state(), db => db.orders.remove(tonight)) == rule
  for before in [sample_state(), live_state()] {
    expect broken_by("dana", before, db => db.call_offs.put(tonight, "Salina")) == rule
  }

  misnamed = broken_by("dana", live_state(), db => {
    call_off_salina(edit db)
    db.call_offs.put(tonight, "Hays")
  })

  expect misnamed == rule
}
