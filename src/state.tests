// These tests break each rule in `State.rules` on purpose. The mutations never do, so nothing else
// would notice if a rule were weakened or removed.
import ./fixtures { salina_listing }

const now = time.parse("2027-05-20T23:00:00Z") else panic("that's a time")
const tonight = time.date(now)
const last_night = time.date(now - 24h)

fn salina() -> Town { Town { listing: salina_listing(), closes_at: now + 1h } }

const ribeye = Pick { dish: "Ribeye" }
const hot_dog = Pick { dish: "Hot dog" }

// Ann and Bo are on the crew, and Dana is its lead. Tonight, as last night, Ann has picked in
// Salina. She has also picked in Hays, which has just closed.
fn sample_state() -> State {
  var sample = State {}
  for id in ["ann", "bo", "dana"] { sample.crew.insert(id, Diner {}) }
  for night in [last_night, tonight] {
    sample.towns.insert((night, "salina"), salina())
    sample.picks.insert((night, "salina", "ann"), ribeye)
  }

  sample.towns.insert((tonight, "hays"), Town { ..salina(), closes_at: now })
  sample.picks.insert((tonight, "hays", "ann"), ribeye)
  sample
}

fn order_for(town_id: Str) -> Order {
  Order { id: "1", town_id, servings: sample_state().servings(tonight, town_id, salina()) }
}

fn live_state(is_placed: Bool = false) -> State {
  var sample = sample_state()
  sample.orders.insert(tonight, Order { ..order_for("salina"), is_placed })
  sample
}

fn drop_salina(edit db: State, night: Date) {
  db.towns.remove((night, "salina"))
  db.picks.remove((night, "salina", "ann"))
}

// Returns whether the rules let `user_id` make this edit.
fn is_allowed(user_id: Str, before: State = sample_state(), make_edit: fn(edit State)) -> Bool {
  role: Role = if user_id == "dana" { :lead } else { :crew }
  var after = copy before, tx = saved_state.fake_tx(user_id, now, role.rank())
  make_edit(edit after)
  saved_state.run_rules(before, after, edit tx)
  tx.broken_rule is none
}

test "only a lead can set someone else's name" {
  expect is_allowed(each("ann", "dana"), db => db.names.put("ann", "Ann"))
  expect not is_allowed("bo", db => db.names.put("ann", "Ann"))
}

test "only a lead changes who is on the crew" {
  expect is_allowed("dana", db => db.crew.put("cy", Diner {}))
  expect is_allowed("dana", db => db.crew.remove("bo"))
  expect not is_allowed(each("ann", "cy"), db => db.crew.put("cy", Diner {}))
  expect not is_allowed("ann", db => db.crew.remove("bo"))
}

test "only a lead changes the towns" {
  expect is_allowed("dana", db => db.towns.put((tonight, "colby"), salina()))
  expect is_allowed("dana", db => drop_salina(edit db, tonight))
  expect not is_allowed("ann", db => db.towns.put((tonight, "colby"), salina()))
  expect not is_allowed("ann", db => drop_salina(edit db, tonight))
}

test "a night that's over never changes" {
  expect not is_allowed("dana", db => db.towns.put((last_night, "colby"), salina()))
  expect not is_allowed("dana", db => drop_salina(edit db, last_night))
  expect not is_allowed("ann", db => db.picks.put((last_night, "salina", "ann"), hot_dog))
}

test "nobody changes your picks but you, unless their town is dropped" {
  anns = (tonight, Text("salina"), Text("ann"))
  expect is_allowed("ann", db => db.picks.put(anns, hot_dog))
  expect not is_allowed(each("bo", "dana"), db => db.picks.put(anns, hot_dog))
  expect not is_allowed(each("bo", "dana"), db => db.picks.remove(anns))
  expect is_allowed("dana", db => drop_salina(edit db, tonight))
}

test "a town's picks are dropped with it" {
  expect not is_allowed("dana", db => db.towns.remove((tonight, "salina")))
}

test "nobody picks in a town that has closed, or isn't listed" {
  expect not is_allowed("ann", db => db.picks.put((tonight, each("hays", "colby"), "ann"), hot_dog))
  expect not is_allowed("ann", db => db.picks.remove((tonight, "hays", "ann")))
}

test "nobody changes your fallback or your note but you" {
  (easy, note) =
    (Diner { fallback: Fallback {} }, Private("ann", KitchenNote { text: "No onions" }))
  expect is_allowed("ann", db => db.crew.put("ann", easy))
  expect is_allowed("ann", db => db.notes.put("ann", note))
  expect not is_allowed(each("bo", "dana"), db => db.crew.put("ann", easy))
  expect not is_allowed("dana", db => db.crew.put("cy", easy))
  expect not is_allowed(each("bo", "dana"), db => db.notes.put("ann", note))
}

test "only you or a lead can take you off the road" {
  expect is_allowed(each("ann", "dana"), db => db.crew.put("ann", Diner { is_on_road: false }))
  expect not is_allowed("bo", db => db.crew.put("ann", Diner { is_on_road: false }))
}

test "only a lead chooses a town, or calls it off" {
  expect is_allowed("dana", db => db.orders.put(tonight, order_for("salina")))
  expect not is_allowed("ann", db => db.orders.put(tonight, order_for("salina")))
  expect not is_allowed("ann", live_state(), db => db.orders.remove(tonight))
  expect not is_allowed("ann", db => db.call_offs.put(tonight, "Salina"))
}

test "an order is made from the picks, for one of tonight's towns that's still open" {
  expect not is_allowed("dana", db => db.orders.put(tonight, order_for(each("hays", "colby"))))
  expect not is_allowed("dana", db => db.orders.put(last_night, order_for("salina")))

  var (starved, short) = (order_for("salina"), order_for("salina"))
  starved.servings[0].meal = :missing
  _ = short.servings.pop()
  expect not is_allowed("dana", db => db.orders.put(tonight, each(starved, short)))
}

test "while a town is live, picks, fallbacks and menus don't change" {
  (live, note) = (live_state(), Private("ann", KitchenNote { text: "No onions" }))
  expect not is_allowed("ann", live, db => db.picks.put((tonight, "salina", "ann"), hot_dog))
  expect not is_allowed("ann", live, db => db.crew.put("ann", Diner { fallback: Fallback {} }))
  expect not is_allowed("ann", live, db => db.notes.put("ann", note))
  expect not is_allowed("dana", live, db => drop_salina(edit db, tonight))
  expect is_allowed("dana", live, db => db.crew.put("cy", Diner {}))
}

test "an order never changes, and isn't called off while it's placed" {
  placed = Order { ..order_for("salina"), is_placed: true }
  emptied = Order { ..placed, servings: [] }
  expect is_allowed("dana", live_state(), db => db.orders.put(tonight, placed))
  expect not is_allowed("dana", live_state(), db => db.orders.put(tonight, emptied))
  expect not is_allowed("dana", live_state(), db => db.orders.put(tonight, order_for("hays")))
  expect is_allowed("dana", live_state(), db => db.orders.remove(tonight))
  expect not is_allowed("dana", live_state(is_placed: true), db => db.orders.remove(tonight))
}
