// What the scenes share: a crew, its towns, and calls that go straight to the server. Steps that go
// through the page are in page_steps.tests.
import calls { Edit, ExportCall, Seen }
import time { TimeOfDay }
import server/scenarios { TestClient, wait }
import ../share/listing { Listing }
import ../share/meals { Fallback }
import ../share/menu { Dish, DishName, Labels, Price, Usd, dish_in_any_spelling }
import ./account { signed_in }
import ./changes { Change }
import ./crew { Preferences }
import ./main { play }
import ./marks { Mark }
import ./orders { Edition }
import ./outlook { LiveTown }
import ./people { invited }
import ./towns { ListedTown }
import ./picks
import ./planning
import ./prices { Quote }
import ./ticket { Ticket }

// ## Where a scene starts

pub data Convoy {
  dana: TestClient,   // She's the lead.
  admin: TestClient,  // A second lead, who is off the road and works from another device.
  ann: TestClient,
  bo: TestClient,
  salina: Text,  // These two are the ids of tonight's towns.
  limon: Text,
}

// Runs a scene from just after 6 PM Central, on Monday, March 1, 2027.
pub fn play_evening(scene: fn()) {
  play(() => {
    wait(15h)
    scene()
  })
}

pub fn convoy() -> Convoy {
  admin = signed_in("admin")
  admin.send(Server.crew.set_on_road(false))
  ((dana, _), (ann, _), (bo, _)) = (invited("Dana", :lead), invited("Ann"), invited("Bo"))
  salina = dana.send(Server.towns.add(salina_listing()))
  limon = dana.send(Server.towns.add(limon_listing()))
  Convoy { dana, admin, ann, bo, salina, limon }
}

// Ann, Bo and Cy have picked Salina's chili. Ann's fallback is vegetarian, Bo's is gluten-free, and
// Dana's is any dish. This also returns Cy, who has none.
pub fn chili_convoy() -> (Convoy, TestClient) {
  (it, (cy, _)) = (convoy(), invited("Cy"))
  chili = pick_as_listed(it.dana, it.salina, "Bean chili")
  for member in [copy it.ann, copy it.bo, copy cy] { member.send(chili) }
  set_fallback(it.ann, [:vegetarian])
  set_note(it.ann, "Peanut allergy")
  set_fallback(it.bo, [:gluten_free])
  set_fallback(it.dana, [])
  (it, cy)
}

// The chili convoy's order, which is 3 Bean chili and 1 Hot dog, for $33.50.
pub fn live_in_salina() -> (Convoy, TestClient) {
  (it, cy) = chili_convoy()
  it.dana.send(choice(it.dana, it.salina))
  (it, cy)
}

pub fn placed_in_salina() -> (Convoy, TestClient) {
  (it, cy) = live_in_salina()
  set_placed(it.dana, true)
  (it, cy)
}

// Another order in Salina. Ann, Bo and Cy get the chili, Ed gets the ribeye, and Dana is missing.
pub fn live_with_dana_missing() -> Convoy {
  (it, (cy, _), (ed, _)) = (convoy(), invited("Cy"), invited("Ed"))
  ed.send(pick(it.salina, "Ribeye"))
  cy.send(pick(it.salina, "Bean chili"))
  it.ann.send(pick(it.salina, "Bean chili"))
  it.dana.send(pick(it.limon, "Brisket"))
  set_fallback(it.bo, [:vegan])
  set_note(it.bo, "No onions")
  set_note(it.dana, "Extra pickles")
  it.dana.send(choice(it.dana, it.salina))
  it
}

pub fn clock(hour: Int, minute: Int) -> TimeOfDay {
  TimeOfDay.of(hour, minute, 0) else panic("that's a time")
}

// It closes half an hour into an evening's scene.
pub fn salina_listing() -> Listing {
  Listing {
    town: "Salina",
    restaurant: "Wheat State Diner",
    phone: "(785) 555-0142",
    last_orders: clock(18, 30),
    menu: [
      Dish { id: 1, name: "Ribeye", price: 24.00, labels: [:gluten_free] },
      Dish { id: 2, name: "Bean chili", price: 9.50, labels: [:vegan, :gluten_free] },
      Dish { id: 3, name: "Grilled cheese", price: 7.25, labels: [:vegetarian] },
      Dish { id: 4, name: "Hot dog", price: 5.00 },
    ],
  }
}

// It has nothing vegetarian. Its clock shows an earlier time than Salina's, but it closes later.
pub fn limon_listing() -> Listing {
  Listing {
    town: "Limon",
    restaurant: "High Plains Smokehouse",
    last_orders: clock(18, 0),
    zone: :mountain,
    menu: [
      Dish { id: 1, name: "Brisket", price: 18.00, labels: [:gluten_free] },
      Dish { id: 2, name: "Pulled pork", price: 12.75 },
    ],
  }
}

// ## What people do

pub fn change_town(lead: TestClient, id: Str, change: fn(edit Listing)) {
  was = lead.send(Server.towns.one(id)).listing
  var now = copy was
  change(edit now)
  _ = lead.send(Server.towns.update(id, Edit.of(was, now)))
}

// The call that would drop a town, as `lead` sees it now.
pub fn dropping(lead: TestClient, id: Str) -> ExportCall<()> {
  Server.towns.drop(Seen.of(ListedTown { id, listing: lead.send(Server.towns.one(id)).listing }))
}

pub fn pick(town_id: Str, name: DishName) -> ExportCall<()> {
  Server.picks.set(town_id, Dish { id: 0, name, price: 0.00 })
}

// The call that would pick a dish, with the labels that `lead` sees on it now.
pub fn pick_as_listed(lead: TestClient, town_id: Str, name: Str) -> ExportCall<()> {
  dishes = lead.send(Server.towns.one(town_id)).listing.menu
  Server.picks.set(town_id, dish_in_any_spelling(dishes, name) else panic("it isn't on the menu"))
}

pub fn set_fallback(member: TestClient, labels: Labels) {
  was = member.send(Server.picks.mine()).preferences
  now = Preferences { ..was, fallback: Fallback { labels } }
  _ = member.send(Server.crew.set_preferences(Edit.of(was, now)))
}

pub fn set_note(member: TestClient, note: crew.NoteText) {
  was = member.send(Server.picks.mine()).preferences
  _ = member.send(Server.crew.set_preferences(Edit.of(was, Preferences { ..was, note })))
}

// The call that would choose a town, as `lead` sees it now.
pub fn choice(lead: TestClient, town_id: Str) -> ExportCall<()> {
  board = lead.send(Server.planning.board())
  plan = board.towns.first_where(it => it.town.id == town_id) else panic("it isn't listed")
  Server.orders.choose(Seen.of(plan.choice))
}

// Tonight's order, as `lead` sees it now.
pub fn edition(lead: TestClient) -> Seen<Edition> {
  order = ticket_read_by(lead)
  LiveTown { night, order_id, is_placed, .. } = order.live_town
  Seen.of(Edition { night, order_id, revision: order.revision, is_placed })
}

pub fn set_placed(lead: TestClient, is_placed: Bool) {
  lead.send(Server.orders.set_placed(edition(lead), is_placed))
}

pub fn call_off(lead: TestClient) { lead.send(Server.orders.call_off(Seen.of(live_town(lead)))) }

pub type Stock = sold_out | back

// The call that would mark a dish, with what `lead` is shown of that now.
pub fn marking(lead: TestClient, town_id: Str, dish: DishName, stock: Stock) -> ExportCall<()> {
  effect = lead.send(Server.marks.preview(Mark { town_id, dish, is_sold_out: stock is :sold_out }))
  Server.marks.confirm(Seen.of(effect))
}

pub fn mark(lead: TestClient, town_id: Str, dish: DishName, stock: Stock) {
  lead.send(marking(lead, town_id, dish, stock))
}

// A price on tonight's order, as `lead` sees it now.
pub fn quote(lead: TestClient, dish: DishName) -> Quote {
  order = ticket_read_by(lead)
  Quote {
    night: order.live_town.night,
    order_id: order.live_town.order_id,
    dish,
    price: dish_in_any_spelling(order.town.listing.menu, dish)?.price
      else panic("it isn't on the menu"),
    corrections: order.corrections.get(dish) else 0,
  }
}

pub fn correct(lead: TestClient, dish: DishName, price: Price) {
  lead.send(Server.prices.correct(Seen.of(quote(lead, dish)), price))
}

// ## What the server tells them

// What they'd get in each town.
pub fn meals_of(member: TestClient) -> List<Text> {
  member.send(Server.picks.mine()).towns.map(mine => Text(mine.meal.dish()?.name else "missing"))
}

pub fn is_waiting(member: TestClient) -> Bool { member.send(Server.picks.mine()).is_change_waiting }

pub fn live_town(viewer: TestClient) -> LiveTown {
  viewer.send(Server.picks.mine()).live_town else panic("no town is live")
}

pub fn ticket_read_by(lead: TestClient) -> Ticket {
  lead.send(Server.ticket.for_night(live_town(lead).night))
}

pub fn total_read_by(lead: TestClient) -> Usd { ticket_read_by(lead).total }

// Each line of tonight's order with its people, and then its total and who is missing.
pub fn order_read_by(lead: TestClient) -> List<Text> {
  order = ticket_read_by(lead)
  lines = order.lines.map(line => "{line.dish}: {line.eaters.map(it => copy it.name).join(", ")}")
  lines + ["{order.total}"] + order.live_town.missing
}

// This also checks that the board says whether there are any.
pub fn changes_read_by(lead: TestClient) -> List<Text> {
  listed = ticket_read_by(lead).changes
  lines = described("cancel", listed.to_cancel) + described("add", listed.to_add)
  expect lead.send(Server.planning.board()).has_changes != lines.is_empty()
  lines
}

fn described(verb: Str, changes: [Change]) -> List<Text> {
  changes.map(change => "{verb} {change.dish}: {change.eaters.map(it => copy it.name).join(", ")}")
}
