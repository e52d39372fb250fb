// What the scenes share that goes through the page. Their crew and towns are in fixtures.tests.
import test_tabs { BrowserTab, css }
import server/scenarios { TestClient, wait }
import ./fixtures { live_town }
import ./ticket

// A hidden tab rests, which makes the wait cheap.
pub fn wait_eleven_minutes(tab: BrowserTab) {
  wait(3s)
  tab.hide()
  wait(11m)
  tab.show()
}

// ## My dinner

pub fn dish(name: Str) -> Text { css(".dish", showing: name) }

pub fn open_town(tab: BrowserTab, name: Str) { tab.click(css("[role=tab]", showing: name)) }

// What each town's tab says they'd get there.
pub fn meals_shown(tab: BrowserTab) -> List<Text> { tab.texts(css("[role=tab] .meal")) }

// ## A town's form

pub fn fill_in_hays(tab: BrowserTab) {
  tab.type("Town", "Hays")
  tab.type("Restaurant", "Al's Chickenette")
  tab.type("Last orders", "21:00")
  tab.type("Dish 1", "Fried chicken")
  tab.type("Price of dish 1", "11.5")
}

// ## The order

pub const order_address = "/orders/2027-03-01"
pub const placed = "I've placed the order"
pub const phoned = "I've phoned the changes"
pub const canceled = "It's been canceled"

// Returns whether the tap was saved. If it wasn't, the lead has to have been asked to look again.
pub fn tap(tab: BrowserTab, lead: TestClient, button: Str) -> Bool {
  wait(3s)
  order = Server.ticket.for_night(live_town(lead).night)
  before = lead.send(order)
  tab.click(button)
  if button == canceled { tab.click("Yes, it's canceled") }
  after = lead.send(order)
  is_saved = (after.live_town, after.changes) != (before.live_town, before.changes)
  expect tab.has_text(css("body"), "has changed since you") != is_saved
  is_saved
}

pub fn total_shown(tab: BrowserTab) -> Text { tab.texts(css(".slip .total .number")).join("") }

// ## Marks and prices

pub const mark_a_dish = "Mark a dish sold out or back"
pub const correct_a_price = "Correct a price"
pub const save_the_price = "Save the price"

pub fn ask_to_mark(tab: BrowserTab, name: Str, stock: Str) {
  tab.click(mark_a_dish)
  tab.click("Mark {name} as {stock}")
}

// What the open question says that a mark would do.
pub fn question(tab: BrowserTab) -> List<Text> { tab.texts(css("dialog form p")) }

pub fn mark_on(tab: BrowserTab, name: Str, stock: Str) {
  ask_to_mark(tab, name, stock)
  tab.click("Yes, it's {stock}")
}

pub fn begin_correcting(tab: BrowserTab, name: Str, price: Str) {
  tab.click(correct_a_price)
  tab.click(css(".pricing .dishes button", showing: name))
  tab.type("New price", price)
}

pub fn correct_on(tab: BrowserTab, name: Str, price: Str) {
  begin_correcting(tab, name, price)
  tab.click(save_the_price)
}
