// What the server saves. Rows are held in memory, and each change is synced to a log on disk before
// the reply is sent. rule_list.stet has the rules that each change has to keep.
import calls
import time { Date }
import server/members
import server/private_rows { Private }
import server/saved_state
import server/store
import ../share/dish_labels { DishLabel }
import ../share/listing { Listing }
import ../share/meals { Fallback, Meal, Serving }
import ../share/menu { Dish, DishName, Label, Labels, dishes_left, has_name }
import ./roles { Role }
import ./rules

part rule_list

// A form shows the message that follows each `where`.
pub type UserName = Text
  where not it.is_blank() and it.char_count() <= 100, "Enter a name of up to 100 characters."

// Someone on the crew. Dinner is only ordered for those who are on the road.
pub data Diner { is_on_road: Bool = true, fallback: Fallback? = none }

pub type NoteText = Text where it.char_count() <= 200, "Keep the note to 200 characters."

// This is read out with an order. It may be about someone's health, so it's private.
pub data KitchenNote { text: NoteText }

// `closes_at` is the moment of the listing's last orders, on the town's night. The marks aren't
// part of the listing, so a town's form can't change them or copy them. Each is spelled as when it
// was made, and its dish may have left the menu or been respelled since, so ask `is_sold_out`.
pub data Town {
  listing: Listing,
  closes_at: Moment,
  marked_names: List<DishName> = [],
  taken_off: List<DishLabel> = [],  // The labels that edits have taken off, and that are still off.
}

pub Town is store.Row { marked_names as "sold_out" }

pub fn Town.is_sold_out(self, name: Str) -> Bool { has_name(@marked_names, name) }

pub fn Town.dishes_left(self) -> List<Dish> {
  // They stay in the menu's order, which decides between equally cheap dishes.
  claim result == @listing.menu.filter(dish => not @is_sold_out(dish.name))

  dishes_left(@listing.menu, @marked_names)
}

pub fn Town.check_open(self, now: Moment) {
  if now >= @closes_at {
    fail calls.invalid("Last orders in {@listing.town} have passed.")
  }
}

// `labels` are those that the dish had on the picker's screen, so that they and the leads can be
// warned if it loses one.
pub data Pick { dish: DishName, labels: Labels = [] }

// Each query that sends a meal's lost labels claims this of them, so every screen warns alike.
pub spec fn are_lost_labels(shown: [Label], saved: Pick?, meal: Meal) -> Bool {
  pick = saved else return shown.is_empty()
  :picked(dish) = meal else return shown.is_empty()
  every label: Label {
    shown.has(label) == (pick.labels.has(label) and not dish.counts_as(label))
  }
}

// What the crew gets in the town that's live. Its people are fixed at the moment of choosing, and
// only a mark changes their dishes. Each has the price that's now on the town's menu.
pub data Order {
  id: Text,
  town_id: Text,
  servings: List<Serving>,
  is_placed: Bool = false,
  has_fallbacks: Bool = false,  // If not, see earlier_orders.stet.
  revision: Int = 0,            // How many marks have changed someone's dish.

  // How many times each dish's price has been corrected.
  corrections: Map<DishName, Int> = Map(),
  chosen_menu: List<Dish>? = none,  // The town's menu before the first of those.
}

// Fallbacks go by these prices, so that a corrected one never moves anyone, even at a later mark.
pub fn Order.menu_as_chosen(self, town: Town) -> List<Dish> { @chosen_menu else town.listing.menu }

// This compares names itself, so that it doesn't share a mistake with `at_prices`.
pub fn Order.has_listed_prices(self, town: Town) -> Bool {
  @servings.all(it => {
    dish = it.meal.dish() else return true
    town.listing.menu.any(listed => listed.name == dish.name and listed.price == dish.price)
  })
}

pub type State {
  // By user id. Show these to others, and not email addresses.
  pub names: store.Table<Text, UserName> = store.Table(),

  // By user id. This has everyone who has been let in and hasn't been disabled.
  pub crew: store.Table<Text, Diner> = store.Table(),
  pub notes: store.Table<Text, Private<KitchenNote>> = store.Table(),  // by user id

  // By night and id.
  pub towns: store.Table<(Date, Text), Town> = store.Table(),

  // By night, town id and user id.
  pub picks: store.Table<(Date, Text, Text), Pick> = store.Table(),

  // By night, so that only one town can be live.
  pub orders: store.Table<Date, Order> = store.Table(),

  // The name of the town that was last called off, by night.
  pub call_offs: store.Table<Date, Text> = store.Table(),
}

pub State is store.Tables

pub const database = saved_state.Database<State>.new()

// Users sign in with an email address that they've shown is theirs. Their session is in a cookie.
pub const store_options: saved_state.Options = saved_state.Options {
  members: members.Options {
    token_transport: :cookie,
    names: :confirmed_emails,
    // So that an admin who leaves can be removed by another. Any admin can then demote or disable
    // the rest.
    top_role: Role.admin.rank(),
  },
}

pub fn State.check_not_frozen(self, night: Date) {
  order = @orders.get(night) else return
  name = @towns.get((night, order.town_id))?.listing.town else "A town"
  fail calls.invalid("{name} has been chosen, so tonight's picks and menus are frozen.")
}
