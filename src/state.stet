// What the server saves, and the rules that it follows. Rows are held in memory, and each change is
// synced to a log on disk before the reply is sent.
import calls
import time { Date }
import server/members
import server/private_rows { Private }
import server/saved_state
import server/store
import ../share/listing { Listing }
import ../share/meals { Fallback, Meal, Serving, meal_for }
import ../share/menu { DishName, Labels }
import ./nights { night_of }
import ./roles { Role }

// A form shows the message that follows each `where`.
pub type UserName = Text
  where not it.is_blank() and it.char_count() <= 100, "Enter a name of up to 100 characters."

// Someone on the crew. Dinner is only ordered for those who are on the road.
pub data Diner { is_on_road: Bool = true, fallback: Fallback? = none }

pub type NoteText = Text where it.char_count() <= 200, "Keep the note to 200 characters."

// This is read out with an order. It may be about someone's health, so it's private.
pub data KitchenNote { text: NoteText }

// `closes_at` is the moment of the listing's last orders, on the town's night.
pub data Town { listing: Listing, closes_at: Moment }

pub fn Town.check_open(self, now: Moment) {
  if now >= @closes_at {
    fail calls.invalid("Last orders in {@listing.town} have passed.")
  }
}

// `labels` are those that the dish had on the picker's screen, so that they can be warned if it
// loses one.
pub data Pick { dish: DishName, labels: Labels = [] }

// What the crew gets in the town that's live. It's fixed at the moment of choosing.
pub data Order { id: Text, town_id: Text, servings: List<Serving>, is_placed: Bool = false }

pub type State {
  // By user id. Show these to others, and not email addresses.
  pub names: store.Table<Text, UserName> = store.Table(),

  // By user id. This has everyone who has been let in and hasn't been disabled.
  pub crew: store.Table<Text, Diner> = store.Table(),
  pub notes: store.Table<Text, Private<KitchenNote>> = store.Table(),  // by user id

  // By night and id.
  pub towns: store.Table<(Date, Text), Town> = store.Table(),

  // By night, town id and user id.
  pub picks: store.Table<(Date, Text, Text), Pick> = store.Table(),

  // By night, so that only one town can be live.
  pub orders: store.Table<Date, Order> = store.Table(),

  // The name of the town that was last called off, by night.
  pub call_offs: store.Table<Date, Text> = store.Table(),
}

pub State is store.Tables

pub const database = saved_state.Database<State>.new()

// Users sign in with an email address that they've shown is theirs. Their session is in a cookie.
pub const store_options: saved_state.Options = saved_state.Options {
  members: members.Options {
    token_transport: :cookie,
    names: :confirmed_emails,
    // So that an admin who leaves can be removed by another. Any admin can then demote or disable
    // the rest.
    top_role: Role.admin.rank(),
  },
}

pub State is saved_state.Stored {
  keeps_members = true
  keeps_jobs = true
  staff_role = Role.lead.rank()  // The lowest rank for an export that takes `Staff`.

  // This runs after every change, whichever mutation, job or sign-up made it. If a rule is broken,
  // nothing is saved.
  fn rules(before: State, after: State, edit tx: saved_state.Tx) {
    State { names, crew, notes, towns, picks, orders, call_offs } = after
    tonight = night_of(tx.now)
    is_lead = tx.role >= Role.lead.rank()

    only_own_name = names.all_changes(before.names, (member_id, _, _) => member_id == tx.user_id)
    tx.guard_rule("only a lead can set someone else's name", only_own_name or is_lead)

    same_crew = crew.all_changes(before.crew, (_, was, now) => was is not none and now is not none)
    tx.guard_rule("only a lead changes who is on the crew", same_crew or is_lead)

    // A lead may say whether someone else is on the road, and nothing more.
    only_own_preferences = notes.all_changes(before.notes, (id, _, _) => id == tx.user_id)
      and crew.all_changes(before.crew, (id, was, now) => {
        id == tx.user_id or (is_lead and (now is none or now?.fallback == was?.fallback))
      })

    tx.guard_rule("nobody changes your fallback or your note but you", only_own_preferences)

    only_leads_plan = towns.all_changes(before.towns, (_, _, _) => is_lead)
      and orders.all_changes(before.orders, (_, _, _) => is_lead)
      and call_offs.all_changes(before.call_offs, (_, _, _) => is_lead)
    tx.guard_rule("only a lead changes the towns, or chooses one", only_leads_plan)

    only_tonight = towns.all_changes(before.towns, (key, _, _) => key.0 == tonight)
      and picks.all_changes(before.picks, (key, _, _) => key.0 == tonight)
      and orders.all_changes(before.orders, (night, _, _) => night == tonight)
    tx.guard_rule("a night that's over never changes", only_tonight)

    // A town's picks are removed along with it.
    only_own_picks = picks.all_changes(before.picks, (key, _, pick) => {
      key.2 == tx.user_id or (pick is none and not towns.has((key.0, key.1)))
    })

    tx.guard_rule("nobody changes your picks but you", only_own_picks)

    picked_in_time = picks.all_changes(before.picks, (key, _, pick) => {
      if towns.get((key.0, key.1)) is some(town) { tx.now < town.closes_at } else { pick is none }
    })

    tx.guard_rule("nobody picks in a town once its last orders have passed", picked_in_time)

    // People may still join the crew or leave it, which doesn't touch the order.
    is_thawed = not before.orders.has(tonight) and not orders.has(tonight)
    stays_frozen = picks.all_changes(before.picks, (_, _, _) => is_thawed)
      and towns.all_changes(before.towns, (_, _, _) => is_thawed)
      and notes.all_changes(before.notes, (_, _, _) => is_thawed)
      and crew.all_changes(before.crew, (_, was, now) => is_thawed or was is none or now is none)
    tx.guard_rule("while a town is live, picks, fallbacks and menus don't change", stays_frozen)

    follows_picks = orders.all_changes(before.orders, (night, was, now) => {
      if was is not none { return true }
      order = now else return true
      town = before.towns.get((night, order.town_id)) else return false
      tx.now < town.closes_at and order.servings == before.servings(night, order.town_id, town)
    })

    tx.guard_rule("an order is made from the picks, before last orders", follows_picks)

    stays_whole = orders.all_changes(before.orders, (_, was, now) => {
      order = was else return true
      later = now else return not order.is_placed
      later == Order { ..order, is_placed: later.is_placed }
    })

    tx.guard_rule("an order never changes, and isn't called off while it's placed", stays_whole)
  }
}

pub fn State.check_not_frozen(self, night: Date) {
  order = @orders.get(night) else return
  name = @towns.get((night, order.town_id))?.listing.town else "A town"
  fail calls.invalid("{name} has been chosen, so tonight's picks and menus are frozen.")
}

pub fn State.meal_of(self, night: Date, town_id: Str, town: Town, person_id: Str) -> Meal {
  pick = @picks.get((night, town_id, person_id))
  meal_for(town.listing.menu, pick?.dish, @crew.get(person_id)?.fallback)
}

// What everyone who is on the road would get in a town.
pub fn State.servings(self, night: Date, town_id: Str, town: Town) -> List<Serving> {
  travelers = @crew.all().keys().filter(id => @crew.get(id)?.is_on_road == true)
  travelers.map(id => Serving {
    person_id: id,
    name: @names.get(id) else "",
    meal: @meal_of(night, town_id, town, id),
  })
}
