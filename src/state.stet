// What the server saves, and the rules that it follows. Rows are held in memory, and each change is
// synced to a log on disk before the reply is sent.
import time { Date }
import server/members
import server/saved_state
import server/store
import ../share/listing { Listing }
import ./nights { night_of }
import ./roles { Role }

// A form shows the message that follows each `where`.
pub type UserName = Text
  where not it.is_blank() and it.char_count() <= 100, "Enter a name of up to 100 characters."

// Someone on the crew. Dinner is only ordered for those who are on the road.
pub data Diner { is_on_road: Bool = true }

// `closes_at` is the moment of the listing's last orders, on the town's night.
pub data Town { listing: Listing, closes_at: Moment }

pub type State {
  // By user id. Show these to others, and not email addresses.
  pub names: store.Table<Text, UserName> = store.Table(),

  // By user id. This has everyone who has been let in and hasn't been disabled.
  pub crew: store.Table<Text, Diner> = store.Table(),

  // By night and id.
  pub towns: store.Table<(Date, Text), Town> = store.Table(),
}

pub State is store.Tables

pub const database = saved_state.Database<State>.new()

// Users sign in with an email address that they've shown is theirs. Their session is in a cookie.
pub const store_options: saved_state.Options = saved_state.Options {
  members: members.Options {
    token_transport: :cookie,
    names: :confirmed_emails,
    // So that an admin who leaves can be removed by another. Any admin can then demote or disable
    // the rest.
    top_role: Role.admin.rank(),
  },
}

pub State is saved_state.Stored {
  keeps_members = true
  keeps_jobs = true
  staff_role = Role.lead.rank()  // The lowest rank for an export that takes `Staff`.

  // This runs after every change, whichever mutation, job or sign-up made it. If a rule is broken,
  // nothing is saved.
  fn rules(before: State, after: State, edit tx: saved_state.Tx) {
    State { names, crew, towns } = after
    tonight = night_of(tx.now)
    is_lead = tx.role >= Role.lead.rank()

    only_own_name = names.all_changes(before.names, (member_id, _, _) => member_id == tx.user_id)
    tx.guard_rule("only a lead can set someone else's name", only_own_name or is_lead)

    same_crew = crew.all_changes(before.crew, (_, was, now) => was is not none and now is not none)
    tx.guard_rule("only a lead changes who is on the crew", same_crew or is_lead)

    only_leads_list = towns.all_changes(before.towns, (_, _, _) => is_lead)
    tx.guard_rule("only a lead changes the towns", only_leads_list)

    only_tonight = towns.all_changes(before.towns, (key, _, _) => key.0 == tonight)
    tx.guard_rule("a night that's over never changes", only_tonight)
  }
}
