// The rules that the store checks after every change, by name. rules.stet has what each one tests.
part of state

pub State is saved_state.Stored {
  keeps_members = true
  keeps_jobs = true
  staff_role = Role.lead.rank()  // The lowest rank for an export that takes `Staff`.

  // This runs after every change, whichever mutation, job or sign-up made it. If a rule is broken,
  // nothing is saved.
  fn rules(before: State, after: State, edit tx: saved_state.Tx) {
    // A new table won't compile until it's listed here, and so gets a thought about its rules.
    State { names: _, crew: _, notes: _, towns: _, picks: _, orders: _, call_offs: _ } = after

    only_own_name = tx.keeps_rule(
      "only a lead can set someone else's name",
      rules.only_own_name(before, after, tx),
    )
    proved require only_own_name

    only_leads_set_crew = tx.keeps_rule(
      "only a lead changes who is on the crew",
      rules.only_leads_set_crew(before, after, tx),
    )
    proved require only_leads_set_crew

    only_own_preferences = tx.keeps_rule(
      "nobody changes your fallback or your note but you",
      rules.only_own_preferences(before, after, tx),
    )
    proved require only_own_preferences

    only_own_picks =
      tx.keeps_rule("nobody changes your picks but you", rules.only_own_picks(before, after, tx))
    proved require only_own_picks

    no_stray_picks =
      tx.keeps_rule("a town's picks are dropped with it", rules.no_stray_picks(before, after))
    proved require no_stray_picks

    only_leads_plan = tx.keeps_rule(
      "only a lead changes the towns, or chooses one",
      rules.only_leads_plan(before, after, tx),
    )
    proved require only_leads_plan

    only_tonight =
      tx.keeps_rule("a night that's over never changes", rules.only_tonight(before, after, tx))
    proved require only_tonight

    picked_in_time = tx.keeps_rule(
      "nobody picks in a town once its last orders have passed",
      rules.picked_in_time(before, after, tx),
    )
    proved require picked_in_time

    picked_from_menu = tx.keeps_rule(
      "a pick is of a dish on that town's menu that hasn't sold out",
      rules.picked_from_menu(before, after),
    )
    proved require picked_from_menu

    picked_on_road =
      tx.keeps_rule("only someone who is on the road picks", rules.picked_on_road(before, after))
    proved require picked_on_road

    stays_frozen = tx.keeps_rule(
      "while a town is live, picks, fallbacks and menus don't change",
      rules.stays_frozen(before, after, tx),
    )
    proved require stays_frozen

    closes_as_listed = tx.keeps_rule(
      "a town closes at its listed last orders, in its own time zone",
      rules.closes_as_listed(before, after),
    )
    proved require closes_as_listed

    leaves_time_to_phone = tx.keeps_rule(
      "a town closes at least 30 minutes before its night ends",
      rules.leaves_time_to_phone(before, after),
    )
    proved require leaves_time_to_phone

    new_town_fits = tx.keeps_rule(
      "a town is only added before its last orders, and while the night has room",
      rules.new_town_fits(before, after, tx),
    )
    proved require new_town_fits

    only_marks_sell_out = tx.keeps_rule(
      "a new town has nothing sold out, and an edit keeps its marks",
      rules.only_marks_sell_out(before, after),
    )
    proved require only_marks_sell_out

    marks_leave_wishes = tx.keeps_rule(
      "a mark changes nobody's pick, fallback or note",
      rules.marks_leave_wishes(before, after),
    )
    proved require marks_leave_wishes

    order_follows_picks = tx.keeps_rule(
      "an order is made from the picks, before last orders",
      rules.order_follows_picks(before, after, tx),
    )
    proved require order_follows_picks

    order_starts_unplaced = tx.keeps_rule(
      "a new order isn't marked as placed",
      rules.order_starts_unplaced(before, after),
    )
    proved require order_starts_unplaced

    order_stays_whole = tx.keeps_rule(
      "an order keeps its town and its people, and isn't called off while it's placed",
      rules.order_stays_whole(before, after),
    )
    proved require order_stays_whole

    order_keeps_fallbacks = tx.keeps_rule(
      "an order keeps the fallbacks that it was chosen with",
      rules.order_keeps_fallbacks(before, after, tx),
    )
    proved require order_keeps_fallbacks

    order_keeps_chosen_menu = tx.keeps_rule(
      "an order keeps the prices that it was chosen with",
      rules.order_keeps_chosen_menu(before, after),
    )
    proved require order_keeps_chosen_menu

    no_sold_out_meal =
      tx.keeps_rule("nobody's meal is a sold-out dish", rules.no_sold_out_meal(before, after))
    proved require no_sold_out_meal

    meals_follow_marks = tx.keeps_rule(
      "an order's meals change only by a mark, to what choosing would have given",
      rules.meals_follow_marks(before, after),
    )
    proved require meals_follow_marks

    meals_cost_listed_prices = tx.keeps_rule(
      "an order's meals have the prices that are on its town's menu",
      rules.meals_cost_listed_prices(before, after),
    )
    proved require meals_cost_listed_prices

    revision_counts_moves = tx.keeps_rule(
      "an order's revision goes up just when someone's dish changes",
      rules.revision_counts_moves(before, after),
    )
    proved require revision_counts_moves

    told_is_kept = tx.keeps_rule(
      "what the kitchen was told only changes to the whole order, and never by a mark",
      rules.told_is_kept(before, after),
    )
    proved require told_is_kept

    call_off_is_recorded = tx.keeps_rule(
      "the record of a call-off names the town that was called off",
      rules.call_off_is_recorded(before, after),
    )
    proved require call_off_is_recorded
  }
}
