// Plays generated evenings against a lead's open order. A plain model of NOTES.md says which of
// their taps have to be saved, and which have to be refused.
import test_tabs { BrowserTab }
import server/scenarios { TestClient, wait }
import ./fixtures {
  Stock, call_off, change_town, changes_read_by, chili_convoy, choice, clock, correct, live_town,
  mark, order_read_by, play_evening, salina_listing, set_placed,
}
import ./page_steps {
  canceled, correct_on, mark_on, order_address, phoned, placed, tap, wait_eleven_minutes,
}
import ./picks

with scenarios, test_tabs

type Row = Int where 0 <= it <= 3
type Deed = mark(Row) | correct | replace | place_or_phone | cancel
type Reach = watching | no_signal | hidden

type Step =
  | elsewhere(Deed, Deed?, Reach)
  | mark_elsewhere(Row)
  | own_mark(Row)
  | own_correction(Deed?)  // Her phone has no signal as she saves, while that's done elsewhere.
  | wait
  | reload
  | tap
  | tap_canceled

type Steps = List<Step> where it.size <= 8

// What has been done from other screens since Dana's last look or tap.
type News = nothing | new_list | changed

data Evening {
  admin: TestClient,
  tab: BrowserTab,
  salina: Text,
  news: News = :nothing,
  was_shown_list: Bool = false,        // One that she hasn't confirmed.
  was_placed_elsewhere: Bool = false,  // Or canceled. looking_again.tests says if that stops her.
}

fn Evening.is_sold_out(self, row: Row) -> Bool {
  town = copy @admin.send(Server.picks.mine()).towns[0].town
  town.sold_out.has(town.listing.menu[row].name)
}

// Who gets what, without the total.
fn Evening.dishes(self) -> List<Text> { order_read_by(@admin).filter(it => it.contains(":")) }

fn Evening.do_elsewhere(edit self, deed: Deed) {
  (before, is_placed) = (@dishes(), live_town(@admin).is_placed)
  match deed {
    :mark(row) => {
      stock: Stock = if @is_sold_out(row) { :back } else { :sold_out }
      mark(@admin, @salina, salina_listing().menu[row].name, stock)
      if @dishes() != before {
        is_new_list = is_placed and not @was_shown_list and @news is not :changed
        @news = if is_new_list { :new_list } else { :changed }
      }
    }
    :correct => correct(@admin, "Hot dog", 5.50)
    :replace => {
      set_placed(@admin, false)
      call_off(@admin)
      wait(3s)
      @admin.send(choice(@admin, @salina))
      @news = :changed
    }
    :place_or_phone | :cancel => {
      set_placed(@admin, deed is :place_or_phone)
      if live_town(@admin).is_placed != is_placed { @was_placed_elsewhere = true }
    }
  }
}

// Gives her screen the time to show the order as it stands.
fn Evening.catch_up(edit self) {
  wait(5s)
  if not changes_read_by(@admin).is_empty() { @was_shown_list = true }
  if @news is :new_list and not @was_shown_list { @news = :changed }
}

fn Evening.look_afresh(edit self) {
  @news = :nothing
  @was_shown_list = false
  @was_placed_elsewhere = false
}

fn Evening.tap_on(edit self, button: Str) {
  is_saved = tap(@tab, @admin, button)
  if @news is :changed or (@news is :new_list and button != phoned) {
    expect not is_saved
  } else if button == phoned or not @was_placed_elsewhere {
    expect is_saved
  }

  @look_afresh()
}

fn Evening.apply(edit self, step: Step) {
  match step {
    :elsewhere(first, second, reach) => {
      if reach is :no_signal { @tab.set_network(:offline) }
      if reach is :hidden { @tab.hide() }
      @do_elsewhere(first)
      if reach is :watching { @catch_up() }
      if second is some(deed) { @do_elsewhere(deed) }
      if reach is :no_signal { @tab.set_network(:ok) }
      if reach is :hidden { @tab.show() }
    }
    :mark_elsewhere(row) => @do_elsewhere(:mark(row))
    :own_mark(row) => {
      stock = if @is_sold_out(row) { "back" } else { "sold out" }
      mark_on(@tab, salina_listing().menu[row].name, stock)
    }
    :own_correction(meanwhile) => {
      @tab.set_network(:offline)
      if meanwhile is some(deed) and deed is not :replace { @do_elsewhere(deed) }
      correct_on(@tab, "Ribeye", "26")
      @tab.set_network(:ok)
    }
    :wait => wait_eleven_minutes(@tab)
    :reload => {
      @tab.reload()
      @look_afresh()
    }
    :tap => @tap_on([placed, phoned].first_where(it => @tab.is_visible(it)) else canceled)
    :tap_canceled => if @tab.is_visible(canceled) { @tap_on(canceled) }
  }

  @catch_up()
}

test "a lead's tap is refused just if the order has changed under them since their last look" (
  is_placed: Bool,
  steps: Steps,
) {
  set_time_limit(5m)
  play_evening(() => {
    (it, _) = chili_convoy()
    change_town(it.admin, it.salina, listing => { listing.last_orders = clock(23, 0) })
    it.admin.send(choice(it.admin, it.salina))
    set_placed(it.admin, is_placed)
    tab = it.dana.open_tab(order_address)
    var evening = Evening { admin: it.admin, tab, salina: it.salina }
    for step in steps + [Step.tap, :tap] { evening.apply(step) }
  })
}
