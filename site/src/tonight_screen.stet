// The first screen, where someone sees to their own dinner.
import icons { Icon }
import locale
import widgets/tabs
import ../../src/account
import ../../src/picks { MyNight, MyTown }
import ./live_banner { LiveBanner }
import ./parts { Deadline, LabelWarning, MealText, night_title }
import ./preferences { PreferencesCard }
import ./shell { Shell }
import ./town_menu { TownMenu, sold_out_pick }

// `town` is the id of the open tab. It's kept in the address, so it lasts through a reload.
view TonightScreen(edit town: Text = "") at "/" in Shell {
  live mine = await Server.picks.mine()
  live me = await Server.account.me()

  <title>"Tonight's dinner"</title>
  <header><hgroup><h1>"Tonight's dinner"</h1><p>{night_title(@mine.night)}</p></hgroup></header>
  if @mine.live_town is some(live_town) {
    <LiveBanner live_town={live_town} is_lead={@me.is_lead}>
      <MyOrder mine={@mine} town_id={live_town.town_id}/>
    </LiveBanner>
  } else {
    if @mine.called_off is some(name) {
      <p class="alert primary" role="status">"{name} was called off, so picks are open again."</p>
    }
    <Coverage mine={@mine}/>
  }
  <div class="with-aside">
    if @mine.towns.is_empty() {
      <div class="empty">
        <Icon name={icons.cloud_lightning}/>
        if @me.is_lead {
          <p>"No towns yet. The crew can pick as soon as you list one."</p>
          <a class="button primary" href="/towns/new">"Add a town"</a>
        } else {
          <p>"No towns yet. They'll appear here as soon as your lead lists them."</p>
        }
      </div>
    } else {
      <TownTabs mine={@mine} town_id={edit @town}/>
    }
    <PreferencesCard mine={@mine}/>
  </div>
}

view MyOrder(mine: MyNight, town_id: Str) {
  live town = town_with(mine, town_id)
  live lost_labels = @town?.lost_labels else []

  <div class="my-order">
    <small>"Your dinner"</small>
    if mine.my_order is some(meal) {
      <MealText meal={meal} lost_labels={@lost_labels}/>
      <LabelWarning subject="Your pick" lost_labels={@lost_labels}/>
      if @town is some(town) and sold_out_pick(town) is some(name) {
        <small class="notice">"Your pick, {name}, has sold out."</small>
      }
      if mine.is_change_waiting {
        <small class="notice">"Your change hasn't been phoned in yet."</small>
      }
      if meal is :missing {
        <small>"Tell your lead."</small>
      }
    } else {
      "You aren't in this order."
    }
  </div>
}

// Says in one line whether there's anything left to do.
view Coverage(mine: MyNight) {
  live open = mine.towns.filter(it => it.town.minutes_left > 0)
  live gaps = @open.filter(it => it.meal is :missing).map(it => Text(it.town.listing.town))

  <div role="status" class="coverage">
    if not mine.is_on_road {
      <p class="alert warning">"You're off the road, so no dinner will be ordered for you."</p>
    } else if not @gaps.is_empty() {
      <p class="alert warning">
        "You'd go unfed in {locale.list(@gaps, :disjunction)}. Pick a meal there"
        if mine.preferences.fallback is none {
          ", or set a fallback."
        } else {
          ", since nothing matches your fallback."
        }
      </p>
    } else if not @open.is_empty() {
      <p class="alert success">"You have dinner wherever we stop."</p>
    } else if not mine.towns.is_empty() {
      <p class="alert danger">"Last orders have passed in every town."</p>
    }
  </div>
}

view TownTabs(mine: MyNight, edit town_id: Text) {
  live ids = mine.towns.map(it => copy it.town.id)
  live shown = town_with(mine, @town_id) else mine.towns.first()
  live may_pick = mine.is_on_road and mine.live_town is none

  // When a town is chosen, its tab comes to the front.
  task show_live_town {
    restart on mine.live_town?.town_id

    if mine.live_town is some(live_town) { @town_id = live_town.town_id }
  }

  if @shown is some(shown) {
    <div class="town-tabs">
      <tabs.Tabs
        id="towns"
        aria-label="Towns"
        items={@ids}
        selected={shown.town.id}
        on.select={@town_id = value}
      >
        view label(id) {
          if town_with(mine, id) is some(it) { <TownTab mine={it} night={mine}/> }
        }
      </tabs.Tabs>
      <tabs.Panel id="towns" class="card stack">
        <TownMenu
          key={shown.town.id}
          mine={shown}
          is_counted={is_counted(mine)}
          may_pick={@may_pick}
          is_frozen={mine.live_town is not none}
        />
      </tabs.Panel>
    </div>
  }
}

fn town_with(mine: MyNight, id: Str) -> MyTown? { mine.towns.first_where(it => it.town.id == id) }

fn is_counted(mine: MyNight) -> Bool {
  mine.is_on_road and (mine.live_town is none or mine.my_order is not none)
}

view TownTab(mine: MyTown, night: MyNight) {
  live has_lost_pick = mine.picked is not none and mine.meal is not :picked(_)

  <strong>{mine.town.listing.town}</strong>
  if is_counted(night) {
    <MealText meal={mine.meal} lost_labels={mine.lost_labels}/>
  }
  if sold_out_pick(mine) is not none {
    <span class="badge danger">"Your pick sold out"</span>
  } else if @has_lost_pick or not mine.lost_labels.is_empty() {
    <span class="badge danger">"Check your pick"</span>
  }
  if night.live_town is none {
    <Deadline town={mine.town} is_brief={true}/>
  } else if night.live_town?.town_id == mine.town.id {
    <span class="badge warning">"Live"</span>
  }
}
