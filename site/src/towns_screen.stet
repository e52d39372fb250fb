// The lead's screen, which compares tonight's towns.
import calls
import icons { Icon }
import locale
import time { Date }
import widgets/dialog
import widgets/menus
import ../../share/listing { max_towns }
import ../../src/marks
import ../../src/planning { TownPlan }
import ../../src/towns { ListedTown }
import ./choose_dialog { ChooseDialog }
import ./live_banner { LiveBanner }
import ./mark_dialog { MarkDialog }
import ./meal_grid { MealGrid }
import ./parts { Deadline, Headcount, SoldOutList, dollars, night_title }
import ./shell { Shell }

view TownsScreen() at "/towns" in Shell {
  live board = await Server.planning.board()

  <title>"Towns"</title>
  <header>
    <hgroup><h1>"Tonight's towns"</h1><p>{night_title(@board.night)}</p></hgroup>
    if @board.live_town is none and @board.towns.size < max_towns {
      <a class="button" class.primary={@board.towns.is_empty()} href="/towns/new">
        <Icon name={icons.plus}/>"Add a town"
      </a>
    }
  </header>
  if @board.towns.is_empty() {
    <div class="empty">
      <Icon name={icons.signpost}/>
      <p>
        "No towns yet. Add each place where today's chase might end, and the crew can start picking."
      </p>
    </div>
  }
  if @board.live_town is some(live_town) { <LiveBanner live_town={live_town} is_lead={true}/> }
  if @board.has_changes {
    <p class="alert warning" role="status">"The order has changes waiting to be phoned in."</p>
  }
  <div class="town-cards">
    for plan in @board.towns key plan.town.id {
      <TownCard plan={plan} night={@board.night} live_id={@board.live_town?.town_id}/>
    }
  </div>
  if not @board.towns.is_empty() {
    <h2>"Who would get what"</h2>
    <MealGrid board={@board}/>
  }
  if not @board.off_road.is_empty() {
    <p class="muted off-road">
      "Off the road, so not counted: {locale.list(@board.off_road.sorted())}."
    </p>
  }
}

// `live_id` is the id of the town that has been chosen, if one has.
view TownCard(plan: TownPlan, night: Date, live_id: Text?) {
  live town = plan.town
  live name = @town.listing.town
  var is_choosing = false
  var is_marking = false

  <article class="card town-card" class.is-live={live_id == @town.id} aria-label={@name}>
    <header>
      <hgroup><h2>{@name}</h2><p>{@town.listing.restaurant}</p></hgroup>
      if live_id is none {
        <TownActions
          town={ListedTown { id: @town.id, listing: @town.listing }}
          on.mark={@is_marking = true}
        />
      }
    </header>
    <Deadline town={@town}/>
    <Headcount town={@town}/>
    <SoldOutList town={@town}/>
    <footer>
      <span>
        <strong class="number">{dollars(plan.total)}</strong><span class="muted">" in all"</span>
      </span>
      if live_id == @town.id {
        <span class="badge warning">"Live"</span>
      } else if live_id is none and @town.minutes_left > 0 {
        <button class="primary" aria-label="Stop in {@name}" on.click={@is_choosing = true}>
          <Icon name={icons.map_pin}/>"Stop here"
        </button>
      }
    </footer>
  </article>
  if @is_choosing {
    <ChooseDialog
      night={night}
      choice={plan.choice}
      warnings={plan.warnings}
      on.close={@is_choosing = false}
    />
  }
  if @is_marking {
    <MarkDialog
      town={@town}
      ordered={[]}
      on.mark={await Server.marks.confirm(value)}
      on.close={@is_marking = false}
    />
  }
}

view TownActions(town: ListedTown, on.mark) {
  live name = town.listing.town
  live decision = calls.deciding_on(town)

  action drop() {
    skip if running

    detail = "Its menu and everyone's picks there will be deleted."
    if await dialog.confirm("Drop {@name}?", detail, accept: "Drop it", is_destructive: true) {
      await Server.towns.drop(@decision.seen)
    }
  }

  <menus.Menu class="ghost icon" aria-label="Change {@name}">
    view label() { <Icon name={icons.ellipsis}/> }
    <menus.MenuLink href="/towns/{town.id}/edit">"Edit the menu and times"</menus.MenuLink>
    <menus.MenuItem on.click={on.mark()}>"Mark a dish sold out or back"</menus.MenuItem>
    <menus.MenuItem on.click={drop()}>"Drop this town"</menus.MenuItem>
  </menus.Menu>
}
