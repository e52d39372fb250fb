// The lead's screen, which compares tonight's towns.
import calls
import icons { Icon }
import widgets/dialog
import widgets/menus
import ../../share/listing { max_towns }
import ../../src/outlook { Outlook }
import ../../src/planning
import ../../src/towns { ListedTown }
import ./parts { Deadline, night_title }
import ./shell { Shell }

view TownsScreen() at "/towns" in Shell {
  live board = await Server.planning.board()

  <title>"Towns"</title>
  <header>
    <hgroup><h1>"Where might we stop?"</h1><p>{night_title(@board.night)}</p></hgroup>
    if @board.towns.size < max_towns {
      <a class="button" class.primary={@board.towns.is_empty()} href="/towns/new">
        <Icon name={icons.plus}/>"Add a town"
      </a>
    }
  </header>
  if @board.towns.is_empty() {
    <div class="empty">
      <Icon name={icons.signpost}/>
      <p>
        "No towns yet. Add each place where today's chase might end, and the crew can start picking."
      </p>
    </div>
  }
  <div class="town-cards">
    for town in @board.towns { <TownCard town={town}/> }
  </div>
}

view TownCard(town: Outlook) {
  <article class="card town-card" aria-label={town.listing.town}>
    <header>
      <hgroup><h2>{town.listing.town}</h2><p>{town.listing.restaurant}</p></hgroup>
      <TownActions town={ListedTown { id: town.id, listing: town.listing }}/>
    </header>
    <Deadline town={town}/>
  </article>
}

view TownActions(town: ListedTown) {
  live name = town.listing.town
  live decision = calls.deciding_on(town)

  action drop() {
    skip if running

    detail = "Its menu and everyone's picks there will be deleted."
    if await dialog.confirm("Drop {@name}?", detail, accept: "Drop it", is_destructive: true) {
      await Server.towns.drop(@decision.seen)
    }
  }

  <menus.Menu class="ghost icon" aria-label="Change {@name}">
    view label() { <Icon name={icons.ellipsis}/> }
    <menus.MenuLink href="/towns/{town.id}/edit">"Edit the menu and times"</menus.MenuLink>
    <menus.MenuItem on.click={drop()}>"Drop this town"</menus.MenuItem>
  </menus.Menu>
}
