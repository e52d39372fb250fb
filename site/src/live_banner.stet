// Announces the town that has been chosen.
import icons { Icon }
import locale
import ../../src/outlook { LiveTown }

pub view LiveBanner(live_town: LiveTown, is_lead: Bool, children: view()) {
  <div class="live-banner dark" role="status">
    <hgroup>
      <p class="eyebrow"><Icon name={icons.map_pin}/>"We're stopping in"</p>
      <h2>{live_town.town}</h2>
      <p>
        if live_town.is_placed {
          "The order has been placed with {live_town.restaurant}."
        } else {
          "Picks are frozen. The order hasn't been placed with {live_town.restaurant} yet."
        }
      </p>
      if not live_town.missing.is_empty() {
        <p class="missing">"Missing from the order: {locale.list(live_town.missing)}"</p>
      }
    </hgroup>
    children()
    if is_lead {
      <a class="button" href="/orders/{live_town.night}">"Open the order"</a>
    }
  </div>
}
