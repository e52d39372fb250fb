// Small pieces that several screens show.
import icons { Icon }
import locale
import time { Date }
import ../../share/listing { Listing }
import ../../share/menu { Usd }
import ../../src/outlook { Outlook }

pub fn dollars(amount: Usd) -> Text { locale.money(amount, "USD") }

pub fn night_title(night: Date) -> Text { locale.date(night, :full) }

pub fn last_orders(listing: Listing) -> Text {
  "{locale.time(listing.last_orders)} {listing.zone.title}"
}

// When a town's restaurant stops taking orders. It turns amber in the last hour.
pub view Deadline(town: Outlook) {
  live left = town.minutes_left

  <span class="deadline" class.warning={0 < @left <= 60} class.danger={@left == 0}>
    <Icon name={icons.clock}/>
    if @left == 0 {
      "Closed at {last_orders(town.listing)}"
    } else {
      "Until {last_orders(town.listing)} · {locale.duration(1m * @left)} left"
    }
  </span>
}
