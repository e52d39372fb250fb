// What a lead enters about a town. A form shows the message that follows each `where`.
import time
import ./menu { Menu }

pub const max_towns = 8

// A day's chase often crosses from one of these into the next.
pub table TimeZone | title: Str | tz_name: Str {
  eastern          | "Eastern"  | "America/New_York"
  central          | "Central"  | "America/Chicago"
  mountain         | "Mountain" | "America/Denver"
  arizona          | "Arizona"  | "America/Phoenix"
  pacific          | "Pacific"  | "America/Los_Angeles"
}

pub type PlaceName = Text
  where not it.is_blank() and it.char_count() <= 60, "Enter a name of up to 60 characters."

pub type Phone = Text where it.char_count() <= 30, "Enter a number of up to 30 characters."

pub data Listing {
  town: PlaceName,
  restaurant: PlaceName,
  phone: Phone = "",
  last_orders: time.TimeOfDay,
  zone: TimeZone = :central,
  menu: Menu,
}
