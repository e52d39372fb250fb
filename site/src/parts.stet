// Small pieces that several screens show.
import icons { Icon }
import locale
import time { Date }
import ../../share/listing { Listing }
import ../../share/meals { Meal }
import ../../share/menu { Label, Usd }
import ../../src/outlook { Outlook }

pub fn dollars(amount: Usd) -> Text { locale.money(amount, "USD") }

pub fn night_title(night: Date) -> Text { locale.date(night, :full) }

pub fn last_orders(listing: Listing) -> Text {
  "{locale.time(listing.last_orders)} {listing.zone.title}"
}

// When a town's restaurant stops taking orders. It turns amber in the last hour.
pub view Deadline(town: Outlook, is_brief: Bool = false) {
  live left = town.minutes_left

  <span class="deadline" class.warning={0 < @left <= 60} class.danger={@left == 0}>
    <Icon name={icons.clock}/>
    if is_brief {
      if @left == 0 { "Closed" } else { "{locale.duration(1m * @left)} left" }
    } else if @left == 0 {
      "Closed at {last_orders(town.listing)}"
    } else {
      "Until {last_orders(town.listing)} · {locale.duration(1m * @left)} left"
    }
  </span>
}

pub view SoldOutList(town: Outlook) {
  live names = town.sold_out.map(name => Text(name))

  if not @names.is_empty() { <p class="sold-out">"Sold out: {locale.list(@names)}"</p> }
}

// What someone would get, and whether that's their own pick.
pub view MealText(meal: Meal, lost_labels: List<Label>) {
  match meal {
    :picked(dish) if not lost_labels.is_empty() => {
      <span class="meal warned"><Icon name={icons.triangle_alert}/>{dish.name}</span>
    }
    :picked(dish) => <span class="meal picked"><Icon name={icons.circle_check}/>{dish.name}</span>
    :fallback(dish) => {
      <span class="meal fallback">
        <Icon name={icons.life_buoy}/><span>{dish.name} <small>" (fallback)"</small></span>
      </span>
    }
    :missing => <span class="meal missing"><Icon name={icons.circle_alert}/>"No dinner"</span>
  }
}

// `subject` is the pick that has lost them, such as "Your pick".
pub view LabelWarning(subject: Str, lost_labels: List<Label>) {
  if lost_labels.is_empty() { return }
  <p class="label-warning">"{subject} is {no_longer_marked(lost_labels)}."</p>
}

pub fn no_longer_marked(labels: [Label]) -> Text {
  "no longer marked {locale.list(labels.map(label => Text(label.word)), :disjunction)}"
}

// How much of the crew a town would feed, and whom it wouldn't.
pub view Headcount(town: Outlook) {
  live everyone = town.fed + town.unfed.size

  <div class="headcount">
    <div class="seats" aria-hidden="true">
      for seat in 0..@everyone { <span class.unfed={seat >= town.fed}></span> }
    </div>
    <p>
      <strong>"{town.fed} of {@everyone} fed."</strong>
      if not town.unfed.is_empty() {
        <span class="danger">" {locale.list(town.unfed)} would go unfed."</span>
      }
    </p>
  </div>
}
