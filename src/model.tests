// Plays generated evenings on the server and on a plain model of NOTES.md, and compares the two
// after every step. This joins up what the claims prove one function at a time.
import calls { Edit, ExportCall, Seen }
import server/scenarios { TestClient, kill, start, wait }
import ../share/listing { Listing }
import ../share/meals { Fallback }
import ../share/menu { Dish, Label, Labels, Price }
import ./account { signed_in }
import ./changes { Change, Changes }
import ./crew { Preferences }
import ./fixtures { choice, convoy, edition, limon_listing, play_evening, quote, salina_listing }
import ./marks { Effect, Mark }
import ./orders
import ./people { id_of }
import ./picks
import ./planning
import ./prices
import ./ticket
import ./towns

table Person | title: Str {
  ann        | "Ann"
  bo         | "Bo"
  dana       | "Dana"
}

table Place | closes_after: Duration {
  salina    | 30m
  limon     | 1h
}

// A corrected price may undercut Salina's hot dog, tie with it or be the dearest.
table Cost | price: Price {
  free     | 0.00
  cheap    | 5.00
  dear     | 30.25
}

type Spelling = upper | lower | padded | trimmed
type Diet = unset | anything | vegetarian | gluten_free
type Row = Int where 0 <= it <= 3

type Step =
  | pick(Person, Place, Row)
  | unpick(Person, Place)
  | set_fallback(Person, Diet)
  | toggle_on_road(Person)
  | make_cheap(Place, Row)
  | rename(Place, Row)
  | respell(Place, Row, Spelling)
  | relabel(Place, Labels)
  | remove_and_readmit_bo
  | choose(Place)
  | toggle_sold_out(Place, Row)
  | correct(Row, Cost)
  | toggle_placed
  | phone_changes
  | call_off
  | wait
  | crash

type Steps = List<Step> where it.size <= 24

// Each pick is the dish as it was when they picked it.
data Member { diet: Diet = :unset, is_on_road: Bool = true, picks: Map<Place, Dish> = Map() }

// Who gets what. They're missing if it's none.
data Dinner { person: Person, dish: Dish?, lost_labels: List<Label> = [] }

data Model {
  members: List<Member>,
  listings: List<Listing>,
  elapsed: Duration = 0s,
  chosen: Place? = none,
  when_chosen: List<Member> = [],
  prices_when_chosen: List<Price> = [],
  sold_out: Set<(Place, Text)> = Set(),
  told: List<Dinner>? = none,  // This is none unless the order is placed.
}

fn Diet.allows(self, dish: Dish) -> Bool {
  match self {
    :unset => false
    :anything => true
    :vegetarian => dish.labels.has(:vegetarian) or dish.labels.has(:vegan)
    :gluten_free => dish.labels.has(:gluten_free)
  }
}

// What tells one dish from another.
fn plain(name: Str) -> Text { name.trim().lower_ascii() }

fn labels_lost(picked: Dish, served: Dish) -> List<Label> {
  var left: List<Label> = served.labels
  if left.has(:vegan) { left += [Label.vegetarian, Label.dairy_free] }
  picked.labels.filter(label => not left.has(label))
}

fn Model.dinners(self, place: Place) -> List<Dinner> {
  members = if @chosen == place { copy @when_chosen } else { copy @members }
  dishes = @listings[Int(place)].menu
  ranks = if @chosen == place { copy @prices_when_chosen } else { dishes.map(it => it.price) }
  Person.all.filter(person => members[Int(person)].is_on_road).map(person => {
    member = members[Int(person)]
    var best: Int? = none
    for row, dish in dishes {
      if @sold_out.has((place, plain(dish.name))) { continue }
      if member.picks.get(place) is some(picked) and plain(picked.name) == plain(dish.name) {
        return Dinner { person, dish, lost_labels: labels_lost(picked, dish) }
      }

      is_cheaper = if best is some(other) { ranks[row] < ranks[other] } else { true }
      if member.diet.allows(dish) and is_cheaper { best = row }
    }

    Dinner { person, dish: best.map(row => copy dishes[row]) }
  })
}

fn Model.may_pick(self, person: Person, place: Place) -> Bool {
  @chosen is none and @elapsed < place.closes_after and @members[Int(person)].is_on_road
}

// Limon's menu has only two rows, so the rest stand for a dish that isn't on it.
fn Model.dish(self, place: Place, row: Row) -> Dish {
  @listings[Int(place)].menu.get(row) else salina_listing().menu[0]
}

fn Model.is_sold_out(self, place: Place, row: Row) -> Bool {
  @sold_out.has((place, plain(@dish(place, row).name)))
}

// Returns whether the step is accepted.
fn Model.apply(edit self, step: Step) -> Bool {
  is_thawed = @chosen is none
  match step {
    :pick(person, place, row) => {
      if not @may_pick(person, place) or row >= @listings[Int(place)].menu.size { return false }
      if @is_sold_out(place, row) { return false }
      @members[Int(person)].picks[place] = @dish(place, row)
    }
    :unpick(person, place) => {
      if not @may_pick(person, place) { return false }
      _ = @members[Int(person)].picks.swap_remove(place)
    }
    :set_fallback(person, diet) if is_thawed => @members[Int(person)].diet = diet
    :toggle_on_road(person) if is_thawed => {
      @members[Int(person)].is_on_road = not @members[Int(person)].is_on_road
    }
    :make_cheap(place, _) | :rename(place, _) | :respell(place, _, _) | :relabel(place, _)
        if is_thawed => {
      @listings[Int(place)] = edited(@listings[Int(place)], step)
    }
    :remove_and_readmit_bo => {
      @members[Int(Person.bo)] = Member { picks: @members[Int(Person.bo)].picks }
    }
    :choose(place) if is_thawed and @elapsed < place.closes_after => {
      @when_chosen = @members
      @prices_when_chosen = @listings[Int(place)].menu.map(it => it.price)
      @chosen = place
    }
    :toggle_sold_out(place, row) if is_thawed or @chosen == place => {
      if row >= @listings[Int(place)].menu.size { return false }
      key = (place, plain(@dish(place, row).name))
      if @sold_out.has(key) { _ = @sold_out.swap_remove(key) } else { @sold_out.add(key) }
    }
    :correct(row, cost) => {
      place = @chosen else return false
      if row >= @listings[Int(place)].menu.size { return false }
      @listings[Int(place)].menu[row].price = cost.price
    }
    :toggle_placed if @told is not none => @told = none
    :toggle_placed | :phone_changes => @told = @dinners(@chosen else return false)
    :call_off if not is_thawed and @told is none => @chosen = none
    :wait => @elapsed += 16m
    :crash => {}
    else => return false
  }

  true
}

// A cheap dish ties with Salina's hot dog, and with any other that has been made cheap.
fn edited(listing: Listing, step: Step) -> Listing {
  var dishes: List<Dish> = listing.menu
  match step {
    :make_cheap(_, row) if row < dishes.size => dishes[row].price = 5.00
    :rename(_, row) if row < dishes.size => dishes[row].name = "Special {row}"
    :respell(_, row, spelling) if row < dishes.size => {
      name = copy dishes[row].name
      dishes[row].name = match spelling {
        :upper => name.upper_ascii()
        :lower => name.lower_ascii()
        :padded => " {name} "
        :trimmed => Text(name.trim())
      }
    }
    :relabel(_, labels) => {
      for edit dish in dishes { dish.labels = labels }
    }
    else => {}
  }

  Listing { ..listing, menu: dishes }
}

// The clients are by Person, and the ids by Place.
data Scene { clients: List<TestClient>, town_ids: List<Text> }

fn is_accepted<T: Owned>(client: TestClient, call: ExportCall<T>) -> Bool {
  status = client.post_call(call).status()
  expect status == 200 or status == 400
  status == 200
}

// Returns whether the server accepted the step. `model` is as it was before that.
fn Scene.apply(edit self, model: Model, step: Step) -> Bool {
  dana = copy @clients[Int(Person.dana)]
  match step {
    :pick(person, place, row) => {
      is_accepted(
        @clients[Int(person)],
        Server.picks.set(@town_ids[Int(place)], model.dish(place, row)),
      )
    }
    :unpick(person, place) => {
      is_accepted(@clients[Int(person)], Server.picks.set(@town_ids[Int(place)], none))
    }
    :set_fallback(person, diet) => {
      was = @clients[Int(person)].send(Server.picks.mine()).preferences
      labels: Labels = Label.all.filter(label => label.name == diet.name)
      now = Preferences { fallback: if diet is :unset { none } else { Fallback { labels } } }
      is_accepted(@clients[Int(person)], Server.crew.set_preferences(Edit.of(was, now)))
    }
    :toggle_on_road(person) => {
      is_on_road = not model.members[Int(person)].is_on_road
      is_accepted(@clients[Int(person)], Server.crew.set_on_road(is_on_road))
    }
    :make_cheap(place, _) | :rename(place, _) | :respell(place, _, _) | :relabel(place, _) => {
      was = model.listings[Int(place)]
      is_accepted(dana, Server.towns.update(@town_ids[Int(place)], Edit.of(was, edited(was, step))))
    }
    :remove_and_readmit_bo => {
      for is_disabled in [true, false] {
        dana.send(Server.people.set_disabled(id_of(dana, "Bo"), is_disabled))
      }

      @clients[Int(Person.bo)] = signed_in("Bo")
      true
    }
    :choose(place) => is_accepted(dana, choice(dana, @town_ids[Int(place)]))
    :toggle_sold_out(place, row) => {
      mark = Mark {
        town_id: @town_ids[Int(place)],
        dish: model.dish(place, row).name,
        is_sold_out: not model.is_sold_out(place, row),
      }

      if not is_accepted(dana, Server.marks.preview(mark)) { return false }
      (effect, before) = (dana.send(Server.marks.preview(mark)), model.dinners(place))
      var marked = copy model
      expect marked.apply(step)
      compare_effect(effect, before, marked.dinners(place))
      is_accepted(dana, Server.marks.confirm(Seen.of(effect)))
    }
    :correct(row, cost) => {
      // There's no order to correct it from, or no such dish to see there.
      dish = model.listings[Int(model.chosen else return false)].menu.get(row) else return false
      is_accepted(dana, Server.prices.correct(Seen.of(quote(dana, dish.name)), cost.price))
    }
    :toggle_placed | :phone_changes | :call_off => {
      seen = Seen.of(dana.send(Server.picks.mine()).live_town else return false)
      if step is :call_off { return is_accepted(dana, Server.orders.call_off(seen)) }
      is_placed = step is :phone_changes or model.told is none
      is_accepted(dana, Server.orders.set_placed(edition(dana), is_placed))
    }
    :wait => {
      wait(16m)
      true
    }
    :crash => {
      kill()
      start([])
      true
    }
  }
}

fn unfed(dinners: [Dinner]) -> List<Text> {
  dinners.filter(it => it.dish is none).map(it => Text(it.person.title))
}

fn warned(dinners: [Dinner]) -> List<(Text, List<Label>)> {
  dinners
    .filter(it => not it.lost_labels.is_empty())
    .map(it => (Text(it.person.title), copy it.lost_labels))
}

fn cents(dinners: [Dinner]) -> Int { dinners.sum(it => it.dish?.price.units else 0) }

fn compare_effect(effect: Effect, before: [Dinner], after: [Dinner]) {
  moved = after.filter(it => not before.has(it))
  moves = effect.moves.sorted_by(it => it.name[..])
  expect moves.map(it => copy it.name) == moved.map(it => Text(it.person.title))
  expect moves.map(it => copy it.dish) == moved.map(it => it.dish.map(dish => Text(dish.name)))
  expect moves.map(it => copy it.lost_labels) == moved.map(it => copy it.lost_labels)
  expect effect.unfed == unfed(after)
}

// Each meal's person and dish.
fn meals_in(dinners: [Dinner]) -> List<(Text, Text)> {
  dinners.filter_map(it => it.dish.map(dish => (Text(it.person.title), Text(dish.name))))
}

fn meals_on(changes: [Change]) -> List<(Text, Text)> {
  changes.flat_map(change => change.eaters.map(it => (copy it.name, copy change.dish)))
}

// Makes the listed changes as a kitchen would, which has to leave it with just the order.
fn compare_changes(changes: Changes, told: [Dinner], order: [Dinner]) {
  var kitchen = meals_in(told)
  for meal in meals_on(changes.to_cancel) {
    _ = kitchen.remove(kitchen.find(meal) else panic("the kitchen wasn't told of that meal"))
    expect not meals_in(order).has(meal)
  }

  expect (kitchen + meals_on(changes.to_add)).sorted() == meals_in(order)
}

fn Scene.compare(self, model: Model) {
  dana = @clients[Int(Person.dana)]
  board = dana.send(Server.planning.board())
  screens = @clients.map(client => client.send(Server.picks.mine()))
  for place in Place.all {
    (plan, dinners) = (board.towns[Int(place)], model.dinners(place))
    expect plan.town.unfed == unfed(dinners) and plan.total.units == cents(dinners)
    expect screens.all(it => it.towns[Int(place)].town.listing == model.listings[Int(place)])
    expect plan.town.fed == dinners.count(it => it.dish is not none)
    warnings = plan.warnings.map(it => (copy it.serving.name, copy it.lost_labels))
    expect warnings.sorted_by(it => it.0[..]) == warned(dinners)
    for it in dinners {
      own = screens[Int(it.person)].towns[Int(place)]
      expect own.meal.dish() == it.dish and own.lost_labels == it.lost_labels
      expect own.meal is not :picked(_) or own.picked == it.dish?.name
    }

    for row, dish in model.listings[Int(place)].menu {
      expect plan.town.sold_out.has(dish.name) == model.is_sold_out(place, Row(row))
    }
  }

  expect board.live_town?.town_id == model.chosen.map(place => copy @town_ids[Int(place)])
  order = model.dinners(model.chosen else return)
  told = copy model.told else copy order
  expect board.has_changes == (meals_in(told) != meals_in(order))
  for i, it in order {
    expect screens[Int(it.person)].is_change_waiting == (told[i].dish?.name != it.dish?.name)
  }

  slip = dana.send(Server.ticket.for_night(board.night))
  expect slip.live_town.missing == unfed(order) and slip.total.units == cents(order)
  expect slip.live_town.is_placed == (model.told is not none)
  compare_changes(slip.changes, told, order)

  names = Set.of(order.filter_map(it => it.dish.map(dish => Text(dish.name))))
  expect slip.lines.size == names.size
  for name in names {
    eating = order.filter(it => it.dish?.name == name)
    line = slip.lines.first_where(it => it.dish == name) else panic("{name} has no line")
    expect line.eaters.map(it => copy it.name) == eating.map(it => Text(it.person.title))
    expect line.eaters.map(it => copy it.lost_labels) == eating.map(it => copy it.lost_labels)
    expect line.cost.units == cents(eating)
  }
}

fn play_steps(steps: [Step]) {
  play_evening(() => {
    it = convoy()
    var scene = Scene { clients: [it.ann, it.bo, it.dana], town_ids: [it.salina, it.limon] }
    var model = Model {
      members: List.filled(3, Member {}),
      listings: [salina_listing(), limon_listing()],
    }

    for step in steps {
      was_accepted = scene.apply(model, step)
      expect was_accepted == model.apply(step)
      scene.compare(model)
    }
  })
}

// Few generated steps would end with much to order, so everyone starts with a fallback.
test "the server agrees with a plain model" (diets: [Diet; 3], steps: Steps, last: Place)
    with scenarios {
  set_time_limit(5m)
  setup: List<Step> = Person.all.map(person => Step.set_fallback(person, diets[Int(person)]))
  play_steps(setup + steps + [:choose(last)])
}

// Few would change a label under a pick, either, so here everyone has picked before the labels
// change.
test "the server agrees with the model about lost labels" (
  rows: [Row; 3],
  labels: Labels,
  steps: Steps,
  last: Place,
) with scenarios {
  set_time_limit(5m)
  setup: List<Step> = Person.all.map(person => Step.pick(person, last, rows[Int(person)]))
  play_steps(setup + [:relabel(last, labels)] + steps + [:choose(last)])
}

// Few would respell a dish that's picked or marked, so here every dish is respelled after both.
test "the server agrees with the model about respelled dishes" (
  rows: [Row; 3],
  marked: Row,
  spellings: [Spelling; 4],
  steps: Steps,
) with scenarios {
  set_time_limit(5m)
  var setup: List<Step> = Person.all.map(person => Step.pick(person, :salina, rows[Int(person)]))
  setup += [Step.relabel(:salina, [:vegan]), :toggle_sold_out(:salina, marked)]
  for row, spelling in spellings { setup.push(:respell(:salina, Row(row), spelling)) }
  play_steps(setup + steps + [:choose(:salina), :toggle_sold_out(:salina, marked)])
}

type Call = mark(Row) | correct(Row, Cost) | phone_changes | toggle_placed | remove_and_readmit_bo
type Calls = List<Call> where it.size <= 12

// Few would mark or correct a placed order's dishes, so here everything happens once it's placed.
test "the server agrees with the model about a placed order's changes" (
  diets: [Diet; 3],
  rows: [Row; 2],
  first: [Row; 2],
  later: Calls,
) with scenarios {
  set_time_limit(5m)
  var steps: List<Step> = Person.all.map(person => Step.set_fallback(person, diets[Int(person)]))
  steps += [
    Step.pick(:ann, :salina, rows[0]), :pick(:bo, :salina, rows[1]),
    :toggle_sold_out(:salina, first[0]), :choose(:salina), :toggle_placed,
    :toggle_sold_out(:salina, first[1]),
  ]
  play_steps(
    steps + later.map(call => match call {
      :mark(row) => Step.toggle_sold_out(:salina, row)
      :correct(row, cost) => :correct(row, cost)
      :phone_changes => :phone_changes
      :toggle_placed => :toggle_placed
      :remove_and_readmit_bo => :remove_and_readmit_bo
    })
  )
}
