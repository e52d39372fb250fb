const steak = Dish { id: 1, name: "Steak", price: 19.00, labels: [:gluten_free] }
const hot_dog = Dish { id: 2, name: "Hot dog", price: 4.50 }
const chili = Dish { id: 3, name: "Bean chili", price: 9.00, labels: [:vegan, :gluten_free] }
const toastie = Dish { id: 4, name: "Grilled cheese", price: 7.25, labels: [:vegetarian] }
const omelet = Dish { id: 5, name: "Omelet", price: 7.25, labels: [:vegetarian] }
const diner: List<Dish> = [steak, hot_dog, chili, toastie, omelet]

fn any_dish(labels: Labels) -> Fallback { Fallback { labels } }

test "a pick comes before a fallback, even one that it doesn't match" {
  expect meal_for(diner, "Steak", any_dish([:vegetarian])) == :picked(steak)
}

test "with no pick on the menu, the fallback gets its cheapest match" {
  expect meal_for(diner, none, any_dish([])) == :fallback(hot_dog)
  expect meal_for(diner, "Lobster", any_dish([:gluten_free])) == :fallback(chili)
}

test "of two equally cheap dishes, the first on the menu is taken" {
  expect meal_for(diner, none, any_dish([:vegetarian])) == :fallback(toastie)
  expect meal_for(diner.reversed(), none, any_dish([:vegetarian])) == :fallback(omelet)
}

test "a dish has to have every label, and a vegan one is vegetarian and dairy-free" {
  expect meal_for(diner, none, any_dish([:vegetarian, :gluten_free])) == :fallback(chili)
  expect meal_for(diner, none, any_dish([:dairy_free])) == :fallback(chili)
  expect meal_for([toastie], none, any_dish([:vegan])) == :missing
  expect meal_for(diner, none, any_dish([:vegan, :nut_free])) == :missing
}

test "with neither a pick nor a fallback, or with no menu, someone is missing" {
  expect meal_for(diner, none, none) == :missing
  expect meal_for(diner, "Lobster", none) == :missing
  expect meal_for([], "Steak", any_dish([])) == :missing
}

test "a fallback is described with its labels in one order" {
  expect any_dish([]).description() == "any dish"
  expect any_dish([:nut_free, :vegan]).description() == "any vegan, nut-free dish"
}

test "a menu can have 100 dishes, and no more" {
  dishes = List.filled_by(101, id => Dish { id, name: "Dish {id}", price: 1.00 })
  expect menu.Menu.of(dishes[..100]) is not none and menu.Menu.of(dishes) is none
}

test "a menu can't be empty, or have a name twice" {
  expect menu.Menu.of(diner) is not none
  expect menu.Menu.of([]) is none
  expect menu.Menu.of([steak, Dish { ..hot_dog, name: " STEAK" }]) is none
}
