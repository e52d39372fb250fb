// A restaurant's menu. A form shows the message that follows each `where`.
import unicode

pub table Label | word: Str {
  vegetarian    | "vegetarian"
  vegan         | "vegan"
  gluten_free   | "gluten-free"
  dairy_free    | "dairy-free"
  nut_free      | "nut-free"
  halal         | "halal"
}

pub type Labels = List<Label> where it.size <= Label.all.size, "Choose each label only once."

pub type Usd = Decimal(2)
pub type Price = Usd where 0 <= it <= 999.99, "Enter a price from 0 to 999.99."

pub type DishName = Text
  where not it.is_blank() and it.char_count() <= 80, "Enter a dish of up to 80 characters."

// Picks and marks go by a dish's name. Its `id` is its row in the town's form, which lasts through
// a rename. A label that has been taken off goes by either.
pub data Dish { key id: Int, name: DishName, price: Price, labels: Labels = [] }

pub const max_dishes = 100

pub type Menu = List<Dish>
  where 1 <= it.size <= max_dishes, "A menu needs 1 to 100 dishes.",
    has_distinct_names(it), "Give each dish a name of its own."

pub fn has_distinct_names(dishes: [Dish]) -> Bool {
  Set.of(dishes.map(dish => unicode.name_key(dish.name))).size == dishes.size
}

// A vegan dish is also vegetarian and dairy-free, whether or not the lead has said so.
pub fn Dish.counts_as(self, label: Label) -> Bool {
  @labels.has(label) or (label is :vegetarian | :dairy_free and @labels.has(:vegan))
}

// For comparing dishes in all but their prices.
pub fn Dish.unpriced(self) -> Dish { Dish { ..self, price: 0.00 } }

// ## When two names are of the same dish
//
// There are three tests, from the strictest to the loosest.
// - `==` is for a name that was copied from the menu that it's compared with. That's so throughout
//   a live order, whose menu's spelling is frozen, and within one reply to the page.
// - `is_same_name` ignores capitals and end spaces. It's for a pick or a mark, which may be from
//   before its dish was respelled.
// - `unicode.name_key` also ignores whether an accent was typed as one character or two. It keeps a
//   menu's names apart, and finds the dish that a label was taken off.
//
// So the two ways to type "Café" can't share a menu, and yet changing one to the other is a rename.

pub fn is_same_name(a: Str, b: Str) -> Bool {
  unicode.equals_no_case(unicode.trim(a), unicode.trim(b))
}

pub fn has_name(names: [DishName], name: Str) -> Bool { names.any(it => is_same_name(it, name)) }

pub fn dish_in_any_spelling(menu: [Dish], name: Str) -> Dish? {
  menu.first_where(dish => is_same_name(dish.name, name))
}

pub fn dish_spelled_exactly(menu: [Dish], name: Str) -> Dish? {
  menu.first_where(dish => dish.name == name)
}

// The dishes that can be picked, or given as a fallback, in the menu's order.
pub fn dishes_left(menu: [Dish], sold_out: [DishName]) -> List<Dish> {
  claim every dish in result { menu.has(dish) and not has_name(sold_out, dish.name) }
  claim every dish in menu { result.has(dish) or has_name(sold_out, dish.name) }

  menu.filter(dish => not has_name(sold_out, dish.name))
}
