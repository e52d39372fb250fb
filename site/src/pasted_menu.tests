fn read(line: Str) -> Text {
  dish = read_line(line) else return "unreadable"
  "{dish.name} | {dish.price} | {dish.labels.map(label => Text(label.word)).join(" ")}"
}

expect read("Cheeseburger 10") == "Cheeseburger | 10.00 | "
expect read("  Bean chili - $9.5 (GF, Vegan)") == "Bean chili | 9.50 | vegan gluten-free"

expect read("Cobb salad\t11.75\tgluten free,nut free")
  == "Cobb salad | 11.75 | gluten-free nut-free"

expect read("10 wings, hot: 12.00 halal halal") == "10 wings, hot | 12.00 | halal"
expect read("Bean chili,9.50,vegan") == "Bean chili | 9.50 | vegan"
expect read(each("Soup\u{a0}4.50", "Soup $ 4.50")) == "Soup | 4.50 | "

// A name may have a number, so long as it couldn't be the price.
expect read("1,000 Island salad 9") == "1,000 Island salad | 9.00 | "
expect read("12 oz ribeye 24") == "12 oz ribeye | 24.00 | "
expect read(each("Ribeye 12 oz $24", "Ribeye 12 oz 24.00")) == "Ribeye 12 oz | 24.00 | "
expect read(each("Ribeye 12 oz 24", "Platter 30 serves 2", "Bacon +2")) == "unreadable"

// A word in a dish's name isn't a label, and a word after its price has to be one.
expect read("Not vegan chili 9") == "Not vegan chili | 9.00 | "
expect read("Chili 9 not vegan") == "unreadable"

expect read(each("", "Specials", "9.50", "Steak -3", "Steak 1000", "Steak 9.999")) == "unreadable"

test "a line isn't given a price that it doesn't have" {
  expect read(each("Platter $30.00 serves 2", "Burger $10 +2", "Steak $1,050.00", "Soup 9,50"))
    == "unreadable"
}

test "a line that's written from a dish reads back as that dish" (price: Price, label: Label) {
  expect read_line("No. 2 combo ${price} {label.word}")
    == PastedDish { name: "No. 2 combo", price, labels: [label] }
}

// `#` stands for some other number, such as a size, a count or the price of an extra.
table Remark  | pattern: Str {
  serves      | "serves #"
  count       | "(#)"
  extra       | "+#"
  add_on      | "add bacon $#"
  large_size  | "/ #.50"
  bare_number | "#"
}

test "whatever else is on a line, it gets its own price or is refused" (price: Price, other: u8) {
  remark = each(Remark.all).pattern.replace("#", "{other}")
  written = each("{price}", "${price}", "(${price})", "{price}".replace(".", ","))
  dish = read_line("{each("Ribeye", "12 oz ribeye", "Ribeye 12 oz")} {written} {remark}")
  expect dish is none or dish?.price == price
}
