// Reads a menu that was pasted or typed with a dish on each line, as in "Bean chili $9.50 vegan".
import unicode
import ../../share/menu { DishName, Label, Labels, Price, Usd }

pub data PastedDish { name: DishName, price: Price, labels: Labels }

// Returns none if any of the line can't be read. Labels only count after the price, where nothing
// else is allowed, so that "Not vegan" can't be taken for one.
pub fn read_line(line: Str) -> PastedDish? {
  spaced = unicode.trim(line).replace("\t", " ").replace(",", ", ")
  words = spaced.split(' ').list().filter(word => not word.is_empty())
  price_at = try words.find_last_where(word => amount_in(word) is not none)

  var labels = Set<Label>()
  after_price = words[price_at + 1..].join(" ").lower_ascii().replace(" free", "-free")
  for word in after_price.words() { labels.add(try label_in(bare(word))) }

  name = without_separator(words[..price_at].join(" "))
  PastedDish {
    name: try DishName.of(name),
    price: try Price.of(try amount_in(words[price_at])),
    labels: Label.all.filter(label => labels.has(label)),
  }
}

fn amount_in(word: Str) -> Usd? { Usd.read(bare(word)) }

fn label_in(word: Str) -> Label? {
  match word {
    "gf" => :gluten_free
    "df" => :dairy_free
    else => Label.all.first_where(label => label.word == word)
  }
}

fn bare(word: Str) -> Text {
  word.replace("$", "").replace(",", "").replace("(", "").replace(")", "")
}

fn without_separator(name: Str) -> Text {
  for separator in [",", ":", "-", "–", "—"] {
    if name.strip_suffix(separator) is some(rest) { return rest.trim() }
  }

  name
}
