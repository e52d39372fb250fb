// Reads a menu that was pasted or typed with a dish on each line, as in "Bean chili $9.50 vegan".
import unicode
import ../../share/menu { DishName, Label, Labels, Price, Usd }

pub data PastedDish { name: DishName, price: Price, labels: Labels }

// Returns none if any of the line can't be read. Labels only count after the price, where nothing
// else is allowed, so that "Not vegan" can't be taken for one.
pub fn read_line(line: Str) -> PastedDish? {
  spaced = space_commas(line.replace("$ ", "$"))
  words = unicode.words(spaced)
  price_at = try find_price(words)

  var labels = Set<Label>()
  after_price = words[price_at + 1..].join(" ").lower_ascii().replace(" free", "-free")
  for word in after_price.words() { labels.add(try label_in(bare(word))) }

  name = without_separator(words[..price_at].join(" "))
  PastedDish {
    name: try DishName.of(name),
    price: try Price.of(try amount_in(words[price_at])),
    labels: Label.all.filter(label => labels.has(label)),
  }
}

// A comma ends a word, unless it's inside a number.
fn space_commas(line: Str) -> Text {
  parts = line.split(',').list()
  var spaced = ""
  for at, part in parts {
    if at > 0 {
      is_in_number = parts[at - 1].bytes is [.., '0'..='9'] and part.bytes is ['0'..='9', ..]
      spaced.add(if is_in_number { "," } else { ", " })
    }

    spaced.add(part)
  }

  spaced
}

// Returns none unless just one word could be the price. A wrong guess would change which dish is
// the cheapest, and so what a fallback gets.
fn find_price(words: [Str]) -> Int? {
  positions = List.filled_by(words.size, at => at)
  sums = positions.filter(at => looks_like_money(words[at]))

  // A number that comes first is part of the name, as in "10 wings 12".
  numbers = positions.filter(at => at > 0 and amount_in(words[at]) is not none)
  candidates = if sums.is_empty() { numbers } else { sums }
  if candidates.size == 1 { candidates[0] } else { none }
}

// It has a dollar sign or cents, even if it can't be read as a price.
fn looks_like_money(word: Str) -> Bool {
  has_cents = bare(word).bytes is [.., '0'..='9', '.' | ',', '0'..='9', '0'..='9']
  has_cents or (word.has('$') and word.bytes.any(byte => byte.is_digit()))
}

fn amount_in(word: Str) -> Usd? {
  digits = bare(word)
  if digits.bytes.all(byte => byte is '0'..='9' | '.') { Usd.read(digits) } else { none }
}

fn label_in(word: Str) -> Label? {
  match word {
    "gf" => :gluten_free
    "df" => :dairy_free
    else => Label.all.first_where(label => label.word == word)
  }
}

fn bare(word: Str) -> Str { unicode.trim_where(word, c => c is '$' | ',' | '(' | ')') }

fn without_separator(name: Str) -> Text {
  for separator in [",", ":", "-", "–", "—"] {
    if name.strip_suffix(separator) is some(rest) { return rest.trim() }
  }

  name
}
