// Reads the lines of a receipts file, without looking at the journals.
import ./journal { TillDay }
import ./sales { NamedItems, Place }
import ./text_file

// Baskets, refunds and items are counted from 1.
pub type Number = Size where it >= 1

// What a line says after `from`: the sale's items, or just their basket.
pub type Source = items(NamedItems) | basket(Place)

pub fn Source.place(self) -> Place {
  match self {
    :items(named) => named.place
    :basket(place) => place
  }
}

// `refund` is the refund's number in its basket, if the line gives one.
pub data Line { refunded: Place, refund: Number?, source: Source }

// `line` is none if the words aren't in the right form.
pub data Written { line_number: Size, line: Line? }

fn parse_number(word: Str) -> Number? { Number.of(try word.parse_digits(10)) }

// Reads one side of `from`, which may end with the label and some numbers.
fn parse_side(words: [Str], label: Str) -> (Place, List<Number>)? {
  [date, "shop", shop, "till", till, "basket", basket, ..] = words else return none
  place = Place { day: try TillDay.parse(date, shop, till), basket: try parse_number(basket) }
  var numbers = List<Number>()
  match words[7..] {
    [] => {}
    [word, _, ..] if word == label => for each in words[8..] {
      numbers.push(try parse_number(each))
    }
    else => return none
  }

  (place, numbers)
}

fn parse_line(words: [Str]) -> Line? {
  middle = try words.find("from")
  (refunded, refunds) = try parse_side(words[..middle], "refund")
  (place, numbers) = try parse_side(words[middle + 1..], "item")
  if refunds.size > 1 { return none }
  source: Source = if numbers.is_empty() {
    :basket(place)
  } else {
    :items(NamedItems { place, numbers: numbers.sorted() })
  }

  Line { refunded, refund: refunds.first(), source }
}

// Lines may be pasted from other documents, so any Unicode space separates words.
pub fn parse(text: Str) -> List<Written> {
  var found = List<Written>()
  text_file.each_line(text, :unicode, (line_number, words) => {
    found.push(Written { line_number, line: parse_line(words) })
  })

  found
}
