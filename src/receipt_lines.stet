// Reads the lines of a receipts file, without looking at the journals.
import unicode
import ./journal { TillDay }
import ./returns { Place }

// Baskets, refunds and items are counted from 1.
pub type Number = Size where it >= 1

// A refund's basket and its sale's, each with a number in that basket if the line gives one.
pub data Line { refunded: Place, refund: Number?, sold: Place, item: Number? }

// `line` is none if the words aren't in the right form.
pub data Written { line_number: Size, line: Line? }

fn parse_number(word: Str) -> Number? { Number.of(try word.parse_digits(10)) }

// Reads one side of `from`, which may end with the label and a number.
fn parse_side(words: [Str], label: Str) -> (Place, Number?)? {
  [date, "shop", shop, "till", till, "basket", basket, ..] = words else return none
  place = Place { day: try TillDay.parse(date, shop, till), basket: try parse_number(basket) }
  match words[7..] {
    [] => (place, none)
    [word, number] if word == label => (place, some(try parse_number(number)))
    else => none
  }
}

fn parse_line(words: [Str]) -> Line? {
  middle = try words.find("from")
  (refunded, refund) = try parse_side(words[..middle], "refund")
  (sold, item) = try parse_side(words[middle + 1..], "item")
  Line { refunded, refund, sold, item }
}

// Leaves out blank lines, and anything after #.
pub fn parse(text: Str) -> List<Written> {
  var found = List<Written>()
  for index, whole_line in text.lines() {
    lowered = whole_line.cut('#').0.lower_ascii()
    words = unicode.words(lowered)
    if not words.is_empty() {
      found.push(Written { line_number: index + 1, line: parse_line(words) })
    }
  }

  found
}
