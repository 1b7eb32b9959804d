import ./fixtures { place }

const refunded = "2026-03-05 shop 1 till 2 basket 3"
const sold = "2026-03-02 shop 65535 till 0 basket 6"

test "a line names two baskets, and maybe a refund and items" {
  (refund_words, refund) = each(("", none), ("refund 4", Number.of(4)))
  basket = place(2, shop: 65535, till: 0, basket: 6)
  (item_words, source): (Str, Source) = each(
    ("", :basket(basket)),
    ("item 7", :items(NamedItems { place: basket, numbers: [7] })),
    ("item 10 2 7", :items(NamedItems { place: basket, numbers: [2, 7, 10] })),
  )
  line = Line { refunded: place(5, till: 2, basket: 3), refund, source }
  expect parse("{refunded} {refund_words} from {sold} {item_words}")
    == [Written { line_number: 1, line }]
}

test "case, spaces and comments don't matter" {
  plain = "{refunded} refund 4 from {sold} item 7"
  text = each(
    plain.upper_ascii(),
    " \t{plain.replace(" ", "  \t\u{a0}")} \r\n",
    "{plain}# from the red book # item 8",
    "\u{feff}{plain}",
  )
  expect parse(text) == parse(plain)
}

test "blank lines and comments are left out, but counted" {
  expect parse("") == []
  expect parse("# March\n\n \t\r\n{refunded} from {sold}\nboots").map(each => each.line_number)
    == [4, 5]
}

test "any other form is refused" {
  text = each(
    "{refunded}",
    "{refunded} from",
    "from {sold}",
    "{refunded} {sold}",
    "{refunded} from {sold} from {sold}",
    "{refunded} item 1 from {sold}",
    "{refunded} from {sold} refund 1",
    "{refunded} refund from {sold}",
    "{refunded} refund 0 from {sold}",
    "{refunded} refund 1 2 from {sold}",
    "{refunded} from {sold} item",
    "{refunded} from {sold} item 1 0",
    "{refunded} from {sold} item 1, 2",
    "{refunded} from {sold} item 1 item 2",
    "{refunded} from {sold} item 0",
    "{refunded} from {sold} item -1",
    "{refunded} from {sold} item 99999999999999999999",
    "{refunded} from {sold} item 1 boots",
    "{refunded} from 2026-02-29 shop 1 till 1 basket 1",
    "{refunded} from 2026-03-02 shop 65536 till 1 basket 1",
    "{refunded} from 2026-03-02 shop 1 till 256 basket 1",
    "{refunded} from 2026-03-02 shop 1 till 1 basket 0",
    "{refunded} from 2026-03-02 till 1 shop 1 basket 1",
  )
  expect parse(text) == [Written { line_number: 1, line: none }]
}
