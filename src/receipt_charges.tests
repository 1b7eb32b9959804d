import ./fixtures { book, numbered, place, sold }
import ./money { Amount }

pub fn show_receipt(edit sales: List<Sale>, numbers: [Size], amount: Amount) -> Money {
  refund = Refund { place: place(20), goods: book(none, amount) }
  charge_items(edit sales, refund, NamedItems { place: place(1), numbers })
}

fn raised(sales: [Sale]) -> List<Money> { sales.map(sale => sale.raised()) }

test "a receipt's item is charged at most what it earned" {
  var sales = numbered([sold(1, 5, discount: 1), sold(2, 5), sold(3, 5)])
  expect show_receipt(edit sales, [3], 2) == 2 and show_receipt(edit sales, [1], 5) == 4
  expect raised(sales) == [0, 5, 3]
}

test "a receipt's items share a refund by what they earned, and not by their prices" {
  var sales =
    numbered([sold(1, 6, discount: 5), sold(2, 5), sold(none, 3), sold(3, 2, discount: 2)])
  expect show_receipt(edit sales, [1, 3, 4], 2) == 2 and raised(sales) == [0.50, 5, 1.50, 0]
}

test "items that earned nothing are charged nothing" {
  var sales = numbered([sold(1, 5, discount: 5), sold(2, 5, discount: 5)])
  expect show_receipt(edit sales, [1, 2], 10) == 0 and sales.all(sale => sale.has_receipt())
}

test "the largest refund can be shared among the dearest items" {
  var sales = numbered(List.filled(3, sold(1, 99_999.99)))
  expect show_receipt(edit sales, [1, 2, 3], 99_999.99) == 99_999.99
  expect raised(sales) == [66_666.66, 66_666.66, 66_666.66]
}
