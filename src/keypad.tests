import ./keys as key_words

fn keyed(words: Str) -> List<Entry> { entries(key_words.parse(words)) }

const book = Goods { donor: none, department: :books, price: 4.50 }
const tagged_book = Goods { ..book, donor: 17 }

test "a tag is for one entry" {
  expect keyed("17 TAG 450 BOOKS 450 BOOKS") == [:sale(tagged_book), :sale(book)]
  expect keyed("17 TAG TOTAL 450 BOOKS") == [:total, :sale(book)]
  expect keyed("17 TAG BOOKS 450 BOOKS") == [:sale(book)]
  expect keyed("17 TAG 0 TAG 450 BOOKS") == [:sale(book)]
  expect keyed("71 TAG 17 TAG 450 BOOKS") == [:sale(tagged_book)]
}

test "every key that ends an entry forgets its tag" {
  ending = each("CORRECT", "BUNDLE", "5 BUNDLE", "DISCOUNT", "5 DISCOUNT", "CANCEL", "CLEAR")
  expect keyed("17 TAG {ending} 450 BOOKS").last() == :sale(book)
}

expect keyed("17 TAG VOID 450 BOOKS") == [:void(tagged_book)]

test "VOID and REFUND may come anywhere before the department" {
  expect keyed("VOID 17 TAG 450 BOOKS 17 TAG 450 REFUND BOOKS 450 BOOKS")
    == [:void(tagged_book), :refund(tagged_book), :sale(book)]
  expect keyed("VOID REFUND 450 BOOKS") == [:refund(book)]
}

expect keyed("VOID 17 TAG 99 CLEAR 450 BOOKS") == [:sale(book)]
expect keyed("123456789 DISCOUNT DISCOUNT") == [:discount(12_345.67)]

expect keyed("BUNDLE 500 BUNDLE 5 CORRECT CANCEL")
  == [:start_bundle, :end_bundle(5), :correct, :cancel]
