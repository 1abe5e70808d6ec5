import ./coder { Decoder, Encoder }

test "any lengths come back at any price, and take what it says" (price: Price, values: [Number]) {
  // Repeating them makes even a fraction of a bit show in the size.
  var encoder = Encoder(), total = 0
  for _ in 0..32 {
    for value in values {
      expect price.code(edit encoder, value) == value
      total += price.cost(value)
    }
  }

  bytes = encoder.finish()
  expect (bytes.size * 8 * one_bit - total).abs() <= 9 * one_bit

  var decoder = Decoder(bytes)
  for value in values { expect price.code(edit decoder, 0) == value }
}

test "a price's terms come back" (price: Price) {
  var encoder = Encoder()
  _ = price.code_terms(edit encoder)
  bytes = encoder.finish()
  var decoder = Decoder(bytes)
  expect Price {}.code_terms(edit decoder) == price
}

test "the best price suits how rare and how large the lengths are" {
  var demand = Demand()
  for i in 0..650 {
    demand.add(if i % 65 == 0 { -100 } else { 0 })
  }

  expect demand.best_price() == Price { rarity: 10, usual_width: 7 }
}

test "a width that no length has is refused" {
  var decoder = Decoder([0, 0, 0, 0])
  expect Price {}.code(edit decoder, 0) fails Damaged {}
}
