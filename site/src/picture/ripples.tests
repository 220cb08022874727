import ../rules/square { at }

test "a wave reaches a far glass later, and shakes it less" {
  early = [Footfall { square: at("A1"), age: 0.2 }]
  expect shiver(at("B1"), early).strength > 0.0 and shiver(at("E1"), early).strength == 0.0

  // Each of these has been shaking for a fifteenth of a second.
  late = [Footfall { square: at("A1"), age: 0.6 }]
  expect 0.0 < shiver(at("E1"), late).strength < shiver(at("B1"), early).strength
}
