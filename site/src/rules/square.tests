expect at("C4") == Square { x: 2, y: 3 }
expect Square.named(each("", "C", "C0", "c4", "4C", "C27", "é1")) is none
expect at("A1").distance_squared(at("D5")) == 25

test "a square is found again by its name" (square: Square) {
  expect Square.named(square.name()) == square
}

test "a square's neighbors stop at the edges" {
  expect at("C4").neighbors().size == 8
  expect at("A1").neighbors() == [at("B1"), at("A2"), at("B2")]
  expect at("Z26").neighbors() == [at("Y25"), at("Z25"), at("Y26")]
}
