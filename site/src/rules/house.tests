import ./samples { flat, names }
import ./square { at }

fn steps_from(name: Str) -> Text {
  names(flat().floor().filter(to => flat().can_step(at(name), to)))
}

expect names(flat().floor()) == "B1 C1 D1 A2 B2 C2 D2 A3 B3 C3 D3"

test "a step goes straight or diagonally, but not onto furniture" {
  expect steps_from("B2") == "B1 C1 A2 C2 A3 B3 C3"
}

test "a room is left only straight through a doorway, which works both ways" {
  expect steps_from("C2") == "B1 C1 B2 B3 C3"
  expect steps_from("C3") == "B2 C2 B3 D3"
  expect steps_from("D3") == "D2 C3"
}
