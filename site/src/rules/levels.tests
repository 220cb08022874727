test "every square is in exactly one room" {
  house = each(Level.all).house()
  for square in house.floor() { expect house.rooms.count(room => room.area.has(square)) == 1 }
}

test "a doorway joins two rooms, straight through a wall, and nothing blocks it" {
  house = each(Level.all).house()
  for door in house.doorways {
    expect door.from.distance_squared(door.to) == 1 and house.can_step(door.from, door.to)
    expect not house.rooms.any(room => room.area.has(door.from) and room.area.has(door.to))
  }

  expect house.is_floor(house.entrance) and house.entrance.y == house.rows - 1
}
