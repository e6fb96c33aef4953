import ./plans { wings }
import ./treads { floor_of }

test "unturned, each flight's solid ends just where the drawing has its landing" {
  for flight in wings.flat_map(wing => wing.flights()) {
    (from, to) = (floor_of(flight.from).far, floor_of(flight.to).far)
    expect build([flight]).last()?.point(0.0) == Point { x: to.x - from.x, y: to.y - from.y }
  }
}

test "a lap of Fig Court really ends seven paces east, seven south and seven steps up" {
  end = build(wings[0].courtyards[0].lap()).last() else panic("a solid has blocks")
  expect (end.east, end.south, end.height) == (84.0, 84.0, 7)
  expect end.point(0.0) == Point { x: 0, y: 0 }
  expect end.point(90.0) == Point { x: 504, y: -420 }
}
