import ./plans { wings }

test "the weather lies in layers of five steps, which come round again" {
  altitudes = [-8, -7, -3, -2, 2, 3, 7, 8, 60, -30]
  expect altitudes.map(it => weather_at(it))
    == [:fog, :drizzle, :drizzle, :fair, :fair, :blossom, :blossom, :autumn, :fair, :night]
}

test "a lap of a courtyard that rises brings new weather and new residents" (start: i32) {
  for courtyard in wings.flat_map(wing => wing.courtyards).filter(it => it.rise() != 0) {
    end = Int(start) + courtyard.rise()
    expect weather_at(end) != weather_at(start)
    expect weather_at(end).folk != weather_at(start).folk
  }
}

test "each height of a tower has its own resident, until the weather comes round again" (low: i32) {
  expect Set.of(List.filled_by(60, i => resident(0, Int(low) + i))).size == 60
}
