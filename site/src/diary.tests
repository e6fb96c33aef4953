import ./plans { wings }

test "a visit is read back just as it was" (headings: List<Heading>) {
  for wing in wings {
    var visit = Visit(wing), diary = Diary {}
    for heading in headings {
      if wing.exit(visit.walk.landing, heading) is some(flight) { _ = visit.cross(flight) }
    }

    diary.trails[wing.name] = spell(visit.walk.history)
    expect diary.visit_to(wing) == visit
  }
}

test "a damaged trail is followed until it stops making sense" {
  expect spell(read_route(wings[0], each("NWSN", "NW?N", "NWé"))) == "NW"
}
