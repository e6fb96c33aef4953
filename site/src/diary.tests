import ./plans { wings }

test "a visit is read back just as it was" (headings: List<Heading>) {
  for wing in wings {
    var visit = Visit(wing), diary = Diary {}
    for heading in headings {
      if wing.exit(visit.own.walk.landing, heading) is some(flight) { _ = visit.cross(flight) }
    }

    diary.trails[wing.name] = spell(visit.own.walk.history)
    expect diary.visit_to(wing) == visit
  }
}

test "a damaged trail is followed until it stops making sense" {
  expect spell(read_route(wings[0], each("NWSN", "NW?N", "NWé"))) == "NW"
}

fn read(tries: Tries) -> Visit {
  var diary = Diary {}
  diary.trails[wings[0].name] = "NSNWNESWNEN"
  diary.tries[wings[0].name] = tries
  diary.visit_to(wings[0])
}

test "a saved try earns a star only by walking all the way, and stops at its host" {
  (number, after, trail, best) = each(
    (0, 11, "NWNESWN", 7),
    (0, 900, "NWNESWNES", 7),
    (0, 11, "NWNESW", 9),
    (0, 11, "NWN?SWN", 9),
    (0, 8, "NWNESWN", 9),
    (1, 11, "NWNESWN", 9),
  )
  visit = read(Tries { ended: [SavedTry { number, after, trail }] })
  expect visit.calls.map(it => it.best) == [best] and visit.current_try is none
}

test "no saved tries change her own walk" (tries: Tries) {
  expect read(tries).own.walk == read(Tries {}).own.walk
}
