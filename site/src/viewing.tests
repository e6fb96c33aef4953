import ./plans { wings }
import ./treads { treads_of }

test "pointing at any landing chooses it, and no tower stands in front of a tread" {
  for wing in wings {
    for landing in wing.landings() {
      at = floor_of(landing).middle()
      expect landing_at(wing, F64(at.x), F64(at.y)) == landing
    }

    for at in wing.flights().flat_map(it => treads_of(it)).map(it => it.middle()) {
      expect not wing.towers.any(tower => covers(tower, F64(at.x), F64(at.y)))
    }
  }
}

test "at the closest zoom, every wing's frame has room for the visitor" {
  for frame in wings.map(wing => masonry.frame(wing)) {
    expect F64(min(frame.width, frame.height)) > 2.0 * clearance * closest_scale
  }
}
