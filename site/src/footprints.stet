// Everywhere that the visitor has been, unrolled into a tree. A lap takes her to a new spot on the
// same landing, while a side trip brings her back to the spot that she left. So the one way through
// the tree from a spot to hers is her walk since she stood there, with its side trips left out.
import ./stairs { Flight, Landing, through }

// `last_stood` is how many flights she had taken when she was last there.
data Spot { landing: Landing, neighbors: List<Size>, last_stood: Int = 0 }

// A way that ends on the landing where it began, and passes no other twice.
type Loop { began: Int, landings: List<Landing> }
  claim @landings.size > 1 and @landings[0] == @landings[@landings.size - 1]

pub type Footprints { spots: List<Spot>, here: Size = 0 }

pub fn Footprints.new(start: Landing) -> Footprints {
  Footprints { spots: [Spot { landing: start, neighbors: [] }] }
}

pub fn Footprints.step_to(edit self, landing: Landing) {
  now = @spots[@here].last_stood + 1
  known = @spots[@here].neighbors.first_where(it => @spots[it].landing == landing)
  @here = known else @add_spot(landing)
  @spots[@here].last_stood = now
}

fn Footprints.add_spot(edit self, landing: Landing) -> Size {
  spot = @spots.size
  @spots.push(Spot { landing, neighbors: [@here] })
  @spots[@here].neighbors.push(spot)
  spot
}

// Of the loops that end where she stands, the one that she began last.
pub fn Footprints.last_loop(self) -> List<Flight>? {
  var passed = List<Landing>(), latest: Loop? = none
  @search_back(@here, edit passed, edit latest)
  through((try latest).landings)
}

// `passed` has the landings from hers back to this spot. None comes twice, so it's the size of the
// wing that limits the search, and not the length of her walk.
fn Footprints.search_back(self, from: Size, edit passed: List<Landing>, edit latest: Loop?) {
  passed.push(@spots[from].landing)
  for neighbor in @spots[from].neighbors {
    spot = @spots[neighbor]

    // She left every spot beyond this one even earlier.
    if latest is some(found) and spot.last_stood < found.began { continue }
    if not passed.has(spot.landing) {
      @search_back(neighbor, edit passed, edit latest)
    } else if spot.landing == passed[0] and neighbor != @here {
      latest = Loop { began: spot.last_stood, landings: [spot.landing] + passed.reversed() }
    }
  }

  _ = passed.pop()
}
