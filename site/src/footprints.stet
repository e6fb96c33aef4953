// Everywhere that the visitor has been, unrolled into a tree. A lap takes her to a new spot on the
// same landing, while a side trip brings her back to the spot that she left. So the one way through
// the tree from a spot to hers is her walk since she stood there, with its side trips left out.
import ./stairs { Flight, Landing, is_ring, through }

// `last_stood` is how many flights she had taken when she was last there.
data Spot { landing: Landing, neighbors: List<Size>, last_stood: Int = 0 }

// A way that ends on the landing where it began, and passes no other twice.
type Loop { began: Int, landings: List<Landing> }
  claim @landings.size > 1 and @landings[0] == @landings[@landings.size - 1]
  claim are_all_different(@landings[1..])

pub type Footprints { spots: List<Spot>, here: Size = 0 }
  claim @here < @spots.size
  claim every spot in @spots {
    every neighbor in spot.neighbors { neighbor < @spots.size }
  }

spec fn are_all_different(landings: [Landing]) -> Bool {
  every later in 0..landings.size {
    every earlier in 0..later { landings[earlier] != landings[later] }
  }
}

// Whether this flight joins two neighboring spots, in one direction or the other.
pub spec fn Footprints.has(self, flight: Flight) -> Bool {
  @joins(flight.from, flight.to) or @joins(flight.to, flight.from)
}

spec fn Footprints.joins(self, from: Landing, to: Landing) -> Bool {
  any spot in @spots {
    spot.landing == from and any neighbor in spot.neighbors { @spots[neighbor].landing == to }
  }
}

spec fn Footprints.leads_through(self, landings: [Landing]) -> Bool {
  every i in 1..landings.size { @has(Flight { from: landings[i - 1], to: landings[i] }) }
}

pub spec fn Footprints.landing(self) -> Landing { @spots[@here].landing }

pub fn Footprints.new(start: Landing) -> Footprints {
  Footprints { spots: [Spot { landing: start, neighbors: [] }] }
}

pub fn Footprints.step_to(edit self, landing: Landing) {
  spec step = Flight { from: old @landing(), to: landing }
  claim every flight: Flight {
    if @has(flight) {
      (old self).has(flight) or flight == step or flight == step.reversed()
    }
  }

  claim @landing() == landing

  now = @spots[@here].last_stood + 1
  known = @spots[@here].neighbors.first_where(it => @spots[it].landing == landing)
  @here = known else @add_spot(landing)
  @spots[@here].last_stood = now
}

fn Footprints.add_spot(edit self, landing: Landing) -> Size {
  spot = @spots.size
  @spots.push(Spot { landing, neighbors: [@here] })
  @spots[@here].neighbors.push(spot)
  spot
}

// Of the loops that end where she stands, the one that she began last.
pub fn Footprints.last_loop(self) -> List<Flight>? {
  claim if result is some(lap) { is_ring(lap) }
  claim if result is some(lap) {
    every flight in lap { @has(flight) }
  }

  var passed = List<Landing>(), latest: Loop? = none
  @search_back(@here, edit passed, edit latest)
  through((try latest).landings)
}

// `passed` has the landings from hers back to this spot. None comes twice, so it's the size of the
// wing that limits the search, and not the length of her walk.
fn Footprints.search_back(self, from: Size, edit passed: List<Landing>, edit latest: Loop?) {
  proved require from < @spots.size
  proved require are_all_different(passed + [@spots[from].landing])
  proved require @leads_through(passed + [@spots[from].landing])
  proved require if latest is some(found) { @leads_through(found.landings) }
  claim passed == old passed
  claim if latest is some(found) { @leads_through(found.landings) }

  passed.push(@spots[from].landing)
  for neighbor in @spots[from].neighbors {
    invariant passed == old passed + [@spots[from].landing]
    invariant if latest is some(found) { @leads_through(found.landings) }

    spot = @spots[neighbor]

    // She left every spot beyond this one even earlier.
    if latest is some(found) and spot.last_stood < found.began { continue }
    if not passed.has(spot.landing) {
      @search_back(neighbor, edit passed, edit latest)
    } else if spot.landing == passed[0] and neighbor != @here {
      latest = Loop { began: spot.last_stood, landings: [spot.landing] + passed.reversed() }
    }
  }

  _ = passed.pop()
}
