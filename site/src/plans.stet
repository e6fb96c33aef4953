// The builders' plans. Nothing here says how far a flight or a courtyard rises, since that follows
// from where the landings are drawn.
import ./stairs { Landing, through }
import ./wing { Courtyard, Tower, Wing }

pub const wings: List<Wing> = [twin_courts()]

fn at(east: stairs.Paces, south: stairs.Paces) -> Landing { Landing { east, south } }

//       h
//     a b c
//   g d e f
//       i
fn twin_courts() -> Wing {
  (a, b, c) = (at(0, 0), at(14, -2), at(25, 0))
  (d, e, f) = (at(2, 10), at(13, 12), at(26, 11))
  (g, h, i) = (at(-11, 6), at(10, -15), at(16, 23))

  Wing {
    name: "The Twin Courts",
    gate: i,
    courtyards: [
      Courtyard { name: "Fig", ring: [a, b, e, d] },
      Courtyard { name: "Well", ring: [b, c, f, e] },
    ],
    spurs: through([d, g]) + through([b, h]) + through([e, i]),
    towers: [
      Tower { name: "Tea House", landing: a, stands: :to_the_west, roof: :dome },
      Tower { name: "Belfry", landing: h, stands: :to_the_north, roof: :spire },
      Tower { name: "Library", landing: g, stands: :to_the_west, roof: :battlements },
    ],
    tour: [[2, 0], [1, 2], [-1, 4], [2, 6], [4, 1]],
  }
}
