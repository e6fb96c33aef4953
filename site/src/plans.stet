// The builders' plans. Nothing here says how far a flight or a courtyard rises, since that follows
// from where the landings are drawn.
import ./stairs { Landing, through }
import ./wing { Courtyard, Tower, Wing }

pub const wings: List<Wing> = [twin_courts(), even_cloister(), three_bells(), architects_apology()]

pub fn after(wing: Wing) -> Wing {
  index = wings.find(wing) else panic("every wing is in the plans")
  wings[(index + 1) % wings.size]
}

fn at(east: stairs.Paces, south: stairs.Paces) -> Landing { Landing { east, south } }

//       h
//     a b c
//   g d e f
//       i
fn twin_courts() -> Wing {
  (a, b, c) = (at(0, 0), at(14, -2), at(25, 0))
  (d, e, f) = (at(2, 10), at(13, 12), at(26, 11))
  (g, h, i) = (at(-11, 6), at(10, -15), at(16, 23))

  Wing {
    name: "The Twin Courts",
    motto: "One lap climbs, and the other drops.",
    gate: i,
    courtyards: [
      Courtyard { name: "Fig", ring: [a, b, e, d] },
      Courtyard { name: "Well", ring: [b, c, f, e] },
    ],
    spurs: through([d, g]) + through([b, h]) + through([e, i]),
    towers: [
      Tower { name: "Tea House", landing: a, stands: :to_the_west, roof: :dome },
      Tower { name: "Belfry", landing: h, stands: :to_the_north, roof: :spire },
      Tower { name: "Library", landing: g, stands: :to_the_west, roof: :battlements },
    ],
    tour: [[2, 0], [1, 2], [-1, 4], [2, 6], [4, 1]],
  }
}

//       a b
//   i c d e
//     f g h
fn even_cloister() -> Wing {
  (a, b) = (at(0, 0), at(14, -2))
  (i, c, d, e) = (at(-19, 6), at(-9, 9), at(2, 11), at(13, 12))
  (f, g, h) = (at(-12, 25), at(4, 22), at(16, 24))

  Wing {
    name: "The Even Cloister",
    motto: "Every other floor is out of reach.",
    gate: h,
    courtyards: [
      Courtyard { name: "Lime", ring: [a, b, e, d] },
      Courtyard { name: "Echo", ring: [c, d, g, f] },
      Courtyard { name: "Yew", ring: [d, e, h, g] },
    ],
    spurs: through([c, i]),
    towers: [
      Tower { name: "Dovecote", landing: b, stands: :to_the_north, roof: :spire },
      Tower { name: "Bakery", landing: i, stands: :to_the_west, roof: :dome },
      Tower { name: "Map Room", landing: a, stands: :to_the_west, roof: :battlements },
    ],
    tour: [[1, 2, 0], [2, 0, 0], [3, 1, 0], [-1, 2, 0], [2, -1, 0]],
  }
}

//     a b c
//   d e f g
//   h i j
fn three_bells() -> Wing {
  (a, b, c) = (at(0, -2), at(11, 0), at(27, -3))
  (d, e, f, g) = (at(-15, 15), at(-2, 12), at(12, 11), at(23, 13))
  (h, i, j) = (at(-13, 25), at(-3, 27), at(7, 29))

  Wing {
    name: "The Three Bells",
    motto: "Some heights take all three.",
    gate: j,
    courtyards: [
      Courtyard { name: "Treble", ring: [a, b, f, e] },
      Courtyard { name: "Tenor", ring: [b, c, g, f] },
      Courtyard { name: "Bass", ring: [d, e, f, j, i, h] },
    ],
    spurs: [],
    towers: [
      Tower { name: "Foundry", landing: c, stands: :to_the_north, roof: :battlements },
      Tower { name: "Rope Loft", landing: d, stands: :to_the_west, roof: :dome },
      Tower { name: "Carillon", landing: a, stands: :to_the_north, roof: :spire },
    ],
    tour: [[0, 1, 1], [2, -1, 1], [1, 1, -1], [4, 1, -1], [-1, 1, -1]],
  }
}

//       a b c
//     d e f g
//   h i j k
//   l m n
fn architects_apology() -> Wing {
  (a, b, c) = (at(0, -2), at(13, -4), at(27, -6))
  (d, e, f, g) = (at(-9, 9), at(2, 7), at(13, 9), at(23, 10))
  (h, i, j, k) = (at(-23, 22), at(-12, 24), at(4, 19), at(16, 22))
  (l, m, n) = (at(-27, 38), at(-10, 35), at(2, 31))

  Wing {
    name: "The Architect's Apology",
    motto: "Five courts, and he got one right.",
    gate: k,
    courtyards: [
      Courtyard { name: "Grand", ring: [a, b, c, g, f, e] },
      Courtyard { name: "Blot", ring: [d, e, j, i] },
      Courtyard { name: "Fluke", ring: [e, f, k, j] },
      Courtyard { name: "Folly", ring: [h, i, m, l] },
      Courtyard { name: "Rue", ring: [i, j, n, m] },
    ],
    spurs: [],
    towers: [
      Tower { name: "Studio", landing: a, stands: :to_the_west, roof: :dome },
      Tower { name: "Archive", landing: l, stands: :to_the_west, roof: :battlements },
      Tower { name: "Lookout", landing: c, stands: :to_the_north, roof: :spire },
      Tower { name: "Attic", landing: h, stands: :to_the_north, roof: :spire },
    ],
    tour: [[1, 1, 0, 0, 1], [0, 0, 0, 2, 1], [2, 1, 0, 1, 0], [-1, 2, 0, 0, 1], [3, 0, 0, 1, 1]],
  }
}
