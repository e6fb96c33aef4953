import ./stairs { Flight, Heading }
import ./wing { Wing }

// The route from the wing's gate that's spelled by N, E, S and W.
pub fn from_gate(wing: Wing, headings: Str) -> List<Flight> {
  var route = List<Flight>()
  for letter in headings.bytes {
    heading = Heading.all["NESW".find(letter) else panic("that isn't a heading")]
    route.push(
      wing.exit(route.last()?.to else wing.gate, heading) else panic("there's no such flight")
    )
  }

  route
}
