// What belongs to each altitude: its weather, and who lives there.

// No courtyard rises by less than this, so a lap of one always changes the weather.
pub const layer_height = 5

pub type Folk = cat | hare | fox | heron | bear | deer | owl | moth | axolotl | ram | mouse | frog

// What drifts through the air.
pub type Air = birds | petals | leaves | snow | stars | sparks | bubbles | rain | fog

// The layers, going up from altitude 0. They come round again, so the last is just below the first.
pub table Weather | label: Str        | folk: Folk | air: Air {
  fair            | "Fair morning"    | :cat       | :birds
  blossom         | "Blossom wind"    | :hare      | :petals
  autumn          | "Falling leaves"  | :fox       | :leaves
  sunset          | "Long sunset"     | :heron     | :birds
  snow            | "Slow snow"       | :bear      | :snow
  aurora          | "Northern lights" | :deer      | :stars
  night           | "Starlight"       | :owl       | :stars
  fireflies       | "Firefly dusk"    | :moth      | :sparks
  tide            | "High tide"       | :axolotl   | :bubbles
  storm           | "Downpour"        | :ram       | :rain
  fog             | "Thick fog"       | :mouse     | :fog
  drizzle         | "Soft rain"       | :frog      | :rain
}

// Layer 0 has altitude 0 in its middle.
pub fn layer(altitude: Int) -> Int { (altitude + layer_height / 2).floor_div(layer_height) }

pub fn weather_at(altitude: Int) -> Weather {
  Weather.all[layer(altitude).floor_mod(Weather.all.size)]
}

// At any height, a rise or a drop of 5 to 55 steps brings other weather and other folk.
pub proof fn a_lap_changes_the_weather(start: Int, end: Int) {
  require 5 <= (end - start).abs() <= 55
  claim weather_at(end) != weather_at(start) and weather_at(end).folk != weather_at(start).folk
}

const names: List<Text> = [
  "Odile", "Bram", "Isolde", "Tobit", "Wren", "Casimir", "Pia", "Lionel", "Marit", "Anselm", "Yuki",
  "Ferris", "Noor", "Oscar", "Delphine", "Ravi", "Greta", "Maurits", "Inez", "Barnaby", "Sunniva",
  "Kofi", "Thea", "Emeric", "Lotte", "Hugo", "Zelda", "Idris", "Cosima", "Roger", "Mei",
]

// Who lives in this tower of a wing, at this height.
pub fn resident(tower: Int, altitude: Int) -> Text {
  "{names[(altitude + 8 * tower).floor_mod(names.size)]} the {weather_at(altitude).folk.name}"
}

pub fn remark(tower: Int, altitude: Int) -> Text {
  choices = remarks(weather_at(altitude).folk)
  if (tower + altitude) % 2 == 0 { choices.0 } else { choices.1 }
}

table remarks(folk: Folk) -> (Str, Str) {
  :cat     => ("I went upstairs for a nap in March. I'm nearly there.", "The builders held the plans upside down. We were too polite to say.")
  :hare    => ("I raced myself round the court, and won by a whole floor.", "The petals fall up from the orchard. Or down. We don't ask.")
  :fox     => ("My neighbor and I share a front door. We've never met.", "I sweep the leaves downstairs, and by noon they're back.")
  :heron   => ("The sun has been about to set for eleven years.", "I took the top floor. So did the family above me.")
  :bear    => ("Wake me when it's spring. It's fifteen steps down.", "It's uphill to the baker's, and uphill home.")
  :deer    => ("Mind the lights. They're only pinned on.", "I dropped a marble once. It still comes by on Tuesdays.")
  :owl     => ("I've counted the floors. I'd rather not discuss it.", "Same door, different room. It's all a matter of how you came.")
  :moth    => ("There's a lamp at the top of these stairs. I'm sure of it.", "Speak softly. The fireflies are doing sums.")
  :axolotl => ("The sea is on this floor only. Do wipe your feet.", "We pulled the plug once. It all ran round and came back.")
  :ram     => ("Finest mountain I ever lived on. No summit to spoil it.", "It isn't rain. The sea downstairs is leaking.")
  :mouse   => ("If you can't see where you are, count. I always count.", "I came down for the cellar. Have you passed it?")
  :frog    => ("Lovely weather. I hear it's dreadfully sunny upstairs.", "Our gutter runs downhill all the way round. It turns a mill.")
}
