// How numbers and names are written.

pub fn signed(number: Int) -> Text {
  if number > 0 { "+{number}" } else if number < 0 { "−{number.abs()}" } else { "0" }
}

expect [7, 0, -5].map(number => signed(number)) == ["+7", "0", "−5"]

pub fn listed(items: [Text]) -> Text {
  if items.size < 2 { return items.join("") }
  "{items[..items.size - 1].join(", ")} and {items[items.size - 1]}"
}

pub fn courts(names: [Text]) -> Text {
  "{listed(names)} {if names.size == 1 { "Court" } else { "Courts" }}"
}

expect courts(["Fig"]) == "Fig Court"
expect courts(["Fig", "Well", "Bell"]) == "Fig, Well and Bell Courts"

pub fn each_way(clockwise_rise: Int) -> Text {
  if clockwise_rise == 0 { return "level either way round" }
  "{signed(clockwise_rise)} clockwise and {signed(-clockwise_rise)} the other way"
}
