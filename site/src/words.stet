// How numbers and names are written.

pub fn signed(number: Int) -> Text {
  if number > 0 { "+{number}" } else if number < 0 { "−{number.abs()}" } else { "0" }
}

expect [7, 0, -5].map(number => signed(number)) == ["+7", "0", "−5"]
