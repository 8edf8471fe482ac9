// The quantity at the start of the line, and the word after it.
fn heard(line: Str) -> Text {
  var words = Words(line)
  quantity = words.quantity() else return "none"
  unit = quantity.unit.map(found => "{found.name}") else "?"
  "{quantity.amount.text().without_trailing_zeros()} {unit} {words.peek()}".trim()
}

test "a line is split into words, numerals and punctuation" {
  expect Words("North 1.5m,  twenty-two; up .5. East 2.").words
    == ["north", "1.5", "m", ",", "twenty", "two", ";", "up", ".5", ".", "east", "2", "."]
  expect Words("north.5 m") fails Unclear { .. }
}

test "quantities are read as people say them" {
  expect heard("22mm pipe") == "22 mm pipe"
  expect heard("two meters north") == "2 m north"
  expect heard("one") == "1 ?"
  expect heard("a metre up") == "1 m up"
  expect heard(each("half a meter", "a half meter")) == "0.5 m"
  expect heard("a meter and a half") == "1.5 m"
  expect heard("two and a half meters") == "2.5 m"
  expect heard("one point zero five m") == "1.05 m"
  expect heard("point five") == "0.5 ?"
  expect heard("twelve hundred mil") == "1200 mm"
  expect heard("a hundred and twenty-five centimeters") == "125 cm"
  expect heard("two thousand four hundred and six") == "2406 ?"
  expect heard("a branch") == "none"
}

test "a number ends where the next one would begin" {
  expect heard("two fifty") == "2 ? fifty"
  expect heard("six hundred and up one") == "600 ? and"
  expect heard("twenty twelve") == "20 ? twelve"
}

test "what could be misread is refused" {
  line = each("1,5 m", "1,200 mm", "-3 m", "1/2", "6\"", "1.2.3", "1.2345 m", "one point", "½ m")
  expect heard(line) fails Unclear { .. }
  expect heard("99999999999999999999 m") fails Unclear { .. }
  expect heard("9223372036854775.807 and a half") fails Unclear { .. }
}

fn spelled(number: Int) -> Text {
  small = [
    "", "one", "two", "three", "four", "five", "six", "seven", "eight", "nine", "ten", "eleven",
    "twelve", "thirteen", "fourteen", "fifteen", "sixteen", "seventeen", "eighteen", "nineteen",
  ]
  tens = ["", "", "twenty", "thirty", "forty", "fifty", "sixty", "seventy", "eighty", "ninety"]
  if number >= 1000 {
    return "{spelled(number / 1000)} thousand {spelled(number % 1000)}"
  }

  if number >= 100 {
    return "{small[number / 100]} hundred {spelled(number % 100)}"
  }

  if number >= 20 { "{tens[number / 10]} {small[number % 10]}" } else { small[number] }
}

test "every number up to 3,000 is read from its words" {
  for number in 1..=3000 { expect heard("{spelled(number)} mm") == "{number} mm" }
}
