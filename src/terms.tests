fn refusal(line: Str) -> Text {
  _ = read_line(line) catch e { return e.message }
  "accepted"
}

test "filler words are dropped" {
  expect read_line("up one, then a branch to the left") == [
    :way(:toward(:up)),
    :length(Quantity { amount: 1, unit: none }),
    :pause,
    :stop,
    :branch(Mention { noun: :branch }),
    :to,
    :way(:left),
    :stop,
  ]
  expect read_line("go straight on") == [:way(:straight), :stop]
  expect read_line("straight down") == [:way(:toward(:down)), :stop]
  expect read_line("back at the tee") == [:back, :stop]
}

test "a diameter is told from a length by the words around it" {
  expect read_line(each("22 mm pipe", "in 22", "of 22mm pipe", "dia 2.2 cm"))
    == [:diameter(22), :stop]
  expect read_line("reduce to fifteen") == [:stop, :reduce_to(15), :stop]
  expect read_line("increase to 28") == [:stop, :increase_to(28), :stop]
  expect read_line("change to 18") == [:stop, :diameter(18), :stop]
}

test "a word or a size that makes no sense is refused" {
  expect refusal("2 m nroth") == `"nroth" has no meaning here`
  expect refusal("6 in north") == `"in" needs a diameter after it`
  expect refusal("in 12.7") == "12.7 mm isn't a whole number of millimeters"
  expect refusal("in 0") == "0 mm isn't from 1 mm to 1,000 km"
  expect refusal("in 9000000000000000 m") == "9000000000000000 m isn't from 1 mm to 1,000 km"
}
