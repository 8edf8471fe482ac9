fn refusal(line: Str) -> Text {
  _ = read_line(line) catch e { return e.message }
  "accepted"
}

test "filler words are dropped" {
  expect read_line("up one, then a branch to the left") == [
    :way(:toward(:up)),
    :length(Quantity { amount: 1, unit: none }),
    :pause,
    :stop,
    :tee(Mention { noun: :branch }),
    :to,
    :way(:left),
    :stop,
  ]
  expect read_line("go straight on") == [:way(:straight), :stop]
  expect read_line("straight down") == [:way(:toward(:down)), :stop]
  expect read_line("back at the tee") == [:back, :stop]
}

test "a diameter is told from a length by the words around it" {
  expect read_line(each("22 mm pipe", "in 22", "of 22mm pipe", "dia 2.2 cm"))
    == [:diameter(22), :stop]
  expect read_line("reduce to fifteen") == [:stop, :reduce_to(15), :stop]
  expect read_line("increase to 28") == [:stop, :increase_to(28), :stop]
  expect read_line("change to 18") == [:stop, :diameter(18), :stop]
}

test "a tee is one term, with the words that lead to it and its run's length" {
  expect read_line("the branch") == [:tee(Mention { noun: :branch, is_definite: true }), :stop]
  expect read_line("to a tee") == [:to, :tee(Mention { noun: :tee, ends_run: true }), :stop]

  length = Quantity { amount: 2, unit: :m }
  expect read_line("to {each("a", "the")} 2 m branch")
    == [:to, :tee(Mention { noun: :branch, ends_run: true, length }), :stop]
}

test "a diameter is a tee's size only if it's right beside that word" {
  tee: Term = :tee(Mention { noun: :tee, is_definite: true })
  expect read_line(each("the 15 mm tee", "the tee in 15")) == [tee, :tee_size(15), :stop]
  expect read_line(each("the 15 mm pipe tee", "the dia 15 tee")) == [:tee_size(15), tee, :stop]
  expect read_line("the tee 15 mm pipe") == [tee, :diameter(15), :stop]
  expect read_line("the tee, in 15") == [tee, :pause, :diameter(15), :stop]
}

test "a word or a size that makes no sense is refused" {
  expect refusal("2 m nroth") == `"nroth" has no meaning here`
  expect refusal("6 in north") == `"in" needs a diameter after it`
  expect refusal("in 12.7") == "12.7 mm isn't a whole number of millimeters"
  expect refusal("in 0") == "0 mm isn't from 1 mm to 1,000 km"
  expect refusal("in 9000000000000000 m") == "9000000000000000 m isn't from 1 mm to 1,000 km"
}
