// What the words of a job mean, one at a time. src/job puts them together into runs.
import ./cutting { Mm }
import ./space { Direction }
import ./speech { Quantity, Unclear, Unit, Words }

pub type Way = toward(Direction) | left | right | straight

pub type Noun = tee | branch

// How a tee or a branch was spoken of.
pub data Mention {
  noun: Noun,
  is_definite: Bool = false,  // "The" came before it, with at most a size between.
  ends_run: Bool = false,     // "To a" or "to the" did, as in "east 1 m to a tee".
  length: Quantity? = none,   // of its run, as in "a 2 m branch"
} where length is none or not is_definite

pub type Term =
  | length(Quantity)
  | diameter(Mm)
  | tee_size(Mm)  // a diameter that's said of a tee or a branch, right beside that word
  | reduce_to(Mm)
  | increase_to(Mm)
  | way(Way)
  | tee(Mention)
  | to
  | back
  | back_to_main
  | pause  // A phrase may go on after this.
  | stop

pub fn read_line(line: Str) -> List<Term> {
  var words = Words(line), terms = List<Term>(), is_after_the = false
  while not words.is_done() {
    is_the = words.peek() == "the"
    next = read_next(edit words, is_after_the)

    // "The" reaches across a diameter, as in "the 15 mm pipe tee", and across nothing else.
    is_after_the = is_the or (is_after_the and next is [:diameter(_) | :tee_size(_)])
    terms.append(next)
  }

  terms + [:stop]
}

// Reads a word, a measurement, or a tee and any measurement that's straight before it.
fn read_next(edit words: Words, is_after_the: Bool) -> List<Term> {
  ends_run = is_after_to_a(words)
  quantity = words.quantity()
  noun = Noun.from_name(words.peek()) else {
    said = quantity else return read_word(edit words)
    return [read_measurement(said, edit words)]
  }

  measurement = quantity.map(said => read_measurement(said, edit words))
  _ = words.next()
  tee = Mention { noun, is_definite: is_after_the, ends_run }
  match measurement {
    none => [:tee(tee)]
    some(:length(length)) => [:tee(Mention { noun, ends_run, length })]
    some(tee_size) => [:tee(tee), tee_size]
  }
}

// In "to a hundred mm tee", the "a" is still to come, as part of the number.
fn is_after_to_a(words: Words) -> Bool {
  (words.peek_back(2) == "to" and words.peek_back(1) is "a" | "the")
    or (words.peek_back(1) == "to" and words.peek() == "a")
}

// The word after a quantity shows whether it's a length or a diameter.
fn read_measurement(quantity: Quantity, edit words: Words) -> Term {
  could_be_size = quantity.unit is none | some(:mm)
  if words.accept("pipe") or (could_be_size and is_noun(words.peek())) {
    return diameter_beside([words.peek()], size(quantity))
  }

  if could_be_size and words.peek() is "diameter" | "dia" {
    fail Unclear {
      message: "the number before \"{words.peek()}\" could be the diameter: say \"22 mm pipe\" or \"in 22\"",
    }
  }

  :length(quantity)
}

// Reads any word but "tee" or "branch", and those that belong with it.
fn read_word(edit words: Words) -> List<Term> {
  word = words.next()
  match word {
    "in" | "of" | "diameter" | "dia" => {
      before: Text = words.peek_back(2)
      diameter = size_after(word, edit words)
      [diameter_beside([before, words.peek()], diameter)]
    }
    "reduce" | "increase" | "change" => {
      _ = words.accept("to")
      [:stop, resize(word, size_after(word, edit words))]
    }
    // In "straight up", it adds nothing.
    "straight" => if Direction.from_name(words.peek()) is none { [:way(:straight)] } else { [] }
    "back" => {
      if words.accept("to the main") or words.accept("on the main") { return [:back_to_main] }
      _ = words.accept("to the tee") or words.accept("at the tee")
      [:back]
    }
    "left" => [:way(:left)]
    "right" => [:way(:right)]
    "," | "and" => [:pause]
    "then" | ";" | "." => [:stop]
    "to" => [:to]
    "a" | "the" | "for" | "go" | "going" | "run" | "turn" | "on" | "off" | "ahead" => []
    else => {
      direction = Direction.from_name(word)
        else fail Unclear { message: "\"{word}\" has no meaning here" }
      [:way(:toward(direction))]
    }
  }
}

fn is_noun(word: Str) -> Bool { Noun.from_name(word) is not none }

// A diameter is a tee's size just when "tee" or "branch" is its neighbor. That's the word after it,
// or the word before the "in", "of", "diameter" or "dia" that brings it in.
fn diameter_beside(neighbors: [Text], diameter: Mm) -> Term {
  if neighbors.any(word => is_noun(word)) { :tee_size(diameter) } else { :diameter(diameter) }
}

table resize(word: Str, diameter: Mm) -> Term {
  "reduce"   | _ => :reduce_to(diameter)
  "increase" | _ => :increase_to(diameter)
  _          | _ => :diameter(diameter)
}

fn size_after(word: Str, edit words: Words) -> Mm {
  quantity = words.quantity(is_diameter: true)
    else fail Unclear { message: "\"{word}\" needs a diameter after it" }
  _ = words.accept("pipe")
  size(quantity)
}

fn size(quantity: Quantity) -> Mm { millimeters(quantity.amount, quantity.unit else :mm) }

// Nothing is ever rounded.
pub fn millimeters(amount: speech.Amount, unit: Unit) -> Mm {
  claim if succeeds { result * 1000 == amount.units * unit.millimeters }

  thousandths = i128(amount.units) * unit.millimeters
  said = "{amount.text().without_trailing_zeros()} {unit.name}"
  if thousandths % 1000 != 0 {
    fail Unclear { message: "{said} isn't a whole number of millimeters" }
  }

  Mm.of(thousandths / 1000) else fail Unclear { message: "{said} isn't from 1 mm to 1,000 km" }
}
