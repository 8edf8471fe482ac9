// What the words of a job mean, one at a time. src/job puts them together into runs.
import ./cutting { Mm }
import ./space { Direction }
import ./speech { Quantity, Unclear, Unit, Words }

pub type Way = toward(Direction) | left | right | straight

pub type Noun = tee | branch

// How a tee or a branch was spoken of.
pub data Mention {
  noun: Noun,
  is_definite: Bool = false,  // "The" came before it, with at most a size between.
}

pub type Term =
  | length(Quantity)
  | diameter(Mm)
  | tee_size(Mm)  // a diameter that's said of a tee or a branch, right beside that word
  | reduce_to(Mm)
  | increase_to(Mm)
  | way(Way)
  | branch(Mention)
  | to
  | to_branch(Mention)  // "to a tee", which ends the run before it
  | to_long_branch      // the "to a" of "to a 2 m branch", which does too
  | back
  | back_to_main
  | pause  // A phrase may go on after this.
  | stop

pub fn read_line(line: Str) -> List<Term> {
  var words = Words(line), terms = List<Term>(), is_after_the = false
  while not words.is_done() {
    // These have to come before the quantity, which may be the tee's size.
    is_definite = is_after_the
    ends_run = is_after_to_a(words)
    is_after_the = words.peek() == "the"
    if words.quantity() is some(quantity) {
      could_be_size = quantity.unit is none | some(:mm)
      if Noun.from_name(words.peek()) is some(noun) {
        if could_be_size {
          _ = words.next()
          terms.extend([branch(Mention { noun, is_definite }, ends_run), :tee_size(size(quantity))])
        } else {
          if ends_run { terms.push(:to_long_branch) }
          terms.push(:length(quantity))
        }
      } else if words.accept("pipe") {
        terms.push(diameter_before(words.peek(), size(quantity)))
        is_after_the = is_definite
      } else if could_be_size and words.peek() is "diameter" | "dia" {
        fail Unclear {
          message: "the number before \"{words.peek()}\" could be the diameter: say \"22 mm pipe\" or \"in 22\"",
        }
      } else {
        terms.push(:length(quantity))
      }

      continue
    }

    word = words.next()
    match word {
      "in" | "of" | "diameter" | "dia" => {
        follows_tee = Noun.from_name(words.peek_back(2)) is not none
        diameter = size_after(word, edit words)
        terms.push(
          if follows_tee { :tee_size(diameter) } else { diameter_before(words.peek(), diameter) }
        )
        is_after_the = is_definite
      }
      "reduce" | "increase" | "change" => {
        _ = words.accept("to")
        terms.extend([:stop, resize(word, size_after(word, edit words))])
      }
      "straight" => {
        // In "straight up", it adds nothing.
        if Direction.from_name(words.peek()) is none { terms.push(:way(:straight)) }
      }
      "back" => {
        if words.accept("to the main") or words.accept("on the main") {
          terms.push(:back_to_main)
        } else {
          _ = words.accept("to the tee") or words.accept("at the tee")
          terms.push(:back)
        }
      }
      "left" => terms.push(:way(:left))
      "right" => terms.push(:way(:right))
      "tee" => terms.push(branch(Mention { noun: :tee, is_definite }, ends_run))
      "branch" => terms.push(branch(Mention { noun: :branch, is_definite }, ends_run))
      "," | "and" => terms.push(:pause)
      "then" | ";" | "." => terms.push(:stop)
      "to" => terms.push(:to)
      "a" | "the" | "for" | "go" | "going" | "run" | "turn" | "on" | "off" | "ahead" => {}
      else => {
        direction = Direction.from_name(word)
          else fail Unclear { message: "\"{word}\" has no meaning here" }
        terms.push(:way(:toward(direction)))
      }
    }
  }

  terms + [:stop]
}

// In "to a hundred mm tee", the "a" is still to come, as part of the number.
fn is_after_to_a(words: Words) -> Bool {
  (words.peek_back(2) == "to" and words.peek_back(1) is "a" | "the")
    or (words.peek_back(1) == "to" and words.peek() == "a")
}

fn branch(mention: Mention, ends_run: Bool) -> Term {
  if ends_run { :to_branch(mention) } else { :branch(mention) }
}

fn diameter_before(word: Str, diameter: Mm) -> Term {
  if Noun.from_name(word) is none { :diameter(diameter) } else { :tee_size(diameter) }
}

table resize(word: Str, diameter: Mm) -> Term {
  "reduce"   | _ => :reduce_to(diameter)
  "increase" | _ => :increase_to(diameter)
  _          | _ => :diameter(diameter)
}

fn size_after(word: Str, edit words: Words) -> Mm {
  quantity = words.quantity(is_diameter: true)
    else fail Unclear { message: "\"{word}\" needs a diameter after it" }
  _ = words.accept("pipe")
  size(quantity)
}

fn size(quantity: Quantity) -> Mm { millimeters(quantity.amount, quantity.unit else :mm) }

// Nothing is ever rounded.
pub fn millimeters(amount: speech.Amount, unit: Unit) -> Mm {
  claim if succeeds { result * 1000 == amount.units * unit.millimeters }

  thousandths = i128(amount.units) * unit.millimeters
  said = "{amount.text().without_trailing_zeros()} {unit.name}"
  if thousandths % 1000 != 0 {
    fail Unclear { message: "{said} isn't a whole number of millimeters" }
  }

  Mm.of(thousandths / 1000) else fail Unclear { message: "{said} isn't from 1 mm to 1,000 km" }
}
