// Splits a spoken-style line into words, and reads the quantities among them, such as "22mm" or
// "two and a half meters".

// Three places hold any whole number of millimeters that's given in meters.
pub type Amount = Decimal(3)

pub table Unit | millimeters: Int {
  mm           | 1
  cm           | 10
  m            | 1000
}

pub data Quantity { amount: Amount, unit: Unit? }

// The job says something that has no meaning, or more than one.
pub data Unclear { message: Text }

// The words of one line, in lower case. A punctuation mark counts as a word.
pub type Words { words: List<Text>, at: Size = 0 }

const letters = ascii_set_where(c => c is 'a'..='z')
const numeral_bytes = ascii_set("0123456789.")

pub fn Words.new(line: Str) -> Words {
  text = line.lower_ascii()
  var words = List<Text>(), at = 0
  while at < text.size {
    var end = at + 1
    if text[at].is_letter() {
      end = text.skip(at, letters)
    } else if starts_numeral(text, at) {
      if text[at] == '.' and text.get(at - 1) is some('a'..='z' | '.') {
        fail Unclear {
          message: "this point could be a full stop or part of the number: write 0.5, or put a space after it",
        }
      }

      end = text.skip(at, numeral_bytes)
      if text[end - 1] == '.' { end -= 1 }
      if text.get(end) == ',' and is_digit_at(text, end + 1) {
        fail Unclear { message: "a comma between digits could mean two things: write 1200 or 1.2" }
      }
    } else if text[at].is_space() or is_hyphen(text, at) {
      at += 1
      continue
    } else if text[at] is not ',' | ';' | '.' {
      fail Unclear { message: "\"{text[at..].char_list()[0]}\" has no meaning here" }
    }

    words.push(text[at..end])
    at = end
  }

  Words { words }
}

fn is_digit_at(text: Str, at: Int) -> Bool { text.get(at) is some('0'..='9') }
fn is_letter_at(text: Str, at: Int) -> Bool { text.get(at) is some('a'..='z') }

fn starts_numeral(text: Str, at: Int) -> Bool {
  is_digit_at(text, at) or (text[at] == '.' and is_digit_at(text, at + 1))
}

fn is_hyphen(text: Str, at: Int) -> Bool {
  text[at] == '-' and is_letter_at(text, at - 1) and is_letter_at(text, at + 1)
}

pub fn Words.is_done(self) -> Bool { @at >= @words.size }

// Past the end of the line, a word is empty.
pub fn Words.peek(self, ahead: Size = 0) -> Text { @words.get(@at + ahead) else "" }

// So is one before its start. The last word that was read is 1 behind.
pub fn Words.peek_back(self, behind: Size) -> Str {
  if @words.get(@at - behind) is some(word) { word } else { "" }
}

pub fn Words.next(edit self) -> Text {
  word = @peek()
  @at += 1
  word
}

// Moves past these words, if they come next.
pub fn Words.accept(edit self, phrase: Str) -> Bool {
  wanted = phrase.words().list()
  for ahead, word in wanted {
    if @peek(ahead) != word { return false }
  }

  @at += wanted.size
  true
}

// Reads a number and its unit, if a number comes next. "And a half" may come before the unit or
// after.
pub fn Words.quantity(edit self, is_diameter: Bool = false) -> Quantity? {
  var amount = try @number()

  // No diameter ends in half a meter, so in "in 15 and a half meter up" that's a length.
  has_half = not (is_diameter and @unit_past_and_a_half() is some(:m)) and @accept("and a half")
  unit = unit_named(@peek())
  if unit is not none { @at += 1 }

  // In "1 m and a half meter up", the half has a unit of its own, so it's the next run's.
  if has_half or (@unit_past_and_a_half() is none and @accept("and a half")) {
    amount = amount.checked_add(0.5) else fail Unclear { message: "{amount} is too large" }
  }

  Quantity { amount, unit }
}

// The unit that would follow "and a half", if those three words came next.
fn Words.unit_past_and_a_half(self) -> Unit? { unit_named(@peek(3)) }

fn Words.number(edit self) -> Amount? {
  if @accept("half a") or @accept("a half") { return 0.5 }
  if unit_named(@peek(1)) is not none and @accept("a") { return 1 }

  var numeral = ""
  if starts_numeral(@peek() + " ", 0) {
    numeral = @next()
  } else {
    if @thousands() is some(whole) { numeral.add_int(whole) }
    if @accept("point") {
      numeral.add(".")
      while small_number(@peek()) is some(digit) and digit < 10 {
        numeral.add_int(digit)
        @at += 1
      }

      if numeral.ends_with(".") { fail Unclear { message: "\"point\" needs digits after it" } }
    }
  }

  if numeral.is_empty() { return none }
  Amount.read(numeral) else fail Unclear { message: "{numeral} isn't a number that can be used" }
}

fn Words.thousands(edit self) -> Int? {
  if @accept("a thousand") { return 1000 + @remainder(1000) }
  count = try @hundreds()
  if @accept("thousand") { count * 1000 + @remainder(1000) } else { count }
}

// This also reads "twelve hundred".
fn Words.hundreds(edit self) -> Int? {
  if @accept("a hundred") { return 100 + @remainder(100) }
  count = try @tens()
  if @accept("hundred") { count * 100 + @remainder(100) } else { count }
}

// Reads what follows "hundred" or "thousand" in the same number, which may be nothing.
fn Words.remainder(edit self, scale: Int) -> Int {
  before = @at
  _ = @accept("and")
  rest = if scale == 100 { @tens() } else { @hundreds() }
  if rest is some(number) and number < scale { return number }
  @at = before
  0
}

fn Words.tens(edit self) -> Int? {
  first = try small_number(@peek())
  @at += 1
  if first >= 20 and small_number(@peek()) is some(digit) and 1 <= digit <= 9 {
    @at += 1
    return first + digit
  }

  first
}

const below_twenty: List<Text> = [
  "zero", "one", "two", "three", "four", "five", "six", "seven", "eight", "nine", "ten", "eleven",
  "twelve", "thirteen", "fourteen", "fifteen", "sixteen", "seventeen", "eighteen", "nineteen",
]

const tens_from_twenty: List<Text> = [
  "twenty", "thirty", "forty", "fifty", "sixty", "seventy", "eighty", "ninety",
]

fn small_number(word: Str) -> Int? {
  if below_twenty.find_where(name => name == word) is some(number) { return number }
  20 + 10 * (try tens_from_twenty.find_where(name => name == word))
}

table unit_named(word: Str) -> Unit? {
  "mm" or "mil" or "millimeter" or "millimeters" or "millimetre" or "millimetres" => :mm
  "cm" or "centimeter" or "centimeters" or "centimetre" or "centimetres" => :cm
  "m" or "meter" or "meters" or "metre" or "metres" => :m
  else => none
}
