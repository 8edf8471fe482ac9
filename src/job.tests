import random

// Each run as "node direction length/diameter", with a + for a branch.
fn understood(text: Str) -> Text {
  job = read(text) catch e { return "{e.line}: {e.message}" }
  job.runs
    .map(run => {
      mark = if run.is_branch { "+" } else { "" }
      "{run.from}{mark} {run.direction.name} {run.length}/{run.diameter}"
    })
    .join(", ")
}

// The runs, or none if the job is refused.
fn runs_of(text: Str) -> List<Run>? {
  job = read(text) catch _ { return none }
  job.runs
}

fn any_of(edit rng: random.Rng, wordings: [Str]) -> Text { wordings[rng.below(wordings.size)] }

// Every way of putting up to three small words or breaks between two others.
fn links() -> List<Text> {
  words = ["", " to", " a", " the", " on", ",", " and", " then", "\n"]
  words.flat_map(first => words.flat_map(second => words.map(third => "{first}{second}{third}")))
}

// Pieces of a job, which may or may not make sense together.
const fragments = [
  "",
  ",",
  "then",
  "east",
  "1 m",
  "left 1",
  "up 30 cm,",
  "in 15",
  "reduce to 18",
  "branch",
  "back,",
  "branch up 1 m, back,",
]

// Whether no direction or length has been said since "back".
fn ends_after_back(text: Str) -> Bool {
  (_, some(since)) = text.cut_text("back,") else return false
  if since.contains("back,") { return ends_after_back(since) }
  not ["east", "left", "up", "1 m"].any(word => since.contains(word))
}

// Expects two wordings to be read alike, whatever is said on either side of them. Just after
// "back", "the tee" is the one that's there, so both wordings have "the" if the first does.
fn expect_alike(wording: Str, other: Str) {
  with_the: Text = if wording.contains("to the") { other.replace(" a ", " the ") } else { other }
  for first in fragments {
    for second in fragments {
      before = "north 2 m in 22 {first} {second}"
      like = if ends_after_back(before) { with_the[..] } else { other }
      for next in fragments {
        after = "{next} down 1, back, straight on 1"
        expect runs_of("{before} {wording} {after}") == runs_of("{before} {like} {after}")
      }
    }
  }
}

const to_a_tee = ["to a tee", "to the tee", "to a branch", "to the branch"]

const already_has_a_tee = ": the job already has a tee"

// --- Whole jobs

test "the spec's customer is understood" {
  expect understood("22 mm pipe, two meters north, up one, then a branch to the left, 600 mm in 15")
    == "0 north 2000/22, 1 up 1000/22, 2+ west 600/15"
}

test "runs are read back as they were said" (
  first: (Direction, Mm, Mm),
  rest: List<(Direction, Mm, Mm)>,
  style: u8,
) {
  said = [first] + rest
  text = said
    .map(((direction, length, diameter)) => match style % 3 {
      0 => "{direction.name} {length}mm in {diameter}"
      1 => "{length / 1000}.{(length % 1000).zero_pad(3)} meters of {diameter} mm pipe {direction.name}"
      else => "change to {diameter}, go {direction.name}, for {length / 10}.{length % 10} cm"
    })
    .join(each(", ", " then ", "\n", ". "))
  expect read(text).runs.map(run => (run.direction, run.length, run.diameter)) == said
}

test "what's incomplete or has two meanings is refused" {
  (said, message) = each(
    ("a branch to the left", "a run has a direction, but no length"),
    ("3 m then up", "a run has a length, but no direction"),
    ("up 1 east 1", "one run has two directions"),
    ("15 mm up 1 m", "one run has two lengths"),
    ("up 1 in 15 of 22", "one run has two diameters"),
    ("up 1, 15 mm pipe, east 1", "which run is in 15 mm?"),
    ("reduce to 15", "a diameter of 15 mm was given on line 2, but no run has taken it"),
    ("branch up 1, reduce to 15, back, north 1", "a diameter of 15 mm was given on line 2"),
    ("branch up 1, back down 1", `"back" returns to the last tee`),
    ("back", "there's no tee to go back to"),
    ("branch", "a branch needs a direction and a length"),
    ("branch, branch up 1", `"tee" or "branch" was said twice`),
  )

  expect understood("north 1 m in 22\n{said}").starts_with("2: {message}")
}

test "the first run has nothing to go by" {
  expect understood("") == "1: the job has no runs"
  expect understood("22 mm pipe{each("", ", north 1 m in 15")}")
    .starts_with("1: a diameter of 22 mm was given")
  expect understood("north 1 m") == `1: the first run needs a diameter, as in "22 mm pipe"`
  expect understood("branch up 1 m in 15") == "1: a branch needs a run to come off"
  expect understood(each("straight 1 m in 15", "up 1 m in 15, left 1"))
    == "1: the pipe isn't facing any way yet: say north, east, south or west"
}

const vocabulary = "north up left straight branch tee the back then , and a half one twenty hundred point 1.5 22 m mm in pipe reduce to é . - # \n"

test "any jumble of words is read or refused" (picks: List<u8>) {
  words = vocabulary.split(' ').list()
  _ = understood("north 1 m in 22, " + picks.map(pick => words[Int(pick) % words.size]).join(" "))
}

test "any text is read or refused" (text: Text) { _ = understood(text) }

// --- Lines, titles and comments

test "a title, comments and Windows line ends are allowed" {
  job = read("\u{feff}Job: Flat #4 \r\n# from the meter\r\nup 1 m in 15  # riser\r\n")
  expect job.title == "Flat #4"
  expect job.runs == [Run { from: 0, direction: :up, length: 1000, diameter: 15, line: 3 }]
}

test "a title or a comment never swallows the runs after it" {
  lines = ["job: Shed", "north 1 m in 15  # main", "up 2 m\neast 3 m"]

  // These are all that Unicode's rules for breaking lines count as a forced break.
  line_end = each("\n", "\r\n", "\r", "\u{b}", "\u{c}", "\u{85}", "\u{2028}", "\u{2029}")
  job = read(lines.join(line_end))
  expect job.title == "Shed"
  expect job.runs.map(run => (run.line, run.length)) == [(2, 1000), (3, 2000), (4, 3000)]
}

test "a comment that ends in a soft line break doesn't swallow the next run" {
  expect understood("north 2 m in 22  # main\u{2028}up 1 m") == "0 north 2000/22, 1 up 1000/22"
}

test "two jobs in one file aren't joined by an elbow" {
  expect understood("job: Smith\nnorth 2 m in 22\njob: Jones\nup 1 m in 15")
    == "3: a second job begins here: give each job a sheet of its own"
}

test "every title that's given is the job's, wherever it stands, or the job is refused" {
  var lines: List<Text> = ["north 2 m in 22", "# riser", "up 1 m"]
  titles = ["Smith", "Jones", "Patel"][..each(0..=3)]
  for title in titles {
    lines.insert(each(0..=lines.size), "{each("job:", " JOB: ")}{title}")
  }

  text = lines.join("\n")
  if titles.size > 1 {
    expect read(text) fails JobError { .. }
  } else {
    expect read(text).title == (titles.first() else "Pipe run sketch")
  }
}

// --- Numbers

test "a bare number takes the last unit, unless that's doubtful" {
  expect understood("north 600 mm in 15, up 20") == "0 north 600/15, 1 up 20/15"
  expect understood("north 2 m in 15, up 19.999") == "0 north 2000/15, 1 up 19999/15"
  expect understood("north 2 in 15") == "1: say the unit of 2: m, cm or mm"
  expect understood("north 2 m in 15, up 20") == "1: say the unit of 20: m, cm or mm"
  expect understood("north 600 mm in 15\nup one") == "2: say the unit of 1: m, cm or mm"
  expect understood("north 30 cm in 15, up 19.9") == "1: say the unit of 19.9: m, cm or mm"
  expect understood("north 30 cm in 15, up 20") == "0 north 300/15, 1 up 200/15"
}

test "a point that touches the word before it doesn't change a length tenfold" {
  expect understood("22 mm pipe, north 2 m{each(" then.5 m up", "...5 m up")}")
    .starts_with("1: this point could be a full stop or part of the number")
}

test "a point is only read where a space or a comma shows which side it belongs to" {
  link = each(",", ";", ".", "..", " then", " and", " and go", ", branch", " to a tee")
  before = "22 mm pipe, north 2 m{link}"
  expect understood("{before} .5 m up").ends_with("up 500/22")
  expect understood("{before}. 5 m up").ends_with("up 5000/22")
  expect runs_of("{before}.5 m up")
    == if link is "," | ";" { runs_of("{before} .5 m up") } else { none }
}

test "and a half meter starts a new run, but and a half alone doesn't" {
  expect understood("22 mm pipe, east 1 m and a half meter up") == "0 east 1000/22, 1 up 500/22"
  expect understood("22 mm pipe, east 1 m and a half, up 1 m") == "0 east 1500/22, 1 up 1000/22"
}

test "a branch in 15 and a half meter left is half a meter long" {
  expect understood("22 mm pipe, north 2 m, a branch in 15 and a half meter left")
    == "0 north 2000/22, 1+ west 500/15"
}

test "and is read like a comma, whichever numbers stand on its two sides" {
  first = each(
    "east 1 m",
    "east 600 mm",
    "east a meter",
    "east one and a half meters",
    "east a meter and a half",
    "east 1 m in 15",
    "east 1 m in fifteen mm",
    "east 1 m of 15 mm pipe",
    "reduce to 15",
    "a branch in 15",
    "a 15 mm branch",
  )

  for length in ["a half meter", "a half m", "half a meter", "a metre", "a hundred mm", "2 m"] {
    for rest in ["up", "up, north 1", "branch up"] {
      expect understood("north 2 m in 22, {first} and {length} {rest}")
        == understood("north 2 m in 22, {first}, {length} {rest}")
    }
  }
}

test "a number before diameter is a length only if its unit shows that it is" (
  first: Mm,
  second: Mm,
) {
  word = each("diameter", "dia")
  (before, after) = each(("north", ""), ("", "north"))
  for length in ["{first / 1000}.{(first % 1000).zero_pad(3)} m", "{first / 10}.{first % 10} cm"] {
    expect understood("up 30 cm in 22, {before} {length} {word} {second} {after}")
      == "0 up 300/22, 1 north {first}/{second}"
  }

  for doubtful in ["{first} mm", "{first} mil", "{first}"] {
    expect understood("up 30 cm in 22, {before} {doubtful} {word} {second} mm {after}")
      .starts_with("1: the number before \"{word}\" could be the diameter")
  }
}

// --- Directions

// Someone who walks a job as they say it. `turns` counts their quarter turns clockwise from north.
data Walker { node: Size = 0, arrived: Direction? = none, turns: Int? = none, diameter: Mm }

// The phrases of a job, and the runs that they mean. It's lost if one is said with nothing to go
// by.
data Script { phrases: List<Text>, runs: List<Run> = [], is_lost: Bool = false, scale: Int? = none }

const compass: List<Direction> = [:north, :east, :south, :west]

// The words for a direction, and what they mean to this walker.
fn drawn_way(edit rng: random.Rng, walker: Walker) -> (Text, Direction?) {
  named = Direction.all[rng.below(6)]
  match rng.below(6) {
    0 => (
      any_of(edit rng, ["left", "to the left"]),
      walker.turns.map(turns => compass[(turns + 3) % 4]),
    )
    1 => (
      any_of(edit rng, ["right", "turn right"]),
      walker.turns.map(turns => compass[(turns + 1) % 4]),
    )
    2 => (any_of(edit rng, ["straight on", "straight ahead", "straight"]), walker.arrived)
    else => ("{any_of(edit rng, ["", "straight "])}{named.name}", named)
  }
}

// The words for a length, and its millimeters. `scale` is the millimeters in the last unit said.
fn Script.drawn_length(edit self, edit rng: random.Rng) -> (Text, Mm) {
  (scale, names) = [
    (1, "mm mil millimeter millimeters millimetre millimetres"),
    (10, "cm centimeter centimeters centimetre centimetres"),
    (1000, "m meter meters metre metres"),
  ][rng.below(3)]
  amount = if scale == 1000 { rng.between(1, 19) } else { rng.between(20, 999) }
  unit: Text = if @scale == scale { "" } else { any_of(edit rng, names.words().list()) }
  @scale = scale
  ("{amount} {unit}", amount * scale)
}

// Returns the walker at the far end of the run.
fn Script.say_run(
  edit self,
  edit rng: random.Rng,
  walker: Walker,
  is_branch: Bool,
  may_have_size: Bool = true,
) -> Walker {
  if @phrases.last() is some(last) and last.starts_with("back") and rng.chance(0.5) {
    @phrases.push(any_of(edit rng, ["off the tee", "on the branch"]))
  }

  (way, meant) = drawn_way(edit rng, walker)
  if meant is none { @is_lost = true }
  direction = meant else :up
  (said_length, length) = @drawn_length(edit rng)
  is_sized = may_have_size and rng.chance(0.3)
  diameter = if is_sized { rng.between(10, 99) } else { walker.diameter }
  tee = if is_branch {
    any_of(edit rng, ["branch ", "a tee, ", "to a tee ", "a tee, the branch "])
  } else {
    ""
  }

  @phrases.push("{tee}{way} {said_length}{if is_sized { " in {diameter} mm" } else { "" }}")
  @runs.push(Run { from: walker.node, direction, length, diameter, is_branch })
  turns = compass.find(direction) else walker.turns
  Walker { node: @runs.size, arrived: direction, turns, diameter }
}

// A branch is said by a call of its own, so there's no list of tees to get wrong. The walker simply
// waits at the tee until that call returns.
fn Script.say_pipe(edit self, edit rng: random.Rng, start: Walker, depth: Int) {
  var walker = @say_run(edit rng, start, depth > 0, may_have_size: depth > 0)
  for _ in 0..rng.below(6 - depth) {
    has_new_diameter = rng.chance(0.2)
    if has_new_diameter {
      diameter = rng.between(10, 99)
      word = if diameter < walker.diameter { "reduce" } else { "increase" }
      @phrases.push("{any_of(edit rng, [word, "change"])} to {diameter}")
      walker.diameter = diameter
    }

    has_branch = rng.chance(0.4)
    if has_branch {
      @say_pipe(edit rng, walker, depth + 1)
      last = if depth == 0 { "back on the main" } else { "back at the tee" }
      @phrases.push(any_of(edit rng, ["back", "back to the tee", last]))
    }

    // A run has to take a new diameter.
    if has_new_diameter or not has_branch {
      walker = @say_run(edit rng, walker, false, may_have_size: not has_new_diameter)
    }
  }
}

test "left, right, straight on and back are read as a walker means them, at any depth" (seed: u64) {
  var rng = random.new(seed)
  for _ in 0..4 {
    var script = Script { phrases: ["22 mm pipe"] }
    script.say_pipe(edit rng, Walker { diameter: 22 }, 0)
    text = script.phrases.join(any_of(edit rng, [", ", " then ", " and ", ". "]))
    if script.is_lost {
      expect understood(text).starts_with("1: the pipe isn't facing any way yet")
    } else {
      expect read(text).runs == script.runs
      expect understood("{text}, back") == "1: there's no tee to go back to"
    }
  }
}

// --- Diameters

test "a diameter holds until it's changed" {
  expect understood("1 m of 22 north and up one reduce to 15 east one, down one")
    == "0 north 1000/22, 1 up 1000/22, 2 east 1000/15, 3 down 1000/15"
  expect understood("north 1 m in 22; branch; reduce to 15; up 1; back; north 1")
    == "0 north 1000/22, 1+ up 1000/15, 1 north 1000/22"
}

test "a diameter after back is for the runs that follow" {
  expect understood("north 2 m in 22, branch left 1, back, 15 mm pipe, north 1")
    == "0 north 2000/22, 1+ west 1000/22, 1 north 1000/15"
}

test "a diameter before to a tee is the main's" {
  expect understood("north 2 m in 22, reduce to 15 to a tee, left 1, back, north 1")
    == "0 north 2000/22, 1+ west 1000/15, 1 north 1000/15"
  expect understood("22 mm pipe, north 2 m, in 15 to a tee, left 1")
    .starts_with("1: which run is in 15 mm?")
}

test "a job's first diameter may be said with any word" {
  expect understood("{each("reduce", "increase", "change")} to 22, north 2 m") == "0 north 2000/22"
}

test "reduce and increase are read like change, unless they go the wrong way" {
  // In each of these, 22 mm is the diameter that holds.
  before = each(
    "north 2 m in 22",
    "north 2 m in 15, up 1 in 22,",
    "north 2 m in 28, change to 22, up 1 then",
    "north 2 m in 28, a 22 mm branch left 1,",
    "north 2 m in 22, a 28 mm branch left 1, back",
    "north 2 m in 22, a 15 mm branch left 1, back,",
    "north 2 m in 22 to a tee,",
    "north 2 m in 28, change to 22, a 28 mm branch left 1, back, a branch up 1, back,",
  )

  word = each("reduce", "increase")
  diameter = each(15, 21, 22, 23, 28)
  after = "{each("to", "")} {diameter}{each(",", "", " mm pipe then")} east 1 m"
  heard = understood("{before} {word} {after}")
  if (word == "reduce" and diameter > 22) or (word == "increase" and diameter < 22) {
    expect heard.starts_with("1: \"{word} to {diameter}\" would make the 22 mm pipe")
  } else {
    expect heard == understood("{before} change {after}")
  }
}

// A phrase, with the diameter that's said in it.
type Saying = alone(Mm) | run(Mm?) | branch(Mm?) | back

fn Saying.words(self) -> Text {
  match self {
    :alone(diameter) => "change to {diameter}"
    :run(some(diameter)) => "up 1 m in {diameter}"
    :run(none) => "up 1 m"
    :branch(some(diameter)) => "a {diameter} mm branch, left 1 m"
    :branch(none) => "branch left 1 m"
    :back => "back"
  }
}

// Every list of up to this many phrases that never goes back without a tee.
fn jobs_up_to(size: Size) -> List<List<Saying>> {
  if size == 0 { return [[]] }
  sayings: List<Saying> = [
    :alone(15),
    :alone(22),
    :run(none),
    :run(15),
    :run(22),
    :branch(none),
    :branch(15),
    :branch(22),
    :back,
  ]

  var jobs: List<List<Saying>> = [[]]
  for said in jobs_up_to(size - 1) {
    has_tee = said.count(own => own is :branch(_)) > said.count(own => own is :back)
    for next in sayings {
      if has_tee or next is not :back { jobs.push(said + [next]) }
    }
  }

  jobs
}

// Whether a run takes a diameter that was said on its own, by looking ahead from there.
fn is_taken(diameter: Mm, later: [Saying]) -> Bool {
  var depth = 0
  for at, saying in later {
    match saying {
      :branch(size) if depth == 0 and (size else diameter) == diameter => return true
      :branch(_) => depth += 1
      :back if depth > 0 => depth -= 1
      :back => return false
      :run(size) => if depth == 0 { return (size else diameter) == diameter }
      :alone(other) => if depth == 0 and (other != diameter or at == 0) { return false }
    }
  }

  false
}

test "a job is refused just when a diameter isn't taken, and that diameter is named" {
  for said in jobs_up_to(5) {
    heard = understood((["north 2 m in 28"] + said.map(saying => saying.words())).join("\n"))
    var complaints = List<Text>()
    for at, saying in said {
      if saying is :alone(diameter) and not is_taken(diameter, said[at + 1..]) {
        complaints.push("a diameter of {diameter} mm was given on line {at + 2}")
      }
    }

    if complaints.is_empty() {
      expect heard.starts_with("0 north 2000/28")
    } else {
      expect complaints.any(complaint => heard.contains(complaint))
    }
  }
}

test "every diameter that's said is on the sheet, or the job is refused" (seed: u64) {
  wordings = [
    "change to #",
    "change to #,",
    "then # mm pipe,",
    "in #",
    "a # mm branch",
    "to a # tee",
    "up 1 m,",
    "up 1 m,",
    "up 1 m in #,",
    "branch east 1 m,",
    "branch east 1 m in #,",
    "back,",
    "back, off the tee,",
    "to a tee,",
    "\n",
  ]

  var rng = random.new(seed)
  for _ in 0..100 {
    var text = "north 2 m in 22,", said = List<Int>()
    for diameter in 30..rng.between(31, 38) {
      wording = any_of(edit rng, wordings)
      if wording.contains("#") { said.push(diameter) }
      text.add(" {wording.replace("#", "{diameter}")}")
    }

    runs = runs_of(text) else continue
    expect said.all(diameter => runs.any(run => run.diameter == diameter))
  }
}

// --- Where a tee goes

test "a tee that's said after a whole run is at its far end, or is refused" {
  (before, runs) = each(
    ("east 1 m in 22", "0 east 1000/22, 1+"),
    ("north 2 m in 22, 1 m east", "0 north 2000/22, 1 east 1000/22, 2+"),
    ("north 2 m in 22, east, for 1 m", "0 north 2000/22, 1 east 1000/22, 2+"),
    ("north 2 m in 22, branch east 1 m", "0 north 2000/22, 1+ east 1000/22, 2+"),
  )

  tee = each("tee", "branch")
  for link in links() {
    has_break = [",", "and", "then", "\n"].any(word => link.contains(word))
    heard = understood("{before}{link} {tee}, up 1 m")
    if has_break and link.ends_with("the") and before.contains("branch") {
      expect heard.contains(already_has_a_tee)
    } else if has_break or link.ends_with("to a") or link.ends_with("to the") {
      expect heard == "{runs} up 1000/22"
    } else {
      expect heard.starts_with("1: a tee could be at either end")
    }
  }
}

test "to a tee is always read as then a tee" {
  wording = each(to_a_tee)
  expect_alike(wording, if wording.ends_with("tee") { ", then a tee" } else { ", then a branch" })
}

test "to a 2 m branch is always read as then a 2 m branch" {
  branch = each("a 2 m branch", "the 80 cm tee", "a meter branch", "a half meter branch")
  expect_alike("to {branch} left,", ", then {branch} left,")
}

test "half a run can't lead to a tee" {
  (half, rest) = each(("east", "1 m"), ("1 m", "east"), ("branch east in 15", "1 m"))
  expect understood("north 2 m in 22\n{half}{each("", ",")} {each(to_a_tee)}, {rest}, up 1 m")
    .starts_with(`2: a run needs its direction and its length before "to a tee"`)
}

test "east to tee doesn't put the tee where the east run starts" {
  expect understood("north 2 m in 22, east to tee, 1 m, up 1 m")
    .starts_with(`1: a run needs its direction and its length before "to a tee"`)
}

test "a tee that half a run goes to is never at that run's start, however it's worded" {
  (half, rest) = each(("east", "1 m"), ("1 m", "east"), ("east in 15", "1 m"))
  tee = each("tee", "branch", "15 mm tee", "15 mm pipe branch")
  for link in links().filter(own => own.contains("to")) {
    expect runs_of("north 2 m in 22, {half}{link} {tee}, {rest}, up 1 m") is none
  }
}

test "a tee with a size has to be at a clear end of its run too" {
  expect understood("north 2 m in 22 {each("a", "to", "")} 15 mm tee, up 1 m")
    .starts_with("1: a tee could be at either end")
  expect understood("north 2 m in 22, {each("east", "1 m")} to a 15 mm tee, up 1 m")
    .starts_with(`1: a run needs its direction and its length before "to a tee"`)
}

test "the direction or the length of a branch may come before the word" {
  branch = each(
    "a left branch, 2 m",
    "to the left a branch, 2 m",
    "a 2 m branch to the left",
    "to a 2 m branch to the left",
  )

  expect understood("north 2 m in 22, {branch}") == "0 north 2000/22, 1+ west 2000/22"
}

test "a tee between a run's direction and its length is at the run's start" {
  expect understood("north 2 m in 22, east, a tee, 1 m") == "0 north 2000/22, 1+ east 1000/22"
}

// --- One tee for a run

test "a tee and then its branch are one tee, however they're linked" {
  before = each(
    "north 2 m in 22 to a",
    "north 2 m in 22, branch left 1, a",
    "north 2 m in 22, branch left 1, back, off the",
  )

  (tee_size, branch_size) = each(("", ""), ("15 mm", ""), ("", "15 mm"))
  for link in links() {
    // After "back", it's "a branch" that asks for a second one from that tee.
    is_second = before.ends_with("off the") and not link.ends_with("the")
    start: Text = if is_second { before.replace("off the", "a") } else { before }
    expected = read("{start} {tee_size} {branch_size} tee, up 1 m").runs
    runs = read("{before} {tee_size} tee{link} {branch_size} branch up 1 m").runs
    expect runs.map(run => Run { ..run, line: 1 }) == expected
  }
}

test "a tee or a branch is said once for a run, or is refused as said twice" {
  before = each("north 2 m in 22,", "north 2 m in 22, branch left 1, up 1,")
  (half, rest) = each(("", "down 1 m"), ("down", "1 m"), ("1 m", "down"))
  first = each("tee", "branch")
  others = each("tee", "branch", "tee, branch", "branch, tee", "branch, branch")
  heard = understood("{before} a {first} {half}, {each("", "a", "the")} {others} {rest}")
  if first == "tee" and others == "branch" and half == "" {
    expect heard == understood("{before} a tee, down 1 m")
  } else {
    expect heard.contains("was said twice")
  }
}

test "a tee and its branch can't both have a size" {
  (branch, size) = each(("a 15 mm branch", 15), ("the 18 branch", 18), ("branch in 18", 18))
  expect understood("north 2 m in 22 to a 15 mm tee, {branch} left 1 m")
    == "1: one run has two diameters, 15 mm and {size} mm"
}

// --- A tee's size

test "a branch has the size and the length that were said, and the main keeps its own" (
  size: Mm,
  length: Mm,
) {
  tee = each("tee", "branch")
  branch = each(
    "{size} mm {tee} to the left, {length} mm",
    "{size} {tee}, {length} mm left",
    "{length / 10}.{length % 10} cm {tee} to the left in {size}",
    "{length / 1000}.{(length % 1000).zero_pad(3)} m {tee} left of {size} mm pipe",
  )

  expect understood("north 2 m in 22, then a {branch}, back, north 1 m")
    == "0 north 2000/22, 1+ west {length}/{size}, 1 north 1000/22"
}

test "a 15 mm branch is always read as a branch in 15" {
  (wording, other) = each(
    ("a 15 mm branch", "a branch in 15"),
    ("a fifteen tee", "a tee in 15"),
    ("to a 15 mm tee", ", then a tee in 15"),
    ("to the 15 branch", ", then a branch in 15"),
    ("to a hundred mil tee", ", then a tee in 100"),
  )

  expect_alike(wording, other)
}

test "a branch's size is never its length, nor the unit of the next" {
  expect understood("north 2 m in 22, a 15 mm branch left one")
    == "0 north 2000/22, 1+ west 1000/15"
  branch = each("a 600 mm branch to the left", "left 600 mm tee", "left 600 branch")
  expect understood("north 2 m in 22, {branch}{each("", ", up 1 m", ", back", " then 1 m")}")
    .starts_with("1: a run has a direction, but no length (600 mm is the branch's diameter")
}

test "nor is the size of the tee that back has reached" {
  expect understood("north 2 m in 22, branch left 1, back, the 600 mm branch to the right")
    .starts_with("1: a run has a direction, but no length (600 mm is the branch's diameter")
}

// A main that ends going north, and the diameter that holds there.
const mains = [
  ("north 2 m in 22,", 22),
  ("east 1 m in 28, left 2 m in 22 to", 22),
  ("north 2 m in 22, reduce to 15,", 15),
  ("north 2 m in 22, a 15 mm branch left 1 m, back,", 22),
  ("east 1 m in 28, a 15 mm branch left 2 m,", 15),
]

test "a size that's said of a tee never resizes the run that goes straight on" {
  (main, held) = each(mains)
  article = if main.ends_with("back,") { each("a", "off the", "on the", "go to the") } else { "a" }
  size = each(15, 22, 28)
  for sized in ["# mm @", "# @", "@ in #", "@ of # mm pipe", "@ dia #", "dia # @", "# mm pipe @"] {
    if main.ends_with("to") and sized is "dia # @" | "# mm pipe @" { continue }  // at no clear end
    for noun in ["tee", "branch"] {
      tee = "{main} {article} {sized.replace("#", "{size}").replace("@", noun)}"
      for link in ["", ",", " then", "\n"] {
        for run in ["straight on 1 m", "north 1 m", "1 m, straight ahead", "a branch north 1 m"] {
          if run.contains("branch") and noun == "branch" and article == "a" { continue }  // twice
          heard = understood("{tee}{link} {run}")
          if size == held {
            expect heard.ends_with(" north 1000/{held}")
          } else {
            expect heard.contains("{size} mm was said of a tee") and heard.contains("straight on")
          }
        }

        if not main.contains("reduce") {
          expect understood("{tee}{link} right 1 m").ends_with(" east 1000/{size}")
        }
      }
    }
  }
}

test "a size that's said of the run or the pipe still reduces the main at a tee" {
  tee = each("a tee,", "branch left 1 m, back,", "branch left 1 m, back, off the tee,")
  run = each(
    "straight on 1 m in 15",
    "1 m of 15 north",
    "15 mm pipe, straight on 1 m",
    "in 15, straight on 1 m",
    "reduce to 15, straight on 1 m",
    "change to 15 north 1 m",
  )

  expect understood("north 2 m in 22, {tee} {run}").ends_with(" north 1000/15")
}

// --- Going back

test "back returns to the last tee, with the main's diameter and facing" {
  expect understood("""
    east 1 m in 28
    branch left 2 m in 22, branch up 1 m in 15, back, straight on 50 cm
    back to the main, right 3 m
    """)
    == "0 east 1000/28, 1+ north 2000/22, 2+ up 1000/15, 2 north 500/22, 1 south 3000/28"
}

test "back ends what came before it, whatever break follows" {
  link = each(",", " and")
  next = each("", "18 mm pipe,")
  expect_alike("branch up 1 m, back{link} {next}", "branch up 1 m, back then {next}")
}

test "going back to a tee never makes another" {
  expect understood("north 2 m in 22, branch up 1, back to the tee, north 1")
    == "0 north 2000/22, 1+ up 1000/22, 1 north 1000/22"
  expect understood("north 2 m in 22, branch up 1, back {each("to a tee", "to the branch")}, up 1")
    .starts_with(`1: "back" returns to the last tee`)
}

test "back to a 2 m branch doesn't ask for a new tee" {
  expect understood("north 2 m in 22, branch up 1, back to a 2 m branch down")
    == "1: {back_is_not_alone}"
}

test "two backs with no break between them aren't taken for one" {
  expect understood("north 2 m in 22, branch left 1, branch up 1, back back, straight on 1")
    .starts_with(`1: "back" returns to the last tee, and has to be said on its own`)
}

test "back to the main doesn't land on a branch" {
  expect understood("north 2 m in 22, branch left 1, branch up 1, back to the main, straight on 1")
    == `1: the last tee is on a branch, so "the main" is unclear: say "back" for each tee`
}

type Depth = Int where 1 <= it <= 6

test "a run that's said to be back on the main is on the main, or is refused" (
  depth: Depth,
  backs: Depth,
) {
  open = max(depth - backs, 0) + 1
  branches = ", branch left 1".repeat(depth) + ", back".repeat(depth - open)
  runs = runs_of("north 2 m in 22{branches}, back {each("to", "on")} the main, up 1")
  expect runs.map(all_runs => all_runs.last()?.from else 0)
    == if open == 1 { some(1) } else { none }
}

// --- "The tee"

// The nodes that have a tee, or none if the job is refused.
fn tees_of(text: Str) -> Set<Size>? {
  runs = try runs_of(text)
  Set.of(runs.filter(run => run.is_branch).map(run => run.from))
}

test "speaking of a tee that's already there never adds one, wherever it's said" {
  (link, mention) = each(
    ("", "on the branch"),
    ("", "off the tee"),
    ("", "off the 15 mm branch"),
    ("", "on the fifteen mm pipe tee"),
    (",", "go to the tee"),
    ("\n", "to the 15 branch"),
  )

  for first in fragments {
    for second in fragments {
      before = "north 2 m in 22, branch left 1 m {first} {second}{link}"
      for next in fragments {
        tees = tees_of("{before} {mention} {next} down 1 m")
        expect tees is none or tees == tees_of("{before} {next} down 1 m")
      }
    }
  }
}

const the_tee = [
  "the tee", "the branch", "the 15 mm branch", "the 15 mm pipe tee", "the dia 15 tee",
]

test "the tee is refused once a branch has a run, even if that branch has been left" {
  before =
    each(",", "\n", ", up 1 then", ", up to", ", back, north 1,", ", back, north,", ", back, 1 m")
  expect understood("north 2 m in 22, branch left 1 m{before} {each(the_tee)}, down 1 m")
    .contains(already_has_a_tee)
}

test "the tee is read like a tee if it's the first or ends a whole run" {
  before = each("north 2 m in 22,", "north 2 m in 22, branch left 1 to")
  tee = each("tee", "branch", "15 mm tee")
  after = "down 1, back, north 1"
  expect read("{before} the {tee}, {after}").runs == read("{before} a {tee}, {after}").runs
}

test "the is only about the tee if nothing but a size comes between" {
  branch = each("to the left a branch in 15,", "run the 15 mm pipe off a branch left")
  expect understood("north 2 m in 22, branch left 1, {branch} 2 m")
    == "0 north 2000/22, 1+ west 1000/22, 2+ south 2000/15"
  expect understood("north 2 m in 22, branch left 1, the 2 m branch left")
    == "0 north 2000/22, 1+ west 1000/22, 2+ south 2000/22"
}

test "the is about no tee across a direction or a line's end, so the branch is a new one" {
  branch = each("the left branch", "the\nbranch left")
  expect understood("north 2 m in 22, branch left 1, {branch} 2 m")
    == "0 north 2000/22, 1+ west 1000/22, 2+ south 2000/22"
}

test "speaking of the tee between back and a run changes nothing, then or later" {
  mention = each("off the tee", "on the branch", "go to the tee", "off the tee, on the branch")
  first = each("", "reduce to 18", "18 mm pipe,", "a tee,", "a 15 mm branch")
  later = each("", ", back, straight on 1", ", back, back, up 1", ", back to the main, north 1")
  before = "north 2 m in 22, branch left 1, branch up 1, back, {first}"
  for second in fragments.filter(fragment => fragment != "back,") {
    for third in fragments.filter(fragment => fragment != "back,") {
      after = "{second} {third} west 1 m{later}"
      link = if mention.contains("to the") { "then" } else { "" }
      expect runs_of("{before} {mention}, {after}") == runs_of("{before} {link}, {after}")
    }
  }
}

test "the tee after back is the one that's there, and its size is the next run's" {
  (back, link, held) = each(
    ("back,", "off", 22),
    ("back to the tee\nreduce to 18,", "go to", 18),
    ("branch up 1, back, back at the tee,", "on", 22),
  )

  (tee, size) = each(("tee", held), ("branch", held), ("15 mm tee", 15))
  said = "north 1 m in 28, branch up 1 in 22, north 2 m, branch left 1, {back} {link} the {tee}"
  heard = understood("{said}, east 1, back, north 1")
  if held == 18 and size == 15 {
    expect heard.starts_with("2: a diameter of 18 mm was given")
  } else {
    expect heard.ends_with(", 3 east 1000/{size}, 1 north 1000/28")
  }
}

test "the tee after back needs a run to follow, and a break before it" {
  before = "north 2 m in 22, branch left 1, branch up 1"
  expect understood("{before}, back, off the tee") == "1: a branch needs a direction and a length"
  expect understood("{before}, {each("back, off the tee, back", "back off the tee")}, west 1")
    == "1: {back_is_not_alone}"
}
