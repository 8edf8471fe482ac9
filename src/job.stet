// Reads a spoken-style description of a job as a tree of runs.
import ./cutting { Mm }
import ./space { Direction, Point }
import ./speech { Quantity, Unclear, Unit }
import ./terms { Mention, Noun, Term, Way }

// Runs meet at nodes. Node 0 is where the job starts, and the run at index i ends at node i + 1.
pub data Run {
  from: Size,
  direction: Direction,
  length: Mm,  // center to center
  diameter: Mm,
  is_branch: Bool = false,  // It leaves its node by a tee, even if nothing else does.
  line: Int = 1,
}

// Every run but the first starts at the end of an earlier one.
pub data Job { title: Text, runs: List<Run> }
  where runs.size > 0 and every i, run in runs { min(i, 1) <= run.from <= i }

// A place on a run, such as a joint between two of its pieces. `run` is an index in the job.
pub data Spot { run: Size, from_start: Int }

pub data JobError { line: Int, message: Text }

spec fn spans(run: Run, start: Point, end: Point) -> Bool {
  end[0] - start[0] == run.direction.x * run.length
    and end[1] - start[1] == run.direction.y * run.length
    and end[2] - start[2] == run.direction.z * run.length
}

// Where each node is, in millimeters from the start.
pub fn positions(runs: [Run]) -> List<Point> {
  claim result.size == runs.size + 1 and result[0] == [0, 0, 0]
  claim every i, run in runs {
    run.from <= i and spans(run, result[run.from], result[i + 1])
  }

  var nodes: List<Point> = [[0, 0, 0]]
  for run in runs {
    nodes.push(space.moved(nodes[run.from], run.direction, run.length))
  }

  nodes
}

// Whether two runs meet at a node.
pub fn are_joined(runs: [Run], earlier: Size, later: Size) -> Bool {
  runs[later].from == earlier + 1 or runs[later].from == runs[earlier].from
}

pub fn read(text: Str) -> Job {
  var title: Text? = none, walk = Walk {}
  for index, written in with_line_feeds(text.trim_prefix("\u{feff}")).lines() {
    walk.line = index + 1
    line = written.trim()
    if line.lower_ascii().starts_with("job:") {
      if title is not none {
        fail JobError {
          line: walk.line,
          message: "a second job begins here: give each job a sheet of its own",
        }
      }

      title = line[4..].trim()
      continue
    }

    {
      for term in terms.read_line(line.cut('#').0) { walk.hear(term) }
    } catch Unclear(e) {
      fail JobError { line: walk.line, message: e.message }
    }
  }

  walk.finish() catch Unclear(e) { fail JobError { line: walk.line, message: e.message } }
  Job { title: title else "Pipe run sketch", runs: walk.runs }
}

// Whatever an editor may show as a new line has to end one, or a comment would hide the next runs.
fn with_line_feeds(text: Str) -> Text {
  var plain: Text = text
  for line_end in ["\r\n", "\r", "\u{b}", "\u{c}", "\u{85}", "\u{2028}", "\u{2029}"] {
    plain = plain.replace(line_end, "\n")
  }

  plain
}

// Where someone who follows the pipe has got to.
data Place {
  node: Size = 0,
  facing: Direction? = none,  // the last direction that wasn't up or down
  diameter: Mm? = none,
  untaken: Untaken? = none,
}

// A diameter that was said on its own, and that no run has taken yet.
data Untaken { diameter: Mm, line: Int }

// What's been said so far about the next run.
data Phrase {
  way: Way? = none,
  length: Mm? = none,
  diameter: Diameter? = none,
  tee: Tee = :unsaid,
  is_back: Bool = false,
  was_half_at_to: Bool = false,  // It had just one of its way and its length at the last "to".
}

// A diameter that's said of a tee or a branch can't resize the main.
data Diameter { size: Mm, is_of_tee: Bool = false }

// What a phrase has said of a tee at its run's start.
type Tee =
  | unsaid
  | reached    // It spoke of the one that "back" has reached, which starts no branch.
  | new(Noun)  // The run is a branch, and this is the last word that said so.

// The tee that "tee" or "branch" means, where it's said.
type Meant =
  | reached    // the one that "back" has reached, as in "back, off the tee"
  | just_said  // the one in the same phrase, as "branch" does in "a tee, branch left 600 mm"
  | new(Noun)

// What a phrase asks for, once it's complete.
type Request = go_back | run(Way, Mm) | change_to(Mm)

fn Phrase.is_before_run(self) -> Bool { @way is none and @length is none }
fn Phrase.is_whole_run(self) -> Bool { @way is not none and @length is not none }
fn Phrase.is_branch(self) -> Bool { @tee is :new(_) }

fn Phrase.add_diameter(edit self, size: Mm, is_of_tee: Bool = false) {
  if @diameter is some(first) {
    fail unclear("one run has two diameters, {first.size} mm and {size} mm")
  }

  @diameter = Diameter { size, is_of_tee }
}

fn Phrase.add_tee(edit self, meant: Meant) {
  match meant {
    :reached => if @tee is :unsaid { @tee = :reached }
    :just_said => @tee = :new(:branch)
    :new(noun) => @start_branch(noun)
  }
}

// Puts a tee at the start of the run.
fn Phrase.start_branch(edit self, noun: Noun) {
  if @is_whole_run() {
    fail unclear(
      `a tee could be at either end of this run: say "east 1 m to a tee" for the far end, or "a tee, east 1 m" for the start`
    )
  }

  @check_no_half_run_goes_to_tee()
  if @is_branch() {
    fail unclear(
      `"tee" or "branch" was said twice for one run: say it once, as in "a tee, left 600 mm"`
    )
  }

  @tee = :new(noun)
}

// In "east to tee, 1 m", the tee is at the far end of a run that isn't complete.
fn Phrase.check_no_half_run_goes_to_tee(self) {
  if @was_half_at_to {
    fail unclear(
      `a run needs its direction and its length before "to a tee", as in "east 1 m to a tee"`
    )
  }
}

// Whoever says "a 600 mm branch to the left" may think that they've given its length. That shows
// when they move on without one: to another direction, to "back" or to a stop. Each of those would
// be refused anyway, and calls this first so that the message gives the real cause. A pause
// doesn't, since the length may follow it.
fn Phrase.check_size_was_not_meant_as_length(self) {
  said = @diameter else return
  if (@is_branch() or said.is_of_tee) and @way is not none and @length is none {
    fail unclear(
      "a run has a direction, but no length ({said.size} mm is the branch's diameter: add a length, as in \"a 15 mm tee, left 1 m\")"
    )
  }
}

// There's none while the phrase has more to come.
fn Phrase.request(self) -> Request? {
  if @is_back {
    is_alone = @is_before_run() and @diameter is none and @tee is :unsaid
    if not is_alone { fail unclear(back_is_not_alone) }
    return :go_back
  }

  if @way is some(way) and @length is some(length) { return :run(way, length) }

  // A diameter is only on its own if it's neither a run's nor a tee's.
  said = try @diameter
  if @is_before_run() and not @is_branch() and not said.is_of_tee {
    :change_to(said.size)
  } else {
    none
  }
}

type Walk {
  runs: List<Run> = [],
  line: Int = 1,
  place: Place = Place {},
  tees: List<Place> = [],  // where "back" returns to
  phrase: Phrase = Phrase {},
  unit: Unit? = none,              // of the last length
  follows_run: Bool = false,       // Only a pause has come since the last run.
  follows_diameter: Bool = false,  // No run has come since a diameter was said on its own.
}
  // The walker is at the end of the last run, or has gone back to a tee.
  claim @place.node == @runs.size or has_tee(@runs, @place.node)
  claim every tee in @tees { has_tee(@runs, tee.node) }

spec fn has_tee(runs: [Run], node: Size) -> Bool {
  any run in runs { run.is_branch and run.from == node }
}

// Whether a run has this diameter, or it's kept for one that's still to come.
spec fn keeps_diameter(walk: Walk, diameter: Mm) -> Bool {
  (any run in walk.runs { run.diameter == diameter })
    or walk.phrase.diameter?.size == diameter
    or walk.place.untaken?.diameter == diameter
    or any tee in walk.tees { tee.untaken?.diameter == diameter }
}

fn unclear(message: Str) -> Unclear { Unclear { message } }

fn goes_wrong_way(word: Str, diameter: Mm, held: Mm) -> Unclear {
  change = if diameter > held { "larger" } else { "smaller" }
  unclear(
    "\"{word} to {diameter}\" would make the {held} mm pipe {change}: if that's meant, say \"change to {diameter}\""
  )
}

const back_is_not_alone = `"back" returns to the last tee, and has to be said on its own`

// Whether the phrase has what a term of this kind would add to it.
spec fn has_kind_of(phrase: Phrase, term: Term) -> Bool {
  match term {
    :length(_) => phrase.length is not none
    :diameter(_) | :tee_size(_) | :reduce_to(_) | :increase_to(_) => phrase.diameter is not none
    :way(_) => phrase.way is not none
    :tee(mention) => phrase.tee is :new(last) and (mention.noun is :tee or last is :branch)
    :back | :back_to_main => phrase.is_back
    :to | :pause | :stop => false
  }
}

// The term is "the tee" or "the branch", between "back" and the next run's direction or length.
spec fn is_of_old_tee(term: Term, walk: Walk) -> Bool {
  :tee(mention) = term else return false
  mention.is_definite
    and walk.place.node < walk.runs.size
    and walk.phrase.way is none
    and walk.phrase.length is none
    and not walk.phrase.is_back
}

spec fn ends_run(term: Term) -> Bool { term is :tee(mention) and mention.ends_run }

fn Walk.hear(edit self, term: Term) {
  // Speaking of the tee that "back" has reached starts no branch, and leaves no more to go back to.
  claim if is_of_old_tee(term, old self) and not ends_run(term) {
    tee = if (old @phrase).tee is :unsaid { Tee.reached } else { (old @phrase).tee }
    succeeds and self == Walk { ..old self, phrase: Phrase { ..old @phrase, tee } }
  }

  // Any other of these is taken into the phrase, and never in place of another of its kind. "To a
  // tee" may first make a run of what was there.
  claim if succeeds and term is not :to | :pause | :stop and not is_of_old_tee(term, old self) {
    has_kind_of(@phrase, term)
      and (not has_kind_of(old @phrase, term) or (ends_run(term) and @runs.size > (old @runs).size))
  }

  // So is the length in "a 2 m branch".
  claim if succeeds and term is :tee(mention) and mention.length is not none {
    @phrase.length is not none
      and ((old @phrase).length is none or (ends_run(term) and @runs.size > (old @runs).size))
  }

  // Once there's a tee, "the tee" only starts a branch where there's one already, unless it ends a
  // whole run. After "back" with no break, it's left for the phrase's end to refuse.
  claim if succeeds and term is :tee(mention) and mention.is_definite {
    if (old @runs).any(run => run.is_branch)
        and (old @phrase).tee is not :new(_)
        and not @phrase.is_back {
      has_tee(old @runs, @place.node)
        or ((old @phrase).way is not none and (old @phrase).length is not none)
    }
  }

  // A diameter that's heard is kept, and none that was kept is lost.
  claim if succeeds
      and term is :diameter(said) | :tee_size(said) | :reduce_to(said) | :increase_to(said) {
    @phrase.diameter == Diameter { size: said, is_of_tee: term is :tee_size(_) }
  }

  claim every diameter: Mm {
    if succeeds and keeps_diameter(old self, diameter) { keeps_diameter(self, diameter) }
  }

  claim if term is :reduce_to(said) and (old @phrase).diameter is none {
    succeeds == (said <= ((old @place).diameter else said))
  }

  claim if term is :increase_to(said) and (old @phrase).diameter is none {
    succeeds == (said >= ((old @place).diameter else said))
  }

  match term {
    :length(quantity) => @hear_length(quantity)
    :diameter(diameter) => @phrase.add_diameter(diameter)
    :tee_size(diameter) => @phrase.add_diameter(diameter, is_of_tee: true)
    :reduce_to(diameter) => {
      if @place.diameter is some(held) and diameter > held {
        fail goes_wrong_way("reduce", diameter, held)
      }

      @phrase.add_diameter(diameter)
    }
    :increase_to(diameter) => {
      if @place.diameter is some(held) and diameter < held {
        fail goes_wrong_way("increase", diameter, held)
      }

      @phrase.add_diameter(diameter)
    }
    :way(way) => {
      @phrase.check_size_was_not_meant_as_length()
      if @phrase.way is not none {
        fail unclear("one run has two directions (put a comma between runs)")
      }

      @phrase.way = way
    }
    :tee(mention) => @hear_tee(mention)
    :to => @phrase.was_half_at_to = (@phrase.way is none) != (@phrase.length is none)
    :back | :back_to_main => {
      @phrase.check_size_was_not_meant_as_length()
      if @phrase.is_back { fail unclear(back_is_not_alone) }
      if term is :back_to_main and @tees.size > 1 {
        fail unclear(
          `the last tee is on a branch, so "the main" is unclear: say "back" for each tee`
        )
      }

      @phrase.is_back = true
    }
    :pause => @end_phrase()
    :stop => @stop()
  }
}

fn Walk.hear_length(edit self, quantity: Quantity) {
  if @phrase.length is not none {
    fail unclear(`one run has two lengths (a diameter is said as "in 22 mm" or "22 mm pipe")`)
  }

  unit = quantity.unit else @implied_unit(quantity)
  @unit = unit
  @phrase.length = terms.millimeters(quantity.amount, unit)
}

fn Walk.hear_tee(edit self, mention: Mention) {
  // This depends on the run that leads to the tee, so it's decided before that run is ended.
  meant = @tee_meant_by(mention)
  if mention.ends_run {
    @phrase.check_no_half_run_goes_to_tee()

    // "Back to a tee" doesn't ask for a new one, so it's left to be refused.
    if not @phrase.is_back { @stop() }
  }

  if mention.length is some(length) { @hear_length(length) }
  @phrase.add_tee(meant)
}

// Decides which tee a mention means, from all that was said before it.
fn Walk.tee_meant_by(self, mention: Mention) -> Meant {
  has_just_gone_back = @place.node < @runs.size and @phrase.is_before_run() and not @phrase.is_back
  if mention.is_definite and has_just_gone_back { return :reached }

  is_before_run = @phrase.is_before_run() and mention.length is none
  if mention.noun is :branch and @phrase.tee is :new(:tee) and is_before_run { return :just_said }

  // Elsewhere "the tee" could be one that the job already has, and then it mustn't make another.
  // But a whole run leads to a new one, and after a tee or "back" the phrase is refused for that.
  could_be_earlier =
    mention.is_definite and not (@phrase.is_whole_run() or @phrase.is_branch() or @phrase.is_back)
  if could_be_earlier and @runs.any(run => run.is_branch) {
    fail unclear(
      `the job already has a tee, so "the tee" or "the branch" is unclear: say "a branch" for a new one, "back" to return, or just the next run to carry on`
    )
  }

  :new(mention.noun)
}

fn Walk.stop(edit self) {
  @end_phrase()
  @phrase.check_size_was_not_meant_as_length()
  if @phrase.way is not none { fail unclear("a run has a direction, but no length") }
  if @phrase.length is not none { fail unclear("a run has a length, but no direction") }
  @follows_run = false
}

// "Two meters north, up one" is clear. "Two meters north, up 600" surely doesn't mean meters, and
// "up 30 cm, east 3" may well.
fn Walk.implied_unit(self, quantity: Quantity) -> Unit {
  // A number that could well be meters is never taken for less, and no other is taken for meters.
  claim if succeeds { (result is :m) == (quantity.amount < 20) }
  claim if succeeds { @unit == result }
  claim succeeds == match @unit {
    some(:m) => 0.02 <= quantity.amount < 20
    some(:cm) => 20 <= quantity.amount < 2000
    some(:mm) => 20 <= quantity.amount < 20_000
    none => false
  }

  if @unit is some(unit) and 20_000 <= i128(quantity.amount.units) * unit.millimeters < 20_000_000 {
    if unit is :m or quantity.amount >= 20 { return unit }
  }

  fail unclear("say the unit of {quantity.amount.text().without_trailing_zeros()}: m, cm or mm")
}

// Acts on the phrase if it's complete, and otherwise leaves it to be added to.
fn Walk.end_phrase(edit self) {
  // "Back" returns to the last tee that's still open, just as it was left, and adds no run.
  claim if succeeds and (old @phrase).is_back {
    old @tees == @tees + [@place] and @runs == old @runs
  }

  request = @phrase.request() else return
  match request {
    :go_back => @go_back()
    :run(way, length) => @add_run(way, length)
    :change_to(diameter) => @change_to(diameter)
  }

  @phrase = Phrase {}
}

fn Walk.go_back(edit self) {
  @place.check_diameter_was_taken()
  @place = @tees.pop() else fail unclear("there's no tee to go back to")
  @follows_run = false
}

// Takes a diameter that was said on its own.
fn Walk.change_to(edit self, diameter: Mm) {
  if @follows_run {
    fail unclear("which run is in {diameter} mm? Say it within that run, or say \"reduce to\"")
  }

  // One that has waited at a tee isn't replaced by being said again.
  if @follows_diameter or @place.untaken?.diameter != diameter { @place.check_diameter_was_taken() }

  @place.diameter = diameter
  @place.untaken = Untaken { diameter, line: @line }
  @follows_diameter = true
}

fn Walk.add_run(edit self, way: Way, length: Mm) {
  claim if succeeds {
    @runs.last() is some(run)
      and @runs == old @runs + [run]
      and run.from == (old @place).node
      and means(way, run.direction, old self)
      and run.length == length
      and run.diameter == ((old @phrase).diameter?.size else (old @place).diameter)
      and run.is_branch == ((old @phrase).tee is :new(_))
  }

  // The walker moves to the run's far end. Going up or down doesn't turn them.
  claim if succeeds and @runs.last() is some(run) {
    @place.node == @runs.size
      and @place.diameter == run.diameter
      and @place.facing
        == if run.direction.z == 0 { some(run.direction) } else { (old @place).facing }
  }

  // A branch keeps the place that it left, with the main's diameter and facing.
  claim if succeeds {
    if (old @phrase).tee is :new(_) {
      @tees.last() is some(tee)
        and @tees == old @tees + [tee]
        and tee == Place { ..old @place, untaken: tee.untaken }
    } else {
      @tees == old @tees
    }
  }

  // A tee's size never resizes the run that goes straight on.
  claim if succeeds and (old @phrase).diameter?.is_of_tee == true and @runs.last() is some(run) {
    if means(:straight, run.direction, old self) { run.diameter == (old @place).diameter }
  }

  direction = @direction(way)
  diameter = @phrase.diameter?.size
    else @place.diameter
    else fail unclear(`the first run needs a diameter, as in "22 mm pipe"`)
  is_tees_size = @phrase.diameter?.is_of_tee else false
  if is_tees_size and @place.diameter != diameter and @arriving() == direction {
    fail unclear(
      "{diameter} mm was said of a tee or a branch, but this run goes straight on: leave the size out, or to resize the main, say \"straight on 1 m in {diameter}\""
    )
  }

  if @place.untaken?.diameter == diameter { @place.untaken = none }
  if @phrase.is_branch() {
    if @runs.is_empty() { fail unclear("a branch needs a run to come off") }

    // If the branch has a size of its own, the main's diameter waits at the tee.
    @tees.push(@place)
  } else {
    @place.check_diameter_was_taken()
  }

  @runs.push(Run {
    from: @place.node,
    direction,
    length,
    diameter,
    is_branch: @phrase.is_branch(),
    line: @line,
  })

  facing = if direction is :up | :down { @place.facing } else { direction }
  @place = Place { node: @runs.size, facing, diameter }
  @follows_run = true
  @follows_diameter = false
}

// Whether that's where this way leads, from where the walk has got to.
spec fn means(way: Way, direction: Direction, walk: Walk) -> Bool {
  match way {
    :toward(named) => direction == named
    :left => walk.place.facing is some(facing) and space.is_left_of(direction, facing)
    :right => walk.place.facing is some(facing) and space.is_left_of(facing, direction)
    :straight =>
      walk.runs.get(walk.place.node - 1) is some(arriving) and direction == arriving.direction
  }
}

fn Walk.arriving(self) -> Direction? { @runs.get(@place.node - 1).map(run => run.direction) }

fn Walk.direction(self, way: Way) -> Direction {
  claim if succeeds { means(way, result, self) }
  claim if fails {
    every direction: Direction { not means(way, direction, self) }
  }

  left = @place.facing.map(facing => facing.left() else panic("nobody faces up or down"))
  relative = match way {
    :toward(direction) => return direction
    :left => left
    :right => left.map(direction => direction.opposite())
    :straight => @arriving()
  }

  relative else fail unclear("the pipe isn't facing any way yet: say north, east, south or west")
}

fn Place.check_diameter_was_taken(self) {
  untaken = @untaken else return
  fail unclear(
    "a diameter of {untaken.diameter} mm was given on line {untaken.line}, but no run has taken it"
  )
}

fn Walk.finish(self) {
  // The last line's end has dealt with the phrase, so no diameter is left waiting for a run.
  claim every diameter: Mm {
    if succeeds and @phrase.diameter is none and keeps_diameter(self, diameter) {
      any run in @runs { run.diameter == diameter }
    }
  }

  if @phrase.tee is not :unsaid { fail unclear("a branch needs a direction and a length") }

  for tee in @tees { tee.check_diameter_was_taken() }
  @place.check_diameter_was_taken()
  if @runs.is_empty() { fail unclear("the job has no runs") }
}
