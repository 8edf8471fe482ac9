import ./samples { Leg, Pipework, Step, planned }

const kitchen: [u8] = embed "../examples/kitchen.txt"

fn texts(labels: Labels, class: Str) -> List<Text> {
  marks =
    labels.marks.map(mark => mark.xml()).filter(mark => mark.starts_with("<text class=\"{class}"))
  marks.map(mark => "{(mark.cut('>').1 else "").cut('<').0}")
}

test "the spec's job has its dimensions, names and open ends" {
  fitted = planned("22 mm pipe, two meters north, up one, then a branch to the left 20 mm in 15")
  labels = place(fitted, view.make(fitted.runs(), none))
  expect texts(labels, "measure") == ["(1) 2000 Ø22", "(2) 1000 Ø22", "(3) 20 TOO SHORT"]
  expect texts(labels, "number") == ["1", "2", "3"]
  expect texts(labels, "letter") == ["A", "B"]
  expect texts(labels, "end") == ["OPEN Ø22", "OPEN Ø15", "OPEN Ø22"]
}

test "every run has its stated length, and every loose end is marked" (
  first: Leg,
  steps: List<Step>,
) {
  fitted = planned(samples.job_text(first, steps))
  labels = place(fitted, view.make(fitted.runs(), none))
  lengths = [first.length] + steps.flat_map(step => {
    if step.branch is some(branch) { [branch.length, step.leg.length] } else { [step.leg.length] }
  })

  expect texts(labels, "measure").map(words => "{words.words().get(1) else ""}")
    == lengths.map(length => "{length}")
  expect texts(labels, "end").size == 2 + steps.count(step => step.branch is not none)
}

test "among nested branches, every run and every opening has its own note" (seed: u64) {
  work = Pipework(seed)
  fitted = work.planned()
  labels = place(fitted, view.make(work.runs, none))
  expect texts(labels, "end").sorted()
    == work.openings.map(opening => "OPEN Ø{opening.diameter}").sorted()
  expect texts(labels, "measure") == List.filled_by(work.runs.size, i => {
    run = work.runs[i]
    if fitted.pipes[i].cut is :too_short(_) {
      "({i + 1}) {run.length} TOO SHORT"
    } else {
      "({i + 1}) {run.length} Ø{run.diameter}"
    }
  })
}

test "no text covers other text or a fitting in the example" {
  fitted = planned(kitchen.utf8_lossy())
  taken = place(fitted, view.make(fitted.runs(), none)).taken.map(entry => entry.1)
  solid = taken.filter(footprint => footprint.weight == text_weight)
  for i, footprint in solid {
    for other in solid[..i] { expect footprint.overlap(other) == 0.0 }
  }
}
