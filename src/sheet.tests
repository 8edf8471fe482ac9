import ./samples { Leg, Step, planned }

// The content of every text element, with a bar after each.
fn words_of(sheet: Str) -> Text {
  sheet.lines()
    .filter_map(line => line.strip_suffix("</text>").map(rest => "{rest.cut('>').1 else ""}|"))
    .join("")
}

test "the sheet has every row of both lists, and every flag" (first: Leg, steps: List<Step>) {
  fitted = planned(samples.job_text(first, steps))
  words = words_of(render(fitted, none)).replace("&#39;", "'")
  for row in lists.cut_list(fitted).rows + lists.picking_list(fitted).rows {
    expect words.contains("|{row.cells.join("|")}|")
  }

  for flag in lists.flags(fitted) { expect words.contains("|{flag}|") }
}

test "the sheet says which corner it's seen from" {
  expect render(planned("up 1 m in 15"), :nw).contains("From the north-west.")
}

test "a title can't break the SVG" {
  sheet = render(planned("job: A & B <script>\u{1}\nup 1 m in 15"), none)
  expect words_of(sheet).starts_with("A &amp; B &lt;script&gt;\u{fffd}|")
  expect not sheet.contains("<script")
}
