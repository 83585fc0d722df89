import ./matrix { Link }
import ./samples {
  closure, do_task, in_progress, is_assumed, matrix_of, numbered_matrix, random_matrix, ready_tasks,
  box_that_single_moves_miss, box_entered_in_a_good_order,
}

pub fn all_lines(plan: Plan, width: Size, hides_done: Bool = false) -> List<Text> {
  sections(plan, hides_done).flat_map(section => lines(plan, section, width))
}

fn worded(size: Size, marks: Str, width: Size = 80, hides_done: Bool = false) -> Text {
  all_lines(Plan.of(matrix_of(size, marks)), width, hides_done).join("\n")
}

test "the plan gives the order, and what to revisit for each task's assumptions" {
  expect worded(5, "ab1 ba3 bc2 cb3 ad2 ec1") == """
    5 tasks, 1 box, 2 assumptions

    WORKING ORDER
      1. d
    ┌ 2. a  [assume 3]
    │ 3. b  [assume 4]
    └ 4. c
      5. e

    ASSUMPTIONS
    a (2) begins on assumptions about:
      - b (3), a weak link
      If one proves wrong, revisit whichever of these have begun:
        a (2), b (3), c (4), e (5)

    b (3) begins on assumptions about:
      - c (4), a medium link
      If one proves wrong, revisit whichever of these have begun:
        b (3), c (4), e (5)
      Then check again what these tasks assumed about them:
        a (2)

    """
}

test "a circle that no assumption can open is worked out together" {
  expect worded(2, "ab1! ba3!") == """
    2 tasks, 1 box, 0 assumptions

    WORKING ORDER
    ┌ 1. a  [work out 1–2 together]
    └ 2. b  [work out 1–2 together]
    """
}

test "an empty table has only a summary" {
  expect worded(0, "") == "0 tasks, 0 boxes, 0 assumptions"
}

test "long lines are wrapped and indented" {
  expect worded(3, "ac1 ba2 cb2", width: 18).contains("\n    a (1), b (2),\n    c (3)\n")
}

test "once work has begun, the plan says what can be done now, and which results may yet change" {
  expect worded(6, "a:done b:done c:done d:begun ba1 bc1? cb3 dc2 ea1 fd1") == """
    6 tasks, 1 box, 1 assumption

    NOW
    Under way:
        d (5)
    Ready to begin:
        e (2)
    Ready to check:
      - b (3) about c (4)

    WORKING ORDER
      1. a  [done]
      2. e
    ┌ 3. b  [done, provisional; assume 4]
    └ 4. c  [done, provisional]
      5. d
      6. f

    ASSUMPTIONS
    b (3) begins on assumptions about:
      - c (4), a weak link
      If one proves wrong, revisit whichever of these have begun:
        b (3), c (4), d (5)

    """
}

test "when all is done and has held, nothing is listed or provisional" {
  expect worded(2, "a:done b:done ab1= ba3") == """
    2 tasks, 1 box, 0 assumptions

    NOW
    Nothing is left to do.

    WORKING ORDER
    ┌ 1. a  [done; assume 2]
    └ 2. b  [done]
    """
}

// This model and the next three take just the order and the suggestions from the plan, and work out
// the rest from the table. They leave out the layout.
fn model_now(plan: Plan) -> Text {
  (table, places) = (plan.reordered, plan.reordered.tasks())
  if table.stages.all(stage => stage is :not_begun) { return "" }
  labels = places.map(place => "{table.names[place]} ({place + 1})")
  under_way = places.filter(place => table.stages[place] is :begun).map(place => labels[place])
  ready = ready_tasks(plan).map(task => labels[plan.places[task]])
  var checks = ""
  for place in places {
    for source in places.filter(source => table.stages[source] is :done) {
      if table.assumption(place, source) == :open {
        checks.add("- {labels[place]} about {labels[source]}")
      }
    }
  }

  var text = ""
  if under_way.size > 0 { text.add("Under way: {under_way.join(",")}") }
  if ready.size > 0 { text.add("Ready to begin: {ready.join(",")}") }
  if checks != "" { text.add("Ready to check: {checks}") }
  "NOW {if table.stages.all(stage => stage is :done) and checks == "" { "Nothing is left to do." } else { text }}"
}

fn model_order(plan: Plan, hides_done: Bool) -> Text {
  (table, places) = (plan.reordered, plan.reordered.tasks())
  all = closure(table, (_, _, _) => true)
  firm = closure(table, (_, _, link) => not link.can_guess)
  uses = closure(table, (task, source, _) => not is_assumed_at(plan, task, source))
  at_risk = places.filter(place => places.any(source => table.assumption(place, source) == :open))
  shown = places.filter(place => not hides_done or table.stages[place] is not :done)
  if shown.is_empty() { return "" }
  var text = "WORKING ORDER"
  for place in shown {
    box = shown.filter(other => all[place][other] and all[other][place])
    if box.size > 1 {
      text.add(if box.first() == place { "┌" } else if box.last() == place { "└" } else { "│" })
    }

    text.add("{place + 1}. {table.names[place]}")

    var notes = List<Text>()
    if table.stages[place] is :done {
      notes.push(
        if at_risk.any(assumer => uses[place][assumer]) { "done, provisional" } else { "done" }
      )
    }

    knot = places.filter(other => firm[place][other] and firm[other][place])
    if knot.size > 1 {
      notes.push("work out {knot[0] + 1}–{knot[knot.size - 1] + 1} together")
    }

    assumed = places.filter(source => is_assumed_at(plan, place, source))
    if assumed.size > 0 {
      notes.push("assume {assumed.map(source => "{source + 1}").join(",")}")
    }

    if notes.size > 0 { text.add("[{notes.join(";")}]") }
  }

  text
}

fn model_assumptions(plan: Plan) -> Text {
  (table, places) = (plan.reordered, plan.reordered.tasks())
  uses = closure(table, (task, source, _) => not is_assumed_at(plan, task, source))
  labels = places.map(place => "{table.names[place]} ({place + 1})")
  var text = ""
  for assumer in places {
    if not places.any(source => is_unsettled_at(plan, assumer, source)) { continue }
    if text == "" { text.add("ASSUMPTIONS") }
    text.add("{labels[assumer]} begins on assumptions about:")
    for source in places {
      if is_unsettled_at(plan, assumer, source) and table.link(assumer, source) is some(link) {
        text.add("- {labels[source]}, a {link.strength.name} link")
      }
    }

    listed = places.filter(task => table.has_begun(task) or not table.has_begun(assumer))
    revisited = listed.filter(task => uses[task][assumer])
    text.add("If one proves wrong, revisit whichever of these have begun:")
    text.add(revisited.map(task => labels[task]).join(","))

    doubted = listed.filter(
      task => not revisited.has(task) and revisited.any(source => is_assumed_at(plan, task, source))
    )
    if doubted.size > 0 {
      text.add("Then check again what these tasks assumed about them:")
      text.add(doubted.map(task => labels[task]).join(","))
    }
  }

  text
}

fn model_caveats(plan: Plan) -> Text {
  places = plan.reordered.tasks()
  all = closure(plan.reordered, (_, _, _) => true)
  var text = ""
  for first in places {
    box = places.filter(other => all[first][other] and all[other][first])
    has_suggestion =
      box.any(a => not plan.reordered.has_begun(a) and box.any(b => is_assumed_at(plan, a, b)))
    if box[0] == first and box.size > 14 and has_suggestion {
      text.add("Box {first + 1}–{box[box.size - 1] + 1} has more than 14 tasks, ")
      text.add("so a better set of assumptions may exist.")
    }
  }

  text
}

fn is_assumed_at(plan: Plan, place: Size, source_place: Size) -> Bool {
  is_assumed(plan, plan.order[place], plan.order[source_place])
}

fn is_unsettled_at(plan: Plan, place: Size, source_place: Size) -> Bool {
  is_assumed_at(plan, place, source_place)
    and plan.reordered.assumption(place, source_place) != :held
}

fn expect_whole_plan(plan: Plan, width: Size, hides_done: Bool = false) {
  // Headings name no task, and aren't wrapped.
  for section in sections(plan, hides_done).filter(section => section is not :heading(_)) {
    expect lines(plan, section, width).filter(line => tui.display_width(line) > width) == []
  }

  hidden = if hides_done { plan.matrix.stages.count(stage => stage is :done) } else { 0 }
  note = match hidden {
    0 => ""
    1 => "1 done task is hidden."
    else => "{hidden} done tasks are hidden."
  }

  model = summary(plan)
    + note
    + model_now(plan)
    + model_order(plan, hides_done)
    + model_assumptions(plan)
    + model_caveats(plan)
  expect all_lines(plan, width, hides_done).join("").replace(" ", "") == model.replace(" ", "")
}

test "the words agree with a plain model, at any width" (seed: u16, width: u8) {
  var sample = random_matrix(1 + seed % 12, 2 + seed % 7, seed)
  sample.rename_task(0, "設計 and a name that's much too long for a narrow line")
  expect_whole_plan(Plan.of(sample), 10 + width)
}

test "the words agree with the model when work is under way too" (seed: u16, width: u8) {
  sample = in_progress(random_matrix(each(6, 18), 3 + seed % 7, seed), seed % 20, seed)
  expect_whole_plan(Plan.of(sample), 10 + width, hides_done: each(false, true))
}

test "with done tasks hidden, an open assumption still names all that it's about" {
  marks = "a:done b:done c:done d:begun ba1 bc1? cb3 dc2 ea1 fd1"
  expect worded(6, marks, hides_done: true) == """
    6 tasks, 1 box, 1 assumption
    3 done tasks are hidden.

    NOW
    Under way:
        d (5)
    Ready to begin:
        e (2)
    Ready to check:
      - b (3) about c (4)

    WORKING ORDER
      2. e
      5. d
      6. f

    ASSUMPTIONS
    b (3) begins on assumptions about:
      - c (4), a weak link
      If one proves wrong, revisit whichever of these have begun:
        b (3), c (4), d (5)

    """
}

test "only the working order's heading goes when all that's under it is done and hidden" {
  marks = "a:done b:done ab1= ba3 bc1? cb3"
  expect worded(3, marks, hides_done: each(false, true))
    .contains("Then check again what these tasks assumed about them:\n    a (1)\n")
  expect worded(2, "a:done b:done ab1= ba3", hides_done: true) == """
    2 tasks, 1 box, 0 assumptions
    2 done tasks are hidden.

    NOW
    Nothing is left to do.
    """
}

// These are the harms on either side, without a look at how the plan is laid out.
test "hiding loses no open assumption or task to revisit or check, and names no other done task" (
  seed: u16,
) {
  table = in_progress(random_matrix(12, 3 + seed % 9, seed), seed % 14, seed)
  plan = Plan.of(table)
  (whole, text) = (all_lines(plan, 500), all_lines(plan, 500, hides_done: true))
  uses = closure(table, (task, source, _) => not is_assumed(plan, task, source))
  var needed = table.tasks().filter(task => not table.is_done(task))
  for task in table.tasks() {
    for source in table.tasks().filter(source => table.assumption(task, source) == :open) {
      needed += [source] + table.tasks().filter(other => uses[other][task])
    }
  }

  for assumer in plan.unsettled.map(cell => cell.task) {
    at_stake = table.tasks().filter(task => table.has_begun(task) or not table.has_begun(assumer))
    revisited = at_stake.filter(task => uses[task][assumer])
    needed += at_stake.filter(task => revisited.any(source => is_assumed(plan, task, source)))
  }

  for task, name in table.names {
    number = plan.places[task] + 1
    is_named = text.any(line => line.contains("{name} ({number})") or line.contains(" {number}. "))
    expect is_named == needed.has(task)
  }

  for at, line in whole {
    if line.starts_with("  - ") { expect text.has(line) }
    if line.contains("revisit whichever") { expect text.has(whole[at + 1]) }
  }

  if not table.stages.has(:done) { expect text == whole }
}

// The plan's paragraphs, without the working order and the line that counts the hidden tasks.
fn beside_the_order(lines: [Text]) -> List<Text> {
  lines
    .filter(line => not line.ends_with(" hidden."))
    .split_where(line => line.is_empty())
    .map(paragraph => paragraph.join("\n"))
    .filter(paragraph => not paragraph.starts_with("WORKING ORDER"))
}

test "hiding changes no word of the plan outside the working order" (seed: u16, width: u8) {
  table = in_progress(random_matrix(each(6, 18), 3 + seed % 9, seed), seed % 20, seed)
  plan = Plan.of(table)
  expect beside_the_order(all_lines(plan, 10 + width, hides_done: true))
    == beside_the_order(all_lines(plan, 10 + width))
}

test "long lists of tasks are printed whole" {
  plan = Plan.of(random_matrix(26, 2, 1))
  expect plan.order.any(
    task => plan.unsettled_sources(task).size > 10 and plan.built_on(task).size > 20
  )
  expect plan.order.any(
    task => plan.unsettled_sources(task).size > 0 and plan.put_in_doubt_by(task).size > 15
  )
  expect_whole_plan(plan, each(12, 80, 500))
}

test "the plan for a box of more than 14 tasks ends by saying that a better set may exist" {
  (sample, heading, box) = each(
    (box_that_single_moves_miss(), "16 tasks, 1 box, 2 assumptions", "1–15"),
    (box_entered_in_a_good_order(), "16 tasks, 1 box, 3 assumptions", "1–16"),
  )
  printed = all_lines(Plan.of(sample), 80)
  expect printed[0] == heading
  expect printed.last_items(2).join("\n")
    == "\nBox {box} has more than 14 tasks, so a better set of assumptions may exist."
}

test "that's no longer said once the box's suggestions have all been taken up" {
  var sample = box_that_single_moves_miss()
  for task in Plan.of(sample).order { do_task(edit sample, task) }
  printed = all_lines(Plan.of(sample), 80)
  expect printed[0] == "16 tasks, 1 box, 2 assumptions"
    and not printed.any(line => line.starts_with("Box"))
}

test "that's said of each such box that has an assumption, in working order" {
  // Each ring is a box. The third has no link that can be guessed, and the last has just one.
  var sample = numbered_matrix(79), start = 0
  for (size, guessable) in [(17, 17), (14, 14), (16, 0), (15, 15), (17, 1)] {
    for at in 0..size {
      link = Link { strength: :weak, can_guess: at < guessable }
      sample.set_link(start + at, start + (at + 1) % size, link)
    }

    start += size
  }

  plan = Plan.of(sample)
  boxes =
    all_lines(plan, 80).filter(line => line.starts_with("Box ")).map(line => Text(line[4..11]))
  expect boxes == ["15–29", "46–62", "63–79"]
  expect_whole_plan(plan, each(30, 80))
}
