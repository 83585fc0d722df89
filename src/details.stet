// The lines below the table: how many tasks are hidden, and then two about the cell under the
// cursor, a question or a refusal.
import extra/tui
import ./links { Cell }
import ./matrix { Matrix }
import ./plan { Plan }
import ./progress { Refusal }
import ./report

// Counts the checks too, since an assumption that's ready to check is always in a hidden column.
pub fn hidden_note(plan: Plan, hides_done: Bool) -> Text? {
  hidden = try report.hidden_tasks_phrase(plan, hides_done)
  checks = report.ready_checks(plan).size
  if checks == 0 { return "{hidden}." }
  "{hidden}, with {checks.with_noun("assumption", "assumptions")} to check."
}

// What a cell of the table says, and then what the plan makes of it. `is_reordered` says how the
// rows on the screen are numbered.
pub fn describe(plan: Plan, cell: Cell, is_reordered: Bool, width: Size) -> (Text, Text) {
  (task, source) = (plan.matrix.names[cell.task], plan.matrix.names[cell.source])
  (place, source_place) = (plan.places[cell.task], plan.places[cell.source])
  if cell.task == cell.source {
    return (
      with_name(width, task, name => "{name} is number {place + 1} in the working order."),
      company(plan, place, is_reordered),
    )
  }

  link = plan.matrix.link(cell.task, cell.source) else {
    question = with_names(width, task, source, (a, b) => "Does {a} rely on {b}?")
    return (question, "If so, press 1, 2 or 3 to say how strongly.")
  }

  outcome = if link.assumption == :open {
    tasks = plan.built_on(cell.task).size.with_noun("task", "tasks")
    advice = if plan.matrix.is_done(cell.source) {
      "Press c if it held."
    } else {
      "It's assumed for now."
    }

    "{advice} If it's wrong, revisit the {tasks} marked ↺."
  } else if link.assumption == :held {
    "It was assumed, and the assumption held."
  } else if plan.suggested.has(cell) {
    // Some of the marks may be out of sight. There are at least two, since the source has one.
    count = plan.built_on(cell.task).size
    "Assume it. If it's wrong, revisit the {count} tasks marked ↺. The plan lists them."
  } else if plan.knot_spans().any(knot => knot.has(place) and knot.has(source_place)) {
    "No guess can open their circle, so they're worked out together."
  } else if link.can_guess {
    "That is done first, so nothing has to be guessed."
  } else {
    "It's impossible to guess, so that is done first."
  }

  (with_names(width, task, source, (a, b) => "{a} relies on {b} ({link.strength.name})."), outcome)
}

fn company(plan: Plan, place: Size, is_reordered: Bool) -> Text {
  box = plan.box_spans().first_where(span => span.has(place)) else return "It's in no circle."
  others = (box.end - box.start - 1).with_noun("other task", "other tasks")
  knot = plan.knot_spans().first_where(span => span.has(place))
    else return "It shares a box with {others}."
  rows = if is_reordered {
    "{knot.start + 1}–{knot.end}"
  } else {
    plan.order[knot.start..knot.end].sorted().map(task => "{task + 1}").join(", ")
  }

  "It shares a box with {others}. Work out {rows} together."
}

// What's asked before a command on the cursor's task. `keys` goes on the screen's last line.
pub table Question | keys: Str               | answers: Str {
  delete           | "y delete  Esc keep"    | "y deletes it, any other key keeps it."
  begin            | "y begin  Esc wait"     | "y begins it, any other key doesn't."
  take_back        | "y take back  Esc keep" | "y takes it back, any other key keeps it."
}

// How to answer goes on the second line if it doesn't fit on the first.
pub fn ask(plan: Plan, question: Question, task: Size, width: Size) -> (Text, Text) {
  (verb, stakes) = match question {
    :delete => ("Delete", links_lost(plan.matrix, task))
    :begin => ("Begin", assumptions_made(plan, task))
    :take_back => ("Take back", others_taken_back(plan, task))
  }

  asked = with_name(width, plan.matrix.names[task], name => "{verb} {name}{stakes}?")
  whole = "{asked} {question.answers}"
  if tui.display_width(whole) <= width { (whole, "") } else { (asked, question.answers) }
}

fn links_lost(matrix: Matrix, task: Size) -> Text {
  in_row = matrix.tasks().count(other => matrix.link(task, other) is not none)
  in_column = matrix.tasks().count(other => matrix.link(other, task) is not none)
  count = in_row + in_column
  if count == 0 { "" } else { " and its {count.with_noun("link", "links")}" }
}

fn assumptions_made(plan: Plan, task: Size) -> Text {
  count = progress.unsuggested_count(plan, task)
  " on {count.with_noun("assumption", "assumptions")} that the plan doesn't suggest"
}

fn others_taken_back(plan: Plan, task: Size) -> Text {
  count = plan.built_on(task).size - 1
  if count == 0 { "" } else { " and {count.with_noun("task", "tasks")} built on it" }
}

// Why a key was refused, and what to do about it.
pub fn refusal_reason(matrix: Matrix, refusal: Refusal, width: Size) -> (Text, Text) {
  (task, fact, advice) = match refusal {
    :not_begun(task) => (task, "hasn't begun.", "Press s to begin it.")
    :begun_already(task) => (task, "has already begun.", "Press f when it's done.")
    :done_already(task) => (task, "is already done.", "Press w to take it back.")
    :not_open => return ("There's no open assumption in this cell.", "An open one looks like \{1}.")
    :not_done(source) =>
      (source, "isn't done yet.", "An assumption can only be checked against a finished result.")
    :firmness_settled(task) =>
      (task, "has begun.", "What it can guess is settled, unless you press w to take it back.")
    :knot_has_begun(task) => (
      task,
      "began together with other tasks.",
      "They can't be parted or deleted until you press w to take them back.",
    )
    :cannot_guess(source) => (
      source,
      "has to be done first.",
      "The link on it is impossible to guess, so this task can't begin yet.",
    )
  }

  (with_name(width, matrix.names[task], name => "{name} {fact}"), advice)
}

// Shortens the name until the sentence fits.
fn with_name(width: Size, name: Str, sentence: fn(Str) -> Text) -> Text {
  sentence(tui.truncate(name, max(width - tui.display_width(sentence("")), 0)))
}

// Shortens the two names, the longer one first, until the sentence fits.
fn with_names(width: Size, first: Str, second: Str, sentence: fn(Str, Str) -> Text) -> Text {
  room = max(width - tui.display_width(sentence("", "")), 0)
  short_first = tui.truncate(first, max(room - tui.display_width(second), room / 2))
  sentence(short_first, tui.truncate(second, room - tui.display_width(short_first)))
}
