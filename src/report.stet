// The plan in words. It comes in sections, so that a screen only has to word those that it shows.
import extra/tui
import ./links { Cell }
import ./plan { Plan, Span }
import ./progress
import ./sequence { max_exact_size }

pub type Section =
  | heading(Text)
  | tasks(List<Size>)
  | check(Cell)
  | order_entry(place: Size, bracket: Char)
  | assumptions_of(task: Size)
  | caveat(box: Span)

// `hides_done` leaves the done tasks out of the working order, and of nothing else.
pub fn sections(plan: Plan, hides_done: Bool = false) -> List<Section> {
  var all: List<Section> = [:heading(summary(plan))]
  if hidden_tasks_phrase(plan, hides_done) is some(words) { all.push(:heading("{words}.")) }
  all + now_sections(plan) + order_sections(plan, hides_done) + assumption_sections(plan)
}

// Hiding changes no entry under "Ready to check" or ASSUMPTIONS. `lines` isn't told what's hidden,
// so it words them the same too.
pub proof fn hiding_keeps_warnings(plan: Plan) {
  claim if sections(plan, true) returns hidden and sections(plan, false) returns whole {
    warnings_in(hidden) == warnings_in(whole)
  }
}

spec fn warnings_in(all: [Section]) -> [Section] {
  all.filter(section => section is not :heading(_) | :order_entry(_, _))
}

fn now_sections(plan: Plan) -> List<Section> {
  if not plan.order.any(task => plan.matrix.has_begun(task)) { return [] }
  var all = List<Section>()
  under_way = plan.order.filter(task => plan.matrix.stages[task] is :begun)
  if not under_way.is_empty() { all += [Section.heading("Under way:"), :tasks(under_way)] }

  ready = plan.order.filter(task => progress.is_ready(plan, task))
  if not ready.is_empty() { all += [Section.heading("Ready to begin:"), :tasks(ready)] }

  checks = ready_checks(plan)
  if not checks.is_empty() { all.push(:heading("Ready to check:")) }
  for cell in checks.sorted_by(cell => (plan.places[cell.task], plan.places[cell.source])) {
    all.push(:check(cell))
  }

  if all.is_empty() { all.push(:heading("Nothing is left to do.")) }
  [Section.heading(""), :heading("NOW")] + all
}

// No suggestion is about a done task, so these are all open assumptions.
pub fn ready_checks(plan: Plan) -> List<Cell> {
  plan.unsettled.keys().filter(cell => plan.matrix.is_done(cell.source))
}

fn order_sections(plan: Plan, hides_done: Bool) -> List<Section> {
  claim warnings_in(result).is_empty()

  (shown, boxes) = (plan.shown_tasks(hides_done), plan.shown_boxes(hides_done))
  if shown.is_empty() { return [] }
  var all: List<Section> = [:heading(""), :heading("WORKING ORDER")]
  for row, task in shown {
    all.push(:order_entry(plan.places[task], bracket_at(row, boxes)))
  }

  all
}

fn assumption_sections(plan: Plan) -> List<Section> {
  if plan.unsettled.is_empty() { return [] }
  var all: List<Section> = [:heading(""), :heading("ASSUMPTIONS")]
  assumers = Set.of(plan.unsettled.map(cell => cell.task))
  for task in plan.order {
    if assumers.has(task) { all.push(:assumptions_of(task)) }
  }

  for box in plan.box_spans() {
    has_suggestion = plan.suggested.any(cell => box.has(plan.places[cell.task]))
    if box.end - box.start > max_exact_size and has_suggestion { all.push(:caveat(box)) }
  }

  all
}

pub fn summary(plan: Plan) -> Text {
  tasks = plan.order.size.with_noun("task", "tasks")
  boxes = plan.box_spans().size.with_noun("box", "boxes")
  "{tasks}, {boxes}, {plan.unsettled.size.with_noun("assumption", "assumptions")}"
}

// Says how many tasks are hidden, if any are.
pub fn hidden_tasks_phrase(plan: Plan, hides_done: Bool) -> Text? {
  count = plan.order.size - plan.shown_tasks(hides_done).size
  if count == 0 { return none }
  "{count.with_noun("done task is", "done tasks are")} hidden"
}

pub fn lines(plan: Plan, section: Section, width: Size) -> List<Text> {
  match section {
    :heading(text) => [text]
    :tasks(tasks) => task_list(plan, tasks, width)
    :check(cell) =>
      hanging("  - ", "{cited(plan, cell.task)} about {cited(plan, cell.source)}", width)
    :order_entry(place, bracket) => order_entry_lines(plan, place, bracket, width)
    :assumptions_of(task) => assumption_lines(plan, task, width)
    :caveat(box) => hanging("", caveat(box), width)
  }
}

fn caveat(box: Span) -> Text {
  "Box {box.start + 1}–{box.end} has more than {max_exact_size} tasks, "
    + "so a better set of assumptions may exist."
}

fn order_entry_lines(plan: Plan, place: Size, bracket: Char, width: Size) -> List<Text> {
  task = plan.order[place]
  var notes = List<Text>()
  if plan.matrix.is_done(task) {
    notes.push(if plan.is_provisional(task) { "done, provisional" } else { "done" })
  }

  if plan.knot_spans().first_where(span => span.has(place)) is some(knot) {
    notes.push("work out {knot.start + 1}–{knot.end} together")
  }

  // An assumption that held is still why the task can come before its source.
  assumed = plan.needs.sources[task].filter(source => plan.is_assumed(task, source))
  numbers = assumed.map(source => plan.places[source] + 1).sorted().map(number => "{number}")
  if not numbers.is_empty() { notes.push("assume {numbers.join(", ")}") }

  number = "{place + 1}".pad_start("{plan.order.size}".size)
  remark = if notes.is_empty() { "" } else { "  [{notes.join("; ")}]" }
  hanging("{bracket} {number}. ", "{plan.matrix.names[task]}{remark}", width)
}

fn bracket_at(row: Size, boxes: [Span]) -> Char {
  box = boxes.first_where(span => span.has(row)) else return ' '
  if row == box.start { '┌' } else if row + 1 == box.end { '└' } else { '│' }
}

fn assumption_lines(plan: Plan, task: Size, width: Size) -> List<Text> {
  var all = hanging("", "{cited(plan, task)} begins on assumptions about:", width)
  for source in plan.unsettled_sources(task) {
    link = plan.matrix.link(task, source) else panic("only a link is assumed")
    all += hanging("  - ", "{cited(plan, source)}, a {link.strength.name} link", width)
  }

  all += hanging("  ", "If one proves wrong, revisit whichever of these have begun:", width)
  all += task_list(plan, plan.built_on(task), width)
  doubted = plan.put_in_doubt_by(task)
  if not doubted.is_empty() {
    all += hanging("  ", "Then check again what these tasks assumed about them:", width)
    all += task_list(plan, doubted, width)
  }

  all + [Text()]
}

// The task's name, with its number in the working order.
fn cited(plan: Plan, task: Size) -> Text { "{plan.matrix.names[task]} ({plan.places[task] + 1})" }

// Breaks lines between tasks, and inside a name only if it's too long for a line of its own.
fn task_list(plan: Plan, tasks: [Size], width: Size) -> List<Text> {
  indent = "    "
  var filled = List<Text>()
  for at, task in tasks {
    item = cited(plan, task) + if at + 1 < tasks.size { "," } else { "" }
    if edit filled.last() is some(line) and tui.display_width("{indent}{line} {item}") <= width {
      line.add(" {item}")
    } else {
      filled.push(item)
    }
  }

  filled.flat_map(line => hanging(indent, line, width))
}

// Wraps the text after `lead`, and indents its later lines to match.
fn hanging(lead: Str, text: Str, width: Size) -> List<Text> {
  indent = tui.display_width(lead)
  var wrapped = List<Text>()
  for at, runs in tui.wrap([tui.Run { text }], max(width - indent, 1)) {
    start = if at == 0 { Text(lead) } else { " ".repeat(indent) }
    wrapped.push(start + runs.map(run => run.text).join("").trim_end())
  }

  wrapped
}
