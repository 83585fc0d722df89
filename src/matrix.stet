// The square table that the coordinator fills in. Tasks are numbered in the order they were
// entered, and a task's row says how much it relies on the task of each column.
import unicode

pub table Strength | digit: Char {
  weak             | '1'
  medium           | '2'
  strong           | '3'
}

// How far a task has come, and what a file has on its diagonal.
pub table Stage | word: Str {
  not_begun     | ""
  begun         | "begun"
  done          | "done"
}

// An assumption that a task has made. One that's only suggested belongs to the plan.
pub table Assumption | sign: Str {
  open               | "?"
  held               | "="
}

pub data Link { strength: Strength, can_guess: Bool = true, assumption: Assumption? = none }
  where can_guess or assumption is none

// How a link is written in a file.
pub fn Link.mark(self) -> Text {
  "{@strength.digit}{if @can_guess { @assumption?.sign else "" } else { "!" }}"
}

pub table NameProblem | message: Str {
  blank               | "a task needs a name"
  unprintable         | "a name can't have line breaks or control characters"
  taken               | "another task has that name"
}

// Rows are shared between copies, so keeping a version for undo costs only the rows that changed.
pub type Matrix {
  pub readonly names: List<Text> = [],
  pub readonly stages: List<Stage> = [],
  pub readonly rows: List<Frozen<List<Link?>>> = [],
}
  // The table is square, and no task relies on itself.
  claim @rows.size == @names.size and @stages.size == @names.size
  claim every task, row in @rows { row.size == @names.size and row[task] is none }

pub fn Matrix.new() -> Matrix { Matrix {} }

pub fn Matrix.size(self) -> Size { @names.size }

// How much `task` relies on `source`, if it does.
pub fn Matrix.link(self, task: Size, source: Size) -> Link? {
  require task < @size(), source < @size()

  @rows[task][source]
}

// What's on record in this cell, if it has a link.
pub fn Matrix.assumption(self, task: Size, source: Size) -> Assumption? {
  require task < @size(), source < @size()

  link = try @link(task, source)
  link.assumption
}

// A task that's done has begun too.
pub fn Matrix.has_begun(self, task: Size) -> Bool { @stages[task] is not :not_begun }

pub fn Matrix.is_done(self, task: Size) -> Bool { @stages[task] is :done }

// A task is shown unless it's hidden, even if it has scrolled off the screen.
pub fn Matrix.is_shown(self, task: Size, hides_done: Bool) -> Bool {
  not (hides_done and @is_done(task))
}

pub fn Matrix.set_stage(edit self, task: Size, stage: Stage) {
  require task < @size()

  @stages[task] = stage
}

pub fn Matrix.set_link(edit self, task: Size, source: Size, link: Link?) {
  require task < @size(), source < @size(), task != source
  claim @names == old @names and @stages == old @stages
  claim every a in 0..@size() {
    every b in 0..@size() {
      @link(a, b) == if a == task and b == source { link } else { (old self).link(a, b) }
    }
  }

  @rows[task].edit_value(row => { row[source] = link })
}

// Adds a task at the end, with no links, and not begun.
pub fn Matrix.add_task(edit self, typed: Str) fails NameProblem {
  claim if fails { identical(self, old self) } else { @size() == (old self).size() + 1 }
  claim (old @names).is_prefix_of(@names)
  claim if succeeds { @stages == old @stages + [Stage.not_begun] }
  claim every a in 0..@size() {
    every b in 0..@size() {
      @link(a, b) == if max(a, b) < (old self).size() { (old self).link(a, b) } else { none }
    }
  }

  @names.push(@free_name(typed, owner: none))
  @stages.push(:not_begun)
  @rows = @rows.map(row => Frozen.of(row.value + [none]))
  @rows.push(Frozen.of(List<Link?>.filled(@names.size, none)))
}

pub fn Matrix.rename_task(edit self, task: Size, typed: Str) fails NameProblem {
  require task < @size()
  claim @rows == old @rows and @stages == old @stages
  claim if succeeds { @names[task] == unicode.trim(typed) }
  claim every other, name in @names { (other == task and succeeds) or name == (old @names)[other] }

  @names[task] = @free_name(typed, owner: task)
}

// Returns the name without its outer spaces, if no task but `owner` has one that reads the same.
fn Matrix.free_name(self, typed: Str, owner: Size?) -> Text fails NameProblem {
  name = unicode.trim(typed)
  if name.chars.all(char => char.is_space() or unicode.is_default_ignorable(char)) {
    fail NameProblem.blank
  }

  if name.chars.any(char => char.is_unsafe_to_print()) { fail NameProblem.unprintable }

  key = unicode.name_key(name)
  for task, other in @names {
    if owner != task and unicode.name_key(other) == key { fail NameProblem.taken }
  }

  name
}

// The table of just these tasks, with its rows and its columns both in this order.
pub fn Matrix.select(self, tasks: [Size]) -> Matrix {
  require tasks.all(task => task < @size())
  claim result.size() == tasks.size
  claim every row, task in tasks {
    result.names[row] == @names[task] and result.stages[row] == @stages[task]
  }

  claim every row, task in tasks {
    every column, source in tasks { result.link(row, column) == @link(task, source) }
  }

  Matrix {
    names: tasks.map(task => @names[task]),
    stages: tasks.map(task => @stages[task]),
    rows: tasks.map(task => Frozen.of(tasks.map(source => @link(task, source)))),
  }
}

pub fn Matrix.remove_task(edit self, removed: Size) {
  require removed < @size()
  claim @size() == (old self).size() - 1
  claim every a in 0..@size() {
    @names[a] == (old @names)[before_removal(a, removed)] and every b in 0..@size() {
      @link(a, b) == (old self).link(before_removal(a, removed), before_removal(b, removed))
    }
  }

  claim every a, stage in @stages { stage == (old @stages)[before_removal(a, removed)] }

  var others = @tasks()
  _ = others.remove(removed)
  self = @select(others)
}

// The number that a task had before another was removed.
spec fn before_removal(task: Int, removed: Int) -> Int {
  if task < removed { task } else { task + 1 }
}

pub fn Matrix.tasks(self) -> List<Size> { List.filled_by(@size(), task => task) }
