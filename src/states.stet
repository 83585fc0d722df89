// Which stages and assumptions a table can have. The keys make no others, and a file mustn't.
part proofs/states

import ./circles { Group, Needs }
import ./links
import ./matrix { Matrix }

// Whether each task depends on the other by links that can't be guessed.
pub spec fn share_knot(firm: Needs, a: Int, b: Int) -> Bool {
  firm.depends(a, b) and firm.depends(b, a)
}

// Whatever a begun or done task relies on is done, or is on record as an open assumption, or is in
// its knot and just as far along. `firm` has the table's links that can't be guessed.
pub spec fn is_accounted_for(matrix: Matrix, firm: Needs) -> Bool {
  every task in 0..matrix.size() {
    every source in 0..matrix.size() { is_cell_accounted_for(matrix, firm, task, source) }
  }
}

pub spec fn is_cell_accounted_for(matrix: Matrix, firm: Needs, task: Size, source: Size) -> Bool {
  task < matrix.size()
    and source < matrix.size()
    and if share_knot(firm, task, source) {
      matrix.stages[task] == matrix.stages[source]
    } else {
      matrix.stages[task] is :not_begun
        or matrix.link(task, source) is none
        or matrix.stages[source] is :done
        or matrix.assumption(task, source) == :open
    }
}

pub table Problem | message: Str {
  ahead_of_knot   | "is worked out together with this task, so it has to be just as far along"
  assumed_in_knot | "is worked out together with this task, so it can't be assumed"
  assumed_early   | "can't be assumed by a task that hasn't begun"
  not_done        | "isn't done, so this task's link on it has to be an open assumption"
  circular        | "is built on this task's results, so it can't have been done first"
}

// The problem's message follows the name of `source`.
pub data Fault { task: Size, source: Size, problem: Problem }

// The first cell, in reading order, that the keys couldn't have made.
pub fn first_fault(matrix: Matrix) -> Fault? {
  claim if result is none {
    every firm: Needs {
      if links.are_firm(firm, matrix) { is_accounted_for(matrix, firm) }
    }
  }

  is_untouched = matrix.tasks().all(task => not matrix.has_begun(task))
  if is_untouched and links.recorded(matrix, links.all(matrix)).is_empty() { return none }

  firm = links.firm(matrix)
  knots = firm.groups()
  circles_left = links.kept(matrix, Set()).groups()
  for task in 0..matrix.size() {
    for source in 0..matrix.size() {
      invariant every earlier in 0..source { is_checked(matrix, knots, task, earlier) }

      found = if knots[task] == knots[source] {
        problem_in_knot(matrix, task, source)
      } else {
        problem_with_source(
          matrix,
          task,
          source,
          is_in_circle: circles_left[task] == circles_left[source],
        )
      }

      if found is some(problem) { return Fault { task, source, problem } }
    }
  }

  proof checks_suffice(matrix, firm, knots)
  none
}

fn problem_in_knot(matrix: Matrix, task: Size, other: Size) -> Problem? {
  if Int(matrix.stages[task]) > Int(matrix.stages[other]) { return :ahead_of_knot }
  if matrix.assumption(task, other) is not none { :assumed_in_knot } else { none }
}

fn problem_with_source(matrix: Matrix, task: Size, source: Size, is_in_circle: Bool) -> Problem? {
  link = try matrix.link(task, source)
  if not matrix.has_begun(task) {
    return if link.assumption is none { none } else { :assumed_early }
  }

  if link.assumption == :open { return none }
  if not matrix.is_done(source) { return :not_done }
  if link.assumption is none and is_in_circle { :circular } else { none }
}
