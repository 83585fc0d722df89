// What the keys that follow the work do to the table, and which keys are refused once it has begun.
// A command takes the plan of a table, and returns the table as it should be afterward.
part proofs/progress

import ./circles
import ./links { Cell }
import ./matrix { Assumption, Matrix, Stage }
import ./plan { Plan }
import ./states

// A number is that of the task that the refusal is about.
pub type Refusal =
  | not_begun(Size)
  | begun_already(Size)
  | done_already(Size)
  | cannot_guess(Size)
  | not_open
  | not_done(Size)
  | firmness_settled(Size)
  | knot_has_begun(Size)

// The links that become open assumptions if `task` begins, with the rest of its knot.
fn awaited(plan: Plan, task: Size) -> List<Cell> {
  require task < plan.matrix.size()
  claim every cell: Cell { result.has(cell) == is_awaited(plan, task, cell) }

  knot = plan.knot_of(task)
  var cells = List<Cell>()
  for earlier, member in knot {
    invariant every cell: Cell {
      cells.has(cell) == (is_awaited(plan, task, cell) and knot[..earlier].has(cell.task))
    }

    sources = plan.needs.sources[member]
    for at, source in sources {
      invariant every cell: Cell {
        cells.has(cell)
          == (is_awaited(plan, task, cell)
            and (knot[..earlier].has(cell.task)
              or (cell.task == member and sources[..at].has(cell.source))))
      }

      if not plan.matrix.is_done(source) and not plan.share_knot(task, source) {
        cells.push(Cell { task: member, source })
      }
    }
  }

  cells
}

spec fn is_awaited(plan: Plan, task: Size, cell: Cell) -> Bool {
  cell.task < plan.matrix.size()
    and cell.source < plan.matrix.size()
    and plan.matrix.link(cell.task, cell.source) is not none
    and plan.matrix.stages[cell.source] is not :done
    and states.share_knot(plan.firm, task, cell.task)
    and not states.share_knot(plan.firm, task, cell.source)
}

pub fn is_ready(plan: Plan, task: Size) -> Bool {
  not plan.matrix.has_begun(task) and awaited(plan, task).all(cell => plan.suggested.has(cell))
}

// How many assumptions `task` would begin on that the plan doesn't suggest.
pub fn unsuggested_count(plan: Plan, task: Size) -> Size {
  awaited(plan, task).count(cell => not plan.suggested.has(cell))
}

pub fn check_can_begin(plan: Plan, task: Size) fails Refusal {
  match plan.matrix.stages[task] {
    :not_begun => {}
    :begun => fail Refusal.begun_already(task)
    :done => fail Refusal.done_already(task)
  }

  firm = awaited(plan, task)
    .filter(cell => plan.matrix.link(cell.task, cell.source) is some(link) and not link.can_guess)
  if firm.min_by(cell => plan.places[cell.source]) is some(first) {
    fail Refusal.cannot_guess(first.source)
  }
}

pub fn begin(plan: Plan, task: Size) -> Matrix fails Refusal {
  claim if succeeds {
    is_safe_outcome(plan, result) and keeps_open(plan.matrix, result)
  }

  check_can_begin(plan, task)
  var matrix = plan.matrix
  set_stages(edit matrix, plan.knot_of(task), :begun)
  links.record(edit matrix, awaited(plan, task), :open)
  proof beginning_is_safe(plan, task, matrix)
  matrix
}

pub fn finish(plan: Plan, task: Size) -> Matrix fails Refusal {
  claim if succeeds {
    is_safe_outcome(plan, result) and keeps_open(plan.matrix, result)
  }

  match plan.matrix.stages[task] {
    :not_begun => fail Refusal.not_begun(task)
    :begun => {}
    :done => fail Refusal.done_already(task)
  }

  var matrix = plan.matrix
  set_stages(edit matrix, plan.knot_of(task), :done)
  matrix
}

// Records that the open assumption in this cell held.
pub fn hold(plan: Plan, cell: Cell) -> Matrix fails Refusal {
  claim if succeeds { is_safe_outcome(plan, result) }
  claim if succeeds {
    every other: Cell {
      if links.is_open(plan.matrix, other) and other != cell { links.is_open(result, other) }
    }
  }

  if plan.matrix.assumption(cell.task, cell.source) != :open { fail Refusal.not_open }
  if not plan.matrix.is_done(cell.source) { fail Refusal.not_done(cell.source) }
  var matrix = plan.matrix
  links.record(edit matrix, [cell], :held)
  matrix
}

pub fn check_can_take_back(plan: Plan, task: Size) fails Refusal {
  if not plan.matrix.has_begun(task) { fail Refusal.not_begun(task) }
}

pub fn take_back(plan: Plan, task: Size) -> Matrix fails Refusal {
  claim if succeeds {
    links.have_same_marks(plan.matrix, result) and not result.has_begun(task)
  }

  claim if succeeds and suggests_nothing_begun(plan) { is_safe_outcome(plan, result) }
  claim if succeeds {
    every cell: Cell {
      if links.is_open(plan.matrix, cell) and not plan.is_built_on(cell.task, task) {
        links.is_open(result, cell)
      }
    }
  }

  check_can_take_back(plan, task)
  dropped = plan.recorded.filter(cell => plan.is_built_on(cell.task, task))
  reopened = plan.recorded.filter(
    cell => plan.is_built_on(cell.source, task) and not plan.is_built_on(cell.task, task)
  )
  var matrix = plan.matrix
  set_stages(edit matrix, plan.built_on(task), :not_begun)
  links.record(edit matrix, dropped, none)
  links.record(edit matrix, reopened, :open)
  prove every cell: Cell {
    dropped.has(cell)
      == (links.is_recorded(plan.matrix, cell) and plan.is_built_on(cell.task, task))
  }

  prove every cell: Cell {
    reopened.has(cell)
      == (links.is_recorded(plan.matrix, cell)
        and plan.is_built_on(cell.source, task)
        and not plan.is_built_on(cell.task, task))
  }

  prove is_taken_back(plan, task, matrix)
  proof taking_back_is_safe(plan, task, matrix)
  matrix
}

// A task that has begun has gone without whatever it's now found to need, even if that's done.
pub fn assumption_for_new_link(plan: Plan, cell: Cell) -> Assumption? {
  if plan.matrix.has_begun(cell.task) and not plan.share_knot(cell.task, cell.source) {
    :open
  } else {
    none
  }
}

pub fn check_can_toggle_guessable(plan: Plan, task: Size) fails Refusal {
  if plan.matrix.has_begun(task) { fail Refusal.firmness_settled(task) }
}

// A knot that has begun stays whole as long as other firm links lead to this link's source.
pub fn check_can_clear(plan: Plan, cell: Cell) fails Refusal {
  if cell.task == cell.source
      or not plan.matrix.has_begun(cell.task)
      or not plan.share_knot(cell.task, cell.source) {
    return
  }

  var cleared = copy plan.matrix
  cleared.set_link(cell.task, cell.source, none)
  if not links.firm(cleared).reach(cell.task)[cell.source] {
    fail Refusal.knot_has_begun(cell.task)
  }
}

pub fn check_can_remove(plan: Plan, task: Size) fails Refusal {
  if plan.matrix.has_begun(task) and plan.knot_of(task).size > 1 {
    fail Refusal.knot_has_begun(task)
  }
}

fn set_stages(edit matrix: Matrix, tasks: [Size], stage: Stage) {
  claim matrix.names == old matrix.names and identical(matrix.rows, old matrix.rows)
  claim every task, now in matrix.stages {
    now == if tasks.has(task) { stage } else { (old matrix).stages[task] }
  }

  for task in tasks { matrix.set_stage(task, stage) }
}

// No mark has changed, and all that the work relies on is still accounted for.
spec fn is_safe_outcome(plan: Plan, after: Matrix) -> Bool {
  links.have_same_marks(plan.matrix, after)
    and if states.is_accounted_for(plan.matrix, plan.firm) {
      states.is_accounted_for(after, plan.firm)
    }
}

// This holds because tasks can't have used one another's real results in a circle.
spec fn suggests_nothing_begun(plan: Plan) -> Bool {
  every cell in plan.suggested { plan.matrix.stages[cell.task] is :not_begun }
}

pub spec fn keeps_open(before: Matrix, after: Matrix) -> Bool {
  every cell: Cell {
    if links.is_open(before, cell) { links.is_open(after, cell) }
  }
}
