// Why beginning a task, or taking one back, leaves nothing that the work relies on unaccounted for.
part of progress

// Whether `after` is the plan's table, with the knot of `task` begun.
spec fn is_begun(plan: Plan, task: Size, after: Matrix) -> Bool {
  task < plan.matrix.size()
    and after.size() == plan.matrix.size()
    and every user in 0..after.size() {
      after.stages[user]
          == (if states.share_knot(plan.firm, task, user) {
            :begun
          } else {
            plan.matrix.stages[user]
          })
        and every source in 0..after.size() {
          if is_awaited(plan, task, Cell { task: user, source })
              or plan.matrix.assumption(user, source) == :open {
            after.assumption(user, source) == :open
          }
        }
    }
}

proof fn beginning_is_safe(plan: Plan, task: Size, after: Matrix) {
  require is_begun(plan, task, after), links.have_same_marks(plan.matrix, after)
  require not plan.matrix.has_begun(task)
  claim is_safe_outcome(plan, after)
}

// Whether `after` is the plan's table, with `task` and all that's built on it taken back.
spec fn is_taken_back(plan: Plan, task: Size, after: Matrix) -> Bool {
  task < plan.matrix.size()
    and after.size() == plan.matrix.size()
    and every user in 0..after.size() {
      if plan.is_built_on(user, task) {
        after.stages[user] is :not_begun
      } else {
        after.stages[user] == plan.matrix.stages[user] and every source in 0..after.size() {
          if plan.matrix.assumption(user, source) is some(had)
              and (had is :open or plan.is_built_on(source, task)) {
            after.assumption(user, source) == :open
          }
        }
      }
    }
}

proof fn taking_back_is_safe(plan: Plan, task: Size, after: Matrix) {
  require is_taken_back(plan, task, after), links.have_same_marks(plan.matrix, after)
  require plan.matrix.has_begun(task)
  claim if suggests_nothing_begun(plan) { is_safe_outcome(plan, after) }

  if suggests_nothing_begun(plan) and states.is_accounted_for(plan.matrix, plan.firm) {
    prove every user in 0..after.size() {
      every source in 0..after.size() {
        states.is_cell_accounted_for(after, plan.firm, user, source)
      }
    } by {
      cell_stays_accounted_for(plan, task, after, user, source)
    }
  }
}

proof fn cell_stays_accounted_for(plan: Plan, task: Size, after: Matrix, user: Size, source: Size) {
  require is_taken_back(plan, task, after), links.have_same_marks(plan.matrix, after)
  require suggests_nothing_begun(plan),
    plan.matrix.has_begun(task),
    user < after.size(),
    source < after.size()
  require states.is_cell_accounted_for(plan.matrix, plan.firm, user, source)
  claim states.is_cell_accounted_for(after, plan.firm, user, source)

  if states.share_knot(plan.firm, user, source) {
    circles.more_links_depend(plan.firm, plan.kept)
    circles.depends_through(plan.kept, user, source, task)
  } else if plan.matrix.has_begun(user)
      and plan.matrix.link(user, source) is some(link)
      and link.assumption is none
      and plan.matrix.is_done(source) {
    circles.link_depends(plan.kept, user, source)
  }
}
