// All that follows from a table: its boxes, the assumptions and the working order.
part proofs/plan

import ./assumptions
import ./circles { Group, Needs }
import ./links { Cell }
import ./matrix { Matrix }
import ./proposal

// Tasks go by their numbers in `matrix`. A place is a position in the working order.
pub type Plan {
  pub readonly matrix: Matrix,
  pub readonly order: List<Size>,   // the task at each place
  pub readonly places: List<Size>,  // the place of each task
  pub readonly reordered: Matrix,
  pub readonly assumed: Set<Cell>,
  needs: Needs,
  firm: Needs,
  kept: Needs,
  boxes: List<Group>,
  steps: List<Group>,      // Tasks with the same step are worked out together.
  uses: List<List<Bool>>,  // whether one task is built on the real results of another
}
  claim links.are_all(@needs, @matrix) and links.are_firm(@firm, @matrix)
  claim links.are_kept(@kept, @matrix, @assumed) and circles.is_closure(@kept, @uses)
  claim @boxes.size == @matrix.size() and @steps.size == @matrix.size()

  // The order has each task once.
  claim @order.size == @matrix.size() and @places.size == @matrix.size()
  claim every place, task in @order { task < @places.size and @places[task] == place }
  claim every task, place in @places { place < @order.size and @order[place] == task }

  // Two tasks share a box exactly when each depends on the other, and no other task is between
  // them.
  claim every a, box in @boxes {
    every b, other in @boxes {
      (box == other) == (@needs.depends(a, b) and @needs.depends(b, a))
    }
  }
  claim every place, task in @order {
    every later in place..@order.size { @boxes[task] <= @boxes[@order[later]] }
  }

  // Reordering never changes who depends on whom.
  claim @reordered.size() == @matrix.size()
  claim every task, row in @places {
    @reordered.names[row] == @matrix.names[task] and every source, column in @places {
      @reordered.link(row, column) == @matrix.link(task, source)
    }
  }

  // A link that's impossible to guess is never assumed.
  claim every cell in @assumed { assumptions.is_guessable(@matrix, cell) }

  // No assumption can be dropped, or traded for weaker ones.
  claim every cell in @assumed { assumptions.is_needed(@matrix, @assumed, @firm, cell) }

  // Nobody is asked to assume a result that's there already, or that's from another box.
  claim every cell in @assumed {
    @places[cell.task] < @places[cell.source] and @boxes[cell.task] == @boxes[cell.source]
  }

  // What a task needs comes earlier, or is assumed, or is worked out together with it.
  claim every task, place in @places {
    every source, source_place in @places {
      @matrix.link(task, source) is none
        or source_place < place
        or @assumed.has(Cell { task, source })
        or @steps[task] == @steps[source]
    }
  }

  // Tasks are worked out together exactly when links that can't be guessed tie them in a circle.
  claim every a, step in @steps {
    every b, other in @steps {
      (step == other) == (@firm.depends(a, b) and @firm.depends(b, a))
    }
  }
  claim keeps_together(@order, @steps)

pub fn Plan.of(matrix: Matrix) -> Plan {
  claim result.matrix == matrix

  needs = links.all(matrix)
  boxes = needs.groups()
  proposed = proposal.order_for(matrix, boxes)
  assumptions.Choice { assumed, kept, firm } = assumptions.choose(matrix, proposed)
  steps = kept.groups()
  order = sorted_tasks(boxes, steps)
  places = assumptions.places_in(order)
  reordered = matrix.select(order)
  uses = List.filled_by(matrix.size(), task => kept.reach(task))
  prove every task in 0..matrix.size() {
    every source in 0..matrix.size() {
      if kept.sources[task].has(source) {
        boxes[source] <= boxes[task] and steps[source] <= steps[task]
      }
    }
  } by {
    circles.link_depends(needs, task, source)
  }

  proof circles.more_links_depend(firm, kept)
  proof circles.more_links_depend(kept, needs)
  proof steps_stay_together(order, boxes, steps)
  prove every cell in assumed {
    boxes[cell.task] == boxes[cell.source] and steps[cell.task] < steps[cell.source]
  } by {
    prove assumptions.has_kept_links(kept, matrix, assumed, assumptions.level(matrix, cell))
    prove kept.depends(cell.source, cell.task) and not firm.depends(cell.task, cell.source)
    circles.link_depends(needs, cell.task, cell.source)
  }

  Plan { matrix, order, places, reordered, assumed, needs, firm, kept, boxes, steps, uses }
}

fn sorted_tasks(boxes: [Group], steps: [Group]) -> List<Size> {
  require boxes.size == steps.size
  claim assumptions.is_ordering(result) and result.size == boxes.size
  claim every place, task in result {
    every later in place..result.size {
      (boxes[task], steps[task]) <= (boxes[result[later]], steps[result[later]])
    }
  }

  tasks = List<Size>.filled_by(boxes.size, task => task)
  tasks.sorted_by(task => (boxes[task], steps[task]))
}

// The places from `start` up to, but not including, `end`.
pub data Span { start: Size, end: Size }

pub fn Span.has(self, place: Int) -> Bool { @start <= place < @end }

// The boxes that are drawn and printed. A task that's in no circle has none.
pub fn Plan.box_spans(self) -> List<Span> {
  claim are_circles(result, @order, @needs)

  shared_spans(@order, @boxes)
}

// The tasks that are drawn and printed as worked out together.
pub fn Plan.joint_spans(self) -> List<Span> {
  claim are_circles(result, @order, @firm)

  shared_spans(@order, @steps)
}

// Two places share a span exactly when each of their tasks depends on the other.
spec fn are_circles(spans: [Span], order: [Size], needs: Needs) -> Bool {
  are_apart(spans, order.size) and every a, task in order {
    every b, other in order {
      a == b or share(spans, a, b) == (needs.depends(task, other) and needs.depends(other, task))
    }
  }
}

// Each span has two or more of the first `size` places, and ends before any later one starts.
spec fn are_apart(spans: [Span], size: Int) -> Bool {
  every at, span in spans {
    span.start + 2 <= span.end <= size
      and every later in at + 1..spans.size { span.end <= spans[later].start }
  }
}

spec fn share(spans: [Span], a: Int, b: Int) -> Bool {
  any span in spans { span.start <= a < span.end and span.start <= b < span.end }
}

fn shared_spans(order: [Size], groups: [Group]) -> List<Span> {
  proved require keeps_together(order, groups)
  claim are_apart(result, order.size) and are_runs(result, order, groups, order.size)

  var spans = List<Span>(), start = 0
  for place, task in order {
    invariant start <= place and are_apart(spans, start) and are_runs(spans, order, groups, start)
    invariant start == order.size
      or every earlier in 0..start { groups[order[earlier]] != groups[order[start]] }
    invariant if place == order.size {
      start == place
    } else {
      groups[order[place]] == groups[order[start]]
    }

    end = place + 1
    if end < order.size and groups[order[end]] == groups[task] { continue }
    if end - start > 1 { spans.push(Span { start, end }) }
    start = end
  }

  spans
}

// Whether these are tasks of the plan, each in a later place than those before it.
spec fn Plan.is_in_working_order(self, tasks: [Size]) -> Bool {
  every task in tasks { task < @places.size } and every at, task in tasks {
    every later in at + 1..tasks.size { @places[task] < @places[tasks[later]] }
  }
}

// The tasks whose results `task` has to assume, in working order.
pub fn Plan.assumed_by(self, task: Size) -> List<Size> {
  claim every source in 0..@matrix.size() {
    result.has(source) == @assumed.has(Cell { task, source })
  }

  claim @is_in_working_order(result)

  @order.filter(source => @assumed.has(Cell { task, source }))
}

// The tasks to revisit if an assumption of `guesser` proves wrong, in working order: that task, and
// all that use its results, directly or indirectly.
pub fn Plan.built_on(self, guesser: Size) -> List<Size> {
  require guesser < @matrix.size()
  claim every task in 0..@matrix.size() { result.has(task) == @kept.depends(task, guesser) }
  claim @is_in_working_order(result)

  // Whoever is left out uses nothing from the tasks that are revisited, except by an assumption.
  claim result.has(guesser)
  claim every task in 0..@matrix.size() {
    every source in 0..@matrix.size() {
      if result.has(source) and @matrix.link(task, source) is not none {
        result.has(task) or @assumed.has(Cell { task, source })
      }
    }
  }

  proof circles.users_depend(@kept, guesser)
  @order.filter(task => @uses[task][guesser])
}

// The tasks that aren't built on `guesser`, but have assumed a result that is, in working order.
pub fn Plan.put_in_doubt_by(self, guesser: Size) -> List<Size> {
  require guesser < @matrix.size()
  claim every cell in @assumed {
    if @kept.depends(cell.source, guesser) {
      @kept.depends(cell.task, guesser) or result.has(cell.task)
    }
  }

  // Nobody else is asked to check.
  claim every task in result {
    not @kept.depends(task, guesser) and any source in 0..@matrix.size() {
      @assumed.has(Cell { task, source }) and @kept.depends(source, guesser)
    }
  }

  claim @is_in_working_order(result)

  // A task that isn't built on `guesser` can only have assumed a source that is.
  prove every task in 0..@matrix.size() {
    every source in @needs.sources[task] {
      if @uses[source][guesser] and not @uses[task][guesser] { @assumed.has(Cell { task, source }) }
    }
  } by {
    circles.users_depend(@kept, guesser)
  }

  @order.filter(
    task => not @uses[task][guesser] and @needs.sources[task].any(source => @uses[source][guesser])
  )
}
