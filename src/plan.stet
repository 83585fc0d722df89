// All that follows from a table: its boxes, the assumptions and the working order.
//
// A *knot* is a circle of firm links. No assumption can open it, so its tasks are worked out
// together. A task that's in no such circle is a knot by itself.
//
// An assumed link is in one of three states. The plan has *suggested* it, or a task has begun on it
// and it's *open*, or it has *held*. Open and held ones are *recorded* in the table. Suggested and
// open ones are *unsettled*, since they may yet prove wrong.
part proofs/plan

import ./assumptions
import ./circles { Group, Needs }
import ./links { Cell }
import ./matrix { Matrix }
import ./proposal

// Tasks go by their numbers in `matrix`. A place is a position in the working order.
pub type Plan {
  pub readonly matrix: Matrix,
  pub readonly order: List<Size>,   // the task at each place
  pub readonly places: List<Size>,  // the place of each task
  pub readonly reordered: Matrix,
  pub readonly suggested: Set<Cell>,
  pub readonly recorded: List<Cell>,  // the open and held assumptions
  pub readonly unsettled: Set<Cell>,  // the suggested and open ones
  pub readonly needs: Needs,
  pub readonly firm: Needs,
  pub readonly kept: Needs,
  boxes: List<Group>,
  knots: List<Group>,      // sorted by these, a task comes after those whose results it uses
  uses: List<List<Bool>>,  // whether one task is built on the real results of another
}
  claim links.are_all(@needs, @matrix) and links.are_firm(@firm, @matrix)
  claim links.are_kept(@kept, @matrix, @suggested) and circles.is_closure(@kept, @uses)
  claim @boxes.size == @matrix.size() and @knots.size == @matrix.size()

  claim circles.has_links_of(@kept, @firm)

  // The order has each task once.
  claim @order.size == @matrix.size() and @places.size == @matrix.size()
  claim every place, task in @order { task < @places.size and @places[task] == place }
  claim every task, place in @places { place < @order.size and @order[place] == task }

  // Two tasks share a box exactly when each depends on the other, and no other task is between
  // them.
  claim every a, box in @boxes {
    every b, other in @boxes {
      (box == other) == (@needs.depends(a, b) and @needs.depends(b, a))
    }
  }
  claim every place, task in @order {
    every later in place..@order.size { @boxes[task] <= @boxes[@order[later]] }
  }

  // Reordering never changes who depends on whom.
  claim @reordered.size() == @matrix.size()
  claim every task, row in @places {
    @reordered.names[row] == @matrix.names[task] and every source, column in @places {
      @reordered.link(row, column) == @matrix.link(task, source)
    }
  }

  // Every open assumption is in the plan, and no held one.
  claim every cell: Cell { @recorded.has(cell) == links.is_recorded(@matrix, cell) }
  claim every cell: Cell {
    @unsettled.has(cell) == (@suggested.has(cell) or links.is_open(@matrix, cell))
  }

  // A link that's impossible to guess is never suggested, and `Link` doesn't let it be recorded.
  claim every cell in @suggested { assumptions.is_guessable(@matrix, cell) }

  // No suggestion can be dropped, or traded for weaker ones.
  claim every cell in @suggested { assumptions.is_needed(@matrix, @suggested, @firm, cell) }

  // Nobody is asked to assume a result that's there already, or that's from another box.
  claim every cell in @suggested {
    @places[cell.task] < @places[cell.source] and @boxes[cell.task] == @boxes[cell.source]
  }

  // What a task needs comes earlier, or is assumed, or is in its knot.
  claim every task, place in @places {
    every source, source_place in @places {
      @matrix.link(task, source) is none
        or source_place < place
        or @suggested.has(Cell { task, source })
        or @matrix.assumption(task, source) is not none
        or @knots[task] == @knots[source]
    }
  }

  // Two tasks share a knot exactly when each depends on the other by links that can't be guessed.
  claim every a, knot in @knots {
    every b, other in @knots {
      (knot == other) == (@firm.depends(a, b) and @firm.depends(b, a))
    }
  }
  claim keeps_together(@order, @knots)

pub fn Plan.of(matrix: Matrix) -> Plan {
  claim result.matrix == matrix

  needs = links.all(matrix)
  boxes = needs.groups()
  recorded = links.recorded(matrix, needs)
  proposed = proposal.order_for(matrix, boxes, recorded)
  assumptions.Choice { suggested, kept, firm } = assumptions.choose(matrix, proposed)
  open = recorded.filter(cell => matrix.assumption(cell.task, cell.source) == :open)
  unsettled = suggested.union(Set.of(open))
  knots = kept.groups()
  order = sorted_tasks(boxes, knots)
  places = assumptions.places_in(order)
  reordered = matrix.select(order)
  uses = List.filled_by(matrix.size(), task => kept.reach(task))
  prove every task in 0..matrix.size() {
    every source in 0..matrix.size() {
      if kept.sources[task].has(source) {
        boxes[source] <= boxes[task] and knots[source] <= knots[task]
      }
    }
  } by {
    circles.link_depends(needs, task, source)
  }

  proof firm_links_are_kept(matrix, suggested, firm, kept)
  proof circles.more_links_depend(firm, kept)
  proof circles.more_links_depend(kept, needs)
  proof knots_stay_together(order, boxes, knots)
  prove every cell in suggested {
    boxes[cell.task] == boxes[cell.source] and knots[cell.task] < knots[cell.source]
  } by {
    prove assumptions.has_kept_links(kept, matrix, suggested, assumptions.level(matrix, cell))
    prove kept.depends(cell.source, cell.task) and not firm.depends(cell.task, cell.source)
    circles.link_depends(needs, cell.task, cell.source)
  }

  Plan {
    matrix,
    order,
    places,
    reordered,
    suggested,
    recorded,
    unsettled,
    needs,
    firm,
    kept,
    boxes,
    knots,
    uses,
  }
}

fn sorted_tasks(boxes: [Group], knots: [Group]) -> List<Size> {
  require boxes.size == knots.size
  claim assumptions.is_ordering(result) and result.size == boxes.size
  claim every place, task in result {
    every later in place..result.size {
      (boxes[task], knots[task]) <= (boxes[result[later]], knots[result[later]])
    }
  }

  tasks = List<Size>.filled_by(boxes.size, task => task)
  tasks.sorted_by(task => (boxes[task], knots[task]))
}

// The places from `start` up to, but not including, `end`.
pub data Span { start: Size, end: Size }

pub fn Span.has(self, place: Int) -> Bool { @start <= place < @end }

// The boxes of the whole table. A task that's in no circle has none.
pub fn Plan.box_spans(self) -> List<Span> {
  claim are_circles(result, @order, @needs)

  shared_spans(@order, @boxes)
}

// Where the task comes in the working order, or else in the order of entry, counting hidden tasks.
pub fn Plan.position_of(self, task: Size, is_reordered: Bool) -> Size {
  if is_reordered { @places[task] } else { task }
}

// The tasks that aren't hidden, in working order or else in the order of entry. The screen, its
// cursor and the printed plan all go by this list.
pub fn Plan.shown_tasks(self, hides_done: Bool, is_reordered: Bool = true) -> List<Size> {
  claim every task in result { task < @matrix.size() }
  claim every task, stage in @matrix.stages {
    result.has(task) == (not hides_done or stage is not :done)
  }

  claim if is_reordered { @is_in_working_order(result) }

  order = if is_reordered { copy @order } else { @matrix.tasks() }
  order.filter(task => @matrix.is_shown(task, hides_done))
}

// The boxes that are drawn and printed, as spans of `shown_tasks`. One with a single task left
// isn't.
pub fn Plan.shown_boxes(self, hides_done: Bool) -> List<Span> {
  claim are_circles(result, @shown_tasks(hides_done), @needs)

  shared_spans(@shown_tasks(hides_done), @boxes)
}

// The knots of two or more tasks, which are drawn and printed as worked out together.
pub fn Plan.knot_spans(self) -> List<Span> {
  claim are_circles(result, @order, @firm)

  shared_spans(@order, @knots)
}

// Two places share a span exactly when each of their tasks depends on the other.
spec fn are_circles(spans: [Span], order: [Size], needs: Needs) -> Bool {
  are_apart(spans, order.size) and every a, task in order {
    every b, other in order {
      a == b or share(spans, a, b) == (needs.depends(task, other) and needs.depends(other, task))
    }
  }
}

// Each span has two or more of the first `size` places, and ends before any later one starts.
spec fn are_apart(spans: [Span], size: Int) -> Bool {
  every at, span in spans {
    span.start + 2 <= span.end <= size
      and every later in at + 1..spans.size { span.end <= spans[later].start }
  }
}

spec fn share(spans: [Span], a: Int, b: Int) -> Bool {
  any span in spans { span.start <= a < span.end and span.start <= b < span.end }
}

fn shared_spans(order: [Size], groups: [Group]) -> List<Span> {
  proved require keeps_together(order, groups)
  claim are_apart(result, order.size) and are_runs(result, order, groups, order.size)

  var spans = List<Span>(), start = 0
  for place, task in order {
    invariant start <= place and are_apart(spans, start) and are_runs(spans, order, groups, start)
    invariant start == order.size
      or every earlier in 0..start { groups[order[earlier]] != groups[order[start]] }
    invariant if place == order.size {
      start == place
    } else {
      groups[order[place]] == groups[order[start]]
    }

    end = place + 1
    if end < order.size and groups[order[end]] == groups[task] { continue }
    if end - start > 1 { spans.push(Span { start, end }) }
    start = end
  }

  spans
}

// Whether these are tasks of the plan, each in a later place than those before it.
spec fn Plan.is_in_working_order(self, tasks: [Size]) -> Bool {
  every task in tasks { task < @places.size } and every at, task in tasks {
    every later in at + 1..tasks.size { @places[task] < @places[tasks[later]] }
  }
}

pub fn Plan.share_knot(self, task: Size, other: Size) -> Bool {
  claim result == (@firm.depends(task, other) and @firm.depends(other, task))

  @knots[task] == @knots[other]
}

// The task and the others in its knot, in working order.
pub fn Plan.knot_of(self, task: Size) -> List<Size> {
  require task < @matrix.size()
  claim every other in result { other < @matrix.size() }
  claim every other in 0..@matrix.size() { result.has(other) == @share_knot(task, other) }

  @order.filter(other => @share_knot(task, other))
}

// The tasks that `task` has a suggested or open assumption about, in working order.
pub fn Plan.unsettled_sources(self, task: Size) -> List<Size> {
  claim every source in 0..@matrix.size() {
    result.has(source) == @unsettled.has(Cell { task, source })
  }

  claim @is_in_working_order(result)

  @order.filter(source => @unsettled.has(Cell { task, source }))
}

// Whether `task` goes without the real results of `source`, by a suggested, open or held
// assumption.
pub fn Plan.is_assumed(self, task: Size, source: Size) -> Bool {
  @matrix.assumption(task, source) is not none or @suggested.has(Cell { task, source })
}

// Whether `task` may be on the lists for an assumption of `assumer`. Once that has begun, its
// assumptions are open ones, and their lists have only the tasks that have begun too.
fn Plan.is_at_stake(self, task: Size, assumer: Size) -> Bool {
  require task < @matrix.size(), assumer < @matrix.size()
  claim result == (@matrix.stages[assumer] is :not_begun or @matrix.stages[task] is :begun | :done)

  @matrix.has_begun(task) or not @matrix.has_begun(assumer)
}

pub fn Plan.is_built_on(self, task: Size, assumer: Size) -> Bool {
  require task < @matrix.size(), assumer < @matrix.size()
  claim result == (@kept.depends(task, assumer) and @is_at_stake(task, assumer))

  @uses[task][assumer] and @is_at_stake(task, assumer)
}

// The tasks to revisit if an assumption of `assumer` proves wrong, in working order: that task, and
// all that use its results, directly or indirectly.
pub fn Plan.built_on(self, assumer: Size) -> List<Size> {
  require assumer < @matrix.size()
  claim every task in 0..@matrix.size() { result.has(task) == @is_built_on(task, assumer) }
  claim @is_in_working_order(result)

  // Whoever is left out uses nothing from the tasks that are revisited, except by an assumption.
  claim result.has(assumer)
  claim every task in 0..@matrix.size() {
    every source in 0..@matrix.size() {
      if result.has(source)
          and @matrix.link(task, source) is not none
          and @is_at_stake(task, assumer) {
        result.has(task) or @is_assumed(task, source)
      }
    }
  }

  proof circles.users_depend(@kept, assumer)
  @order.filter(task => @is_built_on(task, assumer))
}

// Whether a task is on the list to revisit for an open assumption.
pub fn Plan.is_provisional(self, task: Size) -> Bool {
  claim result == any cell in @recorded {
    links.is_open(@matrix, cell) and @is_built_on(task, cell.task)
  }

  @recorded.any(
    cell => @matrix.assumption(cell.task, cell.source) == :open and @is_built_on(task, cell.task)
  )
}

// The tasks that aren't built on `assumer`, but have assumed a result that is, in working order. An
// assumption that held counts too, since that result may now change.
pub fn Plan.put_in_doubt_by(self, assumer: Size) -> List<Size> {
  require assumer < @matrix.size()
  claim every task in 0..@matrix.size() {
    every source in 0..@matrix.size() {
      if @is_assumed(task, source)
          and @is_built_on(source, assumer)
          and @is_at_stake(task, assumer) {
        @is_built_on(task, assumer) or result.has(task)
      }
    }
  }

  // Nobody else is asked to check.
  claim every task in result {
    @is_at_stake(task, assumer)
      and not @is_built_on(task, assumer)
      and any source in 0..@matrix.size() {
        @is_assumed(task, source) and @is_built_on(source, assumer)
      }
  }

  claim @is_in_working_order(result)

  // A task that isn't built on `assumer` can only have assumed a source that is.
  prove every task in 0..@matrix.size() {
    every source in @needs.sources[task] {
      if @uses[source][assumer] and not @uses[task][assumer] { @is_assumed(task, source) }
    }
  } by {
    circles.users_depend(@kept, assumer)
  }

  @order.filter(
    task => @is_at_stake(task, assumer)
      and not @uses[task][assumer]
      and @needs.sources[task].any(source => @is_built_on(source, assumer))
  )
}
