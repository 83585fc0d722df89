// Proposes an order of the tasks in which few links are on later ones, and those weak.
import ./assumptions
import ./circles { Group }
import ./cuts
import ./links
import ./matrix { Link, Matrix }
import ./sequence { Cost }

// This takes about 20 ms in a table of 60 tasks, and 2 ms in one of 1,000.
const polishing_effort = 250_000_000

// Searches each box by itself.
pub fn order_for(matrix: Matrix, boxes: [Group]) -> List<Size> {
  knots = links.firm(matrix).groups()
  by_box = matrix.tasks().sorted_by(task => boxes[task])
  var order = List<Size>()
  for tasks in by_box.chunks_by(task => boxes[task]) {
    box = Search.of(matrix.select(tasks), tasks.map(task => knots[task]))
    for task in box.tasks_in(box.good_order(matrix.size())) { order.push(tasks[task]) }
  }

  order
}

// One box, as a table of its own in the order of entry. The tasks in a circle of firm links, a
// knot, move as one item, and each other task is an item by itself.
data Search { box: Matrix, items: List<List<Size>>, costs: List<List<Cost>> }

fn Search.of(take box: Matrix, knots: [Group]) -> Search {
  by_knot = box.tasks().sorted_by(task => knots[task])
  items = by_knot.chunks_by(task => knots[task]).map(tasks => copy tasks)
  costs = items.map(early => items.map(late => cost_of_preceding(box, early, late)))
  Search { box, items, costs }
}

fn Search.tasks_in(self, order: [Size]) -> List<Size> { order.flat_map(item => @items[item]) }

fn Search.good_order(self, table_size: Size) -> List<Size> {
  quick = sequence.cheap_order(@costs)
  if @items.size <= sequence.max_exact_size { return quick }

  start = @better_start(quick)
  opened = @with_fewer_strong(start) else start
  rounds = rounds_for(@items.size, table_size)
  if rounds == 0 { opened } else { sequence.polished_order(opened, @costs, rounds) }
}

// A round takes time by the square of the box's size, and a key waits for all the boxes. So they
// share an allowance, which shrinks as the table grows and the rest of a key's work takes longer. A
// small box has less to find, and stops sooner.
fn rounds_for(box_size: Size, table_size: Size) -> Int {
  min(box_size * box_size / 2, polishing_effort / (table_size * table_size * box_size))
}

// An order may call for assumptions that aren't needed. So it's the set that's left of `quick`'s,
// and not that order's own cost, which the order of entry and every later step have to beat.
fn Search.better_start(self, quick: [Size]) -> List<Size> {
  steps = assumptions.choose(@box, @tasks_in(quick)).kept.groups()
  trimmed = quick.sorted_by(item => steps[@items[item][0]])
  entered = quick.sorted_by(item => @items[item][0])
  is_entered_better = sequence.total_cost(entered, @costs) < sequence.total_cost(trimmed, @costs)
  if is_entered_better { entered } else { trimmed }
}

// Any weaker link may be assumed instead, and a firm one counts as more strong ones than can be
// cut.
fn Search.with_fewer_strong(self, order: [Size]) -> List<Size>? {
  if @items.size > cuts.max_size { return none }
  strong = cost_of(Link { strength: :strong })
  counts = @costs.map(row => row.map(cost => cuts.Count(min(cost / strong, cuts.too_many))))
  cuts.better_order(order, counts)
}

fn cost_of_preceding(matrix: Matrix, early: [Size], late: [Size]) -> Cost {
  var total = Cost(0)
  if early == late { return total }
  for task in early {
    for source in late {
      if matrix.link(task, source) is some(link) { total += cost_of(link) }
    }
  }

  total
}

// Each level outweighs all the links of the levels below it, since a table has fewer than 2^30.
fn cost_of(link: Link) -> Cost {
  rank = if link.can_guess { Int(link.strength) } else { 3 }
  Cost(1) << (30 * rank)
}
