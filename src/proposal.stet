// Proposes an order of the tasks in which few links are on later ones, and those weak.
// `assumptions.choose` then turns that order into suggestions. It's proved to suggest only what's
// needed, whatever the order, so all that's here decides just how good the set is.
//
// `Search.run` orders one box, with each knot as one item. Up to 14 items get
// `sequence.exact_order`, and so the best set there is. More go through these stages, each of which
// keeps the order that it's given unless it finds a cheaper one:
//
// 1. `sequence.order_by_single_moves` makes a quick start, and promises nothing.
// 2. `Search.or_order_of_entry` sees that the set is no worse than the order of entry's.
// 3. `cuts.order_with_fewest_cuts` finds the fewest strong assumptions, if there are at most 60
//    items and four will do. It runs however large the table is.
// 4. `sequence.order_by_swaps` looks for a better set, for as many rounds as the table's size
//    leaves time for.
//
// Once work has begun, `order_for` keeps the first plan's order for as long as that's followed.
import ./assumptions
import ./circles { Group }
import ./cuts
import ./links { Cell }
import ./matrix { Link, Matrix }
import ./sequence { Cost }

// This takes about 20 ms in a table of 60 tasks, and 2 ms in one of 1,000.
const swapping_effort = 250_000_000

// While each recorded assumption is one that the first plan suggests, this is that plan's order. A
// new search could break its ties another way, and rows would move as the work goes on.
pub fn order_for(matrix: Matrix, boxes: [Group], recorded: [Cell]) -> List<Size> {
  knots = links.firm(matrix).groups()
  if recorded.is_empty() { return first_plan_order(matrix, boxes, knots) }

  var unassumed = copy matrix
  links.record(edit unassumed, recorded, none)
  first = first_plan_order(unassumed, boxes, knots)
  choice = assumptions.choose(unassumed, first)
  if recorded.all(cell => choice.suggested.has(cell)) { return first }
  off_plan_order(matrix, boxes, knots, first_knots: choice.kept.groups())
}

// Searches each box by itself.
fn first_plan_order(matrix: Matrix, boxes: [Group], knots: [Group]) -> List<Size> {
  grouped(matrix.tasks(), boxes).flat_map(box => search_afresh(matrix, box, knots))
}

// Searches the circles that the recorded assumptions leave, which have no task that has begun.
fn off_plan_order(
  matrix: Matrix,
  boxes: [Group],
  knots: [Group],
  first_knots: [Group],
) -> List<Size> {
  circles_left = links.kept(matrix, Set()).groups()
  var order = matrix.tasks().filter(task => matrix.has_begun(task))
  for box in grouped(matrix.tasks(), boxes) {
    waiting = box.filter(task => not matrix.has_begun(task))
    if box.size <= sequence.max_exact_size {
      // When a ready task is taken out, the exact search breaks its ties as before, so no row
      // moves. That only holds if the rest are searched together, and not circle by circle.
      order += search_afresh(matrix, waiting, knots)
    } else {
      for circle in grouped(waiting, circles_left) {
        order += search_against_first_plan(matrix, circle, knots, first_knots)
      }
    }
  }

  order
}

fn grouped(tasks: [Size], groups: [Group]) -> List<List<Size>> {
  by_group = tasks.sorted_by(task => groups[task])
  by_group.chunks_by(task => groups[task]).map(group => copy group)
}

fn search_afresh(matrix: Matrix, tasks: [Size], knots: [Group]) -> List<Size> {
  search = Search.of(matrix.select(tasks), tasks.map(task => knots[task]))
  search.tasks_in(search.run(matrix.size())).map(task => tasks[task])
}

// Keeps the first plan's order of these tasks, unless the search finds a better one.
fn search_against_first_plan(
  matrix: Matrix,
  tasks: [Size],
  knots: [Group],
  first_knots: [Group],
) -> List<Size> {
  search = Search.of(matrix.select(tasks), tasks.map(task => knots[task]))
  found = search.run(matrix.size())
  first = found.sorted_by(item => first_knots[tasks[search.items[item][0]]])
  search.tasks_in(search.cheaper(search.trimmed(first), search.trimmed(found)))
    .map(task => tasks[task])
}

// One box, as a table of its own in the order of entry. Each knot moves as one item.
data Search { box: Matrix, items: List<List<Size>>, costs: List<List<Cost>> }

fn Search.of(take box: Matrix, knots: [Group]) -> Search {
  items = grouped(box.tasks(), knots)
  costs = items.map(early => items.map(late => cost_of_preceding(box, early, late)))
  Search { box, items, costs }
}

fn Search.tasks_in(self, order: [Size]) -> List<Size> { order.flat_map(item => @items[item]) }

// The top of this file says what each stage is for.
fn Search.run(self, table_size: Size) -> List<Size> {
  if @items.size <= sequence.max_exact_size { return sequence.exact_order(@costs) }

  quick = sequence.order_by_single_moves(@costs)
  start = @or_order_of_entry(quick)
  opened = @with_fewest_strong(start) else start
  rounds = swapping_rounds(@items.size, table_size)
  if rounds == 0 { opened } else { sequence.order_by_swaps(opened, @costs, rounds) }
}

// A round takes time by the square of the box's size, and a key waits for all the boxes. So they
// share an allowance, which shrinks as the table grows and the rest of a key's work takes longer. A
// small box has less to find, and stops sooner.
fn swapping_rounds(box_size: Size, table_size: Size) -> Int {
  min(box_size * box_size / 2, swapping_effort / (table_size * table_size * box_size))
}

// An order may call for assumptions that aren't needed. So it's the set that's left of `quick`'s,
// and not that order's own cost, which the order of entry and the rest of the search have to beat.
fn Search.or_order_of_entry(self, quick: [Size]) -> List<Size> {
  @cheaper(@trimmed(quick), quick.sorted_by(item => @items[item][0]))
}

// An order whose links on later items are just the assumptions that `order` needs.
fn Search.trimmed(self, order: [Size]) -> List<Size> {
  knots = assumptions.choose(@box, @tasks_in(order)).kept.groups()
  order.sorted_by(item => knots[@items[item][0]])
}

// A tie goes to `first`.
fn Search.cheaper(self, take first: List<Size>, take second: List<Size>) -> List<Size> {
  if sequence.total_cost(second, @costs) < sequence.total_cost(first, @costs) {
    second
  } else {
    first
  }
}

// Any weaker link may be assumed instead, and a firm one counts as more strong ones than can be
// cut.
fn Search.with_fewest_strong(self, order: [Size]) -> List<Size>? {
  if @items.size > cuts.max_size { return none }
  strong = cost_of(Link { strength: :strong })
  counts = @costs.map(row => row.map(cost => cuts.Count(min(cost / strong, cuts.too_many))))
  cuts.order_with_fewest_cuts(order, counts)
}

fn cost_of_preceding(matrix: Matrix, early: [Size], late: [Size]) -> Cost {
  var total = Cost(0)
  if early == late { return total }
  for task in early {
    for source in late {
      if matrix.link(task, source) is some(link) { total += cost_of(link) }
    }
  }

  total
}

// Each level outweighs all the links of the levels below it, since a table has fewer than 2^30.
fn cost_of(link: Link) -> Cost {
  rank = if link.can_guess { Int(link.strength) } else { 3 }
  Cost(1) << (30 * rank)
}
