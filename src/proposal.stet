// Proposes an order of the tasks in which few links are on later ones, and those weak.
import ./circles { Group }
import ./links
import ./matrix { Link, Matrix }
import ./sequence { Cost }

// Searches each box by itself. The tasks in a circle of firm links, a knot, move as one.
pub fn order_for(matrix: Matrix, boxes: [Group]) -> List<Size> {
  knots = links.firm(matrix).groups()
  tasks = matrix.tasks().sorted_by(task => (boxes[task], knots[task]))
  var order = List<Size>()
  for box in tasks.chunks_by(task => boxes[task]) {
    items = box.chunks_by(task => knots[task])
    costs = items.map(early => items.map(late => cost_of_preceding(matrix, early, late)))
    for item in sequence.cheap_order(costs) { order.extend(items[item]) }
  }

  order
}

fn cost_of_preceding(matrix: Matrix, early: [Size], late: [Size]) -> Cost {
  var total = Cost(0)
  if early == late { return total }
  for task in early {
    for source in late {
      if matrix.link(task, source) is some(link) { total += cost_of(link) }
    }
  }

  total
}

// Each level outweighs all the links of the levels below it, since a table has fewer than 2^30.
fn cost_of(link: Link) -> Cost {
  rank = if link.can_guess { Int(link.strength) } else { 3 }
  Cost(1) << (30 * rank)
}
