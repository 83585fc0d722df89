// Searches for the order that costs least, where `costs[a][b]` is paid if a comes before b. This is
// the minimum feedback arc set problem, so only a small case can be solved exactly.

pub type Cost = i128

// The exact search takes a few milliseconds at this size, and each further item doubles that.
pub const max_exact_size = 14

pub fn cheap_order(costs: [List<Cost>]) -> List<Size> {
  if costs.size <= max_exact_size { cheapest_order(costs) } else { improved_order(costs) }
}

pub fn total_cost(order: [Size], costs: [List<Cost>]) -> Cost {
  var total = Cost(0)
  for at, item in order { total += order[at + 1..].sum(later => costs[item][later]) }
  total
}

// The best way to begin with a set of items doesn't depend on how the rest are ordered, so this
// works it out once for each set. A set is a number with a bit for each item.
fn cheapest_order(costs: [List<Cost>]) -> List<Size> {
  set_count = 1 << costs.size
  var least = List.filled(set_count, Cost(0)), last_of = List<Size>.filled(set_count, 0)
  for set in 1..set_count {
    var best: Cost? = none
    for last, row in costs {
      if not is_in(set, last) { continue }
      var total = least[set - (1 << last)]
      for later, cost in row {
        if not is_in(set, later) { total += cost }
      }

      if best is some(other) and other < total { continue }
      (best, last_of[set]) = (total, last)
    }

    least[set] = best else panic("the set isn't empty")
  }

  var order = List<Size>(), rest = set_count - 1
  while rest > 0 {
    order.insert(0, last_of[rest])
    rest -= 1 << last_of[rest]
  }

  order
}

fn is_in(set: Int, item: Size) -> Bool { (set & (1 << item)) != 0 }

// Starts from a greedy order, and moves one item at a time until no such move saves anything.
fn improved_order(costs: [List<Cost>]) -> List<Size> {
  var order = greedy_order(costs)
  loop {
    var saved = Cost(0)
    for item in 0..costs.size { saved += move_to_best_place(edit order, item, costs) }
    if saved == 0 { return order }
  }
}

// Always takes the item that is cheapest to put before all the rest.
fn greedy_order(costs: [List<Cost>]) -> List<Size> {
  var rest = List<Size>.filled_by(costs.size, item => item), order = List<Size>()
  var cost_now = costs.map(row => row.sum())
  while rest.find_min_by(item => cost_now[item]) is some(at) {
    next = rest.remove(at)
    order.push(next)
    for item in rest { cost_now[item] -= costs[item][next] }
  }

  order
}

// Returns what the move saves. Of equally good places it takes the earliest, since a move that
// saves nothing often makes way for one that does.
fn move_to_best_place(edit order: List<Size>, item: Size, costs: [List<Cost>]) -> Cost {
  from = order.find(item) else panic("an order has every item")
  _ = order.remove(from)

  // These costs are relative to that of the first place.
  var cost = Cost(0), cost_before = Cost(0), least = Cost(0), best_place = 0
  for at, passed in order {
    cost += costs[passed][item] - costs[item][passed]
    if at + 1 == from { cost_before = cost }
    if cost < least { (least, best_place) = (cost, at + 1) }
  }

  order.insert(best_place, item)
  cost_before - least
}
