import random

fn total(order: [Size], costs: [List<Cost>]) -> Cost {
  var sum = Cost(0)
  for at, item in order {
    for later in order[at + 1..] { sum += costs[item][later] }
  }

  sum
}

// About a quarter of the pairs have a cost.
fn random_costs(size: Size, seed: u8) -> List<List<Cost>> {
  var rng = random.new(seed), costs = List.filled(size, List.filled(size, Cost(0)))
  for a in 0..size {
    for b in 0..size {
      if a != b and rng.below(4) == 0 { costs[a][b] = 1 + rng.below(3) }
    }
  }

  costs
}

fn least_of_every_order(start: [Size], costs: [List<Cost>]) -> Cost {
  var totals = List<Cost>()
  for next in 0..costs.size {
    if not start.has(next) { totals.push(least_of_every_order(start + [next], costs)) }
  }

  totals.min() else total(start, costs)
}

test "a small case costs no more than any other order" (seed: u8) {
  costs = random_costs(seed % 7, seed)
  order = exact_order(costs)
  expect order.sorted() == List<Size>.filled_by(costs.size, item => item)
  expect total(order, costs) == least_of_every_order([], costs)
}

test "a large case can't be improved by moving one item" {
  costs = random_costs(20, u8(each(0..5)))
  order = order_by_single_moves(costs)
  expect order.sorted() == List<Size>.filled_by(20, item => item)
  for from in 0..20 {
    for to in 0..20 {
      var moved = copy order
      moved.insert(to, moved.remove(from))
      expect total(moved, costs) >= total(order, costs)
    }
  }
}

test "the search for large cases comes within 5% of the best, on average" {
  var found = Cost(0), best = Cost(0)
  for seed in 0..30 {
    costs = random_costs(12, u8(seed))
    found += total(order_by_single_moves(costs), costs)
    best += total(exact_order(costs), costs)
  }

  expect found * 100 <= best * 105
}

test "swapping never makes an order dearer, and keeps it unless it finds a cheaper one" (
  seed: u8,
  rounds: u8,
) {
  costs = random_costs(16, seed)
  start = order_by_single_moves(costs)
  order = order_by_swaps(start, costs, rounds % 20)
  expect order.sorted() == start.sorted() and total_cost(order, costs) == total(order, costs)
  expect order == start or total(order, costs) < total(start, costs)
}
