// Searches for the order that costs least, where `costs[a][b]` is paid if a comes before b. This is
// the minimum feedback arc set problem, so only a small case can be solved exactly. proposal.stet
// says which search runs when.
import random

pub type Cost = i128

// The exact search takes a few milliseconds at this size, and each further item doubles that.
pub const max_exact_size = 14

pub fn total_cost(order: [Size], costs: [List<Cost>]) -> Cost {
  var total = Cost(0)
  for at, item in order { total += order[at + 1..].sum(later => costs[item][later]) }
  total
}

// The best way to begin with a set of items doesn't depend on how the rest are ordered, so this
// works it out once for each set. A set is a number with a bit for each item.
pub fn exact_order(costs: [List<Cost>]) -> List<Size> {
  set_count = 1 << costs.size
  var least = List.filled(set_count, Cost(0)), last_of = List<Size>.filled(set_count, 0)
  for set in 1..set_count {
    var best: Cost? = none
    for last, row in costs {
      if not is_in(set, last) { continue }
      var total = least[set - (1 << last)]
      for later, cost in row {
        if not is_in(set, later) { total += cost }
      }

      if best is some(other) and other < total { continue }
      (best, last_of[set]) = (total, last)
    }

    least[set] = best else panic("the set isn't empty")
  }

  var order = List<Size>(), rest = set_count - 1
  while rest > 0 {
    order.insert(0, last_of[rest])
    rest -= 1 << last_of[rest]
  }

  order
}

fn is_in(set: Int, item: Size) -> Bool { (set & (1 << item)) != 0 }

// Starts from a greedy order, and moves one item at a time until no such move saves anything.
pub fn order_by_single_moves(costs: [List<Cost>]) -> List<Size> {
  shifts = shifts_of(costs)
  var order = greedy_order(costs)
  loop {
    var saved = Cost(0)
    for item in 0..costs.size {
      saved += move_to_best_place(edit order, item, shifts, :earliest)
    }

    if saved == 0 { return order }
  }
}

// Always takes the item that is cheapest to put before all the rest.
fn greedy_order(costs: [List<Cost>]) -> List<Size> {
  var rest = List<Size>.filled_by(costs.size, item => item), order = List<Size>()
  var cost_now = costs.map(row => row.sum())
  while rest.find_min_by(item => cost_now[item]) is some(at) {
    next = rest.remove(at)
    order.push(next)
    for item in rest { cost_now[item] -= costs[item][next] }
  }

  order
}

// Looks for a cheaper order than `start`, and keeps that one if there's none. Each try swaps two
// neighboring stretches, and then moves single items for as long as that saves anything. The work
// is limited by a count of rounds and not by the clock, so the answer is always the same.
pub fn order_by_swaps(start: [Size], costs: [List<Cost>], rounds: Int) -> List<Size> {
  shifts = shifts_of(costs)
  var best = copy start, least = total_cost(start, costs)
  var base = copy start, order = copy start, rng = random.new(0)
  for round in 1..=rounds {
    if sweep(edit order, shifts) > 0 and round < rounds { continue }
    cost = total_cost(order, costs)
    if cost < least { (best, least) = (order, cost) }

    // Going on from an order that's merely as good leads to others that `best` is far from.
    if cost == least { base = order }
    ends = List.filled_by(3, _ => rng.below(base.size + 1)).sorted()
    order = base[..ends[0]] + base[ends[1]..ends[2]] + base[ends[0]..ends[1]] + base[ends[2]..]
  }

  best
}

// Pushes every item as early as it can go at no cost, and then as late, which makes room for moves
// that were blocked. Returns what it saves.
fn sweep(edit order: List<Size>, shifts: [List<Cost>]) -> Cost {
  var saved = Cost(0)
  for item in copy order {
    saved += move_to_best_place(edit order, item, shifts, :earliest)
  }

  for item in order.reversed() {
    saved += move_to_best_place(edit order, item, shifts, :latest)
  }

  saved
}

// Which of several equally good places to take. A move that saves nothing often makes way for one
// that does.
type Tie = earliest | latest

// What it costs to move an item from just before another to just after it. With these, a move reads
// one row, which in a large case is several times as fast as reading a column too.
fn shifts_of(costs: [List<Cost>]) -> List<List<Cost>> {
  List.filled_by(costs.size, item => {
    List.filled_by(costs.size, passed => costs[passed][item] - costs[item][passed])
  })
}

// Returns what the move saves.
fn move_to_best_place(edit order: List<Size>, item: Size, shifts: [List<Cost>], tie: Tie) -> Cost {
  from = order.find(item) else panic("an order has every item")
  _ = order.remove(from)

  // These costs are relative to that of the first place.
  var cost = Cost(0), cost_before = Cost(0), least = Cost(0), best_place = 0
  for at, passed in order {
    cost += shifts[item][passed]
    if at + 1 == from { cost_before = cost }
    if cost < least or (cost == least and tie is :latest) { (least, best_place) = (cost, at + 1) }
  }

  order.insert(best_place, item)
  cost_before - least
}
