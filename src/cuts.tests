import random
import ./sequence { Cost }

// Most items have a link or two, so that a few cuts often do. Some links are doubled or can't be
// cut.
fn random_counts(size: Size, seed: Int) -> List<List<Count>> {
  var rng = random.new(seed), counts = List.filled(size, List<Count>.filled(size, 0))
  kinds: [Count] = [1, 1, 1, 1, 1, 2, 3, too_many]
  for _ in 0..size + rng.below(2 * size) {
    (item, source) = (rng.below(size), rng.below(size))
    if item != source { counts[item][source] = kinds[rng.below(kinds.size)] }
  }

  counts
}

test "it finds the fewest cuts if there are at most four, and they beat the given order" (
  seed: u16,
) {
  size = each(1, 4, 7, 10)
  counts = random_counts(size, seed)
  costs = counts.map(row => row.map(count => Cost(count)))
  fewest = sequence.total_cost(sequence.exact_order(costs), costs)
  given = List<Size>.filled_by(size, item => item)
  found = order_with_fewest_cuts(given, counts)
  expect (found is not none) == (fewest <= 4 and fewest < sequence.total_cost(given, costs))
  if found is some(order) {
    expect order.sorted() == given and sequence.total_cost(order, costs) == fewest
  }
}

// Each item has a link on the next, and on the one `leap` further round the ring.
fn ring(size: Size, leap: Size) -> List<List<Count>> {
  List.filled_by(size, item => List<Count>.filled_by(size, source => {
    if source == (item + 1) % size or source == (item + leap) % size { 1 } else { 0 }
  }))
}

test "it opens the longest circles, and knows when five cuts are needed" {
  given = List<Size>.filled_by(60, item => item)
  (leap, fewest) = each((1, Cost(1)), (2, 3), (3, 4))
  costs = ring(60, leap).map(row => row.map(count => Cost(count)))
  expect order_with_fewest_cuts(given, ring(60, leap))
      .map(order => sequence.total_cost(order, costs))
    == fewest
  expect order_with_fewest_cuts(given, ring(60, 4)) is none
}
