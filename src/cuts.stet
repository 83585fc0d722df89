// Finds the fewest links to cut so that no circle is left, if a few will do. The search is exact.
// proposal.stet says when it runs.
import masks

// A set of items is a number with a bit for each.
pub const max_size = 60

// Each further cut would multiply the worst time by the length of a circle.
const max_cuts = 4

// `counts[a][b]` is how many links a has on b. This returns an order with the fewest links on later
// items, if that's at most `max_cuts`, and fewer than `order` has. It stays close to `order`.
pub fn order_with_fewest_cuts(order: [Size], counts: [List<Count>]) -> List<Size>? {
  require counts.size <= max_size

  var late = 0, graph = Graph {}
  for at, item in order {
    late += order[at + 1..].sum(later => Int(counts[item][later]))
    for source, count in counts[item] { graph.set(item, source, count) }
  }

  all = (u64(1) << counts.size) - 1
  for cuts in 0..min(late, max_cuts + 1) {
    if opened(graph, all, cuts) is some(open) { return open.sources_first(order, all) }
  }

  none
}

// Parting two items takes a cut for each link, so all larger numbers of links count as `too_many`.
pub type Count = u8 where it <= too_many

pub const too_many = max_cuts + 1

// `sources` and `users` say which counts aren't 0, by row and by column.
data Graph {
  counts: [[Count; max_size]; max_size] = [[0; max_size]; max_size],
  sources: [u64; max_size] = [0; max_size],
  users: [u64; max_size] = [0; max_size],
}

fn Graph.set(edit self, item: Size, source: Size, count: Count) {
  @counts[item][source] = count
  if count == 0 {
    @sources[item] &= ~bit(source)
    @users[source] &= ~bit(item)
  } else {
    @sources[item] |= bit(source)
    @users[source] |= bit(item)
  }
}

fn bit(item: Size) -> u64 { u64(1) << item }

fn first(set: u64) -> Size { set.trailing_zeros() }

// Each leg is an item and its source.
type Circle = List<(Size, Size)>

// What's left of the graph once at most `cuts` cuts have opened every circle among `items`, if they
// can. One leg of any circle has to be cut, so this tries each leg of a shortest one.
fn opened(take graph: Graph, items: u64, cuts: Int) -> Graph? {
  core = graph.without_dead_ends(items, suspects: items)
  circle = graph.shortest_circle(core) else return graph
  if graph.has_more_circles_than(cuts, circle, core) { return none }

  for (item, source) in circle {
    count = graph.counts[item][source]
    if count <= cuts and not graph.has_stand_in(item, source, core) {
      graph.set(item, source, 0)
      if opened(graph, core, cuts - count) is some(open) { return open }
    }

    // This leg is ruled out, so no later try needs to cut it.
    graph.set(item, source, too_many)
  }

  none
}

// Whether it finds more than `cuts` circles that share no link, since each of those needs a cut of
// its own. It may miss some, which only costs time.
fn Graph.has_more_circles_than(self, cuts: Int, start: Circle, items: u64) -> Bool {
  var rest = copy self, circle = copy start
  for _ in 0..cuts {
    for (item, source) in circle { rest.set(item, source, rest.counts[item][source] - 1) }
    circle = rest.shortest_circle(rest.without_dead_ends(items, suspects: items)) else return false
  }

  true
}

// Whether the leg just before or after this one is in all of its circles, and takes no more cuts.
fn Graph.has_stand_in(self, item: Size, source: Size, items: u64) -> Bool {
  (before, after) = (@users[item] & items, @sources[source] & items)
  count = @counts[item][source]
  (before.count_ones() == 1 and @counts[first(before)][item] <= count)
    or (after.count_ones() == 1 and @counts[source][first(after)] <= count)
}

// An item with no source or no user is in no circle. Only `suspects` may be such items at first.
fn Graph.without_dead_ends(self, items: u64, suspects: u64) -> u64 {
  var left = items, pending = suspects & items
  while pending != 0 {
    item = first(pending)
    pending = masks.clear_first_set_bit(pending)
    if (@sources[item] & left) == 0 or (@users[item] & left) == 0 {
      left &= ~bit(item)
      pending |= (@sources[item] | @users[item]) & left
    }
  }

  left
}

fn Graph.shortest_circle(self, items: u64) -> Circle? {
  var shortest: Circle? = none, left = items
  while left != 0 {
    item = first(left)
    max_legs = if shortest is some(circle) { circle.size - 1 } else { max_size }
    if @circle_through(item, left, max_legs) is some(circle) { shortest = circle }
    left = @without_dead_ends(left & ~bit(item), suspects: @sources[item] | @users[item])
  }

  shortest
}

// A shortest one, found breadth first.
fn Graph.circle_through(self, start: Size, items: u64, max_legs: Int) -> Circle? {
  var layers = [u64(0); max_size], layer = bit(start), unseen = items & ~bit(start)
  for depth in 0..max_legs {
    layers[depth] = layer
    var reached = u64(0)
    while layer != 0 {
      reached |= @sources[first(layer)]
      layer = masks.clear_first_set_bit(layer)
    }

    if (reached & bit(start)) != 0 { return @trace_back(start, layers[..=depth]) }
    layer = reached & unseen
    if layer == 0 { break }
    unseen &= ~layer
  }

  none
}

// `layers[n]` has the items that are n legs from `start`, and one in the last layer leads back.
fn Graph.trace_back(self, start: Size, layers: [u64]) -> Circle {
  var source = start
  List.filled_by(layers.size, legs => {
    item = first(layers[layers.size - 1 - legs] & @users[source])
    (item, replace(edit source, item))
  })
}

// Always takes the earliest item in `order` whose sources are done.
fn Graph.sources_first(self, order: [Size], all: u64) -> List<Size> {
  var left = all
  List.filled_by(order.size, _ => {
    next = order.first_where(item => (left & bit(item)) != 0 and (@sources[item] & left) == 0)
      else panic("no circle is left")
    left &= ~bit(next)
    next
  })
}
