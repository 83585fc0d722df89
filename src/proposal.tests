import ./samples { project_matrix, random_matrix, shuffled }

fn search_in(sample: Matrix) -> Search { Search.of(sample, links.firm(sample).groups()) }

// What the assumptions cost that are chosen for this order.
fn Search.cost_after(self, order: [Size]) -> Cost {
  suggested = assumptions.choose(@box, @tasks_in(order)).suggested.keys()
  suggested.sum(cell => cost_of(@box.link(cell.task, cell.source) else panic("it's a link")))
}

// In a table this large there's no time for swapping, which would hide a poor start.
const huge_table = 10_000

test "even with no swapping, a box gets no worse a set than single moves give it" {
  seed = each(0..60)
  search = search_in(random_matrix(26, 4 + seed % 6, seed))
  start = if search.items.size <= sequence.max_exact_size {
    sequence.exact_order(search.costs)
  } else {
    sequence.order_by_single_moves(search.costs)
  }

  expect search.cost_after(search.run(huge_table)) <= search.cost_after(start)
}

test "even with no swapping, a box gets no worse a set than its order of entry" (seed: u16) {
  kinds = [Link { strength: :weak }, Link { strength: :medium }]
  first = search_in(shuffled(project_matrix(20, 10, kinds, seed), seed))
  swapped = first.run(20)
  second = search_in(first.box.select(first.tasks_in(swapped)))
  expect second.cost_after(second.run(huge_table)) <= sequence.total_cost(swapped, first.costs)
}
