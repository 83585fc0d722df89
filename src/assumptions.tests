import graph
import ./matrix { Link, Strength }
import ./plan { Plan }
import ./samples {
  closure, do_task, matrix_of, project_matrix, random_matrix, shuffled, box_that_single_moves_miss,
  box_entered_in_a_good_order,
}

fn chosen(size: Size, marks: Str) -> List<Text> {
  sample = matrix_of(size, marks)
  Plan.of(sample).suggested
    .map(cell => sample.names[cell.task] + sample.names[cell.source])
    .sorted()
}

test "the weaker link of a circle is assumed, and a link outside any circle never is" {
  expect chosen(3, "ab3 ba1 ca1") == ["ba"]
  expect chosen(3, "ab1 bc1 ac1").is_empty()
  expect chosen(0, "").is_empty()
}

test "a strong link is assumed if the weak one is impossible to guess" {
  expect chosen(2, "ab3 ba1!") == ["ab"]
}

test "nothing is assumed among tasks that are tied by firm links" {
  expect chosen(3, "ab1! bc1! ca1! ba1").is_empty()
  expect chosen(3, "ab1! ba1! ca2 bc1") == ["bc"]
}

test "one link that opens two circles is preferred, unless it's stronger" {
  expect chosen(4, "ab1 bc1 ca1 bd1 da1") == ["ab"]
  expect chosen(4, "ab2 bc1 ca3 bd1 da3") == ["bc", "bd"]
}

// The numbers of strong, medium and weak links among the cells.
fn tally(sample: Matrix, cells: [Cell]) -> List<Int> {
  var counts: List<Int> = [0, 0, 0]
  for cell in cells {
    link = sample.link(cell.task, cell.source) else panic("an empty cell was chosen")
    counts[2 - Int(link.strength)] += 1
  }

  counts
}

// Whether the only circles left are of firm links.
fn opens_every_circle(sample: Matrix, cells: [Cell]) -> Bool {
  firm = closure(sample, (_, _, link) => not link.can_guess)
  left = closure(sample, (task, source, _) => not cells.has(Cell { task, source }))
  sample.tasks().all(a => sample.tasks().all(b => firm[a][b] or not (left[a][b] and left[b][a])))
}

// A knot, with the other tasks that it needs. Sets of tasks are bits.
data Start { tasks: Int, firm_sources: Int = 0, guessable: List<(Int, Strength)> = [] }

fn starts_in(sample: Matrix) -> List<Start> {
  firm = closure(sample, (_, _, link) => not link.can_guess)
  knots = sample.tasks().map(a => sample.tasks().filter(b => firm[a][b] and firm[b][a]))
  var starts = List<Start>()
  for knot in Set.of(knots) {
    var start = Start { tasks: knot.sum(task => 1 << task) }
    for task in knot {
      for source in sample.tasks().filter(source => not knot.has(source)) {
        link = sample.link(task, source) else continue
        if link.can_guess {
          start.guessable.push((1 << source, link.strength))
        } else {
          start.firm_sources |= 1 << source
        }
      }
    }

    starts.push(start)
  }

  starts
}

// The best tally there is, for tables that are too large to try each set of links. For each set of
// tasks that are left to do, it tries every start, which has to assume what it needs of the others.
fn least_tally(sample: Matrix) -> List<Int> {
  starts = starts_in(sample)
  var least = List<[Int; 3]?>.filled(1 << sample.size(), none)
  least[0] = [0, 0, 0]
  for left in 1..least.size {
    for start in starts {
      if (left & start.tasks) != start.tasks or (left & start.firm_sources) != 0 { continue }
      var counts = least[left - start.tasks] else continue
      for (source, strength) in start.guessable {
        if (left & source) != 0 { counts[2 - Int(strength)] += 1 }
      }

      if least[left] is some(other) and other < counts { continue }
      least[left] = counts
    }
  }

  least[least.size - 1] else panic("something can always be done first")
}

test "no other set of guessable links opens the circles with weaker or fewer guesses" (seed: u16) {
  sample = random_matrix(5, 3, seed)
  suggested = Plan.of(sample).suggested.keys()
  expect opens_every_circle(sample, suggested) and tally(sample, suggested) == least_tally(sample)

  var subsets: List<List<Cell>> = [[]]
  for task in 0..5 {
    for source in 0..5 {
      if sample.link(task, source) is some(link) and link.can_guess {
        subsets += subsets.map(cells => cells + [Cell { task, source }])
      }
    }
  }

  for other in subsets {
    if tally(sample, other) < tally(sample, suggested) {
      expect not opens_every_circle(sample, other)
    }
  }
}

// Moving one task at a time misses the best set in some of these, even among those of 14 tasks.
test "a box of up to 14 tasks gets the best set" {
  sample = random_matrix(each(8..=14), each(2, 3), each(0..12))
  suggested = Plan.of(sample).suggested.keys()
  expect opens_every_circle(sample, suggested) and tally(sample, suggested) == least_tally(sample)
}

test "each box gets its best set, however large the table is" (seed: u16) {
  var sample = random_matrix(26, 3, seed)
  early = sample.tasks().filter(task => task % 13 < 7)
  late = sample.tasks().filter(task => not early.has(task))
  for task in early {
    for source in late { sample.set_link(task, source, none) }
  }

  suggested = Plan.of(sample).suggested.keys()
  for tasks in [early, late] {
    expect tally(sample, suggested.filter(cell => tasks.has(cell.task)))
      == least_tally(sample.select(tasks))
  }
}

test "boxes of 15 and 16 tasks come within 5% of the best sets, in strong guesses and in all" {
  var found = List<List<Int>>(), best = List<List<Int>>()
  for seed in 0..24 {
    sample = random_matrix(15 + seed % 2, 3, seed / 2)
    found.push(tally(sample, Plan.of(sample).suggested.keys()))
    best.push(least_tally(sample))
  }

  expect found.sum(counts => counts[0]) * 100 <= best.sum(counts => counts[0]) * 105
  expect found.sum(counts => counts.sum()) * 100 <= best.sum(counts => counts.sum()) * 105
}

test "in a large box too, each assumption is the weakest guessable link of its own circle" {
  sample = random_matrix(each(15, 16, 24), each(3, 4, 8), each(0..6))
  suggested = Plan.of(sample).suggested
  expect opens_every_circle(sample, suggested.keys())
  for cell in suggested {
    own_link = sample.link(cell.task, cell.source) else panic("an empty cell was chosen")
    rest = closure(
      sample,
      (task, source, link) => not suggested.has(Cell { task, source })
        and (not link.can_guess or Int(link.strength) >= Int(own_link.strength)),
    )
    expect own_link.can_guess and rest[cell.source][cell.task] and not rest[cell.task][cell.source]
  }
}

fn chosen_tally(sample: Matrix) -> List<Int> { tally(sample, Plan.of(sample).suggested.keys()) }

test "a box of 15 tasks that two strong assumptions can open gets two" {
  expect chosen_tally(box_that_single_moves_miss()) == [2, 0, 0]
}

test "a box of 16 tasks whose order of entry needs three assumptions gets three" {
  expect chosen_tally(box_entered_in_a_good_order()) == [0, 3, 0]
}

const strong_link = Link { strength: :strong }
const any_guessable: [Link] = [Link { strength: :weak }, Link { strength: :medium }, strong_link]

const mostly_strong: [Link] = [
  strong_link,
  strong_link,
  strong_link,
  Link { strength: :medium },
  Link { strength: :weak, can_guess: false },
]

test "a box gets its fewest strong assumptions in any order of entry" (seed: u16) {
  expect chosen_tally(shuffled(box_that_single_moves_miss(), seed)) == [2, 0, 0]
}

test "60 tasks with four strong links on later ones get at most four assumptions" {
  seed = each(0..40)
  expect Plan.of(shuffled(project_matrix(60, 4, [strong_link], seed), seed)).suggested.size <= 4
}

// A link that's strong or firm. The tasks of a knot all go by the first of them.
data HardLink { task: Int, source: Int, can_guess: Bool }

fn hard_links_in(sample: Matrix) -> List<HardLink> {
  firm = closure(sample, (_, _, link) => not link.can_guess)
  firsts = sample.tasks().map(a => sample.tasks().filter(b => firm[a][b] and firm[b][a])[0])
  var hard_links = List<HardLink>()
  for a, task in firsts {
    for b, source in firsts {
      link = sample.link(a, b) else continue
      if task != source and (link.strength is :strong or not link.can_guess) {
        hard_links.push(HardLink { task, source, can_guess: link.can_guess })
      }
    }
  }

  hard_links
}

// One link of any circle has to be assumed, so this takes a circle and tries each of its links.
fn can_open(size: Size, hard_links: [HardLink], cuts: Int) -> Bool {
  needs = graph.Graph.from_edges(size, hard_links.map(link => (link.task, link.source)))
    else panic("these are tasks")
  start = needs.cycles().find_where(group => group is not none) else return true
  if cuts == 0 { return false }
  circle = needs.shortest_path(start, end => end == start) else panic("it's in a circle")
  for leg in 1..circle.size {
    at = hard_links.find_where(link => (link.task, link.source) == (circle[leg - 1], circle[leg]))
      else panic("a circle is made of links")
    if hard_links[at].can_guess
        and can_open(size, hard_links[..at] + hard_links[at + 1..], cuts - 1) {
      return true
    }
  }

  false
}

test "if four strong assumptions can open a box of up to 60 tasks, it gets the fewest" (seed: u16) {
  kinds = if seed % 2 == 0 { mostly_strong } else { mostly_strong[..1] }
  sample = shuffled(project_matrix(each(15, 35, 60), 3 + seed % 7, kinds, seed), seed)
  suggested = Plan.of(sample).suggested.keys()
  strong = tally(sample, suggested)[0]
  expect opens_every_circle(sample, suggested)
  expect strong == 0 or not can_open(sample.size(), hard_links_in(sample), min(strong - 1, 4))
}

// The links on tasks that were entered later.
fn late_cells(sample: Matrix) -> List<Cell> {
  cells = sample.tasks().flat_map(task => sample.tasks().map(source => Cell { task, source }))
  cells.filter(cell => cell.source > cell.task and sample.link(cell.task, cell.source) is not none)
}

test "a box of any size does no worse than assuming its links on later tasks" (seed: u16) {
  kinds = if seed % 4 == 3 { any_guessable } else { any_guessable[seed % 4..=seed % 4] }
  project = shuffled(project_matrix(each(16, 60, 200), 3 + seed % 20, kinds, seed), seed)

  // Entering it in a working order makes the order of entry hard to beat.
  sample = Plan.of(project).reordered
  expect chosen_tally(sample) <= tally(sample, late_cells(sample))
}

// A table that's shaped like a project, or for an odd seed, one that has links anywhere.
fn hard_sample(seed: Int) -> Matrix {
  if seed % 2 == 1 { return random_matrix(26, 3 + seed / 4, seed) }
  shuffled(project_matrix(40 + 10 * seed, 20, any_guessable, seed), seed)
}

// These are what the search got when it only moved one task at a time from a greedy order.
const earlier_tallies: [[Int; 3]] = [
  [1, 2, 8],
  [19, 27, 26],
  [0, 3, 13],
  [17, 19, 14],
  [0, 6, 14],
  [6, 10, 17],
  [0, 7, 10],
  [13, 18, 20],
  [0, 0, 9],
  [9, 11, 22],
  [0, 2, 17],
  [4, 17, 23],
]

test "no large box gets a worse set than it used to" {
  seed = each(0..earlier_tallies.size)
  expect chosen_tally(hard_sample(seed)) <= earlier_tallies[seed].map(count => count)
}

test "a box of 17 tasks that's shaped like a project gets the best set, down to the weak links" {
  seed = each(0..8)
  sample = shuffled(project_matrix(17, 12, any_guessable, seed), seed)
  expect chosen_tally(sample) == least_tally(sample)
}

// The table without the links that are on record as assumptions.
fn circles_left(sample: Matrix) -> Matrix {
  var left = copy sample
  for task in sample.tasks() {
    for source in sample.tasks().filter(source => sample.assumption(task, source) is not none) {
      left.set_link(task, source, none)
    }
  }

  left
}

// Does the last `count` tasks of the working order, so that the first of them isn't ready.
fn done_too_early(take sample: Matrix, count: Size) -> Matrix {
  for task in Plan.of(sample).order.last_items(count).reversed() { do_task(edit sample, task) }
  sample
}

test "off the plan, up to 14 tasks that are left get their best set, in a box of any size" (
  seed: u16,
) {
  (size, left) = each((10, 8), (14, 12), (30, 12))
  sample = done_too_early(project_matrix(size, 4 * size, any_guessable, seed), size - left)
  suggested = Plan.of(sample).suggested.keys()
  waiting = sample.tasks().filter(task => not sample.has_begun(task))
  expect opens_every_circle(circles_left(sample), suggested)
  expect tally(sample, suggested) == least_tally(sample.select(waiting))
}

test "off the plan, the circles that are left get their fewest strong assumptions" (seed: u16) {
  project = shuffled(project_matrix(each(35, 60), 4 + seed % 7, [strong_link], seed), seed)
  sample = done_too_early(project, 3)
  (left, suggested) = (circles_left(sample), Plan.of(sample).suggested.keys())
  expect opens_every_circle(left, suggested)
  expect suggested.is_empty()
    or not can_open(left.size(), hard_links_in(left), min(suggested.size - 1, 4))
}

test "an assumption elsewhere changes a large box's suggestions only for better ones" (seed: u16) {
  var sample = shuffled(project_matrix(30, 10, any_guessable, seed), seed)
  sample.add_task("early")
  sample.set_link(30, 0, strong_link)
  first = Plan.of(sample)
  for task in [Size(30)] + first.order.filter(task => task != 30).first_items(seed % 20) {
    do_task(edit sample, task)
  }

  before = first.suggested.keys().filter(cell => not sample.has_begun(cell.task))
  after = Plan.of(sample).suggested
  expect after == Set.of(before) or tally(sample, after.keys()) < tally(sample, before)
}

fn expect_same_plan_to_the_end(take sample: Matrix) {
  first = Plan.of(sample)
  for task in first.order.filter(task => not first.matrix.has_begun(task)) {
    do_task(edit sample, task)
    plan = Plan.of(sample)
    expect plan.order == first.order and plan.unsettled == first.unsettled
  }
}

test "following the working order changes neither it nor the assumptions" {
  seed = each(0..6)
  expect_same_plan_to_the_end(shuffled(project_matrix(24, 30, any_guessable, seed), seed))
}

test "in a small box, that holds again once the plan has been left" (seed: u16) {
  project = shuffled(project_matrix(10, 15, any_guessable[..1 + seed % 3], seed), seed)
  expect_same_plan_to_the_end(done_too_early(project, 1))
}
