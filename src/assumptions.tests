import ./matrix { Strength }
import ./samples { closure, matrix_of, random_matrix, table_a, table_b }

fn chosen(size: Size, marks: Str) -> List<Text> {
  sample = matrix_of(size, marks)
  choose(sample).assumed.map(cell => sample.names[cell.task] + sample.names[cell.source]).sorted()
}

test "the weaker link of a circle is assumed, and a link outside any circle never is" {
  expect chosen(3, "ab3 ba1 ca1") == ["ba"]
  expect chosen(3, "ab1 bc1 ac1").is_empty()
  expect chosen(0, "").is_empty()
}

test "a strong link is assumed if the weak one is impossible to guess" {
  expect chosen(2, "ab3 ba1!") == ["ab"]
}

test "nothing is assumed among tasks that are tied by firm links" {
  expect chosen(3, "ab1! bc1! ca1! ba1").is_empty()
  expect chosen(3, "ab1! ba1! ca2 bc1") == ["bc"]
}

test "one link that opens two circles is preferred, unless it's stronger" {
  expect chosen(4, "ab1 bc1 ca1 bd1 da1") == ["ab"]
  expect chosen(4, "ab2 bc1 ca3 bd1 da3") == ["bc", "bd"]
}

// The numbers of strong, medium and weak links among the cells.
fn tally(sample: Matrix, cells: [Cell]) -> List<Int> {
  var counts: List<Int> = [0, 0, 0]
  for cell in cells {
    link = sample.link(cell.task, cell.source) else panic("an empty cell was chosen")
    counts[2 - Int(link.strength)] += 1
  }

  counts
}

// Whether the only circles left are of firm links.
fn opens_every_circle(sample: Matrix, cells: [Cell]) -> Bool {
  firm = closure(sample, (_, _, link) => not link.can_guess)
  left = closure(sample, (task, source, _) => not cells.has(Cell { task, source }))
  sample.tasks().all(a => sample.tasks().all(b => firm[a][b] or not (left[a][b] and left[b][a])))
}

// A task, or a circle of firm links, with the other tasks that it needs. Sets of tasks are bits.
data Start { tasks: Int, firm_sources: Int = 0, guesses: List<(Int, Strength)> = [] }

fn starts_in(sample: Matrix) -> List<Start> {
  firm = closure(sample, (_, _, link) => not link.can_guess)
  knots = sample.tasks().map(a => sample.tasks().filter(b => firm[a][b] and firm[b][a]))
  var starts = List<Start>()
  for knot in Set.of(knots) {
    var start = Start { tasks: knot.sum(task => 1 << task) }
    for task in knot {
      for source in sample.tasks().filter(source => not knot.has(source)) {
        link = sample.link(task, source) else continue
        if link.can_guess {
          start.guesses.push((1 << source, link.strength))
        } else {
          start.firm_sources |= 1 << source
        }
      }
    }

    starts.push(start)
  }

  starts
}

// The best tally there is, for tables that are too large to try each set of links. For each set of
// tasks that are left to do, it tries every start, which has to assume what it needs of the others.
fn least_tally(sample: Matrix) -> List<Int> {
  starts = starts_in(sample)
  var least = List<[Int; 3]?>.filled(1 << sample.size(), none)
  least[0] = [0, 0, 0]
  for left in 1..least.size {
    for start in starts {
      if (left & start.tasks) != start.tasks or (left & start.firm_sources) != 0 { continue }
      var counts = least[left - start.tasks] else continue
      for (source, strength) in start.guesses {
        if (left & source) != 0 { counts[2 - Int(strength)] += 1 }
      }

      if least[left] is some(other) and other < counts { continue }
      least[left] = counts
    }
  }

  least[least.size - 1] else panic("something can always be done first")
}

test "no other set of guessable links opens the circles with weaker or fewer guesses" (seed: u16) {
  sample = random_matrix(5, 3, seed)
  assumed = choose(sample).assumed.keys()
  expect opens_every_circle(sample, assumed) and tally(sample, assumed) == least_tally(sample)

  var subsets: List<List<Cell>> = [[]]
  for task in 0..5 {
    for source in 0..5 {
      if sample.link(task, source) is some(link) and link.can_guess {
        subsets += subsets.map(cells => cells + [Cell { task, source }])
      }
    }
  }

  for other in subsets {
    if tally(sample, other) < tally(sample, assumed) {
      expect not opens_every_circle(sample, other)
    }
  }
}

// The search for larger boxes misses the best set in some of these, even among those of 14 tasks.
test "a box of up to 14 tasks gets the best set" {
  sample = random_matrix(each(8..=14), each(2, 3), each(0..12))
  assumed = choose(sample).assumed.keys()
  expect opens_every_circle(sample, assumed) and tally(sample, assumed) == least_tally(sample)
}

test "each box gets its best set, however large the table is" (seed: u16) {
  var sample = random_matrix(26, 3, seed)
  early = sample.tasks().filter(task => task % 13 < 7)
  late = sample.tasks().filter(task => not early.has(task))
  for task in early {
    for source in late { sample.set_link(task, source, none) }
  }

  assumed = choose(sample).assumed.keys()
  for tasks in [early, late] {
    expect tally(sample, assumed.filter(cell => tasks.has(cell.task)))
      == least_tally(sample.select(tasks))
  }
}

test "boxes of 15 and 16 tasks come within 5% of the best sets, in strong guesses and in all" {
  var found = List<List<Int>>(), best = List<List<Int>>()
  for seed in 0..24 {
    sample = random_matrix(15 + seed % 2, 3, seed / 2)
    found.push(tally(sample, choose(sample).assumed.keys()))
    best.push(least_tally(sample))
  }

  expect found.sum(counts => counts[0]) * 100 <= best.sum(counts => counts[0]) * 105
  expect found.sum(counts => counts.sum()) * 100 <= best.sum(counts => counts.sum()) * 105
}

test "in a large box too, each assumption is the weakest guessable link of its own circle" {
  sample = random_matrix(each(15, 16, 24), each(3, 4, 8), each(0..6))
  assumed = choose(sample).assumed
  expect opens_every_circle(sample, assumed.keys())
  for cell in assumed {
    guessed = sample.link(cell.task, cell.source) else panic("an empty cell was chosen")
    rest = closure(
      sample,
      (task, source, link) => not assumed.has(Cell { task, source })
        and (not link.can_guess or Int(link.strength) >= Int(guessed.strength)),
    )
    expect guessed.can_guess and rest[cell.source][cell.task] and not rest[cell.task][cell.source]
  }
}

fn chosen_tally(sample: Matrix) -> List<Int> { tally(sample, choose(sample).assumed.keys()) }

test "a box of 15 tasks that two strong assumptions can open gets two" {
  expect chosen_tally(table_a()) == [2, 0, 0]
}

test "a box of 16 tasks whose order of entry needs three assumptions gets three" {
  expect chosen_tally(table_b()) == [0, 3, 0]
}
