import ./samples { closure, matrix_of, random_matrix }

fn chosen(size: Size, marks: Str) -> List<Text> {
  sample = matrix_of(size, marks)
  choose(sample).assumed.map(cell => sample.names[cell.task] + sample.names[cell.source]).sorted()
}

test "the weaker link of a circle is assumed, and a link outside any circle never is" {
  expect chosen(3, "ab3 ba1 ca1") == ["ba"]
  expect chosen(3, "ab1 bc1 ac1").is_empty()
  expect chosen(0, "").is_empty()
}

test "a strong link is assumed if the weak one is impossible to guess" {
  expect chosen(2, "ab3 ba1!") == ["ab"]
}

test "nothing is assumed among tasks that are tied by firm links" {
  expect chosen(3, "ab1! bc1! ca1! ba1").is_empty()
  expect chosen(3, "ab1! ba1! ca2 bc1") == ["bc"]
}

test "one link that opens two circles is preferred, unless it's stronger" {
  expect chosen(4, "ab1 bc1 ca1 bd1 da1") == ["ab"]
  expect chosen(4, "ab2 bc1 ca3 bd1 da3") == ["bc", "bd"]
}

// The numbers of strong, medium and weak links among the cells.
fn tally(sample: Matrix, cells: [Cell]) -> List<Int> {
  var counts: List<Int> = [0, 0, 0]
  for cell in cells {
    link = sample.link(cell.task, cell.source) else panic("an empty cell was chosen")
    counts[2 - Int(link.strength)] += 1
  }

  counts
}

// Whether the only circles left are of firm links.
fn opens_every_circle(sample: Matrix, cells: [Cell]) -> Bool {
  firm = closure(sample, (_, _, link) => not link.can_guess)
  left = closure(sample, (task, source, _) => not cells.has(Cell { task, source }))
  sample.tasks().all(a => sample.tasks().all(b => firm[a][b] or not (left[a][b] and left[b][a])))
}

test "no other set of guessable links opens the circles with weaker or fewer guesses" (seed: u16) {
  sample = random_matrix(5, 3, seed)
  assumed = choose(sample).assumed.keys()
  expect opens_every_circle(sample, assumed)

  var subsets: List<List<Cell>> = [[]]
  for task in 0..5 {
    for source in 0..5 {
      if sample.link(task, source) is some(link) and link.can_guess {
        subsets += subsets.map(cells => cells + [Cell { task, source }])
      }
    }
  }

  for other in subsets {
    if tally(sample, other) < tally(sample, assumed) {
      expect not opens_every_circle(sample, other)
    }
  }
}

test "in a large box too, each assumption is the weakest guessable link of its own circle" {
  sample = random_matrix(24, each(4, 8), each(0..6))
  assumed = choose(sample).assumed
  expect opens_every_circle(sample, assumed.keys())
  for cell in assumed {
    guessed = sample.link(cell.task, cell.source) else panic("an empty cell was chosen")
    rest = closure(
      sample,
      (task, source, link) => not assumed.has(Cell { task, source })
        and (not link.can_guess or Int(link.strength) >= Int(guessed.strength)),
    )
    expect guessed.can_guess and rest[cell.source][cell.task] and not rest[cell.task][cell.source]
  }
}
