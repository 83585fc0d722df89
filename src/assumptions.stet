// Chooses the links to replace with provisional assumptions.
part proofs/assumptions, proofs/needed

import ./circles { Needs }
import ./links { Cell }
import ./matrix { Matrix }

// `suggested` has the links to suggest. `kept` has those that are neither suggested nor recorded,
// and `firm` has those that are impossible to guess.
pub data Choice { suggested: Set<Cell>, kept: Needs, firm: Needs }

// Keeps every firm link, and then the others from the strongest to the weakest, assuming each one
// that would close a circle. So whatever order is proposed, an assumption is the weakest guessable
// link in a circle that no other assumption opens. The order only decides among equal strengths.
// A recorded link has opened its circles already, so it counts as an empty cell.
pub fn choose(matrix: Matrix, proposed: [Size]) -> Choice {
  claim every cell in result.suggested { is_guessable(matrix, cell) }
  claim links.are_kept(result.kept, matrix, result.suggested)
    and links.are_firm(result.firm, matrix)
  claim has_only_circles_of(result.kept, result.firm)
  claim every cell in result.suggested { is_needed(matrix, result.suggested, result.firm, cell) }

  firm = links.firm(matrix)
  cells = guessable_by_priority(matrix, proposed)
  var reaches = List.filled_by(matrix.size(), task => firm.reach(task)), suggested = Set<Cell>()
  spec var least = firm_level
  proof closure_extends(firm, reaches)
  proof firm_links_justify(matrix, firm, reaches, suggested)
  for at, cell in cells {
    // Keeping a link never closes a circle.
    invariant adds_no_circle(reaches, firm)
    invariant every done in cells[..at] { suggested.has(done) or reaches[done.task][done.source] }

    // Each assumption so far has a circle of links that were kept before it, and so are no weaker.
    invariant is_justified(matrix, firm, reaches, suggested, least)

    proof weaker_links_justify(matrix, firm, reaches, suggested, least, level(matrix, cell))
    spec least = level(matrix, cell)

    // This holds for any link inside a knot, so none is assumed.
    if reaches[cell.task][cell.source] { continue }
    if reaches[cell.source][cell.task] {
      suggested.add(cell)
    } else {
      spec before = reaches
      keep(edit reaches, cell)
      proof keeping_adds_no_circle(before, reaches, firm, cell)
      proof keeping_is_justified(matrix, firm, before, reaches, suggested, cell)
    }
  }

  kept = links.kept(matrix, suggested)
  proof all_links_are_covered(matrix, cells, suggested, reaches, firm, kept)
  proof only_firm_circles(reaches, firm, kept)
  proof justified_is_needed(matrix, firm, reaches, suggested, least)
  Choice { suggested, kept, firm }
}

pub spec fn is_guessable(matrix: Matrix, cell: Cell) -> Bool {
  cell.task < matrix.size()
    and cell.source < matrix.size()
    and matrix.link(cell.task, cell.source) is some(link)
    and link.can_guess
    and link.assumption is none
}

// Whether tasks that depend on each other in `kept` do so in `firm` too.
pub spec fn has_only_circles_of(kept: Needs, firm: Needs) -> Bool {
  every a in 0..kept.sources.size {
    every b in 0..kept.sources.size {
      if kept.depends(a, b) and kept.depends(b, a) { firm.depends(a, b) }
    }
  }
}

// Whether keeping this link would close a circle that isn't one of firm links, even if every weaker
// link that can be guessed were assumed as well.
pub spec fn is_needed(matrix: Matrix, suggested: Set<Cell>, firm: Needs, cell: Cell) -> Bool {
  opaque
  not firm.depends(cell.task, cell.source) and every rest: Needs {
    if has_kept_links(rest, matrix, suggested, level(matrix, cell)) {
      rest.depends(cell.source, cell.task)
    }
  }
}

// Whether `needs` has every link of level `least` or higher that isn't suggested.
pub spec fn has_kept_links(needs: Needs, matrix: Matrix, suggested: Set<Cell>, least: Int) -> Bool {
  needs.size() == matrix.size() and every task in 0..matrix.size() {
    every source in 0..matrix.size() {
      if level(matrix, Cell { task, source }) >= least
          and not suggested.has(Cell { task, source }) {
        needs.sources[task].has(source)
      }
    }
  }
}

// Ranks the cells: empty or recorded, weak, medium, strong, and then firm.
pub spec fn level(matrix: Matrix, cell: Cell) -> Int {
  if cell.task >= matrix.size() or cell.source >= matrix.size() { return 0 }
  link = matrix.link(cell.task, cell.source) else return 0
  if link.assumption is not none { return 0 }
  if not link.can_guess { return firm_level }
  match link.strength {
    :weak => 1
    :medium => 2
    :strong => 3
  }
}

const firm_level = 4

// Whatever reaches the cell's task now also reaches all that its source does.
fn keep(edit reaches: List<List<Bool>>, cell: Cell) {
  proved require is_transitive(reaches), cell.task < reaches.size, cell.source < reaches.size
  claim has_gained(old reaches, reaches, cell)

  gained = copy reaches[cell.source]
  for task in 0..reaches.size {
    invariant every rest in task..reaches.size { reaches[rest] == (old reaches)[rest] }

    if reaches[task][cell.task] and not reaches[task][cell.source] {
      add_all(edit reaches[task], gained)
    }
  }
}

fn add_all(edit row: List<Bool>, gained: [Bool]) {
  require row.size == gained.size
  claim row.size == gained.size
  claim every at in 0..row.size { row[at] == ((old row)[at] or gained[at]) }

  for at, is_gained in gained { row[at] = row[at] or is_gained }
}

// Among links of one strength, those that the proposed order satisfies come first. Short ones come
// before long ones, which they often imply, and that spares most calls of `keep`.
fn guessable_by_priority(matrix: Matrix, proposed: [Size]) -> List<Cell> {
  claim lists_guessable(matrix, result)
  claim every at, cell in result {
    every later in at..result.size { level(matrix, result[later]) <= level(matrix, cell) }
  }

  places = places_in(proposed)
  guessable(matrix).sorted_by(cell => {
    link = matrix.link(cell.task, cell.source) else panic("these cells have links")
    lead = places[cell.task] - places[cell.source]
    (-Int(link.strength), lead < 0, lead.abs())
  })
}

fn guessable(matrix: Matrix) -> List<Cell> {
  claim lists_guessable(matrix, result)

  var cells = List<Cell>()
  for task in 0..matrix.size() {
    invariant every cell in cells { is_guessable(matrix, cell) }

    for source in 0..matrix.size() {
      invariant every cell: Cell {
        if is_guessable(matrix, cell) and (cell.task, cell.source) < (task, source) {
          cells.has(cell)
        }
      }

      if matrix.link(task, source) is some(link) and link.can_guess and link.assumption is none {
        cells.push(Cell { task, source })
      }
    }
  }

  cells
}

// Whether this has each number from 0 up to its size, once.
pub spec fn is_ordering(order: [Size]) -> Bool {
  every task in order { task < order.size }
    and every task in 0..order.size { order.has(task) }
    and every place, task in order {
      every later in place + 1..order.size { order[later] != task }
    }
}

// Where each task is in the order.
pub fn places_in(order: [Size]) -> List<Size> {
  claim result.size == order.size
  claim if is_ordering(order) {
    every place, task in order { result[task] == place }
  }

  var places = List<Size>.filled(order.size, 0)
  for place, task in order { places[task] = place }
  places
}
