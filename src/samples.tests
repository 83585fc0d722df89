// Tables for other modules' tests.
import random
import ./links
import ./matrix { Assumption, Link, Matrix, Stage, Strength }
import ./plan { Plan }
import ./progress

// Builds a table of tasks named a, b, c and so on, from links such as "ab2 ba1!". The first of
// those says that a relies on b, with strength 2. Marks are as in a file, and a word such as
// "a:done" gives a task's stage.
pub fn matrix_of(size: Size, marks: Str) -> Matrix {
  var built = Matrix.new()
  for task in 0..size {
    built.add_task("{Char(u8('a' + task))}") catch _ { panic("a bad name") }
  }

  for word in marks.words() {
    if Stage.from_name(word[2..]) is some(stage) {
      built.set_stage(word[0] - 'a', stage)
      continue
    }

    link = Link {
      strength: Strength.all[word[2] - '1'],
      can_guess: not word.ends_with("!"),
      assumption: Assumption.all.first_where(assumption => word.ends_with(assumption.sign)),
    }

    built.set_link(word[0] - 'a', word[1] - 'a', link)
  }

  built
}

// Each cell has a link one time in `rarity`, and one link in six is impossible to guess.
pub fn random_matrix(size: Size, rarity: Size, seed: Int) -> Matrix {
  var rng = random.new(seed), built = matrix_of(size, "")
  for task in 0..size {
    for source in 0..size {
      if task == source or rng.below(rarity) != 0 { continue }
      link = Link { strength: Strength.all[rng.below(3)], can_guess: rng.below(6) != 0 }
      built.set_link(task, source, link)
    }
  }

  built
}

// A slow and obvious model of "depends directly or indirectly", along the links that count.
pub fn closure(of: Matrix, counts: fn(Size, Size, Link) -> Bool) -> List<List<Bool>> {
  size = of.size()
  var depends = List.filled(size, List.filled(size, false))
  for a in 0..size {
    for b in 0..size {
      depends[a][b] = a == b or (of.link(a, b) is some(link) and counts(a, b, link))
    }
  }

  for via in 0..size {
    for a in 0..size {
      for b in 0..size {
        if depends[a][via] and depends[via][b] { depends[a][b] = true }
      }
    }
  }

  depends
}

// A table of tasks named T1, T2 and so on, with no links.
pub fn numbered_matrix(size: Size) -> Matrix {
  var built = Matrix.new()
  for number in 1..=size {
    built.add_task("T{number}") catch _ { panic("a bad name") }
  }

  built
}

// In `rows`, "3: 5 6" says that T3 relies on T5 and T6.
fn matrix_of_rows(rows: Str, strength: Strength) -> Matrix {
  var built = numbered_matrix(rows.count(":"))
  for row in rows.split(';') {
    tasks = row.replace(":", "").words().map(word => (word.to_int() else panic("no number")) - 1)
    for source in tasks[1..] { built.set_link(tasks[0], source, Link { strength }) }
  }

  built
}

// Two strong assumptions open its box of 15 tasks, but moving one task at a time doesn't find them.
pub fn box_that_single_moves_miss() -> Matrix {
  rows = """
    1: 3 4; 2: 3 4; 3: 5 6; 4: 6 7; 5: 7 8; 6: 8 9; 7: 8 10; 8: 9 11; 9: 10 11; 10: 12 13;
    11: 13 14; 12: 14 15; 13: 14 16; 14: 2 15 16; 15: 16; 16: 5
    """
  matrix_of_rows(rows, :strong)
}

// A box of 16 tasks, whose order of entry needs only three assumptions.
pub fn box_entered_in_a_good_order() -> Matrix {
  rows = """
    1: 8 13; 2: 1; 3: 1 2 16; 4: 1 2 3; 5: 2 4; 6: 3 5; 7: 4 6; 8: 6 7; 9: 6 7 8; 10: 7 8 9;
    11: 9 10; 12: 9 11; 13: 10 11 12; 14: 11 13; 15: 13 14; 16: 13 14 15
    """
  matrix_of_rows(rows, :medium)
}

// Each task relies on two of the five before it, as far as there are any, and `late_links` more
// links are on later tasks. Each link is drawn from `kinds`.
pub fn project_matrix(size: Size, late_links: Size, kinds: [Link], seed: Int) -> Matrix {
  var rng = random.new(seed), built = numbered_matrix(size)
  tasks = built.tasks()
  for task in tasks {
    for source in rng.sample(tasks[..task].last_items(5), min(task, 2)) {
      built.set_link(task, source, kinds[rng.below(kinds.size)])
    }
  }

  for _ in 0..late_links {
    pair = rng.sample(tasks, 2).sorted()
    built.set_link(pair[0], pair[1], kinds[rng.below(kinds.size)])
  }

  built
}

// The same table, entered in another order.
pub fn shuffled(sample: Matrix, seed: Int) -> Matrix {
  var rng = random.new(seed), tasks = sample.tasks()
  rng.shuffle(edit tasks)
  sample.select(tasks)
}

// A table with work under way: about `count` tasks have begun, of which some weren't ready and most
// are done, and some of the assumptions about done tasks have held.
pub fn in_progress(take sample: Matrix, count: Size, seed: Int) -> Matrix {
  var rng = random.new(seed)
  for _ in 0..count {
    plan = Plan.of(sample)
    next = plan.order.first_where(task => not sample.has_begun(task)) else break
    task = if rng.below(4) == 0 { rng.below(sample.size()) } else { next }
    sample = progress.begin(plan, task) catch _ { continue }
    if rng.below(5) > 0 {
      sample = progress.finish(Plan.of(sample), task) catch _ { panic("it has begun") }
    }
  }

  for cell in Plan.of(sample).recorded {
    if sample.is_done(cell.source) and rng.below(2) == 0 {
      links.record(edit sample, [cell], :held)
    }
  }

  sample
}

// A model of whether `task` goes without the real results of `source`.
pub fn is_assumed(plan: Plan, task: Size, source: Size) -> Bool {
  mark = plan.matrix.link(task, source)?.mark() else ""
  mark.ends_with("?") or mark.ends_with("=") or plan.suggested.has(links.Cell { task, source })
}

// A model of which tasks are ready, in working order. It takes just the suggestions from the plan.
pub fn ready_tasks(plan: Plan) -> List<Size> {
  (marks, tasks) = (plan.matrix, plan.order)
  firm = closure(marks, (_, _, link) => not link.can_guess)
  tasks.filter(task => {
    knot = tasks.filter(other => firm[task][other] and firm[other][task])
    marks.stages[task] is :not_begun and knot.all(member => tasks.all(source => {
      marks.link(member, source) is none
        or knot.has(source)
        or marks.stages[source] is :done
        or plan.suggested.has(links.Cell { task: member, source })
    }))
  })
}

// Marks the task done, with an open assumption for each of its links on a task that isn't.
pub fn do_task(edit sample: Matrix, task: Size) {
  for source in sample.tasks() {
    if sample.link(task, source) is some(link) and not sample.is_done(source) {
      sample.set_link(task, source, Link { ..link, assumption: :open })
    }
  }

  sample.set_stage(task, :done)
}
