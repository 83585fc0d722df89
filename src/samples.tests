// Tables for other modules' tests.
import random
import ./matrix { Link, Matrix, Strength }

// Builds a table of tasks named a, b, c and so on, from links such as "ab2 ba1!". The first of
// those says that a relies on b, with strength 2.
pub fn matrix_of(size: Size, links: Str) -> Matrix {
  var built = Matrix.new()
  for task in 0..size {
    built.add_task("{Char(u8('a' + task))}") catch _ { panic("a bad name") }
  }

  for word in links.words() {
    link = Link { strength: Strength.all[word[2] - '1'], can_guess: not word.ends_with("!") }
    built.set_link(word[0] - 'a', word[1] - 'a', link)
  }

  built
}

// Each cell has a link one time in `rarity`, and one link in six is impossible to guess.
pub fn random_matrix(size: Size, rarity: Size, seed: Int) -> Matrix {
  var rng = random.new(seed), built = matrix_of(size, "")
  for task in 0..size {
    for source in 0..size {
      if task == source or rng.below(rarity) != 0 { continue }
      link = Link { strength: Strength.all[rng.below(3)], can_guess: rng.below(6) != 0 }
      built.set_link(task, source, link)
    }
  }

  built
}

// A slow and obvious model of "depends directly or indirectly", along the links that count.
pub fn closure(of: Matrix, counts: fn(Size, Size, Link) -> Bool) -> List<List<Bool>> {
  size = of.size()
  var depends = List.filled(size, List.filled(size, false))
  for a in 0..size {
    for b in 0..size {
      depends[a][b] = a == b or (of.link(a, b) is some(link) and counts(a, b, link))
    }
  }

  for via in 0..size {
    for a in 0..size {
      for b in 0..size {
        if depends[a][via] and depends[via][b] { depends[a][b] = true }
      }
    }
  }

  depends
}
