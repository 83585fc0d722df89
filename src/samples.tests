// Tables for other modules' tests.
import ./matrix { Link, Matrix, Strength }

// Builds a table of tasks named a, b, c and so on, from links such as "ab2 ba1!". The first of
// those says that a relies on b, with strength 2.
pub fn matrix_of(size: Size, links: Str) -> Matrix {
  var built = Matrix.new()
  for task in 0..size {
    built.add_task("{Char(u8('a' + task))}") catch _ { panic("a bad name") }
  }

  for word in links.words() {
    link = Link { strength: Strength.all[word[2] - '1'], can_guess: not word.ends_with("!") }
    built.set_link(word[0] - 'a', word[1] - 'a', link)
  }

  built
}
