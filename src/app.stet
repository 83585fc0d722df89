// The program's state, and what each command does to it. This module knows nothing about the
// screen.
import ./matrix { Matrix }

pub type App { pub readonly matrix: Matrix }

pub fn App.new(take matrix: Matrix) -> App { App { matrix } }
