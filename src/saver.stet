// When the table is saved, and what the user is told while its file doesn't hold it.
import io
import extra/term_ui as ui
import ./app { App }
import ./rescue { Rescue }
import ./storage { Storage }

pub const save_delay = 250ms
const watch_period = 1s

const out_of_date_warning =
  "The file has changed since you opened it, so this plan may be out of date."

// How the file stood at the latest save or look.
pub type Standing =
  | up_to_date
  | out_of_date                                   // It changed under someone who had only looked.
  | not_saved(failure: io.Error, kept_in: Path?)  // `kept_in` is the copy, if one could be made.

pub type Saver {
  path: Path,
  storage: Storage,
  rescue: Rescue,
  saved_revision: Int = 0,
  pub readonly standing: Standing = :up_to_date,
}

pub fn Saver.new(path: Path, take storage: Storage) -> Saver {
  Saver { path, storage, rescue: Rescue.of(path) }
}

// Call this in each pass of the view. While a change is waiting, a save is tried at short
// intervals. Otherwise the file is checked more slowly, to notice what others do to it.
pub fn Saver.run_in_view(edit self, app: App) {
  is_due = if @saved_revision == app.revision {
    ui.every("watch", watch_period)
  } else {
    ui.every("save", save_delay)
  }

  if is_due {
    if app.was_edited() { @save(app) } else { @look() }
  }

  // The library suspends the program at a Ctrl-Z that the view doesn't take, and no timer runs
  // after that. A signal mustn't cut this save short, since the last one would wait for `fg`.
  ui.intercept_keys(event => {
    if event is :key(:char('z'), :ctrl) { as_cleanup(() => @save(app)) }
    false
  })
}

// If the table can't be saved, this keeps a copy of it wherever it can. Someone who has only looked
// at the table has nothing to lose, so for them it does nothing.
pub fn Saver.save(edit self, app: App) {
  claim if app.revision > 0 {
    match @standing {
      // Keeping a copy is a save too, which mustn't count as the table's own.
      :up_to_date => Storage.save(path: old @path, matrix: app.plan.matrix) returned _
        and Rescue.keep never called
      :not_saved(_, _) => Rescue.keep(matrix: app.plan.matrix) called
      :out_of_date => false
    }
  }

  claim before Rescue.discard(_) { Storage.save returned _ and Rescue.keep never called }

  if not app.was_edited() { return }
  @storage.save(@path, app.plan.matrix) catch e {
    @standing = :not_saved(e, @rescue.keep(app.plan.matrix))
    return
  }

  @rescue.discard()
  (@saved_revision, @standing) = (app.revision, :up_to_date)
}

fn Saver.look(edit self) {
  @standing = if @storage.is_up_to_date(@path) { :up_to_date } else { :out_of_date }
}

// What the screen warns of. The first edit ends a warning that the plan is out of date, since its
// save is about to say more.
pub fn Saver.warning(self, app: App) -> Text? {
  match @standing {
    :up_to_date => none
    :out_of_date => if app.was_edited() { none } else { Text(out_of_date_warning) }
    :not_saved(failure, some(place)) =>
      "Not saved: {failure}. Your table is kept in {place.display()}"
    :not_saved(failure, none) => "Not saved: {failure}. If you quit, your table will be printed."
  }
}

// What the printed plan has to begin with. This looks again, since the file may just have changed.
pub fn Saver.warning_for_plan(self) -> Text? {
  if @storage.is_up_to_date(@path) { none } else { Text(out_of_date_warning) }
}
