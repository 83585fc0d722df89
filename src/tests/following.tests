// Following the work: beginning and finishing tasks, checking assumptions and taking tasks back.
import random
import server/scenarios { HostProcess, read_file, run_command, write_file }
import /src/matrix { Link }
import /src/report { all_lines }
import /src/samples { matrix_of, project_matrix, ready_tasks, shuffled }
import ./helpers/machine { exit_code, press, printed_after, saved, screen, start, with_files }
import ./helpers/ministry {
  at, begin_plans, first_box_done, ministry, plan_after, row_of, saved_mark, start_ministry,
}
import ./helpers/trial { Trial, escape }

// The lines of the section NOW, as one.
fn now_in(plan: Str) -> Text {
  rest = plan.cut_text("\nNOW\n").1 else panic("the plan has no section NOW")
  rest.cut_text("WORKING ORDER").0.words().list().join(" ")
}

// The numbers of the tasks whose notes in the working order begin with these words.
fn noted(plan: Str, words: Str) -> Text {
  lines = plan.lines().filter(line => line.contains("  [{words};") or line.contains("  [{words}]"))
  lines.map(line => line.cut('.').0.last_bytes(2).trim()).join(" ")
}

fn rows_of(app: HostProcess) -> List<Text> {
  screen(app)
    .lines()[2..17]
    .map(line => line.char_list()[2..].first_items(23).map(char => "{char}").join(""))
}

// Plans is done on an open assumption, Costs has this link on Plans, and Tender is built on Costs.
fn chain_with(mark: Str) -> Text {
  "Task,Plans,Figures,Costs,Tender\nPlans,done,1?,,\nFigures,3,,,\n"
    + "Costs,{mark},,done,\nTender,,,3,done\n"
}

test "s begins a ready task at once, f finishes it, and each is one step of undo" {
  var trial = Trial.of(matrix_of(2, "ab1 ba3"))
  for (keys, marks) in [
    ("s", "ab1? a:begun"),
    ("f", "ab1? a:done"),
    ("u", "ab1? a:begun"),
    ("u", "ab1"),
  ] {
    trial.press(keys)
    expect trial.app.plan.matrix == matrix_of(2, "ba3 {marks}")
  }
}

test "at first two tasks are ready, and beginning one is saved and can be undone" with scenarios {
  with_files(() => {
    app = start_ministry()
    first = plan_after(app, "")
    expect screen(app).count("○") == 2
    expect screen(app).contains("○ 1 Site survey") and screen(app).contains("○ 2 Ministry brief")
    press(app, each("f", "w"), "Site survey hasn't begun.")
    expect screen(app).contains("? help") and read_file("ministry.csv") == ministry.utf8()

    expect now_in(plan_after(app, "s"))
      == "Under way: Site survey (1) Ready to begin: Ministry brief (2)"
    expect screen(app).contains("◐ 1 Site survey")
      and saved_mark("Site survey", "Site survey") == "begun"
    expect plan_after(app, "u") == first
  })
}

test "tasks that are worked out together begin on open assumptions, and open again the same"
    with scenarios {
  with_files(() => {
    app = start_ministry()
    plan = plan_after(app, begin_plans)
    expect now_in(plan)
      == "Under way: Architectural plans (4), Fire safety (5) Ready to begin: Soil report (3)"
    expect row_of(app, "Architectural plans").contains("·  \{1} \{1}  ·")
    for source in ["Structural figures", "Heating and air"] {
      expect saved_mark("Architectural plans", source) == "1?"
    }

    expect plan.contains("have begun:\n    Architectural plans (4), Fire safety (5)\n\n")

    press(app, at(4, 7), "revisit the 2 tasks")
    before = screen(app)
    expect before.contains("↺◐ 4") and before.contains("↺◐ 5") and before.count("↺") == 3
    expect exit_code(app, "q") == 0 and app.terminal_output().contains("Under way:")
    reopened = start("ministry.csv")
    expect plan_after(reopened, "n") == plan and screen(reopened) == before
  })
}

test "a task can begin out of turn if its links can be guessed, and that opens circles"
    with scenarios {
  with_files(() => {
    app = start_ministry()
    press(app, "{at(9)}s", "Soil report has to be done first.")
    press(app, "ks", "Begin Heating and air on 2 assumptions that the plan doesn't suggest?")
    expect not plan_after(app, "s").contains("NOW") and read_file("ministry.csv") == ministry.utf8()

    plan = plan_after(app, "sy")
    expect plan.starts_with("12 tasks, 2 boxes, 5 assumptions\n")
    expect row_of(app, "Heating and air").contains("│ ■  \{3}  ·  \{2}  ·   · │")
    expect row_of(app, "Architectural plans").contains("│ 1   ◆   2!  ·  [1]  · │")
    for name in ["Fire safety", "Facade design", "Structural figures", "Foundations"] {
      expect row_of(app, name).count("│") == 2
    }

    expect plan.contains("┌  4. Heating and air") and plan.contains("└  9. Foundations")
  })
}

test "doing the ready tasks of a large box in any order follows the first plan to its end" {
  set_time_limit(120s)
  seed = each(0..2)
  kinds = [
    Link { strength: :weak },
    Link { strength: :medium },
    Link { strength: :strong },
    Link { strength: :weak },
  ]
  var sample = project_matrix(60, 15 + 30 * seed, kinds, seed), rng = random.new(seed)
  for (task, source) in [(20, 21), (21, 20), (40, 3)] {
    sample.set_link(task, source, Link { strength: :weak, can_guess: false })
  }

  var trial = Trial.of(shuffled(sample, seed))
  first = trial.app.plan.value
  expect first.box_spans().any(box => box.end - box.start > 40)

  while rng.choice(ready_tasks(trial.app.plan.value)) is some(task) {
    trial.go_to(task, task)
    expect not trial.press("s").contains("doesn't suggest")
    trial.press("f")
    expect trial.app.plan.matrix.is_done(task) and trial.app.plan.order == first.order
  }

  expect Set.of(trial.app.plan.recorded) == first.suggested
  for _ in first.suggested {
    trial.press("nc")
    expect trial.app.plan.order == first.order
  }

  plan = trial.app.plan.value
  text = all_lines(plan, 80).join("\n")
  expect text.count("[done") == 60
    and not text.contains("provisional")
    and plan.unsettled.is_empty()
}

test "a refusal changes nothing, and says why until the next key, which works as usual" {
  var trial = Trial.of(matrix_of(2, "ba3!"))
  expect trial.details_after("jf") == "b hasn't begun.\nPress s to begin it."
  expect trial.details_after("s").starts_with("a has to be done first.")
  expect trial.details_after("").starts_with("a has to be done first.") and trial.app.revision == 0
  expect trial.details_after("k").starts_with("a is number 1")
  expect trial.details_after("ss").starts_with("a has already begun.")
  expect trial.details_after("ff").starts_with("a is already done.")
  expect trial.details_after(escape).starts_with("a is number 1")
  trial.press("fq")
  expect trial.session.has_quit()
}

test "c says why it's refused, until the assumption's source is done" {
  var trial = Trial.of(matrix_of(2, "ab1 ba3"))
  expect trial.details_after("nc").starts_with("There's no open assumption in this cell.")
  expect trial.details_after("sfc").starts_with("b isn't done yet.")
  expect trial.press("jsfnc").contains("2 tasks, 1 box, 0 assumptions")
  expect trial.app.plan.matrix == matrix_of(2, "ab1= ba3 a:done b:done")
}

test "results are provisional until the assumptions behind them have held" with scenarios {
  with_files(() => {
    app = start_ministry()
    rows = rows_of(app)
    plan = plan_after(app, first_box_done)
    expect rows_of(app) == rows
    expect now_in(plan)
      == "Ready to begin: Cost estimate (10) Ready to check: "
        + "- Architectural plans (4) about Structural figures (7) "
        + "- Architectural plans (4) about Heating and air (8) "
        + "- Structural figures (7) about Foundations (9)"
    expect noted(plan, "done") == "1 2 3" and noted(plan, "done, provisional") == "4 5 6 7 8 9"

    checked = plan_after(app, "{at(4, 7)}clc")
    expect row_of(app, "Architectural plans").contains("·  (1) (1)  ·")
    expect saved_mark("Architectural plans", "Heating and air") == "1="
    expect checked.starts_with("12 tasks, 2 boxes, 2 assumptions\n")
    expect noted(checked, "done, provisional") == "7 9"
    press(app, "n", "Structural figures relies on Foundations")
    press(app, "nn", "Structural figures relies on Foundations")
  })
}

test "a task whose assumption held against a provisional result is only to be checked again"
    with scenarios {
  with_files(() => {
    write_file("chain.csv", chain_with("2="))
    expect run_command("--print chain.csv").stdout.cut_text("WORKING ORDER\n").1 == """
      ┌ 1. Plans  [done, provisional; assume 2]
      └ 2. Figures
        3. Costs  [done; assume 1]
        4. Tender  [done]

      ASSUMPTIONS
      Plans (1) begins on assumptions about:
        - Figures (2), a weak link
        If one proves wrong, revisit whichever of these have begun:
          Plans (1)
        Then check again what these tasks assumed about them:
          Costs (3)


      """
  })
}

test "a task is no longer provisional once the task that it was built on is deleted"
    with scenarios {
  with_files(() => {
    write_file("chain.csv", chain_with("2"))
    before = run_command("--print chain.csv").stdout
    expect before.contains("3. Costs  [done, provisional]\n  4. Tender  [done, provisional]\n")
    expect before.ends_with("have begun:\n    Plans (1), Costs (3), Tender (4)\n\n")

    app = start("chain.csv")
    press(app, "jjD", "Delete Costs and its 2 links?")
    after = printed_after(app, "y")
    expect after.contains("WORKING ORDER\n  1. Tender  [done]\n")
    expect after.ends_with("have begun:\n    Plans (2)\n\n")
  })
}

test "taking a task back opens what held about it, and is one step of undo" with scenarios {
  with_files(() => {
    app = start_ministry()
    checked = plan_after(app, "{first_box_done}{at(4, 7)}clc")
    file = saved("ministry.csv")
    press(app, "{at(7)}w", "Take back Structural figures and 1 task built on it?")
    plan = plan_after(app, "y")
    for task in ["Structural figures", "Foundations"] { expect saved_mark(task, task) == "" }
    expect row_of(app, "Structural figures").contains("[1]")
    expect row_of(app, "Architectural plans").contains("·  \{1} (1)  ·")
    expect plan.starts_with("12 tasks, 2 boxes, 3 assumptions\n")
    expect now_in(plan) == "Ready to begin: Structural figures (7)"
    expect noted(plan, "done, provisional") == "4 5 6 8"
    expect plan_after(app, "u") == checked and saved("ministry.csv") == file
  })
}

test "a link that's found after its task is done makes that task provisional" with scenarios {
  with_files(() => {
    app = start_ministry()
    plan = plan_after(app, "{begin_plans}{at(1, 3)}2")
    expect plan.starts_with("12 tasks, 3 boxes, 5 assumptions\n")
    expect plan.contains("┌  2. Site survey  [done, provisional; assume 3]\n└  3. Soil report\n")
    expect plan.contains(
      "have begun:\n    Site survey (2), Architectural plans (4), Fire safety (5)\n\n"
    )
    press(app, "c", "Soil report isn't done yet.")
    press(app, "!", "Site survey has begun.")
    expect row_of(app, "Site survey").contains("\{2}")
    press(app, "3", "\{3}")
    press(app, "{at(5, 4)}0", "Fire safety began together with other tasks.")
    expect plan_after(app, "")
      == plan.replace("Soil report (3), a medium", "Soil report (3), a strong")
  })
}

test "in a begun task's row, a new link is an open assumption, and a new strength keeps its state" {
  knot = "a:begun b:begun c:begun ac1! cb1! ba1!"
  (rest, before, after) = each(
    ("a:begun", "", "ab2?"),
    ("a:done b:done", "", "ab2?"),
    ("a:done b:done", "ab1", "ab2"),
    ("a:done b:done", "ab1!", "ab2!"),
    ("a:done b:done", "ab1?", "ab2?"),
    ("a:done b:done", "ab1=", "ab2="),
    ("b:done", "", "ab2"),
    (knot, "", "ab2"),
  )
  var trial = Trial.on_first_link(3, "{rest} {before}")
  trial.press("2")
  expect trial.app.plan.matrix == matrix_of(3, "{rest} {after}")
  trial.press("0")
  expect trial.app.plan.matrix == matrix_of(3, rest)
}

test "! is refused in a begun or done task's row" {
  var trial = Trial.on_first_link(
    2,
    "a:{each("begun", "done")} b:done {each("", "ab1", "ab1!", "ab1?", "ab1=")}",
  )
  expect trial.details_after("!").starts_with("a has begun.") and trial.app.revision == 0
}

test "tasks that began together can't be parted or deleted until they're taken back" {
  var trial = Trial.on_first_link(2, "ab1! ba1! a:begun b:begun")
  keys = each("0", "\x1b[3~", "\x7f", "Dy")
  expect trial.details_after(keys.trim_suffix("y"))
    .starts_with("a began together with other tasks.")
  trial.press("y")
  expect trial.app.revision == 0
  trial.press("wy{keys}")
  expect trial.app.revision == 2
}

test "a firm link between tasks that began together can be cleared if others still tie them" {
  rest = "ac1! cb1! ba1! a:done b:done c:done"
  var trial = Trial.on_first_link(3, "ab1! {rest}")
  expect trial.details_after("0l0").starts_with("a began together")
  expect trial.app.plan.matrix == matrix_of(3, rest)
}
