// The command line, opening a file, and what's printed.
import server/scenarios { CommandResult, read_file, run_command, write_file }
import ./tests/helpers/machine { exit_code, screen, start, with_files }
import ./tests/helpers/ministry { ministry }

test "it shows the file's table until q or Ctrl-C" with scenarios {
  with_files(() => {
    app = start("pair.csv")
    expect screen(app).contains("Figures")
    expect exit_code(app, "q") == 0

    interrupted = start("pair.csv")
    expect exit_code(interrupted, "\x03") == 130
    expect not interrupted.terminal_output().contains("WORKING ORDER")
  })
}

test "a file that isn't a table is refused" with scenarios {
  with_files(() => {
    stderr = "whowaits: \"bad.csv\", line 2: \"9\" isn't 1, 2, 3, 1!, 2!, 3! or empty\n"
    expect run_command("bad.csv") == CommandResult { exit_code: 1, stderr }
  })
}

test "it says so if there's no terminal" with scenarios {
  with_files(() => {
    result = run_command("pair.csv")
    expect result.exit_code == 1 and result.stderr.contains("can't use the terminal")
  })
}

test "the plan is printed after q, or at once with --print" with scenarios {
  with_files(() => {
    printed = run_command("--print pair.csv")
    expect printed.exit_code == 0 and printed.stdout.contains("Plans (1) begins on assumptions")

    app = start("pair.csv")
    expect exit_code(app, "q") == 0 and screen(app).contains("Plans (1) begins on assumptions")

    stderr = "whowaits: \"none.csv\": no such file or folder\n"
    expect run_command("--print none.csv") == CommandResult { exit_code: 1, stderr }
  })
}

const readme: [u8] = embed "../README.md"
const annex: [u8] = embed "../examples/annex.csv"

test "README.md has the table of its example, and the plan that's printed for it" with scenarios {
  with_files(() => {
    write_file("annex.csv", annex)
    plan = run_command("--print annex.csv").stdout
    for text in [annex.utf8_lossy(), plan] { expect readme.contains("```\n{text.trim()}\n```") }
  })
}

test "the example's boxes are small, so its plan says nothing of a better set" with scenarios {
  with_files(() => {
    write_file("ministry.csv", ministry)
    expect run_command("--print ministry.csv").stdout == """
      12 tasks, 2 boxes, 4 assumptions

      WORKING ORDER
         1. Site survey
         2. Ministry brief
         3. Soil report
      ┌  4. Architectural plans  [work out 4–5 together; assume 7, 8]
      │  5. Fire safety  [work out 4–5 together]
      │  6. Facade design
      │  7. Structural figures  [assume 9]
      │  8. Heating and air
      └  9. Foundations
      ┌ 10. Cost estimate  [assume 11]
      └ 11. Budget approval
        12. Tender documents

      ASSUMPTIONS
      Architectural plans (4) begins on assumptions about:
        - Structural figures (7), a weak link
        - Heating and air (8), a weak link
        If one proves wrong, revisit whichever of these have begun:
          Architectural plans (4), Fire safety (5), Facade design (6),
          Structural figures (7), Heating and air (8), Foundations (9),
          Cost estimate (10), Budget approval (11), Tender documents (12)

      Structural figures (7) begins on assumptions about:
        - Foundations (9), a weak link
        If one proves wrong, revisit whichever of these have begun:
          Structural figures (7), Foundations (9), Cost estimate (10),
          Budget approval (11), Tender documents (12)
        Then check again what these tasks assumed about them:
          Architectural plans (4)

      Cost estimate (10) begins on assumptions about:
        - Budget approval (11), a weak link
        If one proves wrong, revisit whichever of these have begun:
          Cost estimate (10), Budget approval (11), Tender documents (12)


      """
  })
}

test "a file whose done task relies on one that isn't is refused, unless that's an open assumption"
    with scenarios {
  with_files(() => {
    original = ministry.utf8_lossy()
    edited = original.replace("Soil report,,,,2,,,,,,,,", "Soil report,,,,2,,,,,,,,done")
    write_file("ministry.csv", edited)
    stderr = "whowaits: \"ministry.csv\", line 13: \"Site survey\" isn't done, "
      + "so this task's link on it has to be an open assumption\n"
    expect run_command("ministry.csv") == CommandResult { exit_code: 1, stderr }
    expect read_file("ministry.csv") == edited

    write_file("ministry.csv", edited.replace("Soil report,,,,2,", "Soil report,,,,2?,"))
    expect screen(start("ministry.csv")).contains("12 tasks, 2 boxes, 5 assumptions")
  })
}

test "a wrong command line is refused in one line" with scenarios {
  with_files(() => {
    result = run_command(each("", "pair.csv bad.csv", "--nope", "--nope pair.csv"))
    expect result.exit_code == 2 and result.stdout == ""
    expect result.stderr.lines().size == 1 and result.stderr.ends_with("(see --help)\n")
  })
}
