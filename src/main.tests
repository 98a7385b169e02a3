// These tests run the real main, with the real C module, on a simulated machine. This file has the
// ways that a run can end, and command/ has a file for each group of rules.
import server/scenarios { CommandResult, run_command, start_command }
import ./drill { ClosePass, Drill }

with scenarios

const wedge_chart: [u8] = embed "../examples/wedge.chart"
const wedge_sheet: [u8] = embed "../examples/wedge.txt"

fn with_tool(scene: fn()) {
  scenarios.run(main, autostart: false, files: [("wedge.chart", wedge_chart)], scene)
}

pub fn run_march(args: Str = "", input: [u8] = []) -> CommandResult {
  var ended = CommandResult {}
  with_tool(() => { ended = run_command(args, input: input) })
  ended
}

// Expects no moves, just this message, and exit code 2.
pub fn expect_refused(input: [u8], message: Str, args: Str = "") {
  expect run_march(args, input) == CommandResult { exit_code: 2, stderr: "march: {message}\n" }
}

test "the example prints its sheet, from a file or from standard input" {
  expected = CommandResult { stdout: wedge_sheet.utf8_lossy() }
  expect run_march("wedge.chart") == expected
  expect run_march(input: wedge_chart) == expected
}

test "a chart that's missing or wrong prints no moves, and the exit code is 2" {
  expect_refused("", "\"x\": no such file or folder", args: "x")
  expect_refused("\noboe 1 2", "line 2: there's no section named oboe")
  with_tool(() => {
    scenarios.write_file("latin-1", concat(["\n# ", [0xe9]]))
    expect run_command("latin-1")
      == CommandResult { exit_code: 2, stderr: "march: line 2: the line isn't UTF-8\n" }
  })
}

// Changes one byte of a valid chart, or cuts the chart off there.
test "a damaged chart is either refused or planned" (position: u16, new_byte: u8?) {
  var input = copy wedge_chart
  index = Int(position) % input.size
  if new_byte is some(byte) { input[index] = byte } else { input.truncate(index) }
  damaged = chart.parse(input) catch _ { return }
  for march in show.plan_show(damaged) { expect report.sheet(march).contains("Near collisions") }
}

fn expect_internal_error(message: Str) {
  stderr = "march: internal error: {message}\n"
  expect run_march("wedge.chart") == CommandResult { exit_code: 4, stderr }
}

test "a wrong answer from the C module prints no moves, and the exit code is 4" {
  Drill.nearest_free_spots.answer_next([0, 0, 0, 0])
  expect_internal_error("a plan didn't give every spot one player who may take it")
}

test "a table of distances of the wrong size is a failed check, and no crash" {
  Drill.squared_distances.answer_next(List.filled(each(0, 15, 17), 1))
  expect_internal_error("the C module's table of distances wasn't the right size")
}

test "a close pass with a player who doesn't exist is a failed check, and no crash" {
  (first, second) = each((0, 6), (6, 0))
  Drill.close_passes.answer_next([ClosePass { first, second, gap: 0, tenths_of_counts: 0 }])
  expect_internal_error("the C module's near collisions weren't the real ones")
}

test "a reader that goes away ends the tool with 141" {
  with_tool(() => {
    process = start_command("wedge.chart")
    process.close_output()
    expect process.wait_for_exit(1m) == 141
  })
}

const limit_above_march = """
  clearance 0.75
  section flute 0.9
  section tuba 0.65
  start Opener
  flute 0 0 Ann
  march 8 to Second
  flute 2 0
  limit 0.5

  # backward
  march 8 to Closer
  flute 8 0
  """

test "a limit just above a march is refused, with its own line" {
  with_tool(() => {
    advice = "put it just under its own `march` line"
    stderr = "march: line 8: a limit can't come just before a march, so {advice}\n"
    expect run_command("", input: limit_above_march) == CommandResult { exit_code: 2, stderr }
  })
}

const soft_breaks = """
  clearance 0.75
  section flute 0.9
  section tuba 0.65
  start Opener
  flute 0 0 Ann
  march 8 to The Limit
  # fast\u{2028}limit 0.5
  flute 6 0
  march 8 to Limit 55 Ahead
  flute 11 0\u{b}limit 0.6
  """

const soft_breaks_sheets = """
  Opener -> The Limit, 8 counts

  Player  Section  From    To      Stride  Notes
  Ann     flute    (0, 0)  (6, 0)   0.750  OVER THE LIMIT of 0.500

                            Nearest free spot  Matched  After 0 exchanges
  Longest stride                        0.750    0.750              0.750
    flute (limit 0.500)                 0.750    0.750              0.750
  Players over their limit                  1        1                  1
  Near collisions                           0        0                  0

  Nobody passes closer than 0.750.


  The Limit -> Limit 55 Ahead, 8 counts

  Player  Section  From    To       Stride  Notes
  Ann     flute    (6, 0)  (11, 0)   0.625  OVER THE LIMIT of 0.600

                            Nearest free spot  Matched  After 0 exchanges
  Longest stride                        0.625    0.625              0.625
    flute (limit 0.600)                 0.625    0.625              0.625
  Players over their limit                  1        1                  1
  Near collisions                           0        0                  0

  Nobody passes closer than 0.750.

  """

test "a limit after a soft line break is kept" {
  with_tool(() => {
    expect run_command("", input: soft_breaks)
      == CommandResult { exit_code: 1, stdout: soft_breaks_sheets }
  })
}

const limit_in_title = """
  clearance 0.75
  section flute 0.9
  section tuba 0.65
  start Opener
  flute 0 0 Ann
  # fast\u{2029}# and backward
  march 8 to Second LIMIT 0.5
  flute 6 0
  """

test "a limit at the end of a march's title is refused, with its line" {
  with_tool(() => {
    advice = "put it on its own line, just under this one"
    stderr = "march: line 8: a title can't end with a limit, so {advice}\n"
    expect run_command("", input: limit_in_title) == CommandResult { exit_code: 2, stderr }
  })
}

test "a limit that's early, repeated or negative is refused, with its line" {
  with_tool(() => {
    opener = "clearance 0.75\nsection flute 0.9\nstart Opener\nflute 0 0 Ann"
    (rest, message) = each(
      (
        "limit 0.5\nmarch 8 to Second\nflute 4 0",
        "line 5: a limit can't come just before a march, so put it just under its own `march` line",
      ),
      (
        "march 8 to Second\nlimit 0.5\nflute 4 0\nlimit 0.5",
        "line 8: there's already a limit in this picture",
      ),
      (
        "march 8 to Second\nflute 4 0\nlimit -0.5",
        "line 7: -0.5 isn't a number from 0 to 100000 with at most 3 decimal places",
      ),
    )
    expect run_command("", input: "{opener}\n{rest}\n")
      == CommandResult { exit_code: 2, stderr: "march: {message}\n" }
  })
}

const pasted_minus = """
  clearance 0.75
  section flute 0.9
  section tuba 0.65
  start Opener
  flute 2 0 An\u{ad}na
  tuba 0 0 Bob
  march 8 to Second
  flute \u{ad}2 0
  tuba 0 0
  """

test "a soft hyphen for a minus sign is refused, with its line" {
  with_tool(() => {
    advice = "delete it or type a minus sign in its place"
    stderr = "march: line 8: there's a soft hyphen (U+00AD) in or beside 2, so {advice}\n"
    expect run_command("", input: pasted_minus) == CommandResult { exit_code: 2, stderr }
  })
}
