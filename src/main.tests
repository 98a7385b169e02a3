// These tests run the real main, with the real C module, on a simulated machine. This file has the
// ways that a run can end, and command/ has a file for each group of rules.
import server/scenarios { CommandResult, run_command, start_command }
import ./drill { Drill, NearCollision }

with scenarios

const wedge_chart: [u8] = embed "../examples/wedge.chart"
const wedge_sheet: [u8] = embed "../examples/wedge.txt"

pub fn run_march(args: Str = "", input: [u8] = [], files: [(Str, [u8])] = []) -> CommandResult {
  var ended = CommandResult {}
  scenarios.run(main, autostart: false, files: files, () => {
    ended = run_command(args, input: input)
  })

  ended
}

// Expects no moves, just this message, and exit code 2.
pub fn expect_refused(input: [u8], message: Str, args: Str = "") {
  expect run_march(args, input) == CommandResult { exit_code: 2, stderr: "march: {message}\n" }
}

test "the example prints its sheet, from a file or from standard input" {
  expected = CommandResult { stdout: wedge_sheet.utf8_lossy() }
  expect run_march("wedge.chart", files: [("wedge.chart", wedge_chart)]) == expected
  expect run_march(input: wedge_chart) == expected
}

test "a chart that's missing or wrong prints no moves, and the exit code is 2" {
  expect_refused("", "\"x\": no such file or folder", args: "x")
  expect_refused("\noboe 1 2", "line 2: there's no section named oboe")
  expect run_march("latin-1", files: [("latin-1", concat(["\n# ", [0xe9]]))])
    == CommandResult { exit_code: 2, stderr: "march: line 2: the line isn't UTF-8\n" }
}

// Changes one byte of a valid chart, or cuts the chart off there.
test "a damaged chart is either refused or planned" (position: u16, new_byte: u8?) {
  var input = copy wedge_chart
  index = Int(position) % input.size
  if new_byte is some(byte) { input[index] = byte } else { input.truncate(index) }
  damaged = chart.parse(input) catch _ { return }
  for march in show.plan_show(damaged) { expect report.sheet(march).contains("Near collisions") }
}

fn expect_internal_error(message: Str) {
  stderr = "march: internal error: {message}\n"
  expect run_march(input: wedge_chart) == CommandResult { exit_code: 4, stderr }
}

test "a wrong answer from the C module prints no moves, and the exit code is 4" {
  Drill.nearest_free_spots.answer_next([0, 0, 0, 0])
  expect_internal_error("a plan didn't give every spot one player who may take it")
}

test "a table of distances of the wrong size is a failed check, and no crash" {
  Drill.squared_distances.answer_next(List.filled(each(0, 15, 17), 1))
  expect_internal_error("the C module's table of distances wasn't the right size")
}

test "a near collision with a player who doesn't exist is a failed check, and no crash" {
  (first, second) = each((0, 6), (6, 0))
  Drill.near_collisions.answer_next([NearCollision { first, second, gap: 0, tenths_of_counts: 0 }])
  expect_internal_error("the C module's near collisions weren't the real ones")
}

test "a reader that goes away ends the tool with 141" {
  scenarios.run(main, autostart: false, files: [("wedge.chart", wedge_chart)], () => {
    process = start_command("wedge.chart")
    process.close_output()
    expect process.wait_for_exit(1m) == 141
  })
}
