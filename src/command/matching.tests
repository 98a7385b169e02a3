// Who goes to which spot.
import server/scenarios { CommandResult }
import ../charts { long_way_round, march_to, opener }
import ../main { run_march }
import ./sheet { printed_sheet, printed_sheets, saved }

with scenarios

test "a rank shifts along, where the old rule left the last player a sprint" {
  chart = opener(["trumpet 4 0 Ann", "trumpet 2 0 Bob", "trumpet 0 0 Cy"], sections: [
    "trumpet 0.9",
  ]) + march_to("Shift", ["trumpet 2 1", "trumpet 4 1", "trumpet 6 1"], counts: 4)
  sheet = printed_sheet(chart, "shift.txt", exit_code: 0)
  expect sheet.row("Longest stride") == ["1.521", "0.560", "0.560"]
  expect run_march("charts/shift.chart", files: [("charts/shift.chart", chart)])
    == CommandResult { stdout: saved("shift.txt") }
}

test "an exchange may leave a stride longer than the old rule's" {
  sheet = printed_sheet(long_way_round(), "long_way_round.txt", exit_code: 0)
  expect sheet.row("Longest stride") == ["0.516", "0.500", "0.560"]
}

test "a march doesn't look ahead to a later pin" {
  chart = opener(["flute 0 0 Ann", "flute 0 2 Bob"])
    + march_to("Second", ["flute 4 -3", "flute 4 5"])
    + march_to("Closer", ["flute 6 5 Ann", "flute 8 0"])
  expect printed_sheets(chart, "late_pin.txt", exit_code: 1).map(sheet => sheet.notes("Ann"))
    == ["", "pinned, OVER THE LIMIT of 0.900"]
}
